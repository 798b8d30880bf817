// Works out the steady balance of a pond that holds a given mix. Flows are in kg a day.
part proofs/food_web

import ./equations { Equation, Row, Solver, System }
import ./fraction { Fraction, Ratios, are_ratios, percent, whole }
import ./pond { Carp, Feed, Feeding, Pond, Wild, detritus_name }
import ./proofs/blends
import ./proofs/sums
import ./rules { Books, State, all, growth_kg, one }

// One living group's books. What it produces is eaten, is harvested or dies.
pub data Group {
  name: Text,
  biomass_kg: Fraction,  // For carp, this is the weight on the last day.
  oxygen_mg_h: Fraction,
  produces: Fraction,
  eaten: Fraction,
  harvested: Fraction,
  dies: Fraction,
  droppings: Fraction,
}

// `supplied` is the most that may be eaten.
pub data Food { name: Text, supplied: Fraction, eaten: Fraction }

pub data Balance {
  groups: List<Group>,
  feeds: List<Food>,
  wild: List<Food>,  // Each wild group is a food too.
  detritus: Food,
  recycled: Fraction,  // Droppings and dead matter that become detritus.
  rotting: Fraction,   // Detritus that nothing eats.
}

// What's left of a food when more is eaten than there is. Really that's nothing, but if it may go
// negative, each batch changes every flow by a fixed amount. A mix that has enough of every food
// gets the same balance both ways.
pub type Leftover = at_least_zero | may_be_negative

// This group is in a loop of unmeasured groups that eat each other as fast as they grow, or faster.
pub data NoBalance { group: Text }

// Each of these groups' diet, if it has one, and what it produces.
data Eaters { feedings: List<Feeding?>, produces: List<Fraction> }

// A pond that has a balance. Its wild groups' equations only differ in their totals from one mix to
// the next, so the slow part of solving them is done once.
pub type Web { pub readonly pond: Pond, solver: Solver }
  claim is_solver_of(@solver, @pond)

pub fn Web.new(pond: Pond) -> Web {
  claim if succeeds { identical(result.pond, pond) }
  claim if fails { rules.has_a_runaway(pond) }

  system = List.filled_by(pond.wild.size, at => equation(pond, at))
  solver = Solver(system) catch runaway {
    prove rules.has_a_runaway(pond) by {
      rows_only_take(pond, [], [])
      no_gain_is_a_runaway(pond, [], [])
    }

    fail NoBalance { group: pond.wild[runaway.at].name }
  }

  Web { pond, solver }
}

// `mix` has the number of batches of each species, and `losses` the positions of those that have
// had early losses.
pub fn balance(
  web: Web,
  mix: [Int],
  losses: [Int] = [],
  leftover: Leftover = :at_least_zero,
) -> Balance {
  require mix.size == web.pond.carp.size
  claim result.feeds.size == web.pond.feeds.size and result.wild.size == web.pond.wild.size
  claim if every batches in mix { batches >= 0 } { rules.settles(web.pond, mix, losses) }

  claim every state: State {
    if state.is_for(web.pond, mix, losses) { result.shows(web.pond, state, leftover) }
  }

  pond = web.pond
  carp = List.filled_by(mix.size, at => carp_group(pond, at, mix[at], losses))
  carp_eaters = Eaters {
    feedings: pond.carp.map(species => some(species.feeding)),
    produces: carp.map(group => group.produces),
  }

  prove every state: State {
    if state.mix == mix and state.losses == losses and every batches in mix { batches >= 0 } {
      carp_eaters.are_carp(pond, state.mix, state.losses)
    }
  } by {
    carp_eat(carp_eaters, carp, pond, mix, losses)
  }

  biomass = wild_biomass(web, carp_eaters)
  eaters = (carp_eaters, wild_eaters(pond, biomass))
  prove every state: State {
    if state.is_for(pond, mix, losses) {
      are_all_eaters(eaters, pond, state)
        and are_ratios(biomass, state.wild, state.parts * rules.biomass_kg)
        and every amount in state.wild { amount >= 0 }
    }
  } by {
    carp_eat_in_parts(eaters.0, pond, state)
  }

  feeds = pond.feeds.map(feed => feed_food(pond, feed, eaters))
  wild = List.filled_by(pond.wild.size, at => wild_food(pond, pond.wild[at], eaters))
  groups = List.filled_by(
    wild.size,
    at => wild_group(pond, at, biomass[at], wild[at].eaten, leftover),
  ) + carp
  prove every state: State {
    if state.is_for(pond, mix, losses) and leftover.is_exact(pond, state) {
      show_books(groups, pond, state)
    }
  } by {
    prove every at in 0..pond.wild.size {
      groups[at].shows(rules.wild_books(pond, state, at), state.parts)
    }
  }

  recycled = recycled_waste(pond, groups)
  detritus = detritus_food(pond, recycled, eaters)
  rotting = leftover.of(detritus.supplied, detritus.eaten)
  Balance { groups, feeds, wild, detritus, recycled, rotting }
}

pub fn Balance.foods(self) -> List<Food> { @feeds + @wild + [@detritus] }

// The weight of one batch's survivors on the last day.
pub fn batch_harvest_kg(pond: Pond, carp: Carp) -> Fraction {
  claim result.is_ratio(rules.batch_harvest(pond, carp), growth_kg)

  whole(carp.batch_size).times(percent(carp.survival_percent)).times(final_weight_kg(pond, carp))
}

pub fn final_weight_kg(pond: Pond, carp: Carp) -> Fraction {
  claim result.is_ratio(rules.final_weight(pond, carp), rules.biomass_kg)

  gain = fraction.of(carp.growth_g_day).times(whole(pond.season_days))
  kg(fraction.of(carp.young_weight_g).plus(gain))
}

fn kg(grams: Fraction) -> Fraction { grams.over(whole(1000)) }

fn Leftover.of(self, amount: Fraction, eaten: Fraction) -> Fraction {
  claim fraction.is_difference(result, amount, eaten)
    or (self is :at_least_zero and fraction.is_more(eaten, amount))

  match self {
    :at_least_zero if eaten.exceeds(amount) => whole(0)
    :at_least_zero | :may_be_negative => amount.minus(eaten)
  }
}

// Every fish that's bought eats and breathes to the end, or after early losses only the survivors.
fn carp_group(pond: Pond, at: Size, batches: Int, losses: [Int]) -> Group {
  require at < pond.carp.size
  claim every state: State {
    if state.batches(at) == batches and state.losses == losses and state.parts > 0 {
      result.shows(rules.carp_books(pond, state, at), state.parts)
    }
  }

  carp = pond.carp[at]
  bought = whole(batches).times(whole(carp.batch_size))
  survivors = bought.times(percent(carp.survival_percent))
  fish = if losses.has(at) { survivors } else { bought }
  spec living = batches * rules.alive(pond, losses, at)
  prove fish.is_ratio(living * carp.batch_size, all)
  biomass_kg = fish.times(final_weight_kg(pond, carp))
  gain = kg(fraction.of(carp.growth_g_day))
  produces = fish.times(gain)
  harvested = survivors.times(gain)
  spec growth = living * rules.batch_growth(carp)
  spec kept = batches * carp.survival_percent.units * rules.batch_growth(carp)
  prove produces.is_ratio(growth, growth_kg) and harvested.is_ratio(kept, growth_kg)
  group = Group {
    name: carp.name,
    biomass_kg,
    oxygen_mg_h: biomass_kg.times(fraction.of(carp.oxygen_mg_kg_h)),
    produces,
    eaten: whole(0),
    harvested,
    dies: produces.minus(harvested),
    droppings: droppings(carp.feeding, produces),
  }

  spec books = Books {
    produces: growth * one * all,
    eaten: 0,
    harvested: kept * one * all,
    dies: (growth - kept) * one * all,
    droppings: growth * rules.passed_out(carp.feeding),
    oxygen: living * carp.batch_size * rules.final_weight(pond, carp) * carp.oxygen_mg_kg_h.units,
  }

  prove group.shows(books, 1)
  prove every state: State {
    if state.batches(at) == batches and state.losses == losses and state.parts > 0 {
      group.shows(rules.carp_books(pond, state, at), state.parts)
    }
  } by {
    prove rules.living(pond, state, at) == living * state.parts
    shows_in_parts(group, books, rules.carp_books(pond, state, at), state.parts)
  }

  group
}

fn wild_group(
  pond: Pond,
  at: Size,
  biomass_kg: Fraction,
  eaten: Fraction,
  leftover: Leftover,
) -> Group {
  require at < pond.wild.size
  claim every state: State {
    if biomass_kg.is_ratio(state.biomass(at), state.parts * rules.biomass_kg)
        and eaten.is_ratio(
          rules.eaten(pond, state, pond.wild[at].name),
          state.parts * rules.flow_kg(),
        )
        and (leftover is :may_be_negative or rules.wild_books(pond, state, at).dies >= 0) {
      result.shows(rules.wild_books(pond, state, at), state.parts)
    }
  }

  wild = pond.wild[at]
  produces = biomass_kg.times(percent(wild.growth_percent_day))
  Group {
    name: wild.name,
    biomass_kg,
    oxygen_mg_h: biomass_kg.times(fraction.of(wild.oxygen_mg_kg_h)),
    produces,
    eaten,
    harvested: whole(0),
    dies: leftover.of(produces, eaten),
    droppings: droppings(wild.feeding, produces),
  }
}

fn droppings(feeding: Feeding?, produces: Fraction) -> Fraction {
  produces.times(droppings_per_kg(feeding))
}

fn droppings_per_kg(feeding: Feeding?) -> Fraction {
  claim result.is_ratio(rules.passed_out(feeding), one * all)

  animal = feeding else return whole(0)
  fraction.of(animal.kg_per_kg_growth).times(percent(animal.droppings_percent))
}

fn recycled_waste(pond: Pond, groups: [Group]) -> Fraction {
  claim every state: State {
    if show_books(groups, pond, state) {
      result.is_ratio(
        rules.waste(pond, state) * pond.detritus.recycled_percent.units,
        state.parts * rules.flow_kg() * all,
      )
    }
  }

  wastes = groups.map(group => group.dies.plus(group.droppings))
  waste = fraction.sum(wastes)
  prove every state: State {
    if show_books(groups, pond, state) {
      waste.is_ratio(rules.waste(pond, state), state.parts * rules.flow_kg())
    }
  } by {
    tops = rules.books(pond, state).map(group => group.dies + group.droppings)
    prove are_ratios(wastes, tops, state.parts * rules.flow_kg())
    prove tops.sum() == rules.waste(pond, state)
  }

  waste.times(percent(pond.detritus.recycled_percent))
}

fn wild_eaters(pond: Pond, biomass: [Fraction]) -> Eaters {
  require biomass.size == pond.wild.size
  claim identical(result.feedings, rules.wild_feedings(pond))
  claim every state: State {
    if are_ratios(biomass, state.wild, state.parts * rules.biomass_kg) {
      are_ratios(result.produces, rules.wild_growth(pond, state), state.parts * growth_kg)
    }
  }

  Eaters {
    feedings: pond.wild.map(wild => wild.feeding),
    produces: List.filled_by(
      biomass.size,
      at => biomass[at].times(percent(pond.wild[at].growth_percent_day)),
    ),
  }
}

// How many kg of this food go into one kg of growth.
fn need_per_kg(feeding: Feeding?, food_name: Str) -> Fraction {
  claim result.is_ratio(rules.need(feeding, food_name), one * all)

  animal = feeding else return whole(0)
  share = animal.diet_percent.get(food_name) else return whole(0)
  fraction.of(animal.kg_per_kg_growth).times(percent(share))
}

fn Eaters.demand(self, food_name: Str) -> Fraction {
  claim every growth: Ratios {
    if are_ratios(@produces, growth.tops, growth.bottom) and @feedings.size == @produces.size {
      result.is_ratio(rules.eaten_by(@feedings, growth.tops, food_name), growth.bottom * one * all)
    }
  }

  needs = @feedings.map(feeding => need_per_kg(feeding, food_name))
  amounts = List.filled_by(needs.size, at => @produces[at].times(needs[at]))
  total = fraction.sum(amounts)
  prove every growth: Ratios {
    if are_ratios(@produces, growth.tops, growth.bottom) and @feedings.size == @produces.size {
      total.is_ratio(rules.eaten_by(@feedings, growth.tops, food_name), growth.bottom * one * all)
    }
  } by {
    tops = range_list(0, needs.size)
      .map(at => (growth.tops.get(at) else 0) * rules.need(@feedings[at], food_name))
    prove are_ratios(amounts, tops, growth.bottom * one * all)
  }

  total
}

fn feed_food(pond: Pond, feed: Feed, eaters: (Eaters, Eaters)) -> Food {
  claim result.name == feed.name
  claim every state: State {
    if are_all_eaters(eaters, pond, state) { result.shows_feed(pond, state, feed) }
  }

  Food {
    name: feed.name,
    supplied: fraction.of(feed.kg_day),
    eaten: eaten_of(pond, feed.name, eaters),
  }
}

fn wild_food(pond: Pond, wild: Wild, eaters: (Eaters, Eaters)) -> Food {
  claim result.name == wild.name
  claim every state: State {
    if are_all_eaters(eaters, pond, state) { result.shows_wild(pond, state, wild) }
  }

  growth = top_biomass_kg(pond, wild).times(percent(wild.growth_percent_day))
  Food {
    name: wild.name,
    supplied: growth.times(percent(wild.edible_percent)),
    eaten: eaten_of(pond, wild.name, eaters),
  }
}

fn detritus_food(pond: Pond, recycled: Fraction, eaters: (Eaters, Eaters)) -> Food {
  claim every state: State {
    if are_all_eaters(eaters, pond, state)
        and recycled.is_ratio(
          rules.waste(pond, state) * pond.detritus.recycled_percent.units,
          state.parts * rules.flow_kg() * all,
        ) {
      result.shows_detritus(pond, state)
    }
  }

  Food {
    name: detritus_name,
    supplied: fraction.of(pond.detritus.manure_kg_day).plus(recycled),
    eaten: eaten_of(pond, detritus_name, eaters),
  }
}

fn eaten_of(_pond: Pond, name: Str, eaters: (Eaters, Eaters)) -> Fraction {
  claim every state: State {
    if are_all_eaters(eaters, _pond, state) {
      result.is_ratio(rules.eaten(_pond, state, name), state.parts * rules.flow_kg())
    }
  }

  by_carp = eaters.0.demand(name)
  by_wild = eaters.1.demand(name)

  by_carp.plus(by_wild)
}

// A group's measured biomass, or the most that it can reach.
fn top_biomass_kg(pond: Pond, wild: Wild) -> Fraction {
  claim result.is_ratio(rules.top_biomass(pond, wild), rules.biomass_kg * one)

  g_m2 = match wild.biomass_g_m2 {
    :measured(amount) | :at_most(amount) => fraction.of(amount)
  }

  kg(g_m2.times(fraction.of(pond.area_m2)))
}

fn wild_biomass(web: Web, carp: Eaters) -> List<Fraction> {
  claim result.size == web.pond.wild.size
  claim every stocked: State {
    if carp.are_carp(web.pond, stocked.mix, stocked.losses) {
      is_the_biomass(result, web.pond, stocked.mix, stocked.losses)
    }
  }

  pond = web.pond
  totals = List.filled_by(pond.wild.size, at => equation_total(pond, pond.wild[at], carp))
  biomass = web.solver.solve(totals)
  prove every stocked: State {
    if carp.are_carp(pond, stocked.mix, stocked.losses) {
      is_the_biomass(biomass, pond, stocked.mix, stocked.losses)
    }
  } by {
    answer_is_steady(biomass, pond, stocked.mix, stocked.losses)
  }

  biomass
}

// Each wild group has an equation. Their unknowns are the groups' biomass.
fn equation(pond: Pond, at: Size) -> Equation {
  claim result.factors.size == pond.wild.size
  claim at < pond.wild.size and are_ratios(result.factors, factors_of(pond, at), rules.flow_kg())

  wild = pond.wild[at]
  Equation {
    factors: List.filled_by(
      pond.wild.size,
      column => factor(wild, pond.wild[column], column == at),
    ),
  }
}

// What this group's equation has to add up to.
fn equation_total(pond: Pond, wild: Wild, carp: Eaters) -> Fraction {
  claim every stocked: State {
    if carp.are_carp(pond, stocked.mix, stocked.losses) {
      result.is_ratio(total_of(pond, stocked.mix, stocked.losses, wild), rules.flow_kg())
    }
  }

  match wild.biomass_g_m2 {
    :measured(_) => top_biomass_kg(pond, wild)
    :at_most(_) => carp.demand(wild.name)
  }
}

// What a kg of `other` adds to this group's equation. For an unmeasured group, that says that the
// edible part of what it produces, less what wild groups eat, is what the carp eat.
fn factor(wild: Wild, other: Wild, is_same: Bool) -> Fraction {
  claim result.is_ratio(factor_of(wild, other, is_same) * rules.biomass_kg, rules.flow_kg())

  match wild.biomass_g_m2 {
    :measured(_) => whole(if is_same { 1 } else { 0 })
    :at_most(_) => {
      edible = if is_same { percent(wild.edible_percent) } else { whole(0) }
      edible.minus(need_per_kg(other.feeding, wild.name)).times(percent(other.growth_percent_day))
    }
  }
}

// The balance has this state's figures. Those that depend on what's left of a food are only claimed
// where nothing was raised to zero.
pub spec fn Balance.shows(self, pond: Pond, state: State, leftover: Leftover) -> Bool {
  @feeds.size == pond.feeds.size
    and @wild.size == pond.wild.size
    and (every amount in state.wild { amount >= 0 })
    and (every at, feed in pond.feeds { @feeds[at].shows_feed(pond, state, feed) })
    and (every at, wild in pond.wild { @wild[at].shows_wild(pond, state, wild) })
    and (not leftover.is_exact(pond, state)
      or (show_books(@groups, pond, state)
        and @detritus.shows_detritus(pond, state)
        and ((leftover is :at_least_zero and rules.rotting(pond, state) < 0)
          or @shows_rotting(pond, state))))
}

pub spec fn Leftover.is_exact(self, pond: Pond, state: State) -> Bool {
  self is :may_be_negative
    or every group in 0..pond.wild.size { rules.wild_books(pond, state, group).dies >= 0 }
}

pub spec fn Balance.shows_rotting(self, pond: Pond, state: State) -> Bool {
  @rotting.is_ratio(rules.rotting(pond, state), state.parts * rules.flow_kg() * all)
}

pub spec fn Food.shows_feed(self, pond: Pond, state: State, feed: Feed) -> Bool {
  @supplied.is_ratio(rules.feed_supply(feed), rules.flow_kg())
    and @eaten.is_ratio(rules.eaten(pond, state, feed.name), state.parts * rules.flow_kg())
}

pub spec fn Food.shows_wild(self, pond: Pond, state: State, wild: Wild) -> Bool {
  @supplied.is_ratio(rules.wild_supply(pond, wild), rules.flow_kg())
    and @eaten.is_ratio(rules.eaten(pond, state, wild.name), state.parts * rules.flow_kg())
}

pub spec fn Food.shows_detritus(self, pond: Pond, state: State) -> Bool {
  @supplied.is_ratio(rules.detritus_supply(pond, state), state.parts * rules.flow_kg() * all)
    and @eaten.is_ratio(rules.eaten(pond, state, detritus_name), state.parts * rules.flow_kg())
}

pub spec fn show_books(groups: [Group], pond: Pond, state: State) -> Bool {
  state.parts > 0
    and groups.size == rules.books(pond, state).size
    and every at in 0..groups.size { groups[at].shows(rules.books(pond, state)[at], state.parts) }
}

pub spec fn Group.shows(self, books: Books, parts: Int) -> Bool {
  bottom = parts * rules.flow_kg()
  @produces.is_ratio(books.produces, bottom)
    and @eaten.is_ratio(books.eaten, bottom)
    and @harvested.is_ratio(books.harvested, bottom)
    and @dies.is_ratio(books.dies, bottom)
    and @droppings.is_ratio(books.droppings, bottom)
    and @oxygen_mg_h.is_ratio(books.oxygen, parts * growth_kg * one)
}
