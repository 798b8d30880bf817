// Works out the steady balance of a pond that holds a given mix. Flows are in kg a day.
part proofs/food_web

import ./equations { Equation, Row, System }
import ./fraction { Fraction, Ratios, are_ratios, percent, whole }
import ./pond { Carp, Feeding, Pond, Wild, detritus_name }
import ./proofs/sums
import ./rules { State, all, growth_kg, one }

// One living group's books. What it produces is eaten, is harvested or dies.
pub data Group {
  name: Text,
  biomass_kg: Fraction,  // For carp, this is the weight on the last day.
  oxygen_mg_h: Fraction,
  produces: Fraction,
  eaten: Fraction,
  harvested: Fraction,
  dies: Fraction,
  droppings: Fraction,
}

// `supplied` is the most that may be eaten.
pub data Food { name: Text, supplied: Fraction, eaten: Fraction }

pub data Balance {
  groups: List<Group>,
  foods: List<Food>,
  recycled: Fraction,  // Droppings and dead matter that become detritus.
  rotting: Fraction,   // Detritus that nothing eats.
}

// What's left of a food when more is eaten than there is. Really that's nothing, but if it may go
// negative, each batch changes every flow by a fixed amount. A mix that has enough of every food
// gets the same balance both ways.
pub type Leftover = at_least_zero | may_be_negative

// This group is in a loop of unmeasured groups that eat each other as fast as they grow, or faster.
pub data NoBalance { group: Text }

// Each of these groups' diet, if it has one, and what it produces.
data Eaters { feedings: List<Feeding?>, produces: List<Fraction> }

// `mix` has the number of batches of each species.
pub fn balance(pond: Pond, mix: [Int], leftover: Leftover = :at_least_zero) -> Balance {
  require mix.size == pond.carp.size

  carp = List.filled_by(mix.size, at => carp_group(pond, pond.carp[at], mix[at]))
  carp_eaters = Eaters {
    feedings: pond.carp.map(species => some(species.feeding)),
    produces: carp.map(group => group.produces),
  }

  biomass = wild_biomass(pond, carp_eaters)
  production =
    List.filled_by(biomass.size, at => biomass[at].times(percent(pond.wild[at].growth_percent_day)))
  eaters =
    (carp_eaters, Eaters { feedings: pond.wild.map(wild => wild.feeding), produces: production })

  var groups = List<Group>(), foods = List<Food>()
  for feed in pond.feeds {
    foods.push(food(feed.name, fraction.of(feed.kg_day), eaters))
  }

  for at, wild in pond.wild {
    supplied = top_biomass_kg(pond, wild)
      .times(percent(wild.growth_percent_day))
      .times(percent(wild.edible_percent))
    found = food(wild.name, supplied, eaters)
    groups.push(wild_group(wild, biomass[at], found.eaten, leftover))
    foods.push(found)
  }

  groups.append(carp)
  waste = fraction.sum(groups.map(group => group.dies.plus(group.droppings)))
  recycled = waste.times(percent(pond.detritus.recycled_percent))
  detritus = food(detritus_name, fraction.of(pond.detritus.manure_kg_day).plus(recycled), eaters)
  rotting = leftover.of(detritus.supplied, detritus.eaten)
  foods.push(detritus)
  Balance { groups, foods, recycled, rotting }
}

// The weight of one batch's survivors on the last day.
pub fn batch_harvest_kg(pond: Pond, carp: Carp) -> Fraction {
  whole(carp.batch_size).times(percent(carp.survival_percent)).times(final_weight_kg(pond, carp))
}

pub fn final_weight_kg(pond: Pond, carp: Carp) -> Fraction {
  gain = fraction.of(carp.growth_g_day).times(whole(pond.season_days))
  kg(fraction.of(carp.young_weight_g).plus(gain))
}

fn kg(grams: Fraction) -> Fraction { grams.over(whole(1000)) }

fn Leftover.of(self, amount: Fraction, eaten: Fraction) -> Fraction {
  match self {
    :at_least_zero if eaten.exceeds(amount) => whole(0)
    :at_least_zero | :may_be_negative => amount.minus(eaten)
  }
}

// Nobody knows when the losses come, so every fish that's bought eats and breathes to the end.
fn carp_group(pond: Pond, carp: Carp, batches: Int) -> Group {
  fish = whole(batches).times(whole(carp.batch_size))
  biomass_kg = fish.times(final_weight_kg(pond, carp))
  produces = fish.times(kg(fraction.of(carp.growth_g_day)))
  harvested = produces.times(percent(carp.survival_percent))
  Group {
    name: carp.name,
    biomass_kg,
    oxygen_mg_h: biomass_kg.times(fraction.of(carp.oxygen_mg_kg_h)),
    produces,
    eaten: whole(0),
    harvested,
    dies: produces.minus(harvested),
    droppings: droppings(carp.feeding, produces),
  }
}

fn wild_group(wild: Wild, biomass_kg: Fraction, eaten: Fraction, leftover: Leftover) -> Group {
  produces = biomass_kg.times(percent(wild.growth_percent_day))
  Group {
    name: wild.name,
    biomass_kg,
    oxygen_mg_h: biomass_kg.times(fraction.of(wild.oxygen_mg_kg_h)),
    produces,
    eaten,
    harvested: whole(0),
    dies: leftover.of(produces, eaten),
    droppings: droppings(wild.feeding, produces),
  }
}

fn droppings(feeding: Feeding?, produces: Fraction) -> Fraction {
  animal = feeding else return whole(0)
  produces.times(fraction.of(animal.kg_per_kg_growth)).times(percent(animal.droppings_percent))
}

// How many kg of this food go into one kg of growth.
fn need_per_kg(feeding: Feeding?, food_name: Str) -> Fraction {
  claim result.is_ratio(rules.need(feeding, food_name), one * all)

  animal = feeding else return whole(0)
  share = animal.diet_percent.get(food_name) else return whole(0)
  fraction.of(animal.kg_per_kg_growth).times(percent(share))
}

fn Eaters.demand(self, food_name: Str) -> Fraction {
  claim every growth: Ratios {
    if are_ratios(@produces, growth.tops, growth.bottom) and @feedings.size == @produces.size {
      result.is_ratio(rules.eaten_by(@feedings, growth.tops, food_name), growth.bottom * one * all)
    }
  }

  needs = @feedings.map(feeding => need_per_kg(feeding, food_name))
  amounts = List.filled_by(needs.size, at => @produces[at].times(needs[at]))
  total = fraction.sum(amounts)
  prove every growth: Ratios {
    if are_ratios(@produces, growth.tops, growth.bottom) and @feedings.size == @produces.size {
      total.is_ratio(rules.eaten_by(@feedings, growth.tops, food_name), growth.bottom * one * all)
    }
  } by {
    tops = range_list(0, needs.size)
      .map(at => (growth.tops.get(at) else 0) * rules.need(@feedings[at], food_name))
    prove are_ratios(amounts, tops, growth.bottom * one * all)
    prove tops.sum() == rules.eaten_by(@feedings, growth.tops, food_name)
  }

  total
}

fn food(name: Str, take supplied: Fraction, eaters: (Eaters, Eaters)) -> Food {
  Food { name, supplied, eaten: eaters.0.demand(name).plus(eaters.1.demand(name)) }
}

// A group's measured biomass, or the most that it can reach.
fn top_biomass_kg(pond: Pond, wild: Wild) -> Fraction {
  claim result.is_ratio(rules.top_biomass(pond, wild), rules.biomass_kg * one)

  g_m2 = match wild.biomass_g_m2 {
    :measured(amount) | :at_most(amount) => fraction.of(amount)
  }

  kg(g_m2.times(fraction.of(pond.area_m2)))
}

// Each wild group has an equation. Their unknowns are the groups' biomass.
fn wild_biomass(pond: Pond, carp: Eaters) -> List<Fraction> {
  claim if succeeds { result.size == pond.wild.size }
  claim every stocked: State {
    if succeeds and carp.are_carp(pond, stocked.mix) { is_the_biomass(result, pond, stocked.mix) }
  }

  system = List.filled_by(pond.wild.size, at => equation(pond, at, carp))
  spec given = system
  biomass = equations.solve(system) catch runaway {
    fail NoBalance { group: pond.wild[runaway.at].name }
  }

  prove every stocked: State {
    if carp.are_carp(pond, stocked.mix) { is_the_biomass(biomass, pond, stocked.mix) }
  } by {
    in_numbers = System { rows: rows_of(pond, stocked.mix) }
    prove equations.are_rows(given, in_numbers.rows)
    rows_only_take(pond, stocked.mix)
    prove equations.is_answer(biomass, in_numbers.rows)
    answer_is_steady(biomass, pond, stocked.mix)
  }

  biomass
}

fn equation(pond: Pond, at: Size, carp: Eaters) -> Equation {
  claim result.factors.size == pond.wild.size
  claim every stocked: State {
    if carp.are_carp(pond, stocked.mix) { result.is_row(row_of(pond, stocked.mix, at)) }
  }

  wild = pond.wild[at]
  factors = List.filled_by(pond.wild.size, column => factor(wild, pond.wild[column], column == at))
  total = match wild.biomass_g_m2 {
    :measured(_) => top_biomass_kg(pond, wild)
    :at_most(_) => carp.demand(wild.name)
  }

  prove every stocked: State {
    if carp.are_carp(pond, stocked.mix) {
      total.is_ratio(total_of(pond, stocked.mix, wild), rules.flow_kg())
    }
  } by {
    growth = Ratios { tops: rules.carp_growth(pond, alone(stocked.mix)), bottom: growth_kg }
    prove are_ratios(carp.produces, growth.tops, growth.bottom)
  }

  Equation { factors, total }
}

// What a kg of `other` adds to this group's equation. For an unmeasured group, that says that the
// edible part of what it produces, less what wild groups eat, is what the carp eat.
fn factor(wild: Wild, other: Wild, is_same: Bool) -> Fraction {
  claim result.is_ratio(factor_of(wild, other, is_same) * rules.biomass_kg, rules.flow_kg())

  match wild.biomass_g_m2 {
    :measured(_) => whole(if is_same { 1 } else { 0 })
    :at_most(_) => {
      edible = if is_same { percent(wild.edible_percent) } else { whole(0) }
      edible.minus(need_per_kg(other.feeding, wild.name)).times(percent(other.growth_percent_day))
    }
  }
}
