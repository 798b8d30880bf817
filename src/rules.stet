// The pond's rules, stated in the adviser's own figures. Nothing here runs, and it shares no code
// with the program, whose claims are written in these terms.
//
// Claims have only whole numbers. A figure's `units` are its millionths, so each product is
// multiplied by `one` or `all` for a figure or a percentage that it lacks, to keep one scale.
import ./pond {
  Carp, Feed, Feeding, Money, Pond, Prices, Wild, budget_name, detritus_name, hatchery_name,
  oxygen_name, prices_name,
}

pub const one = 1_000_000
pub const all = 100 * one  // This is 100 percent.

// A kg, in the scale of grams times one figure, as a biomass is.
pub const biomass_kg = 1000 * one

// A kg a day, in the scale of a biomass times a percentage, as growth is.
pub const growth_kg = biomass_kg * all

// A kg a day, in the scale of growth times a figure and a percentage, as food and waste are.
pub inline spec fn flow_kg() -> Int { growth_kg * one * all }

// The batches of each species, the positions of those that have had early losses, and the biomass
// of each wild group. A biomass may be any fraction, so it's given as a whole number over `parts`,
// and so is all that's worked out from a state.
pub spec data State { mix: List<Int>, losses: List<Int>, wild: List<Int>, parts: Int }

pub spec fn State.batches(self, species: Int) -> Int { @mix.get(species) else 0 }
pub spec fn State.biomass(self, group: Int) -> Int { @wild.get(group) else 0 }

// The weight of a fish on the last day.
pub spec fn final_weight(pond: Pond, carp: Carp) -> Int {
  carp.young_weight_g.units + carp.growth_g_day.units * pond.season_days
}

// The percentage of a species' fish that are in the pond: all of them, or just the survivors.
pub spec fn alive(pond: Pond, losses: [Int], species: Int) -> Int {
  opaque

  claim 0 <= result <= all

  carp = pond.carp.get(species) else return 0
  if losses.has(species) { carp.survival_percent.units } else { all }
}

// The batches that eat, breathe and leave droppings, times `all`.
pub spec fn living(pond: Pond, state: State, species: Int) -> Int {
  state.batches(species) * state.parts * alive(pond, state.losses, species)
}

pub spec fn batch_growth(carp: Carp) -> Int { carp.batch_size * carp.growth_g_day.units }

pub spec fn carp_growth(pond: Pond, state: State) -> [Int] {
  range_list(0, pond.carp.size).map(at => living(pond, state, at) * batch_growth(pond.carp[at]))
}

pub spec fn wild_growth(pond: Pond, state: State) -> [Int] {
  range_list(0, pond.wild.size)
    .map(at => state.biomass(at) * pond.wild[at].growth_percent_day.units)
}

// How much of this food goes into growth. A plant needs none.
pub spec fn need(feeding: Feeding?, food: Str) -> Int {
  opaque

  claim result >= 0

  animal = feeding else return 0
  share = animal.diet_percent.get(food) else return 0
  animal.kg_per_kg_growth.units * share.units
}

// How much is passed out for that growth.
pub spec fn passed_out(feeding: Feeding?) -> Int {
  claim result >= 0

  animal = feeding else return 0
  animal.kg_per_kg_growth.units * animal.droppings_percent.units
}

pub spec fn eaten_by(feedings: [Feeding?], growth: [Int], food: Str) -> Int {
  opaque
  range_list(0, feedings.size).sum(at => (growth.get(at) else 0) * need(feedings[at], food))
}

pub spec fn carp_feedings(pond: Pond) -> [Feeding?] { pond.carp.map(carp => some(carp.feeding)) }
pub spec fn wild_feedings(pond: Pond) -> [Feeding?] { pond.wild.map(wild => wild.feeding) }

// All that's eaten of a food, by carp and by wild animals.
pub spec fn eaten(pond: Pond, state: State, food: Str) -> Int {
  opaque
  eaten_by(carp_feedings(pond), carp_growth(pond, state), food)
    + eaten_by(wild_feedings(pond), wild_growth(pond, state), food)
}

// A group's measured biomass, or the most that it can reach, times `one`.
pub spec fn top_biomass(pond: Pond, wild: Wild) -> Int {
  claim result >= 0

  match wild.biomass_g_m2 {
    :measured(g_m2) | :at_most(g_m2) => g_m2.units * pond.area_m2.units
  }
}

// A measured group is as it was measured, and any other grows just enough for its eaters.
pub spec fn is_settled(pond: Pond, state: State, group: Int) -> Bool {
  opaque
  wild = pond.wild.get(group) else return false
  match wild.biomass_g_m2 {
    :measured(_) => state.biomass(group) * one == top_biomass(pond, wild) * state.parts
    :at_most(_) => state.biomass(group) * wild.growth_percent_day.units * wild.edible_percent.units
        * one
      == eaten(pond, state, wild.name)
  }
}

pub spec fn is_steady(pond: Pond, state: State) -> Bool {
  opaque
  state.parts > 0
    and state.mix.size == pond.carp.size
    and state.wild.size == pond.wild.size
    and (every batches in state.mix { batches >= 0 })
    and every group in 0..pond.wild.size { is_settled(pond, state, group) }
}

pub spec fn State.is_for(self, pond: Pond, mix: [Int], losses: [Int]) -> Bool {
  @mix == mix and @losses == losses and is_steady(pond, self)
}

// The pond has a steady balance with this mix and these early losses.
pub spec fn settles(pond: Pond, mix: [Int], losses: [Int]) -> Bool {
  any state: State { state.is_for(pond, mix, losses) }
}

// Each unmeasured group grows more that's edible than the wild groups eat of it.
pub spec fn has_a_surplus(pond: Pond, state: State) -> Bool {
  state.wild.size == pond.wild.size and every at, wild in pond.wild {
    edible = state.biomass(at) * wild.growth_percent_day.units * wild.edible_percent.units * one
    state.biomass(at) > 0
      and (wild.biomass_g_m2 is :measured(_)
        or edible > eaten_by(wild_feedings(pond), wild_growth(pond, state), wild.name))
  }
}

// At any biomass, some loop of unmeasured groups eats all that it grows.
pub spec fn has_a_runaway(pond: Pond) -> Bool {
  opaque
  every state: State { not has_a_surplus(pond, state) }
}

// What becomes of a group's growth, and what it passes out, as flows. `oxygen` is in mg an hour, in
// the scale of a biomass times a figure and a percentage.
pub spec data Books {
  produces: Int,
  eaten: Int,
  harvested: Int,
  dies: Int,
  droppings: Int,
  oxygen: Int,
}

pub spec fn wild_books(pond: Pond, state: State, group: Int) -> Books {
  opaque

  require 0 <= group < pond.wild.size

  wild = pond.wild[group]
  growth = state.biomass(group) * wild.growth_percent_day.units
  Books {
    produces: growth * one * all,
    eaten: eaten(pond, state, wild.name),
    harvested: 0,
    dies: growth * one * all - eaten(pond, state, wild.name),
    droppings: growth * passed_out(wild.feeding),
    oxygen: state.biomass(group) * wild.oxygen_mg_kg_h.units * all,
  }
}

// Only the survivors' growth is harvested. So after early losses, none of what's produced dies.
pub spec fn carp_books(pond: Pond, state: State, species: Int) -> Books {
  opaque

  require 0 <= species < pond.carp.size

  carp = pond.carp[species]
  growth = living(pond, state, species) * batch_growth(carp)
  survivors = state.batches(species) * state.parts * carp.survival_percent.units
  harvested = survivors * batch_growth(carp) * one * all
  Books {
    produces: growth * one * all,
    eaten: 0,
    harvested,
    dies: growth * one * all - harvested,
    droppings: growth * passed_out(carp.feeding),
    oxygen: living(pond, state, species) * carp.batch_size * final_weight(pond, carp)
      * carp.oxygen_mg_kg_h.units,
  }
}

pub spec fn books(pond: Pond, state: State) -> [Books] {
  claim result.size == pond.wild.size + pond.carp.size

  range_list(0, pond.wild.size + pond.carp.size).map(at => {
    if at < pond.wild.size {
      wild_books(pond, state, at)
    } else {
      carp_books(pond, state, at - pond.wild.size)
    }
  })
}

pub spec fn waste(pond: Pond, state: State) -> Int {
  opaque
  books(pond, state).sum(group => group.dies + group.droppings)
}

pub spec fn feed_supply(feed: Feed) -> Int { feed.kg_day.units * 1000 * one * all * all }

// The edible part of what a wild group grows, at its measured biomass or the most it can reach.
pub spec fn wild_supply(pond: Pond, wild: Wild) -> Int {
  top_biomass(pond, wild) * wild.growth_percent_day.units * wild.edible_percent.units
}

// The manure and the recycled waste, as a flow times `all`.
pub spec fn detritus_supply(pond: Pond, state: State) -> Int {
  manure = pond.detritus.manure_kg_day.units * 1000 * one * all * all
  manure * state.parts * all + waste(pond, state) * pond.detritus.recycled_percent.units
}

// The detritus that nothing eats, in the same scale.
pub spec fn rotting(pond: Pond, state: State) -> Int {
  detritus_supply(pond, state) - eaten(pond, state, detritus_name) * all
}

// Rule 1: no food is eaten faster than it's supplied.
pub spec fn has_enough_food(pond: Pond, state: State) -> Bool {
  (every feed in pond.feeds {
    eaten(pond, state, feed.name) <= feed_supply(feed) * state.parts
  })
    and (every wild in pond.wild {
      eaten(pond, state, wild.name) <= wild_supply(pond, wild) * state.parts
    })
    and eaten(pond, state, detritus_name) * all <= detritus_supply(pond, state)
}

// What the living groups breathe, in the scale of `Books.oxygen`.
pub spec fn breathing(pond: Pond, state: State) -> Int {
  opaque
  books(pond, state).sum(group => group.oxygen)
}

// The oxygen that's used or added between dusk and dawn is in a scale in which a level in mg/L, as
// a figure, is multiplied by this.
pub spec fn water(pond: Pond) -> Int {
  claim result > 0

  pond.area_m2.units * pond.depth_m.units * 1000 * 1000 * all * mg_an_hour()
}

// Takes mg an hour, in the scale of `Books.oxygen`, to mg a day, in that of `rotting` times a
// figure.
pub inline spec fn mg_an_hour() -> Int { 24 * one * all * all }

pub spec fn used_by_breathing(pond: Pond, state: State) -> Int {
  breathing(pond, state) * mg_an_hour() * pond.oxygen.night_hours.units
}

pub spec fn used_by_mud(pond: Pond) -> Int {
  pond.area_m2.units * pond.oxygen.mud_mg_m2_h.units * 1000 * all * mg_an_hour()
    * pond.oxygen.night_hours.units
}

pub spec fn used_by_rotting(pond: Pond, state: State) -> Int {
  rotting(pond, state) * pond.oxygen.decay_mg_kg.units * pond.oxygen.night_hours.units
}

pub spec fn added_by_aerator(pond: Pond) -> Int {
  pond.oxygen.aerator_g_h.units * 1000 * biomass_kg * all * mg_an_hour()
    * pond.oxygen.night_hours.units
}

pub spec fn fall_by_dawn(pond: Pond, state: State) -> Int {
  used_by_breathing(pond, state)
    + used_by_rotting(pond, state)
    + (used_by_mud(pond) - added_by_aerator(pond)) * state.parts
}

// Rule 2: dawn oxygen isn't below the farmer's limit, even on the last night.
pub spec fn has_enough_oxygen(pond: Pond, state: State) -> Bool {
  level = water(pond) * state.parts
  pond.oxygen.dusk_mg_l.units * level - fall_by_dawn(pond, state)
    >= pond.oxygen.dawn_limit_mg_l.units * level
}

// Rule 3: fish come in whole batches, and never more than the hatchery has.
pub spec fn is_in_stock(pond: Pond, mix: [Int]) -> Bool {
  mix.size == pond.carp.size
    and every at, carp in pond.carp { 0 <= mix[at] * carp.batch_size <= carp.hatchery_fish }
}

// One whole unit of money, in the scale of a flow times a figure, as what's paid out is.
pub inline spec fn coin() -> Int { flow_kg() * one }

pub spec fn price(prices: Prices, name: Str) -> Int {
  opaque
  prices.get(name)?.units else 0
}

// What the young fish cost, as a figure. Those that are lost early have been paid for too.
pub spec fn young_cost(pond: Pond, money: Money, state: State) -> Int {
  opaque
  range_list(0, pond.carp.size).sum(at => {
    state.batches(at) * state.parts * pond.carp[at].batch_size
      * price(money.young_per_fish, pond.carp[at].name)
  })
}

pub spec fn feed_cost(pond: Pond, money: Money, state: State) -> Int {
  opaque
  range_list(0, pond.feeds.size).sum(at => {
    eaten(pond, state, pond.feeds[at].name) * pond.season_days
      * price(money.feed_per_kg, pond.feeds[at].name)
  })
}

pub spec fn paid_out(pond: Pond, money: Money, state: State) -> Int {
  (young_cost(pond, money, state) + money.other_costs.units * state.parts) * flow_kg()
    + feed_cost(pond, money, state)
}

// Rule 7: no more is paid out than the budget, if there is one.
pub spec fn is_within_budget(pond: Pond, state: State) -> Bool {
  money = pond.money else return true
  budget = money.budget else return true
  paid_out(pond, money, state) <= budget.units * flow_kg() * state.parts
}

pub spec fn keeps_the_rules(pond: Pond, state: State) -> Bool {
  has_enough_food(pond, state)
    and has_enough_oxygen(pond, state)
    and is_within_budget(pond, state)
    and is_in_stock(pond, state.mix)
}

// The mix keeps the rules whichever species have early losses.
pub spec fn is_safe(pond: Pond, mix: [Int]) -> Bool {
  every state: State {
    if state.mix == mix and is_steady(pond, state) { keeps_the_rules(pond, state) }
  }
}

// The weight of one batch's survivors on the last day, in the scale of `growth_kg`.
pub spec fn batch_harvest(pond: Pond, carp: Carp) -> Int {
  carp.batch_size * carp.survival_percent.units * final_weight(pond, carp)
}

pub spec fn harvest(pond: Pond, mix: [Int]) -> Int {
  range_list(0, pond.carp.size).sum(at => (mix.get(at) else 0) * batch_harvest(pond, pond.carp[at]))
}

// How far this many batches' harvest is above the species' promise, in the same scale.
pub spec fn beyond_promise(pond: Pond, carp: Carp, batches: Int) -> Int {
  batches * batch_harvest(pond, carp) - carp.promised_kg.units * 1000 * all
}

// Rule 8: the harvest covers every promise.
pub spec fn keeps_promises(pond: Pond, mix: [Int]) -> Bool {
  every at, carp in pond.carp { beyond_promise(pond, carp, mix.get(at) else 0) >= 0 }
}

// Rule 4 compares the plan with these mixes.
pub spec fn could_be_planned(pond: Pond, mix: [Int]) -> Bool {
  is_safe(pond, mix) and keeps_promises(pond, mix)
}

// What the harvest sells for, in the scale of `growth_kg` times a figure.
pub spec fn taken_in(pond: Pond, money: Money, state: State) -> Int {
  opaque
  range_list(0, pond.carp.size).sum(at => {
    state.batches(at) * state.parts * batch_harvest(pond, pond.carp[at])
      * price(money.harvest_per_kg, pond.carp[at].name)
  })
}

// This is in the scale of `coin`.
pub spec fn profit(pond: Pond, money: Money, state: State) -> Int {
  opaque
  taken_in(pond, money, state) * one * all - paid_out(pond, money, state)
}

// How much more profit one state has than another, times the parts of both.
pub spec fn profit_lead(pond: Pond, money: Money, state: State, other: State) -> Int {
  profit(pond, money, state) * other.parts - profit(pond, money, other) * state.parts
}

// Rule 4, for profit: with every fish alive, the mix has more profit than the other, or the same
// profit and at least as large a harvest.
pub spec fn pays_as_well(pond: Pond, money: Money, mix: [Int], other: [Int]) -> Bool {
  opaque
  every mine: State {
    every theirs: State {
      if mine.is_for(pond, mix, []) and theirs.is_for(pond, other, []) {
        lead = profit_lead(pond, money, mine, theirs)
        lead > 0 or (lead == 0 and harvest(pond, mix) >= harvest(pond, other))
      }
    }
  }
}

// Rule 5: what each group produces is eaten, is harvested or dies, and none of those is negative.
pub spec fn books_balance(pond: Pond, state: State) -> Bool {
  every group in books(pond, state) {
    group.produces == group.eaten + group.harvested + group.dies
      and group.eaten >= 0
      and group.harvested >= 0
      and group.dies >= 0
      and group.droppings >= 0
  }
}

// What enters the pond's food web: the feed that's eaten, what the plants grow, and manure.
pub spec fn comes_in(pond: Pond, state: State) -> Int {
  fed = pond.feeds.sum(feed => eaten(pond, state, feed.name))
  grown = range_list(0, pond.wild.size)
    .sum(at => if pond.wild[at].feeding is none { wild_books(pond, state, at).produces } else { 0 })
  fed + grown + pond.detritus.manure_kg_day.units * 1000 * one * all * all * state.parts
}

// The rest of rule 5: the harvest and the rotting detritus weigh no more than what comes in.
pub spec fn nothing_comes_from_nowhere(pond: Pond, state: State) -> Bool {
  books(pond, state).sum(group => group.harvested) * all + rotting(pond, state)
    <= comes_in(pond, state) * all
}

// Rule 6, for figures that are each in range: they fit together.
pub spec fn fits_together(pond: Pond) -> Bool {
  names =
    food_names(pond) + pond.carp.map(carp => carp.name) + [Text(oxygen_name), Text(hatchery_name)]
  pond.carp.size > 0
    and pond.oxygen.dawn_limit_mg_l <= pond.oxygen.dusk_mg_l
    and (every at in 0..names.size {
      every earlier in 0..at { names[earlier] != names[at] }
    })
    and (every wild in pond.wild {
      if wild.feeding is some(feeding) { is_possible(feeding, food_names(pond)) }
    })
    and (every carp in pond.carp { is_possible(carp.feeding, food_names(pond)) })
    and if pond.money is some(money) {
      not names.has(budget_name)
        and not names.has(prices_name)
        and are_prices_of(money.young_per_fish, pond.carp.map(carp => carp.name))
        and are_prices_of(money.harvest_per_kg, pond.carp.map(carp => carp.name))
        and are_prices_of(money.feed_per_kg, pond.feeds.map(feed => feed.name))
    }
}

// Each of these has a price, and nothing else does.
pub spec fn are_prices_of(prices: Prices, names: [Text]) -> Bool {
  (every name in names { prices.has(name) }) and every name, _ in prices { names.has(name) }
}

pub spec fn food_names(pond: Pond) -> [Text] {
  [Text(detritus_name)] + pond.feeds.map(feed => feed.name) + pond.wild.map(wild => wild.name)
}

// The diet shares 100 percent among these foods, and growth and droppings don't outweigh the food.
pub spec fn is_possible(feeding: Feeding, foods: [Text]) -> Bool {
  (every food, _ in feeding.diet_percent { foods.has(food) })
    and feeding.diet_percent.entry_list().sum(entry => entry.value.units) == all
    and one * all + passed_out(feeding) <= feeding.kg_per_kg_growth.units * all
}
