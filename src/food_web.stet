// Works out the steady balance of a pond that holds a given mix. Flows are in kg a day.
import ./equations { Equation }
import ./fraction { Fraction, percent, whole }
import ./pond { Carp, Feeding, Pond, Wild, detritus_name }

// One living group's books. What it produces is eaten, is harvested or dies.
pub data Group {
  name: Text,
  biomass_kg: Fraction,  // For carp, this is the weight on the last day.
  oxygen_mg_h: Fraction,
  produces: Fraction,
  eaten: Fraction,
  harvested: Fraction,
  dies: Fraction,
  droppings: Fraction,
}

// `supplied` is the most that may be eaten.
pub data Food { name: Text, supplied: Fraction, eaten: Fraction }

pub data Balance {
  groups: List<Group>,
  foods: List<Food>,
  recycled: Fraction,  // Droppings and dead matter that become detritus.
  rotting: Fraction,   // Detritus that nothing eats.
}

// What's left of a food when more is eaten than there is. Really that's nothing, but if it may go
// negative, each batch changes every flow by a fixed amount. A mix that has enough of every food
// gets the same balance both ways.
pub type Leftover = at_least_zero | may_be_negative

// This group is in a loop of unmeasured groups that eat each other as fast as they grow, or faster.
pub data NoBalance { group: Text }

data Eater { feeding: Feeding, produces: Fraction }

// `mix` has the number of batches of each species.
pub fn balance(pond: Pond, mix: [Int], leftover: Leftover = :at_least_zero) -> Balance {
  require mix.size == pond.carp.size

  carp = List.filled_by(mix.size, at => carp_group(pond, pond.carp[at], mix[at]))
  var eaters = List.filled_by(mix.size, at => {
    Eater { feeding: pond.carp[at].feeding, produces: carp[at].produces }
  })

  production = wild_production(pond, eaters)
  for at, wild in pond.wild {
    if wild.feeding is some(feeding) { eaters.push(Eater { feeding, produces: production[at] }) }
  }

  var groups = List<Group>(), foods = List<Food>()
  for feed in pond.feeds {
    foods.push(food(feed.name, fraction.of(feed.kg_day), eaters))
  }

  for at, wild in pond.wild {
    supplied = top_production(pond, wild).times(percent(wild.edible_percent))
    foods.push(food(wild.name, supplied, eaters))
    groups.push(wild_group(wild, production[at], demand(wild.name, eaters), leftover))
  }

  groups.append(carp)
  waste = fraction.sum(groups.map(group => group.dies.plus(group.droppings)))
  recycled = waste.times(percent(pond.detritus.recycled_percent))
  detritus = food(detritus_name, fraction.of(pond.detritus.manure_kg_day).plus(recycled), eaters)
  rotting = leftover.of(detritus.supplied, detritus.eaten)
  foods.push(detritus)
  Balance { groups, foods, recycled, rotting }
}

// The weight of one batch's survivors on the last day.
pub fn batch_harvest_kg(pond: Pond, carp: Carp) -> Fraction {
  whole(carp.batch_size).times(percent(carp.survival_percent)).times(final_weight_kg(pond, carp))
}

pub fn final_weight_kg(pond: Pond, carp: Carp) -> Fraction {
  gain = fraction.of(carp.growth_g_day).times(whole(pond.season_days))
  kg(fraction.of(carp.young_weight_g).plus(gain))
}

fn kg(grams: Fraction) -> Fraction { grams.over(whole(1000)) }

fn Leftover.of(self, amount: Fraction, eaten: Fraction) -> Fraction {
  match self {
    :at_least_zero if eaten.exceeds(amount) => whole(0)
    :at_least_zero | :may_be_negative => amount.minus(eaten)
  }
}

// Nobody knows when the losses come, so every fish that's bought eats and breathes to the end.
fn carp_group(pond: Pond, carp: Carp, batches: Int) -> Group {
  fish = whole(batches).times(whole(carp.batch_size))
  biomass_kg = fish.times(final_weight_kg(pond, carp))
  produces = fish.times(kg(fraction.of(carp.growth_g_day)))
  harvested = produces.times(percent(carp.survival_percent))
  Group {
    name: carp.name,
    biomass_kg,
    oxygen_mg_h: biomass_kg.times(fraction.of(carp.oxygen_mg_kg_h)),
    produces,
    eaten: whole(0),
    harvested,
    dies: produces.minus(harvested),
    droppings: droppings(carp.feeding, produces),
  }
}

fn wild_group(wild: Wild, produces: Fraction, eaten: Fraction, leftover: Leftover) -> Group {
  biomass_kg = produces.over(percent(wild.growth_percent_day))
  Group {
    name: wild.name,
    biomass_kg,
    oxygen_mg_h: biomass_kg.times(fraction.of(wild.oxygen_mg_kg_h)),
    produces,
    eaten,
    harvested: whole(0),
    dies: leftover.of(produces, eaten),
    droppings: if wild.feeding is some(feeding) { droppings(feeding, produces) } else { whole(0) },
  }
}

fn droppings(feeding: Feeding, produces: Fraction) -> Fraction {
  produces.times(fraction.of(feeding.kg_per_kg_growth)).times(percent(feeding.droppings_percent))
}

// How many kg of this food go into one kg of growth.
fn need_per_kg(feeding: Feeding, food_name: Str) -> Fraction {
  share = feeding.diet_percent.get(food_name) else return whole(0)
  fraction.of(feeding.kg_per_kg_growth).times(percent(share))
}

fn demand(food_name: Str, eaters: [Eater]) -> Fraction {
  fraction.sum(eaters.map(eater => eater.produces.times(need_per_kg(eater.feeding, food_name))))
}

fn food(name: Str, take supplied: Fraction, eaters: [Eater]) -> Food {
  Food { name, supplied, eaten: demand(name, eaters) }
}

// What a group produces at its measured biomass, or at the most that it can reach.
fn top_production(pond: Pond, wild: Wild) -> Fraction {
  g_m2 = match wild.biomass_g_m2 {
    :measured(amount) | :at_most(amount) => fraction.of(amount)
  }

  kg(g_m2.times(fraction.of(pond.area_m2))).times(percent(wild.growth_percent_day))
}

// Each wild group has an equation. Their unknowns are what the groups produce.
fn wild_production(pond: Pond, carp: [Eater]) -> List<Fraction> {
  system = List.filled_by(pond.wild.size, at => equation(pond, at, carp))
  equations.solve(system) catch runaway { fail NoBalance { group: pond.wild[runaway.at].name } }
}

fn equation(pond: Pond, at: Size, carp: [Eater]) -> Equation {
  wild = pond.wild[at]
  var factors = List.filled(pond.wild.size, whole(0))
  match wild.biomass_g_m2 {
    :measured(_) => {
      factors[at] = whole(1)
      Equation { factors, total: top_production(pond, wild) }
    }
    // The edible part of what it produces, less what wild groups eat, is what the carp eat.
    :at_most(_) => {
      factors[at] = percent(wild.edible_percent)
      for column, eater in pond.wild {
        feeding = eater.feeding else continue
        factors[column] = factors[column].minus(need_per_kg(feeding, wild.name))
      }

      Equation { factors, total: demand(wild.name, carp) }
    }
  }
}
