// A slow model of the pond, which against_model.tests compares the program with. It shares no code
// with the program. It works in floats, finds the balance by going round until it settles, and
// tries every mix.
import ./outcome { Resource }
import ./pond { Feeding, Figure, Pond, Prices, Wild }
import ./stocking { Aim, Obstacle }

// `foods` has what's supplied and what's eaten.
pub data Estimate {
  shortages: List<Resource>,
  foods: Map<Text, (F64, F64)>,
  wild_kg: List<F64>,
  harvest_kg: F64,
  dawn_mg_l: F64,
  paid_out: F64,
  profit: F64,
}

pub fn Estimate.spare_detritus(self) -> F64 {
  (supplied, eaten) = @foods.get("detritus") else panic("every pond has detritus")
  supplied - eaten
}

// `losses` has the positions of the species that have had early losses.
pub fn estimate(p: Pond, mix: [Int], losses: [Int] = []) -> Estimate {
  area = float(p.area_m2)
  var sold_out = List<Resource>(), harvest_kg = 0.0, mg_h = area * float(p.oxygen.mud_mg_m2_h)
  var by_carp = Map<Text, F64>(), carp_waste = 0.0, paid_out = 0.0, taken_in = 0.0
  for at, carp in p.carp {
    if mix[at] * carp.batch_size > carp.hatchery_fish { sold_out.push(:hatchery(at)) }
    var fish = F64(mix[at] * carp.batch_size), survival = float(carp.survival_percent) / 100.0
    grams = float(carp.young_weight_g) + float(carp.growth_g_day) * F64(p.season_days)
    harvest_kg += fish * survival * grams / 1000.0
    if p.money is some(money) {
      paid_out += fish * price(money.young_per_fish, carp.name)
      taken_in += fish * survival * grams / 1000.0 * price(money.harvest_per_kg, carp.name)
    }

    if losses.has(at) {
      fish *= survival
      survival = 1.0
    }

    growth = fish * float(carp.growth_g_day) / 1000.0
    mg_h += fish * grams / 1000.0 * float(carp.oxygen_mg_kg_h)
    carp_waste += eat(carp.feeding, growth, edit by_carp) + growth * (1.0 - survival)
  }

  var eaten = copy by_carp, waste = 0.0, biomass = List<F64>()
  for _ in 0..50 {
    biomass = p.wild.map(group => match group.biomass_g_m2 {
      :measured(g_m2) => float(g_m2) * area / 1000.0
      :at_most(_) => (eaten.get(group.name) else 0.0) / edible_per_kg(group)
    })

    eaten = copy by_carp
    waste = carp_waste
    for at, group in p.wild {
      growth = biomass[at] * float(group.growth_percent_day) / 100.0
      waste += growth
      if group.feeding is some(diet) { waste += eat(diet, growth, edit eaten) }
    }
  }

  var foods = Map<Text, (F64, F64)>()
  for feed in p.feeds {
    foods[feed.name] = (float(feed.kg_day), eaten.get(feed.name) else 0.0)
  }

  for at, group in p.wild {
    most_kg = match group.biomass_g_m2 {
      :measured(g) | :at_most(g) => float(g) * area / 1000.0
    }

    grazed = eaten.get(group.name) else 0.0
    foods[group.name] = (most_kg * edible_per_kg(group), grazed)
    waste -= min(grazed, biomass[at] * float(group.growth_percent_day) / 100.0)
    mg_h += biomass[at] * float(group.oxygen_mg_kg_h)
  }

  detritus = float(p.detritus.manure_kg_day) + waste * float(p.detritus.recycled_percent) / 100.0
  scavenged = eaten.get("detritus") else 0.0
  foods["detritus"] = (detritus, scavenged)
  rotting = max(detritus - scavenged, 0.0)
  mg_h += rotting * float(p.oxygen.decay_mg_kg) / 24.0 - float(p.oxygen.aerator_g_h) * 1000.0
  fall = max(mg_h, 0.0) * float(p.oxygen.night_hours) / (area * float(p.depth_m) * 1000.0)
  dawn_mg_l = float(p.oxygen.dusk_mg_l) - fall

  var shortages = List<Resource>()
  for name, (supplied, used) in foods {
    if used > supplied { shortages.push(food_named(p, name)) }
  }

  if dawn_mg_l < float(p.oxygen.dawn_limit_mg_l) { shortages.push(:oxygen) }
  if p.money is some(money) {
    a_day =
      p.feeds.sum(feed => (eaten.get(feed.name) else 0.0) * price(money.feed_per_kg, feed.name))
    paid_out += a_day * F64(p.season_days) + float(money.other_costs)
    if money.budget is some(budget) and paid_out > float(budget) { shortages.push(:budget) }
  }

  Estimate {
    shortages: shortages + sold_out,
    foods,
    wild_kg: biomass,
    harvest_kg,
    dawn_mg_l,
    paid_out,
    profit: taken_in - paid_out,
  }
}

fn food_named(p: Pond, name: Str) -> Resource {
  if p.feeds.find_where(feed => feed.name == name) is some(at) { return :feed(at) }
  if p.wild.find_where(group => group.name == name) is some(at) { return :wild(at) }
  :detritus
}

// Adds what this much growth eats to `eaten`, and returns its droppings.
fn eat(diet: Feeding, growth: F64, edit eaten: Map<Text, F64>) -> F64 {
  food_kg = growth * float(diet.kg_per_kg_growth)
  for food, share in diet.diet_percent {
    eaten.get_or_insert(food, 0.0) += food_kg * float(share) / 100.0
  }

  food_kg * float(diet.droppings_percent) / 100.0
}

fn edible_per_kg(group: Wild) -> F64 {
  float(group.growth_percent_day) * float(group.edible_percent) / 10_000.0
}

fn price(prices: Prices, name: Str) -> F64 { float(prices.get(name) else panic("it's priced")) }

pub fn float(number: Figure) -> F64 { F64(number.units) / 1e6 }

// It includes one batch more than the hatchery has.
pub fn every_mix(p: Pond) -> List<List<Int>> {
  var mixes: List<List<Int>> = [[]]
  for carp in p.carp {
    choices = carp.hatchery_fish / carp.batch_size + 2
    mixes = mixes.flat_map(mix => List.filled_by(choices, batches => mix + [batches]))
  }

  mixes
}

pub fn every_choice_of_losses(p: Pond) -> List<List<Int>> {
  var choices: List<List<Int>> = [[]]
  for at in 0..p.carp.size { choices += choices.map(losses => losses + [at]) }
  choices
}

// All that runs short with some choice of early losses, in the report's order.
pub fn shortages(p: Pond, mix: [Int]) -> List<Resource> {
  alive = estimate(p, mix)
  if p.wild.any(group => alive.shortages.has(food_named(p, group.name))) { return alive.shortages }

  // Money is only counted with every fish alive.
  short = alive.shortages
    + every_choice_of_losses(p)
      .flat_map(losses => estimate(p, mix, losses).shortages)
      .filter(resource => resource is not :budget)
  resources = alive.foods.keys().map(name => food_named(p, name))
    + [Resource.oxygen, Resource.budget]
    + List.filled_by(p.carp.size, at => Resource.hatchery(at))
  resources.filter(resource => short.has(resource))
}

// Of these mixes, returns the best that's allowed.
pub fn best(p: Pond, mixes: [List<Int>], aim: Aim) -> List<Int>? {
  mixes
    .map(mix => (mix, estimate(p, mix)))
    .filter(((_, alive)) => alive.shortages.is_empty())
    .sorted_by(
      ((_, alive)) => (if aim is :profit { -alive.profit } else { 0.0 }, -alive.harvest_kg)
    )
    .first_where(((mix, _)) => shortages(p, mix).is_empty())
    .map(((mix, _)) => mix)
}

// For each species, all that rules out one more batch of it.
pub fn obstacles(p: Pond, mix: [Int], aim: Aim = :harvest) -> List<List<Obstacle>> {
  List.filled_by(mix.size, species => {
    more = List.filled_by(mix.size, at => if at == species { mix[at] + 1 } else { mix[at] })
    var obstacles = shortages(p, more).map(resource => Obstacle.shortage(resource))
    if aim is :profit and estimate(p, more).profit < estimate(p, mix).profit {
      obstacles.push(:prices)
    }

    obstacles
  })
}

// The resources that no other beats at stopping species, in the order of the alphabet.
pub fn limiting(p: Pond, mix: [Int], aim: Aim = :harvest) -> List<Text> {
  obstacles = obstacles(p, mix, aim)
  var stops = estimate(p, mix).foods
    .keys()
    .map(name => (name, obstacles.count(short => short.has(:shortage(food_named(p, name))))))
  stops.push(("oxygen", obstacles.count(short => short.has(:shortage(:oxygen)))))
  stops.push(("the budget", obstacles.count(short => short.has(:shortage(:budget)))))
  stops.push(("the prices", obstacles.count(short => short.has(:prices))))
  sold_out = obstacles.count(short => short.any(each => each is :shortage(:hatchery(_))))
  stops.push(("the hatchery", sold_out))
  stops.filter(mine => stops.all(other => other.1 <= mine.1)).map(stop => stop.0).sorted()
}

pub fn harvest_of(p: Pond, species: Size, batches: Int) -> F64 {
  estimate(p, List.filled_by(p.carp.size, at => if at == species { batches } else { 0 })).harvest_kg
}

pub fn keeps_promise(p: Pond, species: Size, batches: Int) -> Bool {
  harvest_of(p, species, batches) >= float(p.carp[species].promised_kg)
}

// For each species, it counts up until the promise is kept.
pub fn fewest(p: Pond) -> List<Int> {
  List.filled_by(p.carp.size, species => {
    var batches = 0
    while not keeps_promise(p, species, batches) { batches += 1 }
    batches
  })
}

// The most that the farmer could buy toward the promises.
pub fn obtainable(p: Pond) -> List<Int> {
  var mix = fewest(p)
  for at, carp in p.carp {
    while mix[at] * carp.batch_size > carp.hatchery_fish { mix[at] -= 1 }
  }

  mix
}
