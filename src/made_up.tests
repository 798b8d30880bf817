// Makes up small ponds of many shapes, one for each seed.
import random { Rng }
import ./model
import ./pond { Biomass, Carp, Detritus, Feed, Feeding, Figure, Money, Oxygen, Percent, Pond, Wild }

// The seeds begin at 0 with plain ponds. Then come ponds where early losses matter, and then ponds
// with prices.
pub const first_lossy_seed = 200
pub const first_priced_seed = 400
pub const seed_count = 600

pub fn for_seed(seed: Int) -> Pond {
  if seed < first_lossy_seed { return plain_pond(seed) }
  if seed < first_priced_seed { lossy_pond(seed) } else { priced_pond(seed) }
}

// Returns the seed's pond with promises added. Most are near what some allowed mix yields, and
// that's seldom the best mix.
pub fn with_promises(seed: Int) -> Pond {
  var p = for_seed(seed), rng = random.new(seed + seed_count)
  allowed = model.every_mix(p).filter(mix => model.estimate(p, mix).shortages.is_empty())
  near = rng.choice(allowed) else List.filled(p.carp.size, 1)
  for species in 0..near.size {
    kg = model.harvest_of(p, species, near[species]).to_int() else panic("it's a small number")
    if rng.chance(0.7) {
      p.carp[species].promised_kg = figure(edit rng, kg / 2, kg + kg / 8)
    }

    if rng.chance(0.1) { p.carp[species].promised_kg = figure(edit rng, 0, 200) }
  }

  p
}

fn figure(edit rng: Rng, low: Int, high: Int) -> Figure {
  Figure.units(rng.between(low * 100, high * 100) * 10_000)
}

// Picks up to three of the foods, and perhaps a little of one more.
fn feeding(edit rng: Rng, foods: [Text], treat: Str) -> Feeding {
  var shares = Map<Text, Int>()
  shares[treat] = rng.between(0, 5)
  left = 100 - shares.values().sum()
  first = rng.between(0, left)
  for share in [first / 2, first - first / 2, left - first] {
    shares.get_or_insert(foods[rng.below(foods.size)], 0) += share
  }

  var diet_percent = Map<Text, Percent>()
  for food, share in shares { diet_percent[food] = Figure.units(share * 1_000_000) }
  Feeding {
    kg_per_kg_growth: figure(edit rng, 3, 6),
    droppings_percent: figure(edit rng, 0, 60),
    diet_percent,
  }
}

fn wild(edit rng: Rng, name: Str, low_g_m2: Int, take diet: Feeding?) -> Wild {
  g_m2 = figure(edit rng, low_g_m2, 3 * low_g_m2)
  Wild {
    name,
    biomass_g_m2: if rng.chance(0.4) { Biomass.measured(g_m2) } else { Biomass.at_most(g_m2) },
    growth_percent_day: figure(edit rng, 10, 30),
    edible_percent: figure(edit rng, 60, 100),
    oxygen_mg_kg_h: figure(edit rng, 0, 500),
    feeding: diet,
  }
}

pub fn numbered(kind: Str, count: Int) -> List<Text> { List.filled_by(count, at => "{kind} {at}") }

// A pond may have no feeds, plants or animals, or several of each. An animal's treat can be any
// food, even its own kind, so the balance has loops to solve.
fn plain_pond(seed: Int) -> Pond {
  var rng = random.new(seed)
  feeds = numbered("feed", rng.between(0, 3))
  plants = numbered("plant", rng.between(0, 2))
  animals = numbered("animal", rng.between(0, 3))
  staples = plants + ["detritus"]
  foods = staples + feeds + animals

  var groups = plants.map(name => wild(edit rng, name, 100, none))
  for name in animals {
    treat = if rng.chance(0.7) {
      animals[rng.below(animals.size)]
    } else {
      foods[rng.below(foods.size)]
    }

    groups.push(wild(edit rng, name, 10, feeding(edit rng, staples, treat)))
  }

  rng.shuffle(edit groups)
  Pond {
    area_m2: figure(edit rng, 800, 1200),
    depth_m: figure(edit rng, 1, 3),
    season_days: rng.between(100, 300),
    oxygen: Oxygen {
      dusk_mg_l: figure(edit rng, 6, 8),
      dawn_limit_mg_l: figure(edit rng, 2, 4),
      night_hours: figure(edit rng, 8, 12),
      mud_mg_m2_h: figure(edit rng, 0, 100),
      decay_mg_kg: figure(edit rng, 0, 200_000),
      aerator_g_h: figure(edit rng, 0, 100),
    },
    detritus: Detritus {
      manure_kg_day: figure(edit rng, 0, 10),
      recycled_percent: figure(edit rng, 0, 100),
    },
    feeds: feeds.map(name => Feed { name, kg_day: figure(edit rng, 0, 6) }),
    wild: groups,
    carp: List.filled_by(rng.between(1, 4), at => Carp {
      name: "carp {at}",
      batch_size: rng.between(50, 100),
      hatchery_fish: rng.between(0, 450),
      young_weight_g: figure(edit rng, 10, 300),
      growth_g_day: figure(edit rng, 1, 8),
      survival_percent: figure(edit rng, 50, 100),
      oxygen_mg_kg_h: figure(edit rng, 100, 500),
      feeding: feeding(edit rng, foods, foods[rng.below(foods.size)]),
    }),
  }
}

// Many fish die, detritus is scarce or takes much oxygen as it rots, and every other species lives
// on it.
fn lossy_pond(seed: Int) -> Pond {
  var p = plain_pond(seed), rng = random.new(-seed)
  p.wild = p.wild.map(group => Wild { ..group, biomass_g_m2: :at_most(figure(edit rng, 20, 100)) })
  p.feeds = p.feeds.map(feed => Feed { ..feed, kg_day: figure(edit rng, 10, 30) })
  p.detritus.manure_kg_day = figure(edit rng, 0, 6)
  p.oxygen.decay_mg_kg = figure(edit rng, 0, 4_000_000)
  staple = p.feeds.first()?.name else "detritus"
  for at, edit carp in p.carp {
    food = if at % 2 == 0 { "detritus" } else { staple }
    carp.survival_percent = figure(edit rng, 30, 90)
    carp.feeding =
      feeding(edit rng, [food, food] + carp.feeding.diet_percent.keys().first_items(1), food)
  }

  p
}

// It's every second pond of the other two kinds, with prices at which some species lose money. Most
// have a budget.
fn priced_pond(seed: Int) -> Pond {
  p = for_seed(2 * (seed - first_priced_seed))
  var rng = random.new(seed)
  var money = Money { other_costs: figure(edit rng, 0, 300) }
  for feed in p.feeds { money.feed_per_kg[feed.name] = figure(edit rng, 0, 1) }
  for carp in p.carp {
    money.young_per_fish[carp.name] = figure(edit rng, 0, 5)
    money.harvest_per_kg[carp.name] = figure(edit rng, 0, 15)
  }

  if rng.chance(0.7) { money.budget = figure(edit rng, 0, 2000) }
  Pond { ..p, money }
}
