import ./pond { Amount, Carp, Figure, Money, Positive, max_count }
import ./report
import ./samples { Sample, algae, fleas, grass, priced_village, small, village, young_bighead }

fn planned(sample: Sample) -> Plan { plan(sample.pond()) else panic("a mix is allowed") }

test "each species is stocked as far as its food goes" {
  best = planned(small)
  expect best.verdict.alive.mix == [4, 10]
  expect best.obstacles == [[:shortage(grass)], [:shortage(fleas)]]
  expect best.limiting(small.pond()) == ["grass", "fleas"]
}

test "the hatchery limits a pond that has room to spare" {
  best = planned(small.set("grass carp.hatchery_fish", "299").set("bighead.hatchery_fish", "49"))
  expect best.verdict.alive.mix == [2, 0]
  expect best.limiting(small.pond()) == ["the hatchery"]
}

test "a food that's eaten only by another food can be the limit" {
  best = planned(small.set("algae.edible_percent", "30"))
  expect best.verdict.alive.mix == [4, 5] and best.obstacles[1] == [:shortage(algae)]
}

// Rotting detritus takes too much oxygen, unless bighead eat it.
const rotting = small
  .set("bighead.diet_percent", `{"detritus": 100}`)
  .set("decay_mg_kg", "320000")
  .set("bighead.oxygen_mg_kg_h", "40")

test "fish that eat rotting matter can save a pond that fails without them" {
  pond = rotting.pond()
  expect not Judge(pond).verdict([0, 0]).is_allowed()
  expect plan(pond)?.verdict.alive.mix == [0, 12]
}

test "a promise is to blame in a pond that other fish would save" {
  pond = rotting.promise("grass carp", "1").pond()
  expect plan(pond) is none and impasse(pond) is :overpromised([], _)
}

test "a pond may take the whole of the largest hatchery" {
  best = planned(
    small
      .set("area_m2", "9000000000000")
      .set("bighead.batch_size", "1")
      .set("bighead.young_weight_g", "0.000001")
      .set("bighead.growth_g_day", "0.000001")
      .set("bighead.hatchery_fish", "{max_count}")
  )

  expect best.verdict.alive.mix == [4, max_count]
    and best.obstacles[1] == [:shortage(young_bighead)]
}

// A sliver of a batch of the giants would outweigh all else, so the best fractional mix says
// nothing of where the best whole one is. The search once wandered here for minutes.
test "a species that's far too big for the pond changes nothing" {
  var lake = village.pond()
  lake.area_m2 = 2_000_000
  lake.feeds[1].kg_day = 8000
  lake.carp[1].batch_size = 1
  lake.carp[1].hatchery_fish = 3_000_000
  lake.carp[1].survival_percent = 33.333333
  lake.carp[2].hatchery_fish = 600_000
  lake.carp[3].growth_g_day = 9_000_000_000_000
  lake.carp[4].hatchery_fish = 100_000
  with_giants = plan(lake)?.verdict.alive.mix
  lake.carp[3].hatchery_fish = 0
  expect with_giants is not none and with_giants == plan(lake)?.verdict.alive.mix
}

// Makes a lot that eats as one of the village's species does.
fn lot(
  kind: Size,
  batch_size: Int,
  hatchery_fish: Int,
  young_g: Positive,
  growth_g: Positive,
) -> Carp {
  Carp {
    ..village.pond().carp[kind],
    name: "{young_g} g, growing {growth_g}",
    batch_size,
    hatchery_fish,
    young_weight_g: young_g,
    growth_g_day: growth_g,
  }
}

// Countless mixes come within a gram of the best.
test "a village pond whose lots all yield the same for their oxygen gets a plan" {
  var p = village.pond()
  p.area_m2 = 2518
  p.oxygen.decay_mg_kg = 0
  p.wild[1].biomass_g_m2 = :measured(40)
  p.wild[2].biomass_g_m2 = :measured(250)
  p.carp = [
    lot(2, 1, 500, 349.3, 4.2),
    lot(0, 1, 500, 456.01, 5.66),
    lot(3, 10, 200, 146.76, 4.93),
    lot(1, 50, 5000, 90, 6),
    lot(4, 1, 500, 341.8, 7),
    lot(3, 100, 200, 174, 5),
    lot(2, 100, 1000, 302, 5.2),
    lot(4, 10, 1000, 77.233026, 3.656497),
    lot(1, 100, 200, 391, 4.48),
    lot(1, 10, 500, 277.1, 5.1),
    lot(3, 1, 5000, 40.53, 6.93),
    lot(0, 50, 5000, 443.026197, 3.070945),
  ].map(carp => Carp { ..carp, survival_percent: 90, oxygen_mg_kg_h: 250 })
  mix = plan(p)?.verdict.alive.mix else panic("a mix is allowed")
  harvests = List.filled_by(
    mix.size,
    at => food_web.batch_harvest_kg(p, p.carp[at]).times(fraction.whole(mix[at])),
  )
  expect fraction.sum(harvests).to_fixed(1) == "3671.2"
}

test "a lake with twin lots, and stocks of billions, gets a plan" {
  var lake = village.pond()
  lake.area_m2 = 298_900_000
  lake.detritus.manure_kg_day = 3_000_000
  lake.feeds[0].kg_day = 9_000_000
  lake.feeds[1].kg_day = 800_000
  lake.carp = [
    Carp {
      ..lot(1, 1, 10.pow(14) - 1, 16.581906, 4_189_620_118.988185),
      survival_percent: 47.114472,
    },
    lot(3, 1, 10.pow(10) - 1, 0.000001, 2.8),
    lot(0, 1, 10.pow(8) - 1, 250, 6),
    lot(3, 20, 10.pow(15) - 1, 0.000928, 2.801),
    lot(0, 20, 10.pow(17) - 1, 250, 6.001),
  ]
  expect plan(lake)?.has_fish() == true
}

// Returns the priced village with each species in several sizes. For each species, `sizes` has the
// grams and the price of each.
fn with_sizes(sizes: [List<(Positive, Amount)>], budget: Amount?) -> Pond {
  var p = priced_village.pond(), lots = List<Carp>()
  prices = p.money else panic("it has prices")
  var money = Money { feed_per_kg: prices.feed_per_kg, other_costs: prices.other_costs, budget }
  for at, carp in p.carp {
    for (young_weight_g, price) in sizes[at] {
      name = "{carp.name} {young_weight_g} g"
      lots.push(Carp { ..carp, name, young_weight_g })
      money.young_per_fish[name] = price
      money.harvest_per_kg[name] = prices.harvest_per_kg.get(carp.name) else panic("it's priced")
    }
  }

  Pond { ..p, carp: lots, money }
}

// Each species comes in six sizes, 10 g apart, at 14 a kg. The hatchery has 200 of each.
fn with_even_sizes(batch_size: Int, budget: Amount?) -> Pond {
  sizes = [250, 60, 80, 50, 400].map(least => {
    List.filled_by(6, at => {
      grams = least + 10 * at
      (Positive(Figure.units(grams * 1_000_000)), Amount(Figure.units(grams * 14_000)))
    })
  })

  p = with_sizes(sizes, budget)
  Pond { ..p, carp: p.carp.map(carp => Carp { ..carp, batch_size, hatchery_fish: 200 }) }
}

// Plans the pond with its kinds in their own order, and in reverse.
fn expect_plan(take p: Pond, aim: Aim, lines: Str) {
  if each(false, true) { p.carp.reverse() }
  expect report.plan(p, plan(p, aim) else panic("a mix is allowed")).contains(lines)
}

fn expect_allowed(p: Pond, mix: [Int], lines: Str) {
  found = Judge(p).verdict(mix)
  expect found.is_allowed() and report.trial(p, found).contains(lines)
}

test "a list of sizes with two batches of each is soon planned for profit" {
  var p = with_even_sizes(100, none)
  p.area_m2 = 4000
  p.detritus.manure_kg_day = 60
  p.feeds[0].kg_day = 180
  p.feeds[1].kg_day = 16
  expect_plan(p, :profit, "harvest: 3798.8 kg after 240 days\nExpected profit: 21321.38\n")
}

test "a list of sizes in small batches is soon planned within a budget" {
  p = with_even_sizes(10, 8000)
  best = [
    2, 0, 0, 0, 0, 0, 20, 20, 20, 20, 20, 19, 3, 20, 8, 1, 0, 0, 20, 20, 20, 20, 9, 0, 0, 0, 0, 0,
    0, 0,
  ]
  expect_allowed(p, best, "harvest: 1722.9 kg")
  expect_plan(p, :harvest, "harvest: 1722.9 kg")
}

test "a list of sizes with uneven prices is soon planned within a budget" {
  p = with_sizes(
    [
      [(125, 1.75), (250, 3.31), (375, 5.65), (500, 5.84), (625, 7.79), (750, 12.31)],
      [(30, 0.28), (60, 0.46), (90, 0.62), (120, 1.2), (150, 1.32), (180, 1.62)],
      [(40, 0.56), (80, 0.8), (120, 1.36), (160, 2.16), (200, 2.2), (240, 2.73)],
      [(25, 0.34), (50, 0.81), (75, 1.16), (100, 1.83), (125, 1.94), (150, 2.4)],
      [(200, 3.35), (400, 8.83), (600, 9.63), (800, 18.59), (1000, 19.78), (1200, 20.76)],
    ],
    10_867,
  )
  best = [6, 0, 0, 0, 0, 0, 0, 0, 13, 0, 0, 9, 0, 0, 0, 0, 0, 0, 0, 3, 4, 0, 8, 2, 0, 0, 0, 0, 0, 0]
  expect_allowed(p, best, "harvest: 2612.2 kg")
  expect_plan(p, :harvest, "harvest: 2612.2 kg")
}
