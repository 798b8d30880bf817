import ./pond { Carp, Positive, max_count }
import ./samples { small }

fn planned(changes: [(Str, Str)]) -> Plan { plan(small(changes)) else panic("a mix is allowed") }

test "each species is stocked as far as its food goes" {
  best = planned([])
  expect best.verdict.alive.mix == [4, 10]
  expect best.obstacles == [[:food("grass")], [:food("fleas")]]
  expect best.limiting() == ["grass", "fleas"]
}

test "the hatchery limits a pond that has room to spare" {
  best = planned([(`"hatchery_fish": 1000`, `"hatchery_fish": 299`), ("620", "49")])
  expect best.verdict.alive.mix == [2, 0]
  expect best.limiting() == ["the hatchery"]
}

test "a food that's eaten only by another food can be the limit" {
  best = planned([(`"edible_percent": 80`, `"edible_percent": 30`)])
  expect best.verdict.alive.mix == [4, 5] and best.obstacles[1] == [:food("algae")]
}

test "fish that eat rotting matter can save a pond that fails without them" {
  pond =
    small([(`"fleas": 100`, `"detritus": 100`), ("2400", "320000"), (`_kg_h": 400`, `_kg_h": 40`)])
  expect not Judge(pond).verdict([0, 0]).is_allowed()
  expect plan(pond)?.verdict.alive.mix == [0, 12]
}

test "a promise is to blame in a pond that other fish would save" {
  var pond =
    small([(`"fleas": 100`, `"detritus": 100`), ("2400", "320000"), (`_kg_h": 400`, `_kg_h": 40`)])
  pond.carp[0].promised_kg = 1
  expect plan(pond) is none and impasse(pond) is :overpromised(_)
}

test "a pond may take the whole of the largest hatchery" {
  best = planned([
    (`"area_m2": 1000`, `"area_m2": 9000000000000`),
    (`"batch_size": 50`, `"batch_size": 1`),
    (`"young_weight_g": 50`, `"young_weight_g": 0.000001`),
    (`"growth_g_day": 2`, `"growth_g_day": 0.000001`),
    ("620", "{max_count}"),
  ])

  expect best.verdict.alive.mix == [4, max_count] and best.obstacles[1] == [:hatchery("bighead")]
}

const village: [u8] = embed "../examples/village-pond.json"

// A sliver of a batch of the giants would outweigh all else, so the best fractional mix says
// nothing of where the best whole one is. The search once wandered here for minutes.
test "a species that's far too big for the pond changes nothing" {
  var lake = pond.read(village)
  lake.area_m2 = 2_000_000
  lake.feeds[1].kg_day = 8000
  lake.carp[1].batch_size = 1
  lake.carp[1].hatchery_fish = 3_000_000
  lake.carp[1].survival_percent = 33.333333
  lake.carp[2].hatchery_fish = 600_000
  lake.carp[3].growth_g_day = 9_000_000_000_000
  lake.carp[4].hatchery_fish = 100_000
  with_giants = plan(lake)?.verdict.alive.mix
  lake.carp[3].hatchery_fish = 0
  expect with_giants is not none and with_giants == plan(lake)?.verdict.alive.mix
}

// Makes a lot that eats as one of the village's species does.
fn lot(
  kind: Size,
  batch_size: Int,
  hatchery_fish: Int,
  young_g: Positive,
  growth_g: Positive,
) -> Carp {
  Carp {
    ..pond.read(village).carp[kind],
    name: "{young_g} g, growing {growth_g}",
    batch_size,
    hatchery_fish,
    young_weight_g: young_g,
    growth_g_day: growth_g,
  }
}

// Countless mixes come within a gram of the best.
test "a village pond whose lots all yield the same for their oxygen gets a plan" {
  var p = pond.read(village)
  p.area_m2 = 2518
  p.oxygen.decay_mg_kg = 0
  p.wild[1].biomass_g_m2 = :measured(40)
  p.wild[2].biomass_g_m2 = :measured(250)
  p.carp = [
    lot(2, 1, 500, 349.3, 4.2),
    lot(0, 1, 500, 456.01, 5.66),
    lot(3, 10, 200, 146.76, 4.93),
    lot(1, 50, 5000, 90, 6),
    lot(4, 1, 500, 341.8, 7),
    lot(3, 100, 200, 174, 5),
    lot(2, 100, 1000, 302, 5.2),
    lot(4, 10, 1000, 77.233026, 3.656497),
    lot(1, 100, 200, 391, 4.48),
    lot(1, 10, 500, 277.1, 5.1),
    lot(3, 1, 5000, 40.53, 6.93),
    lot(0, 50, 5000, 443.026197, 3.070945),
  ].map(carp => Carp { ..carp, survival_percent: 90, oxygen_mg_kg_h: 250 })
  mix = plan(p)?.verdict.alive.mix else panic("a mix is allowed")
  harvests = List.filled_by(
    mix.size,
    at => food_web.batch_harvest_kg(p, p.carp[at]).times(fraction.whole(mix[at])),
  )
  expect fraction.sum(harvests).to_fixed(1) == "3671.2"
}

test "a lake with twin lots, and stocks of billions, gets a plan" {
  var lake = pond.read(village)
  lake.area_m2 = 298_900_000
  lake.detritus.manure_kg_day = 3_000_000
  lake.feeds[0].kg_day = 9_000_000
  lake.feeds[1].kg_day = 800_000
  lake.carp = [
    Carp {
      ..lot(1, 1, 10.pow(14) - 1, 16.581906, 4_189_620_118.988185),
      survival_percent: 47.114472,
    },
    lot(3, 1, 10.pow(10) - 1, 0.000001, 2.8),
    lot(0, 1, 10.pow(8) - 1, 250, 6),
    lot(3, 20, 10.pow(15) - 1, 0.000928, 2.801),
    lot(0, 20, 10.pow(17) - 1, 250, 6.001),
  ]
  expect plan(lake)?.has_fish() == true
}
