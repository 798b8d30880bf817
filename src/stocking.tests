import ./pond { max_count }
import ./samples { small }

fn planned(changes: [(Str, Str)]) -> Plan { plan(small(changes)) else panic("a mix is allowed") }

test "each species is stocked as far as its food goes" {
  best = planned([])
  expect best.outcome.mix == [4, 10]
  expect best.obstacles == [[:food("grass")], [:food("fleas")]]
  expect best.limiting() == ["grass", "fleas"]
}

test "the hatchery limits a pond that has room to spare" {
  best = planned([(`"hatchery_fish": 1000`, `"hatchery_fish": 299`), ("620", "49")])
  expect best.outcome.mix == [2, 0]
  expect best.limiting() == ["the hatchery"]
}

test "a food that's eaten only by another food can be the limit" {
  best = planned([(`"edible_percent": 80`, `"edible_percent": 30`)])
  expect best.outcome.mix == [4, 5] and best.obstacles[1] == [:food("algae")]
}

test "fish that eat rotting matter can save a pond that fails without them" {
  pond =
    small([(`"fleas": 100`, `"detritus": 100`), ("2400", "320000"), (`_kg_h": 400`, `_kg_h": 40`)])
  expect not outcome.of_no_fish(pond).is_allowed()
  expect plan(pond)?.outcome.mix == [0, 12]
}

test "a pond may take the whole of the largest hatchery" {
  best = planned([
    (`"area_m2": 1000`, `"area_m2": 9000000000000`),
    (`"batch_size": 50`, `"batch_size": 1`),
    (`"young_weight_g": 50`, `"young_weight_g": 0.000001`),
    (`"growth_g_day": 2`, `"growth_g_day": 0.000001`),
    ("620", "{max_count}"),
  ])

  expect best.outcome.mix == [4, max_count] and best.obstacles[1] == [:hatchery("bighead")]
}

const village: [u8] = embed "../examples/village-pond.json"

// A sliver of a batch of the giants would outweigh all else, so the best fractional mix says
// nothing of where the best whole one is. The search once wandered here for minutes.
test "a species that's far too big for the pond changes nothing" {
  var lake = pond.read(village)
  lake.area_m2 = 2_000_000
  lake.feeds[1].kg_day = 8000
  lake.carp[1].batch_size = 1
  lake.carp[1].hatchery_fish = 3_000_000
  lake.carp[1].survival_percent = 33.333333
  lake.carp[2].hatchery_fish = 600_000
  lake.carp[3].growth_g_day = 9_000_000_000_000
  lake.carp[4].hatchery_fish = 100_000
  with_giants = plan(lake)?.outcome.mix
  lake.carp[3].hatchery_fish = 0
  expect with_giants is not none and with_giants == plan(lake)?.outcome.mix
}
