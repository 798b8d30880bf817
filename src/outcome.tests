import ./samples { small }
import ./verdict { Judge }

fn short_of(pond: Pond, mix: [Int]) -> List<Resource> {
  found = Judge(pond).verdict(mix)
  expect found.is_allowed() == found.shortages().is_empty()
  found.shortages().map(case => case.budget.resource)
}

test "a food may be eaten as fast as it's supplied, and no faster" {
  expect short_of(small(), [4, 10]).is_empty()
  expect short_of(small(), [5, 10]) == [:food("grass")]
  expect short_of(small(), [4, 11]) == [:food("fleas")]
  expect short_of(small([(`"kg_day": 60`, `"kg_day": 59.999999`)]), [4, 0]) == [:food("grass")]
}

// A batch of bighead eats 1 kg of bran a day.
test "each feed has its own supply" {
  pond = small([(`60}`, `60}, {"name": "bran", "kg_day": 3}`), (`"fleas": 100`, `"bran": 100`)])
  expect short_of(pond, [4, 3]).is_empty()
  expect short_of(pond, [4, 4]) == [:food("bran")]
  expect short_of(pond, [5, 3]) == [:food("grass")]
}

test "carp can run out of what their food eats" {
  pond = small([(`"edible_percent": 80`, `"edible_percent": 30`)])
  expect short_of(pond, [0, 5]).is_empty()
  expect short_of(pond, [0, 6]) == [:food("algae")]
}

test "one species' droppings feed another" {
  pond =
    small([(`"fleas": 100`, `"detritus": 100`), ("620", "9000"), (`"depth_m": 2`, `"depth_m": 4`)])
  expect short_of(pond, [0, 90]) == [:food("detritus")]
  expect short_of(pond, [4, 90]).is_empty()
}

test "dawn oxygen may be at the limit, and no lower" {
  expect short_of(small([(`_limit_mg_l": 3`, `_limit_mg_l": 5.97204`)]), [2, 4]).is_empty()
  expect short_of(small([(`_limit_mg_l": 3`, `_limit_mg_l": 5.972041`)]), [2, 4]) == [:oxygen]
}

test "a limit of zero doesn't let the oxygen run out" {
  pond = small([(`_limit_mg_l": 3`, `_limit_mg_l": 0`), (`"depth_m": 2`, `"depth_m": 0.1`)])
  expect short_of(pond, [1, 1]) == [:oxygen]
}

test "the hatchery doesn't sell part of a batch" {
  pond = small([("620", "149")])
  expect short_of(pond, [0, 2]).is_empty()
  expect short_of(pond, [0, 3]) == [:hatchery("bighead")]
}
