import ./samples { algae, fleas, grass, small, young_bighead }
import ./verdict { Judge }

fn short_of(pond: Pond, mix: [Int]) -> List<Resource> {
  found = Judge(pond).verdict(mix)
  expect found.is_allowed() == found.shortages().is_empty()
  found.shortages().map(case => case.usage.resource)
}

test "a food may be eaten as fast as it's supplied, and no faster" {
  expect short_of(small.pond(), [4, 10]).is_empty()
  expect short_of(small.pond(), [5, 10]) == [grass]
  expect short_of(small.pond(), [4, 11]) == [fleas]
  expect short_of(small.set("grass.kg_day", "59.999999").pond(), [4, 0]) == [grass]
}

// A batch of bighead eats 1 kg of bran a day.
test "each feed has its own supply" {
  pond = small.replace(`"kg_day": 60}`, `"kg_day": 60}, {"name": "bran", "kg_day": 3}`)
    .set("bighead.diet_percent", `{"bran": 100}`)
    .pond()
  bran = Resource.feed(1)
  expect short_of(pond, [4, 3]).is_empty()
  expect short_of(pond, [4, 4]) == [bran]
  expect short_of(pond, [5, 3]) == [grass]
}

test "carp can run out of what their food eats" {
  pond = small.set("algae.edible_percent", "30").pond()
  expect short_of(pond, [0, 5]).is_empty()
  expect short_of(pond, [0, 6]) == [algae]
}

test "one species' droppings feed another" {
  pond = small
    .set("bighead.diet_percent", `{"detritus": 100}`)
    .set("bighead.hatchery_fish", "9000")
    .set("depth_m", "4")
    .pond()
  expect short_of(pond, [0, 90]) == [:detritus]
  expect short_of(pond, [4, 90]).is_empty()
}

test "dawn oxygen may be at the limit, and no lower" {
  expect short_of(small.set("dawn_limit_mg_l", "5.97204").pond(), [2, 4]).is_empty()
  expect short_of(small.set("dawn_limit_mg_l", "5.972041").pond(), [2, 4]) == [:oxygen]
}

test "a limit of zero doesn't let the oxygen run out" {
  pond = small.set("dawn_limit_mg_l", "0").set("depth_m", "0.1").pond()
  expect short_of(pond, [1, 1]) == [:oxygen]
}

test "the hatchery doesn't sell part of a batch" {
  pond = small.set("bighead.hatchery_fish", "149").pond()
  expect short_of(pond, [0, 2]).is_empty()
  expect short_of(pond, [0, 3]) == [young_bighead]
}
