import ./samples { small }

fn shown(amounts: [Fraction]) -> Text {
  amounts.map(amount => amount.to_fixed(3).without_trailing_zeros()).join(" ")
}

fn Balance.books(self) -> List<Text> {
  @groups.map(g => shown([g.biomass_kg, g.produces, g.eaten, g.harvested, g.dies, g.droppings]))
}

fn Balance.supplies(self) -> List<Text> {
  @foods().map(food => "{food.name} {shown([food.supplied, food.eaten])}")
}

// 200 bighead grow 0.4 kg a day on 4 kg of fleas. That's half of the 8 kg that 40 kg of fleas grow,
// and those eat 24 kg of algae and 8 kg of detritus.
test "a balance worked out by hand" {
  found = balance(Web(small.pond()), [2, 4])
  expect found.books()
    == ["200 100 24 0 76 0", "40 8 4 0 4 8", "220 1 0 0.8 0.2 18", "90 0.4 0 0.36 0.04 1.6"]
  expect found.supplies() == ["grass 60 30", "algae 80 24", "fleas 10 4", "detritus 63.92 8"]
  expect shown([found.recycled, found.rotting]) == "53.92 55.92"
}

// The 180 bighead that are left need 36 kg of fleas, in place of 40.
test "after early losses only the survivors eat, none of them dies, and the wild groups settle" {
  expect balance(Web(small.pond()), [2, 4], [1]).books() == [
    "200 100 21.6 0 78.4 0",
    "36 7.2 3.6 0 3.6 7.2",
    "220 1 0 0.8 0.2 18",
    "81 0.36 0 0.36 0 1.44",
  ]
}

test "a measured group feeds even if nothing eats it" {
  found = balance(Web(small.set("fleas.biomass_g_m2", `{"measured": 100}`).pond()), [0, 0])
  expect found.supplies() == ["grass 60 0", "algae 80 60", "fleas 10 0", "detritus 50 20"]
}

// Each kg that the fleas grow leaves 0.5 - 0.4 kg for the 1 kg that the bighead eat.
test "a group that eats its own kind has to grow more" {
  found = balance(
    Web(small.set("fleas.diet_percent", `{"algae": 65, "fleas": 10, "detritus": 25}`).pond()),
    [0, 1],
  )
  expect found.books()[1] == "50 10 5 0 5 10"
}

test "a group that eats all of its own growth has no balance" {
  diet = each(`{"algae": 62.5, "fleas": 12.5, "detritus": 25}`, `{"fleas": 75, "detritus": 25}`)
  expect Web(small.set("fleas.diet_percent", diet).pond()) fails NoBalance { group: "fleas" }
}

test "the group that's named is the one that runs away" {
  var pond = small.set("fleas.diet_percent", `{"fleas": 75, "detritus": 25}`).pond()
  pond.wild.reverse()
  expect Web(pond) fails NoBalance { group: "fleas" }
}

test "a food that's overeaten leaves nothing, or a debt" {
  expect balance(Web(small.pond()), [0, 20]).books()[0] == "200 100 120 0 0 0"
  expect balance(Web(small.pond()), [0, 20], [], :may_be_negative).books()[0]
    == "200 100 120 0 -20 0"
}

test "only the survivors are harvested" {
  pond = small.pond()
  expect shown(pond.carp.map(carp => batch_harvest_kg(pond, carp))) == "88 20.25"
}
