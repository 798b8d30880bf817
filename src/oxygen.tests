import ./food_web { Web }
import ./samples { small }

// The algae use 200 g an hour, the fleas 20, the grass carp 44 and the bighead 36. Over 10 hours,
// that's 3 kg from 2,000 cubic meters.
test "a night worked out by hand" {
  found = night(small.pond(), food_web.balance(Web(small.pond()), [2, 4]))
  expect [found.breathing, found.mud, found.rotting, found.dawn_mg_l(small.pond())].map(
    level => level.to_fixed(5)
  ) == ["1.50000", "0.50000", "0.02796", "5.97204"]
}

test "an aerator raises dawn, as far as the level at dusk" {
  (g_h, dawn) = each((200, "6.97204"), (5000, "8.00000"))
  pond = small.add("oxygen.aerator_g_h", "{g_h}").pond()
  expect night(pond, food_web.balance(Web(pond), [2, 4])).dawn_mg_l(pond).to_fixed(5) == dawn
}
