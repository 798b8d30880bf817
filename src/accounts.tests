import ./food_web { Web }
import ./samples { small }

fn shown(p: Pond, mix: [Int]) -> List<Text> {
  found = of(p, p.money else panic("it has prices"), mix, food_web.balance(Web(p), mix))
  found.lines.map(line => "{line.name} {line.paid_out.to_fixed(1)} {line.taken_in.to_fixed(1)}")
    + [found.profit().to_fixed(1)]
}

// Four batches of bighead need 8 kg of fleas a day to be grown, and those eat 24 kg of grass.
test "feed is paid for when it's wild animals that eat it" {
  money = `{"young_per_fish": {"bighead": 2, "grass carp": 3}, "other_costs": 7, `
    + `"harvest_per_kg": {"bighead": 10, "grass carp": 20}, "feed_per_kg": {"grass": 0.5}}`
  p = small.set("fleas.diet_percent", `{"grass": 75, "detritus": 25}`).add("money", money).pond()
  expect shown(p, [0, 4]) == [
    "grass carp 0.0 0.0",
    "bighead 400.0 810.0",
    "grass 2400.0 0.0",
    "other costs 7.0 0.0",
    "-1997.0",
  ]
  expect shown(p, [0, 0]).last() == "-7.0"
}
