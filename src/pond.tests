import ./samples { priced, scavenged, small }

test "reads every part of a pond" {
  pond = small.pond()
  expect pond.oxygen.aerator_g_h == 0
  expect small.set("depth_m", `"2.5"`).pond().depth_m == 2.5
  expect pond.wild[0].biomass_g_m2 == :measured(200) and pond.wild[0].feeding is none
  expect pond.wild[1].biomass_g_m2 == :at_most(100)
  expect pond.carp[1].feeding.diet_percent.get("fleas") == 100
}

table BadFigure | before: Str              | after: Str                   | path: Str {
  no_area       | `"area_m2": 1000`        | `"area_m2": 0`               | "area_m2"
  too_fine      | `"depth_m": 2`           | `"depth_m": 2.0000001`       | "depth_m"
  too_large     | `"depth_m": 2`           | `"depth_m": 1e13`            | "depth_m"
  missing       | `"depth_m": 2,`          | ""                           | "depth_m"
  misspelled    | `"feeds"`                | `"feed"`                     | "feed"
  long_night    | `"night_hours": 10`      | `"night_hours": 25`          | "oxygen.night_hours"
  negative      | `"kg_day": 60`           | `"kg_day": -1`               | "feeds[0].kg_day"
  empty_batch   | `"batch_size": 50`       | `"batch_size": 0`            | "carp[1].batch_size"
  half_a_fish   | `"batch_size": 50`       | `"batch_size": 0.5`          | "carp[1].batch_size"
  all_die       | `"survival_percent": 90` | `"survival_percent": 0`      | "carp[1].survival_percent"
  over_100      | `"recycled_percent": 50` | `"recycled_percent": 101`    | "detritus.recycled_percent"
  blank_name    | `"bighead"`              | `" "`                        | "carp[1].name"
  blank_feed    | `"name": "grass",`       | `"name": "",`                | "feeds[0].name"
  blank_wild    | `"name": "algae",`       | `"name": "",`                | "wild[0].name"
  two_lines     | `"bighead"`              | `"big\nhead"`                | "carp[1].name"
  listed_twice  | `"fleas": 100`           | `"fleas": 100, "fleas": 100` | "carp[1].feeding.diet_percent.fleas"
}

test "a bad figure is refused by its path" {
  bad = each(BadFigure.all)
  expect small.replace(bad.before, bad.after).pond() fails json.Error { .. }
  _ = small.replace(bad.before, bad.after).pond() catch json.Error(e) { expect e.path == bad.path }
}

// Each figure of the small pond, with the ends of its range and the nearest values beyond them.
const ranges: List<(Text, List<Text>, List<Text>)> = [
  (`"area_m2": 1000`, ["0.000001"], ["0"]),
  (`"depth_m": 2`, ["0.000001"], ["0"]),
  (`"season_days": 200`, ["1"], ["0"]),
  (`"dawn_limit_mg_l": 3`, ["0"], ["-0.000001"]),
  (`"night_hours": 10`, ["0.000001", "24"], ["0", "24.000001"]),
  (`"mud_mg_m2_h": 100`, ["0"], ["-0.000001"]),
  (`"decay_mg_kg": 2400`, ["0"], ["-0.000001"]),
  (`"manure_kg_day": 10`, ["0"], ["-0.000001"]),
  (`"recycled_percent": 50`, ["0", "100"], ["-0.000001", "100.000001"]),
  (`"kg_day": 60`, ["0"], ["-0.000001"]),
  (`"measured": 200`, ["0"], ["-0.000001"]),
  (`"at_most": 100`, ["0"], ["-0.000001"]),
  (`"growth_percent_day": 50`, ["0.000001", "300"], ["0"]),
  (`"edible_percent": 80`, ["0.000001", "100"], ["0", "100.000001"]),
  (`"oxygen_mg_kg_h": 500`, ["0"], ["-0.000001"]),
  (`"batch_size": 50`, ["1"], ["0"]),
  (`"hatchery_fish": 620`, ["0", "999999999999999999"], ["-1", "1000000000000000000"]),
  (`"young_weight_g": 50`, ["0.000001"], ["0"]),
  (`"growth_g_day": 2`, ["0.000001"], ["0"]),
  (`"survival_percent": 90`, ["0.000001", "100"], ["0", "100.000001"]),
  (`"oxygen_mg_kg_h": 400`, ["0"], ["-0.000001"]),
  (`"kg_per_kg_growth": 10`, ["2"], ["0"]),
  (`"droppings_percent": 40`, ["0"], ["-0.000001", "100.000001"]),
]

test "a figure may be at the end of its range, and no further" {
  (piece, accepted, refused) = ranges[each(0..ranges.size)]
  (field, _) = piece.cut(':')
  for value in accepted {
    expect small.replace(piece, "{field}: {value}").pond() succeeds
  }

  for value in refused {
    expect small.replace(piece, "{field}: {value}").pond() fails json.Error { .. }
  }
}

test "a missing figure isn't guessed at" {
  piece = if each(true, false) { ranges[each(0..ranges.size)].0 } else { `"dusk_mg_l": 8` }
  (before, some(after)) = small.text.cut_text(piece) else panic("the piece is in the text")
  text = if after.starts_with(",") {
    before + after[1..]
  } else {
    before.trim_end().trim_suffix(",") + after
  }

  expect json.parse(text) succeeds
  expect read(text) fails json.Error { .. }
}

test "a pond may have no feeds, no wild groups and no oxygen at dusk" {
  text = """
    \{"area_m2": 1, "depth_m": 1, "season_days": 1,
      "oxygen": \{"dusk_mg_l": 0, "dawn_limit_mg_l": 0, "night_hours": 1,
        "mud_mg_m2_h": 0, "decay_mg_kg": 0},
      "detritus": \{"manure_kg_day": 1, "recycled_percent": 0},
      "carp": [\{"name": "mud carp", "batch_size": 1, "hatchery_fish": 1, "young_weight_g": 1,
        "growth_g_day": 1, "survival_percent": 1, "oxygen_mg_kg_h": 0,
        "feeding": \{"kg_per_kg_growth": 1, "droppings_percent": 0,
          "diet_percent": \{"detritus": 100}}}]}
    """
  expect read(text).feeds.is_empty() and read(text).wild.is_empty()
}

test "an aerator can't take oxygen away" {
  expect small.add("oxygen.aerator_g_h", "-0.000001").pond() fails json.Error { .. }
}

fn with_diet(eater: Str, diet: Str) -> Pond { small.set("{eater}.diet_percent", diet).pond() }

test "a diet is made of foods, and adds up" {
  expect with_diet("bighead", `{"flees": 100}`) fails Mistake.unknown_food("bighead", "flees")
  with_carp = `{"bighead": 75, "detritus": 25}`
  expect with_diet("fleas", with_carp) fails Mistake.unknown_food("fleas", "bighead")
  for diet in [`{"algae": 74.999999, "detritus": 25}`, `{"algae": 75.000001, "detritus": 25}`] {
    expect with_diet("fleas", diet) fails Mistake.diet_not_whole("fleas")
  }

  expect with_diet("bighead", `{}`) fails Mistake.diet_not_whole("bighead")
  expect with_diet("bighead", `{"fleas": 100, "algae": 1}`) fails Mistake.diet_not_whole("bighead")
  expect with_diet("bighead", `{"fleas": 100, "algae": 1, "grass": -1}`) fails json.Error { .. }
}

test "no two things share a name" {
  name = each("grass", "algae", "detritus", "grass carp", "oxygen", "the hatchery")
  expect small.rename("bighead", name).pond() fails Mistake.name_taken(name)
  twins = small.replace(`"name": "grass",`, `"name": "algae",`)
  expect twins.pond() fails Mistake.name_taken("algae")
}

test "an animal can't put out more than it eats" {
  _ = small.set("fleas.droppings_percent", "75").pond()
  expect small.set("fleas.droppings_percent", "75.1").pond() fails Mistake.grows_from_nothing(
    "fleas"
  )
}

test "a pond needs carp, and a limit that holds at dusk" {
  expect Pond { ..small.pond(), carp: [] }.check() fails Mistake.no_carp
  expect Mistake.no_carp.message() == "carp: list at least one species"
  expect small.set("dusk_mg_l", "2.9").pond() fails Mistake.limit_above_dusk
  expect small.set("dusk_mg_l", "2.999999").pond() fails Mistake.limit_above_dusk
  expect small.set("dusk_mg_l", "3").pond() succeeds
}

test "other costs and the budget may be left out, and so may feed prices if there are no feeds" {
  sample = priced
    .replace(`{"name": "grass", "kg_day": 100}`, "")
    .replace(`"grass": 100`, `"detritus": 100`)
    .replace(`"mud carp": 9},`, `"mud carp": 9}`)
    .replace(`"feed_per_kg": {"grass": 0.1},`, "")
    .replace(`"other_costs": 1500`, "")
  expect sample.pond().money is some(money) and money.other_costs == 0 and money.budget is none
}

test "a sum of money may be 0, but not negative or null" {
  (before, field) = each(
    (`"mud carp": 0.3`, `"mud carp"`),
    (`"mud carp": 9`, `"mud carp"`),
    (`"grass": 0.1`, `"grass"`),
    (`"other_costs": 1500`, `"other_costs"`),
    (`"other_costs": 1500`, `"budget"`),
  )
  for value in ["0", `"2.5"`, "9000000000000"] {
    expect priced.replace(before, "{field}: {value}").pond() succeeds
  }

  for value in ["-0.000001", "0.0000001", "null"] {
    expect priced.replace(before, "{field}: {value}").pond() fails json.Error { .. }
  }
}

test "money can't be null, though a plant's feeding can" {
  expect small.add("money", "null").pond() fails json.Error { .. }
  expect small.add("algae.feeding", "null").pond() succeeds
}

test "the budget and the prices only take their names in a file with money" {
  (name, other) = (each("the budget", "the prices"), each("grass", "mud carp"))
  expect scavenged.rename(other, name).pond() succeeds
  expect priced.rename(other, name).pond() fails Mistake.name_taken(name)
}
