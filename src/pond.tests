import ./samples { small }

test "reads every part of a pond" {
  pond = read(samples.small_text)
  expect pond.oxygen.aerator_g_h == 0
  expect pond.wild[0].biomass_g_m2 == :measured(200) and pond.wild[0].feeding is none
  expect pond.wild[1].biomass_g_m2 == :at_most(100)
  expect pond.carp[1].feeding.diet_percent.get("fleas") == 100
}

table BadFigure | before: Str              | after: Str                   | path: Str {
  no_area       | `"area_m2": 1000`        | `"area_m2": 0`               | "area_m2"
  too_fine      | `"depth_m": 2`           | `"depth_m": 2.0000001`       | "depth_m"
  too_large     | `"depth_m": 2`           | `"depth_m": 1e13`            | "depth_m"
  missing       | `"depth_m": 2,`          | ""                           | "depth_m"
  misspelled    | `"feeds"`                | `"feed"`                     | "feed"
  long_night    | `"night_hours": 10`      | `"night_hours": 25`          | "oxygen.night_hours"
  negative      | `"kg_day": 60`           | `"kg_day": -1`               | "feeds[0].kg_day"
  empty_batch   | `"batch_size": 50`       | `"batch_size": 0`            | "carp[1].batch_size"
  half_a_fish   | `"batch_size": 50`       | `"batch_size": 0.5`          | "carp[1].batch_size"
  all_die       | `"survival_percent": 90` | `"survival_percent": 0`      | "carp[1].survival_percent"
  over_100      | `"recycled_percent": 50` | `"recycled_percent": 101`    | "detritus.recycled_percent"
  blank_name    | `"bighead"`              | `" "`                        | "carp[1].name"
  two_lines     | `"bighead"`              | `"big\nhead"`                | "carp[1].name"
  listed_twice  | `"fleas": 100`           | `"fleas": 100, "fleas": 100` | "carp[1].feeding.diet_percent.fleas"
}

test "a bad figure is refused by its path" {
  bad = each(BadFigure.all)
  expect small([(bad.before, bad.after)]) fails json.Error { .. }
  _ = small([(bad.before, bad.after)]) catch json.Error(e) { expect e.path == bad.path }
}

test "a diet is made of foods, and adds up" {
  expect small([(`"fleas": 100`, `"flees": 100`)]) fails Mistake.unknown_food("bighead", "flees")
  expect small([(`"algae": 75`, `"bighead": 75`)]) fails Mistake.unknown_food("fleas", "bighead")
  expect small([(`"algae": 75`, `"algae": 74.999999`)]) fails Mistake.diet_not_whole("fleas")
  expect small([(`"fleas": 100`, "")]) fails Mistake.diet_not_whole("bighead")
}

test "no two things share a name" {
  name = each("grass", "algae", "detritus", "grass carp")
  expect small([(`"bighead"`, "\"{name}\"")]) fails Mistake.name_taken(name)
}

test "an animal can't put out more than it eats" {
  _ = small([(`"droppings_percent": 25`, `"droppings_percent": 75`)])
  expect small([
    (`"droppings_percent": 25`, `"droppings_percent": 75.1`),
  ]) fails Mistake.grows_from_nothing("fleas")
}

test "a pond needs carp, and a limit that holds at dusk" {
  expect Pond { ..small(), carp: [] }.check() fails Mistake.no_carp
  expect small([(`"dusk_mg_l": 8`, `"dusk_mg_l": 2.9`)]) fails Mistake.limit_above_dusk
}
