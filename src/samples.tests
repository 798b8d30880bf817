// The ponds that the tests share, and ways to change their figures.
import ./outcome { Resource }
import ./pond { Pond }

// A pond's file. It's kept as text, so that tests can put mistakes in it. No change moves anything
// to another line.
pub data Sample { text: Text }

const village_file: [u8] = embed "../examples/village-pond.json"
const priced_village_file: [u8] = embed "../examples/priced-pond.json"

pub const village = Sample { text: village_file.utf8_lossy() }
pub const priced_village = Sample { text: priced_village_file.utf8_lossy() }

// Its figures are round, so that tests can work out their answers by hand.
pub const small = Sample { text: small_text }

// These are some of its resources.
pub const grass = Resource.feed(0)
pub const algae = Resource.wild(0)
pub const fleas = Resource.wild(1)
pub const young_bighead = Resource.hatchery(1)

const small_text = """
  \{
    "area_m2": 1000, "depth_m": 2, "season_days": 200,
    "oxygen": \{"dusk_mg_l": 8, "dawn_limit_mg_l": 3, "night_hours": 10,
      "mud_mg_m2_h": 100, "decay_mg_kg": 2400},
    "detritus": \{"manure_kg_day": 10, "recycled_percent": 50},
    "feeds": [\{"name": "grass", "kg_day": 60}],
    "wild": [
      \{"name": "algae", "biomass_g_m2": \{"measured": 200}, "growth_percent_day": 50,
        "edible_percent": 80, "oxygen_mg_kg_h": 1000},
      \{"name": "fleas", "biomass_g_m2": \{"at_most": 100}, "growth_percent_day": 20,
        "edible_percent": 50, "oxygen_mg_kg_h": 500,
        "feeding": \{"kg_per_kg_growth": 4, "droppings_percent": 25,
          "diet_percent": \{"algae": 75, "detritus": 25}}}
    ],
    "carp": [
      \{"name": "grass carp", "batch_size": 100, "hatchery_fish": 1000, "young_weight_g": 100,
        "growth_g_day": 5, "survival_percent": 80, "oxygen_mg_kg_h": 200,
        "feeding": \{"kg_per_kg_growth": 30, "droppings_percent": 60,
          "diet_percent": \{"grass": 100}}},
      \{"name": "bighead", "batch_size": 50, "hatchery_fish": 620, "young_weight_g": 50,
        "growth_g_day": 2, "survival_percent": 90, "oxygen_mg_kg_h": 400,
        "feeding": \{"kg_per_kg_growth": 10, "droppings_percent": 40,
          "diet_percent": \{"fleas": 100}}}
    ]
  }
  """

// The mud carp live on the grass carp's droppings.
pub const scavenged = Sample { text: scavenged_text }

const scavenged_text = """
  \{
    "area_m2": 1000, "depth_m": 2, "season_days": 200,
    "oxygen": \{"dusk_mg_l": 9, "dawn_limit_mg_l": 4, "night_hours": 10,
      "mud_mg_m2_h": 100, "decay_mg_kg": 40000},
    "detritus": \{"manure_kg_day": 0, "recycled_percent": 50},
    "feeds": [\{"name": "grass", "kg_day": 100}],
    "carp": [
      \{"name": "grass carp", "batch_size": 50, "hatchery_fish": 1000, "young_weight_g": 250,
        "growth_g_day": 5, "survival_percent": 80, "oxygen_mg_kg_h": 250,
        "feeding": \{"kg_per_kg_growth": 25, "droppings_percent": 60,
          "diet_percent": \{"grass": 100}}},
      \{"name": "mud carp", "batch_size": 100, "hatchery_fish": 3000, "young_weight_g": 50,
        "growth_g_day": 1, "survival_percent": 80, "oxygen_mg_kg_h": 200,
        "feeding": \{"kg_per_kg_growth": 20, "droppings_percent": 50,
          "diet_percent": \{"detritus": 100}}}
    ]
  }
  """

// The mud carp can live on manure, and there's little oxygen for the two species to share.
pub const airless = scavenged.set("manure_kg_day", "40").set("dawn_limit_mg_l", "7.6")

// The scavenged pond with prices. A batch of grass carp costs 175, eats 1,250 kg of grass and sells
// for 650. One of mud carp costs 30 and sells for 180.
pub const priced = Sample { text: "{scavenged_text.trim_suffix("\n}")},\n{prices}}" }

const prices = """
  "money": \{
    "young_per_fish": \{"grass carp": 3.5, "mud carp": 0.3},
    "harvest_per_kg": \{"grass carp": 13, "mud carp": 9},
    "feed_per_kg": \{"grass": 0.1},
    "other_costs": 1500
  }
  """

// It has three plants and no feed. Only the algae are eaten, and only the duckweed is measured.
pub const weedy = Sample { text: weedy_text }

const weedy_text = """
  \{
    "area_m2": 1000, "depth_m": 2, "season_days": 200,
    "oxygen": \{"dusk_mg_l": 9, "dawn_limit_mg_l": 4, "night_hours": 10,
      "mud_mg_m2_h": 100, "decay_mg_kg": 40000},
    "detritus": \{"manure_kg_day": 20, "recycled_percent": 50},
    "wild": [
      \{"name": "pondweed", "biomass_g_m2": \{"at_most": 50}, "growth_percent_day": 20,
        "edible_percent": 80, "oxygen_mg_kg_h": 1000},
      \{"name": "duckweed", "biomass_g_m2": \{"measured": 50}, "growth_percent_day": 20,
        "edible_percent": 80, "oxygen_mg_kg_h": 1000},
      \{"name": "algae", "biomass_g_m2": \{"at_most": 50}, "growth_percent_day": 20,
        "edible_percent": 80, "oxygen_mg_kg_h": 1000}
    ],
    "carp": [
      \{"name": "mud carp", "batch_size": 100, "hatchery_fish": 3000, "young_weight_g": 50,
        "growth_g_day": 1, "survival_percent": 80, "oxygen_mg_kg_h": 200,
        "feeding": \{"kg_per_kg_growth": 20, "droppings_percent": 50,
          "diet_percent": \{"algae": 30, "detritus": 70}}}
    ]
  }
  """

pub fn Sample.pond(self) -> Pond { pond.read(@text) }

// Gives a field another value. If several fields have its name, the path begins with the name of
// the thing or the section that it's in, as in "bighead.batch_size" or "feed_per_kg.grass".
pub fn Sample.set(self, path: Str, value: Str) -> Sample {
  (start, field) = @locate(path)
  label = "\"{field}\": "
  if field == path and @text.count(label) != 1 { panic("just one field has that name") }
  (before, some(rest)) = @text[start..].cut_text(label) else panic("the pond has that field")
  Sample { text: "{@text[..start]}{before}{label}{value}{after_value(rest)}" }
}

// Adds a field that the pond doesn't have, by a path such as "money.budget".
pub fn Sample.add(self, path: Str, value: Str) -> Sample {
  (start, field) = @locate(path)
  Sample { text: "{@text[..start]}\"{field}\": {value}, {@text[start..]}" }
}

pub fn Sample.promise(self, species: Str, kg: Str) -> Sample { @add("{species}.promised_kg", kg) }

// Replaces a piece that's in the text just once.
pub fn Sample.replace(self, before: Str, after: Str) -> Sample {
  if @text.count(before) != 1 { panic("that piece is in the text just once") }
  Sample { text: @text.replace(before, after) }
}

// Replaces a name wherever it's used.
pub fn Sample.rename(self, before: Str, after: Str) -> Sample {
  Sample { text: @text.replace("\"{before}\"", "\"{after}\"") }
}

// Returns where the fields of the path's thing or section begin, and the field's own name.
fn Sample.locate(self, path: Str) -> (Int, Text) {
  (owner, some(field)) = path.cut('.') else return (@end_of("\{") else panic("it's JSON"), path)
  start = @end_of("\"name\": \"{owner}\",") else @end_of("\"{owner}\": \{")
  (start else panic("the pond has that thing or section"), field)
}

fn Sample.end_of(self, piece: Str) -> Int? { (try @text.find_bytes(piece)) + piece.size }

const endings = ascii_set(",}\n")

// Skips a figure, or a pair of braces with no others inside.
fn after_value(text: Str) -> Str {
  end = if text.starts_with("\{") {
    text.find('}').map(at => at + 1)
  } else {
    text.find_in(endings)
  }

  text[(end else panic("a value has an end"))..]
}
