// Ponds that several modules' tests share.
import ./pond { Pond }

// Its figures are round, so that tests can work out their answers by hand.
pub const small_text = """
  \{
    "area_m2": 1000, "depth_m": 2, "season_days": 200,
    "oxygen": \{"dusk_mg_l": 8, "dawn_limit_mg_l": 3, "night_hours": 10,
      "mud_mg_m2_h": 100, "decay_mg_kg": 2400},
    "detritus": \{"manure_kg_day": 10, "recycled_percent": 50},
    "feeds": [\{"name": "grass", "kg_day": 60}],
    "wild": [
      \{"name": "algae", "biomass_g_m2": \{"measured": 200}, "growth_percent_day": 50,
        "edible_percent": 80, "oxygen_mg_kg_h": 1000},
      \{"name": "fleas", "biomass_g_m2": \{"at_most": 100}, "growth_percent_day": 20,
        "edible_percent": 50, "oxygen_mg_kg_h": 500,
        "feeding": \{"kg_per_kg_growth": 4, "droppings_percent": 25,
          "diet_percent": \{"algae": 75, "detritus": 25}}}
    ],
    "carp": [
      \{"name": "grass carp", "batch_size": 100, "hatchery_fish": 1000, "young_weight_g": 100,
        "growth_g_day": 5, "survival_percent": 80, "oxygen_mg_kg_h": 200,
        "feeding": \{"kg_per_kg_growth": 30, "droppings_percent": 60,
          "diet_percent": \{"grass": 100}}},
      \{"name": "bighead", "batch_size": 50, "hatchery_fish": 620, "young_weight_g": 50,
        "growth_g_day": 2, "survival_percent": 90, "oxygen_mg_kg_h": 400,
        "feeding": \{"kg_per_kg_growth": 10, "droppings_percent": 40,
          "diet_percent": \{"fleas": 100}}}
    ]
  }
  """

// The mud carp live on the grass carp's droppings.
pub const scavenged_text = """
  \{
    "area_m2": 1000, "depth_m": 2, "season_days": 200,
    "oxygen": \{"dusk_mg_l": 9, "dawn_limit_mg_l": 4, "night_hours": 10,
      "mud_mg_m2_h": 100, "decay_mg_kg": 40000},
    "detritus": \{"manure_kg_day": 0, "recycled_percent": 50},
    "feeds": [\{"name": "grass", "kg_day": 100}],
    "carp": [
      \{"name": "grass carp", "batch_size": 50, "hatchery_fish": 1000, "young_weight_g": 250,
        "growth_g_day": 5, "survival_percent": 80, "oxygen_mg_kg_h": 250,
        "feeding": \{"kg_per_kg_growth": 25, "droppings_percent": 60,
          "diet_percent": \{"grass": 100}}},
      \{"name": "mud carp", "batch_size": 100, "hatchery_fish": 3000, "young_weight_g": 50,
        "growth_g_day": 1, "survival_percent": 80, "oxygen_mg_kg_h": 200,
        "feeding": \{"kg_per_kg_growth": 20, "droppings_percent": 50,
          "diet_percent": \{"detritus": 100}}}
    ]
  }
  """

// Returns a pond's text, with each piece replaced.
pub fn changed(sample: Str, changes: [(Str, Str)]) -> Text {
  var text: Text = sample
  for (before, after) in changes {
    expect text.count(before) == 1
    text = text.replace(before, after)
  }

  text
}

pub fn small_text_with(changes: [(Str, Str)]) -> Text { changed(small_text, changes) }

pub fn small(changes: [(Str, Str)] = []) -> Pond { pond.read(small_text_with(changes)) }

const prices = """
  "money": \{
    "young_per_fish": \{"grass carp": 3.5, "mud carp": 0.3},
    "harvest_per_kg": \{"grass carp": 13, "mud carp": 9},
    "feed_per_kg": \{"grass": 0.1},
    "other_costs": 1500
  }
  """

// Returns the scavenged pond with prices. A batch of grass carp costs 175, eats 1,250 kg of grass
// and sells for 650. One of mud carp costs 30 and sells for 180.
pub fn priced_text(changes: [(Str, Str)] = []) -> Text {
  changed("{scavenged_text.trim_suffix("\n}")},\n{prices}}", changes)
}

// Returns a pond's text, with so many kg of each of these species promised.
pub fn promising(sample: Str, promises: [(Str, Str)]) -> Text {
  var text: Text = sample
  for (species, kg) in promises {
    name = "\"name\": \"{species}\","
    text = changed(text, [(name, "{name} \"promised_kg\": {kg},")])
  }

  text
}
