{
  "area_m2": 2000,
  "depth_m": 2,
  "season_days": 240,
  "oxygen": {
    "dusk_mg_l": 9,
    "dawn_limit_mg_l": 4,
    "night_hours": 10,
    "mud_mg_m2_h": 150,
    "decay_mg_kg": 40000,
    "aerator_g_h": 0
  },
  "detritus": {"manure_kg_day": 30, "recycled_percent": 60},
  "feeds": [
    {"name": "grass", "kg_day": 90},
    {"name": "bran", "kg_day": 8}
  ],
  "wild": [
    {
      "name": "phytoplankton",
      "biomass_g_m2": {"measured": 120},
      "growth_percent_day": 70,
      "edible_percent": 80,
      "oxygen_mg_kg_h": 3000
    },
    {
      "name": "zooplankton",
      "biomass_g_m2": {"at_most": 40},
      "growth_percent_day": 25,
      "edible_percent": 85,
      "oxygen_mg_kg_h": 1500,
      "feeding": {
        "kg_per_kg_growth": 4,
        "droppings_percent": 40,
        "diet_percent": {"phytoplankton": 65, "detritus": 30, "zooplankton": 5}
      }
    },
    {
      "name": "snails and worms",
      "biomass_g_m2": {"at_most": 250},
      "growth_percent_day": 2,
      "edible_percent": 80,
      "oxygen_mg_kg_h": 100,
      "feeding": {
        "kg_per_kg_growth": 6,
        "droppings_percent": 50,
        "diet_percent": {"detritus": 90, "phytoplankton": 10}
      }
    }
  ],
  "carp": [
    {
      "name": "grass carp",
      "batch_size": 50,
      "hatchery_fish": 1500,
      "young_weight_g": 250,
      "growth_g_day": 6,
      "survival_percent": 80,
      "oxygen_mg_kg_h": 260,
      "feeding": {
        "kg_per_kg_growth": 25,
        "droppings_percent": 60,
        "diet_percent": {"grass": 97, "bran": 3}
      }
    },
    {
      "name": "silver carp",
      "batch_size": 100,
      "hatchery_fish": 1600,
      "young_weight_g": 60,
      "growth_g_day": 3,
      "survival_percent": 90,
      "oxygen_mg_kg_h": 280,
      "feeding": {
        "kg_per_kg_growth": 20,
        "droppings_percent": 55,
        "diet_percent": {"phytoplankton": 75, "zooplankton": 5, "detritus": 20}
      }
    },
    {
      "name": "bighead carp",
      "batch_size": 50,
      "hatchery_fish": 600,
      "young_weight_g": 80,
      "growth_g_day": 3.5,
      "survival_percent": 92,
      "oxygen_mg_kg_h": 240,
      "feeding": {
        "kg_per_kg_growth": 12,
        "droppings_percent": 40,
        "diet_percent": {"zooplankton": 70, "phytoplankton": 15, "detritus": 15}
      }
    },
    {
      "name": "common carp",
      "batch_size": 50,
      "hatchery_fish": 420,
      "young_weight_g": 50,
      "growth_g_day": 2.8,
      "survival_percent": 85,
      "oxygen_mg_kg_h": 220,
      "feeding": {
        "kg_per_kg_growth": 8,
        "droppings_percent": 40,
        "diet_percent": {"snails and worms": 40, "detritus": 35, "bran": 25}
      }
    },
    {
      "name": "black carp",
      "batch_size": 20,
      "hatchery_fish": 100,
      "young_weight_g": 400,
      "growth_g_day": 7,
      "survival_percent": 85,
      "oxygen_mg_kg_h": 230,
      "feeding": {
        "kg_per_kg_growth": 14,
        "droppings_percent": 55,
        "diet_percent": {"snails and worms": 85, "bran": 15}
      }
    }
  ],
  "money": {
    "young_per_fish": {
      "grass carp": 3.5, "silver carp": 0.5, "bighead carp": 1, "common carp": 0.8, "black carp": 8
    },
    "harvest_per_kg": {
      "grass carp": 13, "silver carp": 5, "bighead carp": 12, "common carp": 11, "black carp": 18
    },
    "feed_per_kg": {"grass": 0.1, "bran": 1.8},
    "other_costs": 3000,
    "budget": 8000
  }
}
