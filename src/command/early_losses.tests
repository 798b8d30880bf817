// Mixes that early losses would leave with less detritus or oxygen.
import server/scenarios { CommandResult }
import ../main { order_16_16, rejection, run_on, tables_16_16, with_tool }
import ../samples { scavenged, small }

test "a mix that early losses would leave short isn't bought" with scenarios {
  expected = """
    {order_16_16}
    Limiting resources: grass, detritus

    One more batch of  is ruled out by
    grass carp         grass
    mud carp           detritus

    {tables_16_16}

    """
  with_tool(() => {
    expect run_on(scavenged) == CommandResult { stdout: expected }
  })
}

test "a shortage names early losses only if it takes them to bring it" with scenarios {
  with_tool(() => {
    expect run_on(scavenged, "--try 16,20") == rejection([
      "detritus: 40.00 kg a day would be eaten, but 34.20 is supplied, with early losses of grass carp",
    ])
    expect run_on(scavenged, "--try 17,20") == rejection([
      "grass: 106.25 kg a day would be eaten, but 100.00 is supplied",
      "detritus: 40.00 kg a day would be eaten, but 35.70 is supplied, with early losses of grass carp",
    ])
    expect run_on(scavenged, "--try 16,21")
      == rejection(["detritus: 42.00 kg a day would be eaten, but 41.11 is supplied"])
  })
}

// The weed grows 0.5 kg a day, and is a hundredth of the grass carp's food.
test "early losses aren't looked at while a wild group is short" with scenarios {
  weed = `[{"name": "weed", "biomass_g_m2": {"measured": 5}, "growth_percent_day": 10, `
    + `"edible_percent": 100, "oxygen_mg_kg_h": 0}]`
  sample = scavenged.add("wild", weed).set("grass carp.diet_percent", `{"grass": 99, "weed": 1}`)
  with_tool(() => {
    expect run_on(sample, "--try 16,20")
      == rejection(["weed: 1.00 kg a day would be eaten, but 0.50 is supplied"])
  })
}

test "early losses may leave exactly enough, and no less" with scenarios {
  expected = """
    This mix is allowed.

    Young fish to buy  batches  fish  kg now  kg at harvest
    grass carp              16   800   200.0          800.0
    mud carp                17  1700    85.0          340.0
    total                   33  2500   285.0         1140.0

    Expected harvest: 1140.0 kg after 200 days

    Food, kg a day  supplied   eaten  spare
    grass             100.00  100.00   0.00
    detritus           40.40   34.00   6.40
    Put in only the feed that's eaten: the oxygen below doesn't allow for spare feed rotting.

    Balance, kg a day  produces  eaten  harvested  dies  droppings  biomass, kg
    grass carp             4.00   0.00       3.20  0.80      60.00       1000.0
    mud carp               1.70   0.00       1.36  0.34      17.00        425.0
    Of the dead matter and droppings, 39.07 kg a day is recycled as detritus.

    Oxygen on the last night  mg/L
    at dusk                   9.00
    used by living groups     1.68
    used by the mud           0.50
    used by rotting detritus  0.05
    the aerator can add       0.00
    at dawn                   6.77
    the farmer's limit        4.00

    With early losses of grass carp: 0.00 kg a day of detritus is spare.

    """
  with_tool(() => {
    expect run_on(scavenged.set("manure_kg_day", "1.33"), "--try 16,17")
      == CommandResult { stdout: expected }
    expect run_on(scavenged.set("manure_kg_day", "1.329999"), "--try 16,17").exit_code == 1
  })
}

// The mud carp also keep the manure from rotting.
const manured = scavenged.set("manure_kg_day", "20").set("decay_mg_kg", "400000")

test "detritus and oxygen each have their own worst case" with scenarios {
  sample = manured.set("dawn_limit_mg_l", "5.8")
  expected = """
    Young fish to buy  batches  fish  kg now  kg at harvest
    grass carp              13   650   162.5          650.0
    mud carp                26  2600   130.0          520.0
    total                   39  3250   292.5         1170.0

    Expected harvest: 1170.0 kg after 200 days
    Limiting resources: oxygen, detritus

    One more batch of  is ruled out by
    grass carp         oxygen
    mud carp           detritus

    Food, kg a day  supplied  eaten  spare
    grass             100.00  81.25  18.75
    detritus           57.96  52.00   5.96
    Put in only the feed that's eaten: the oxygen below doesn't allow for spare feed rotting.

    Balance, kg a day  produces  eaten  harvested  dies  droppings  biomass, kg
    grass carp             3.25   0.00       2.60  0.65      48.75        812.5
    mud carp               2.60   0.00       2.08  0.52      26.00        650.0
    Of the dead matter and droppings, 37.96 kg a day is recycled as detritus.

    Oxygen on the last night  mg/L
    at dusk                   9.00
    used by living groups     1.67
    used by the mud           0.50
    used by rotting detritus  0.50
    the aerator can add       0.00
    at dawn                   6.33
    the farmer's limit        5.80

    With early losses of grass carp: 0.76 kg a day of detritus is spare.
    With early losses of mud carp: 5.83 mg/L is left at dawn.

    """
  with_tool(() => {
    expect run_on(sample) == CommandResult { stdout: expected }
    expect run_on(sample, "--try 8,10") == rejection([
      "oxygen: 5.74 mg/L would be left at dawn, but the limit is 5.80, with early losses of mud carp",
    ])
  })
}

test "oxygen's worst case allows for the aerator, and has as many places as the limit"
    with scenarios {
  expected = """
    Young fish to buy  batches  fish  kg now  kg at harvest
    grass carp               8   400   100.0          400.0
    mud carp                30  3000   150.0          600.0
    total                   38  3400   250.0         1000.0

    Expected harvest: 1000.0 kg after 200 days
    Limiting resources: oxygen, the hatchery

    One more batch of  is ruled out by
    grass carp         oxygen
    mud carp           the hatchery

    Food, kg a day  supplied  eaten  spare
    grass             100.00  50.00  50.00
    detritus           90.50  60.00  30.50
    Put in only the feed that's eaten: the oxygen below doesn't allow for spare feed rotting.

    Balance, kg a day  produces  eaten  harvested  dies  droppings  biomass, kg
    grass carp             2.00   0.00       1.60  0.40      30.00        500.0
    mud carp               3.00   0.00       2.40  0.60      30.00        750.0
    Of the dead matter and droppings, 30.50 kg a day is recycled as detritus.

    Oxygen on the last night   mg/L
    at dusk                    9.00
    used by living groups      1.38
    used by the mud            0.50
    used by rotting detritus   2.54
    the aerator can add        0.25
    at dawn                   4.833
    the farmer's limit        4.125

    With early losses of grass carp: 27.30 kg a day of detritus is spare.
    With early losses of mud carp: 4.258 mg/L is left at dawn.

    """
  sample = manured
    .set("manure_kg_day", "60")
    .set("dawn_limit_mg_l", "4.125")
    .add("oxygen.aerator_g_h", "50")
  with_tool(() => { expect run_on(sample) == CommandResult { stdout: expected } })
}

test "early losses can make the oxygen run out" with scenarios {
  sample = manured.set("dawn_limit_mg_l", "0").set("dusk_mg_l", "3.2")
  with_tool(() => {
    expect run_on(sample, "--try 8,10")
      == rejection(["oxygen: it would run out before dawn, with early losses of mud carp"])
  })
}

test "a worst case is only told if it's worse than with every fish alive" with scenarios {
  aerated = manured.add("oxygen.aerator_g_h", "1000")
  none_die = scavenged.set("grass carp.survival_percent", "100")
  table_end = "\nthe farmer's limit        4.00\n"
  with_tool(() => {
    expect run_on(manured, "--try 0,0").stdout.ends_with(table_end)
    expect run_on(aerated, "--try 0,10").stdout.ends_with(table_end)
    expect run_on(none_die).stdout.ends_with(table_end)
    expect run_on(manured, "--try 0,10").stdout
      .ends_with("{table_end}\nWith early losses of mud carp: 7.63 mg/L is left at dawn.\n")
  })
}

// Of the 69.92 kg that's spare, the grass carp's losses take 1.9 kg, and the bighead's 0.1.
test "the species of a worst case are named in the file's order" with scenarios {
  sample = small.set("bighead.diet_percent", `{"grass": 100}`)
  with_tool(() => {
    expect run_on(sample, "--try 2,4").stdout.ends_with(
      "\n\nWith early losses of grass carp, bighead: 67.92 kg a day of detritus is spare.\n"
    )
  })
}
