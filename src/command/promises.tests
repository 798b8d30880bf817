// Keeping promises to buyers, and saying how each one stands.
import server/scenarios { CommandResult }
import ../main { run_on, with_tool }
import ../samples { airless, priced, priced_village, scavenged }

test "the village pond gets the most profit that keeps its promise" with scenarios {
  expected = """
    Young fish to buy  batches  fish  kg now  kg at harvest
    grass carp               8   400   100.0          540.8
    silver carp             16  1600    96.0         1123.2
    bighead carp             5   250    20.0          211.6
    common carp              2   100     5.0           61.4
    black carp               0     0     0.0            0.0
    total                   31  2350   221.0         1937.0

    Expected harvest: 1937.0 kg after 240 days
    Expected profit: 7914.35
    Promised: 500.0 kg of grass carp, with 40.8 kg to spare
    Limiting resource: the budget

    One more batch of  is ruled out by
    grass carp         the budget
    silver carp        the hatchery
    bighead carp       zooplankton
    common carp        the budget
    black carp         the budget

    Money for the season  paid out  taken in
    grass carp             1400.00   7030.40
    silver carp             800.00   5616.00
    bighead carp            250.00   2539.20
    common carp              80.00    675.07
    black carp                0.00      0.00
    grass                  1396.80      0.00
    bran                   1019.52      0.00
    other costs            3000.00      0.00
    total                  7946.32  15860.67
    Of the budget, 53.68 is left.

    Food, kg a day    supplied   eaten  spare
    grass                90.00   58.20  31.80
    bran                  8.00    2.36   5.64
    phytoplankton       134.40  122.85  11.55
    zooplankton          17.00   15.89   1.11
    snails and worms      8.00    0.90   7.10
    detritus            135.85   50.04  85.81
    Put in only the feed that's eaten: the oxygen below doesn't allow for spare feed rotting.

    Balance, kg a day  produces   eaten  harvested   dies  droppings  biomass, kg
    phytoplankton        168.00  122.85       0.00  45.15       0.00        240.0
    zooplankton           18.69   15.89       0.00   2.80      29.91         74.8
    snails and worms       1.12    0.90       0.00   0.22       3.36         56.0
    grass carp             2.40    0.00       1.92   0.48      36.00        676.0
    silver carp            4.80    0.00       4.32   0.48      52.80       1248.0
    bighead carp           0.88    0.00       0.81   0.07       4.20        230.0
    common carp            0.28    0.00       0.24   0.04       0.90         72.2
    black carp             0.00    0.00       0.00   0.00       0.00          0.0
    Of the dead matter and droppings, 105.85 kg a day is recycled as detritus.

    Oxygen on the last night  mg/L
    at dusk                   9.00
    used by living groups     3.59
    used by the mud           0.75
    used by rotting detritus  0.36
    the aerator can add       0.00
    at dawn                   4.30
    the farmer's limit        4.00

    With early losses of grass carp: 81.20 kg a day of detritus is spare.

    """
  with_tool(() => {
    expect run_on(priced_village.promise("grass carp", "500"), "--profit")
      == CommandResult { stdout: expected }
  })
}

test "exactly the promise is enough" with scenarios {
  expected = """
    Young fish to buy  batches  fish  kg now  kg at harvest
    grass carp               4   200    50.0          200.0
    mud carp                15  1500    75.0          300.0
    total                   19  1700   125.0          500.0

    Expected harvest: 500.0 kg after 200 days
    Promised: 200.0 kg of grass carp, with 0.0 kg to spare
    Limiting resource: oxygen

    One more batch of  is ruled out by
    grass carp         oxygen
    mud carp           oxygen

    Food, kg a day  supplied  eaten  spare
    grass             100.00  25.00  75.00
    detritus           55.25  30.00  25.25
    Put in only the feed that's eaten: the oxygen below doesn't allow for spare feed rotting.

    Balance, kg a day  produces  eaten  harvested  dies  droppings  biomass, kg
    grass carp             1.00   0.00       0.80  0.20      15.00        250.0
    mud carp               1.50   0.00       1.20  0.30      15.00        375.0
    Of the dead matter and droppings, 15.25 kg a day is recycled as detritus.

    Oxygen on the last night  mg/L
    at dusk                   9.00
    used by living groups     0.69
    used by the mud           0.50
    used by rotting detritus  0.21
    the aerator can add       0.00
    at dawn                   7.60
    the farmer's limit        7.60

    With early losses of grass carp: 23.65 kg a day of detritus is spare.

    """
  with_tool(() => {
    expect run_on(airless.promise("grass carp", "200")) == CommandResult { stdout: expected }
  })
}

test "a milligram more takes another batch, and promises are told in the file's order"
    with scenarios {
  expected = """
    Young fish to buy  batches  fish  kg now  kg at harvest
    grass carp               5   250    62.5          250.0
    mud carp                 7   700    35.0          140.0
    total                   12   950    97.5          390.0

    Expected harvest: 390.0 kg after 200 days
    Promised: 200.0 kg of grass carp, with 49.9 kg to spare
    Promised: 20.0 kg of mud carp, with 120.0 kg to spare
    Limiting resource: oxygen

    One more batch of  is ruled out by
    grass carp         oxygen
    mud carp           oxygen

    Food, kg a day  supplied  eaten  spare
    grass             100.00  31.25  68.75
    detritus           53.07  14.00  39.07
    Put in only the feed that's eaten: the oxygen below doesn't allow for spare feed rotting.

    Balance, kg a day  produces  eaten  harvested  dies  droppings  biomass, kg
    grass carp             1.25   0.00       1.00  0.25      18.75        312.5
    mud carp               0.70   0.00       0.56  0.14       7.00        175.0
    Of the dead matter and droppings, 13.07 kg a day is recycled as detritus.

    Oxygen on the last night  mg/L
    at dusk                   9.00
    used by living groups     0.57
    used by the mud           0.50
    used by rotting detritus  0.33
    the aerator can add       0.00
    at dawn                   7.60
    the farmer's limit        7.60

    With early losses of grass carp: 37.07 kg a day of detritus is spare.

    """
  with_tool(() => {
    expect run_on(airless.promise("grass carp", "200.000001").promise("mud carp", "20"))
      == CommandResult { stdout: expected }
  })
}

test "a promise is kept at a loss, along with the fish that feed the promised ones" with scenarios {
  expected = """
    Young fish to buy  batches  fish  kg now  kg at harvest
    grass carp               5   250    62.5          250.0
    mud carp                 5   500    25.0          100.0
    total                   10   750    87.5          350.0

    Expected harvest: 350.0 kg after 200 days
    Expected profit: -4000.00
    Promised: 90.0 kg of mud carp, with 10.0 kg to spare
    Limiting resources: the prices, detritus

    One more batch of  is ruled out by
    grass carp         the prices
    mud carp           detritus

    Money for the season  paid out  taken in
    grass carp              875.00   3250.00
    mud carp                150.00    900.00
    grass                  5625.00      0.00
    other costs            1500.00      0.00
    total                  8150.00   4150.00

    Food, kg a day  supplied  eaten  spare
    grass             100.00  31.25  68.75
    detritus           12.05  10.00   2.05
    Put in only the feed that's eaten: the oxygen below doesn't allow for spare feed rotting.

    Balance, kg a day  produces  eaten  harvested  dies  droppings  biomass, kg
    grass carp             1.25   0.00       1.00  0.25      18.75        312.5
    mud carp               0.50   0.00       0.40  0.10       5.00        125.0
    Of the dead matter and droppings, 12.05 kg a day is recycled as detritus.

    Oxygen on the last night  mg/L
    at dusk                   9.00
    used by living groups     0.52
    used by the mud           0.50
    used by rotting detritus  0.02
    the aerator can add       0.00
    at dawn                   7.96
    the farmer's limit        4.00

    With early losses of grass carp: 0.05 kg a day of detritus is spare.

    """
  sample = priced.set("feed_per_kg.grass", "0.9").promise("mud carp", "90")
  with_tool(() => {
    expect run_on(sample, "--profit") == CommandResult { stdout: expected }
  })
}

test "a promise of 0 is no promise" with scenarios {
  expected = """
    Young fish to buy  batches  fish  kg now  kg at harvest
    grass carp               2   100    25.0          100.0
    mud carp                28  2800   140.0          560.0
    total                   30  2900   165.0          660.0

    Expected harvest: 660.0 kg after 200 days
    Limiting resources: oxygen, detritus

    One more batch of  is ruled out by
    grass carp         oxygen
    mud carp           detritus

    Food, kg a day  supplied  eaten  spare
    grass             100.00  12.50  87.50
    detritus           58.08  56.00   2.08
    Put in only the feed that's eaten: the oxygen below doesn't allow for spare feed rotting.

    Balance, kg a day  produces  eaten  harvested  dies  droppings  biomass, kg
    grass carp             0.50   0.00       0.40  0.10       7.50        125.0
    mud carp               2.80   0.00       2.24  0.56      28.00        700.0
    Of the dead matter and droppings, 18.08 kg a day is recycled as detritus.

    Oxygen on the last night  mg/L
    at dusk                   9.00
    used by living groups     0.86
    used by the mud           0.50
    used by rotting detritus  0.02
    the aerator can add       0.00
    at dawn                   7.62
    the farmer's limit        7.60

    With early losses of grass carp: 1.28 kg a day of detritus is spare.

    """
  with_tool(() => {
    expect run_on(airless.promise("grass carp", "0")) == CommandResult { stdout: expected }
    expect run_on(airless) == CommandResult { stdout: expected }
  })
}

test "a mix that misses a promise is allowed, and is told what's missing" with scenarios {
  expected = """
    This mix is allowed.

    Young fish to buy  batches  fish  kg now  kg at harvest
    grass carp               8   400   100.0          400.0
    mud carp                 6   600    30.0          120.0
    total                   14  1000   130.0          520.0

    Expected harvest: 520.0 kg after 200 days
    Expected profit: 2200.00
    Promised: 420.3 kg of grass carp, but 20.3 kg is missing
    Promised: 110.0 kg of mud carp, with 9.9 kg to spare

    Money for the season  paid out  taken in
    grass carp             1400.00   5200.00
    mud carp                180.00   1080.00
    grass                  1000.00      0.00
    other costs            1500.00      0.00
    total                  4080.00   6280.00

    Food, kg a day  supplied  eaten  spare
    grass             100.00  50.00  50.00
    detritus           18.26  12.00   6.26
    Put in only the feed that's eaten: the oxygen below doesn't allow for spare feed rotting.

    Balance, kg a day  produces  eaten  harvested  dies  droppings  biomass, kg
    grass carp             2.00   0.00       1.60  0.40      30.00        500.0
    mud carp               0.60   0.00       0.48  0.12       6.00        150.0
    Of the dead matter and droppings, 18.26 kg a day is recycled as detritus.

    Oxygen on the last night  mg/L
    at dusk                   9.00
    used by living groups     0.78
    used by the mud           0.50
    used by rotting detritus  0.05
    the aerator can add       0.00
    at dawn                   7.67
    the farmer's limit        4.00

    With early losses of grass carp: 3.06 kg a day of detritus is spare.

    """
  promised = priced.promise("grass carp", "420.25").promise("mud carp", "110.01")
  with_tool(() => {
    expect run_on(promised, "--try 8,6") == CommandResult { stdout: expected }
    expect run_on(scavenged.promise("mud carp", "110.01"), "--try 0,0").stdout.contains(
      " after 200 days\nPromised: 110.0 kg of mud carp, but 110.1 kg is missing\n\nFood, "
    )
  })
}

test "a rejected mix is told nothing about promises" with scenarios {
  with_tool(() => {
    expect run_on(scavenged.promise("mud carp", "500"), "--try 16,21")
      == run_on(scavenged, "--try 16,21")
  })
}
