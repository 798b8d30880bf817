// The season's money, and keeping to a budget.
import server/scenarios { CommandResult }
import ../main { order_16_16, rejection, run_on, tables_16_16, with_tool }
import ../samples { priced }

test "with prices, the plan is still the largest harvest, and its money is reported"
    with scenarios {
  expected = """
    {order_16_16}
    Expected profit: 6500.00
    Limiting resources: grass, detritus

    One more batch of  is ruled out by
    grass carp         grass
    mud carp           detritus

    Money for the season  paid out  taken in
    grass carp             2800.00  10400.00
    mud carp                480.00   2880.00
    grass                  2000.00      0.00
    other costs            1500.00      0.00
    total                  6780.00  13280.00

    {tables_16_16}

    """
  with_tool(() => {
    expect run_on(priced) == CommandResult { stdout: expected }
    expect run_on(priced.set("feed_per_kg.grass", "0.9")).stdout
      .contains("\nExpected harvest: 1120.0 kg after 200 days\nExpected profit: -9500.00\n")
  })
}

// The young fish cost 175.004 and 30.004.
test "an allowed mix's money is added up before it's rounded" with scenarios {
  expected = """
    Expected harvest: 70.0 kg after 200 days
    Expected profit: -1000.01

    Money for the season  paid out  taken in
    grass carp              175.00    650.00
    mud carp                 30.00    180.00
    grass                   125.00      0.00
    other costs            1500.00      0.00
    total                  1830.01    830.00

    Food, kg a day
    """
  sample =
    priced.set("young_per_fish.grass carp", "3.50008").set("young_per_fish.mud carp", "0.30004")
  with_tool(() => { expect run_on(sample, "--try 1,1").stdout.contains(expected) })
}

test "halves go upward, in a loss as in a cost" with scenarios {
  expected = """
    This mix is allowed.

    Young fish to buy  batches  fish  kg now  kg at harvest
    grass carp               1    50    12.5           50.0
    mud carp                 1   100     5.0           20.0
    total                    2   150    17.5           70.0

    Expected harvest: 70.0 kg after 200 days
    Expected profit: -0.12

    Money for the season  paid out  taken in
    grass carp              175.00    650.00
    mud carp                 30.00    180.00
    grass                   125.00      0.00
    other costs             500.13      0.00
    total                   830.13    830.00

    Food, kg a day  supplied  eaten  spare
    grass             100.00   6.25  93.75
    detritus            2.41   2.00   0.41
    Put in only the feed that's eaten: the oxygen below doesn't allow for spare feed rotting.

    Balance, kg a day  produces  eaten  harvested  dies  droppings  biomass, kg
    grass carp             0.25   0.00       0.20  0.05       3.75         62.5
    mud carp               0.10   0.00       0.08  0.02       1.00         25.0
    Of the dead matter and droppings, 2.41 kg a day is recycled as detritus.

    Oxygen on the last night  mg/L
    at dusk                   9.00
    used by living groups     0.10
    used by the mud           0.50
    used by rotting detritus  0.00
    the aerator can add       0.00
    at dawn                   8.39
    the farmer's limit        4.00

    With early losses of grass carp: 0.01 kg a day of detritus is spare.

    """
  with_tool(() => {
    expect run_on(priced.set("other_costs", "500.125"), "--profit --try 1,1")
      == CommandResult { stdout: expected }
  })
}

test "a plan may spend exactly the budget, and no more" with scenarios {
  expected = """
    Young fish to buy  batches  fish  kg now  kg at harvest
    grass carp              10   500   125.0          500.0
    mud carp                10  1000    50.0          200.0
    total                   20  1500   175.0          700.0

    Expected harvest: 700.0 kg after 200 days
    Expected profit: 3500.00
    Limiting resource: the budget

    One more batch of  is ruled out by
    grass carp         the budget
    mud carp           detritus, the budget

    Money for the season  paid out  taken in
    grass carp             1750.00   6500.00
    mud carp                300.00   1800.00
    grass                  1250.00      0.00
    other costs            1500.00      0.00
    total                  4800.00   8300.00
    Of the budget, 0.00 is left.

    Food, kg a day  supplied  eaten  spare
    grass             100.00  62.50  37.50
    detritus           24.10  20.00   4.10
    Put in only the feed that's eaten: the oxygen below doesn't allow for spare feed rotting.

    Balance, kg a day  produces  eaten  harvested  dies  droppings  biomass, kg
    grass carp             2.50   0.00       2.00  0.50      37.50        625.0
    mud carp               1.00   0.00       0.80  0.20      10.00        250.0
    Of the dead matter and droppings, 24.10 kg a day is recycled as detritus.

    Oxygen on the last night  mg/L
    at dusk                   9.00
    used by living groups     1.03
    used by the mud           0.50
    used by rotting detritus  0.03
    the aerator can add       0.00
    at dawn                   7.43
    the farmer's limit        4.00

    With early losses of grass carp: 0.10 kg a day of detritus is spare.

    """
  with_tool(() => {
    expect run_on(priced.add("money.budget", "4800")) == CommandResult { stdout: expected }
    expect run_on(priced.add("money.budget", "4799.999999")).stdout
      .contains("\nExpected harvest: 680.0 kg after 200 days\n")
  })
}

test "a slight shortage of money isn't rounded away" with scenarios {
  (costs, budget) = each(("1500.000001", "4800"), ("1500.009", "4800.008"))
  with_tool(() => {
    expect run_on(priced.set("other_costs", costs).add("money.budget", budget), "--try 10,10")
      == rejection(["the budget: 4800.01 would be paid out, but there is 4800.00"])
  })
}

test "the budget pays for wild animals' feed, and is told between oxygen and the hatchery"
    with scenarios {
  snails = `[{"name": "snails", "biomass_g_m2": {"measured": 50}, "growth_percent_day": 2, `
    + `"edible_percent": 80, "oxygen_mg_kg_h": 100, "feeding": {"kg_per_kg_growth": 6, `
    + `"droppings_percent": 50, "diet_percent": {"grass": 100}}}]`
  sample = priced.add("wild", snails).add("money.budget", "6539.99")
  grass = "grass: 137.25 kg a day would be eaten, but 100.00 is supplied"
  budget = "the budget: 8520.00 would be paid out, but there is 6539.99"
  hatchery = "grass carp: that's 1050 fish, but the hatchery has 1000"
  with_tool(() => {
    expect run_on(sample, "--try 21,20") == rejection([grass, budget, hatchery])
    expect run_on(sample.set("depth_m", "0.1"), "--try 21,20")
      == rejection([grass, "oxygen: it would run out before dawn", budget, hatchery])
  })
}

test "a budget may leave nothing for fish, or not even cover an empty pond" with scenarios {
  no_fish = """
    Not one batch can be stocked.
    Limiting resource: the budget

    One more batch of  is ruled out by
    grass carp         the budget
    mud carp           detritus, the budget

    """
  no_mix = """
    No mix is allowed. Even with no fish in the pond:
    - the budget: 1500.00 would be paid out, but there is 0.00

    """
  with_tool(() => {
    expect run_on(priced.add("money.budget", "1500"))
      == CommandResult { exit_code: 1, stdout: no_fish }
    expect run_on(priced.add("money.budget", "0")) == CommandResult { exit_code: 1, stdout: no_mix }
  })
}
