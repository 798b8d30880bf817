// Choosing the mix with the most profit.
import server/scenarios { CommandResult }
import ../main { order_16_16, rejection, run_on, tables_16_16, with_tool }
import ../samples { priced, priced_village }

test "the village pond gets the most profit that its budget allows" with scenarios {
  expected = """
    Young fish to buy  batches  fish  kg now  kg at harvest
    grass carp               5   250    62.5          338.0
    silver carp             16  1600    96.0         1123.2
    bighead carp             5   250    20.0          211.6
    common carp              7   350    17.5          214.8
    black carp               2    40    16.0           70.7
    total                   35  2490   212.0         1958.3

    Expected harvest: 1958.3 kg after 240 days
    Expected profit: 8200.17
    Limiting resource: the budget

    One more batch of  is ruled out by
    grass carp         the budget
    silver carp        the budget, the hatchery
    bighead carp       zooplankton, the budget
    common carp        the budget
    black carp         snails and worms, the budget

    Money for the season  paid out  taken in
    grass carp              875.00   4394.00
    silver carp             800.00   5616.00
    bighead carp            250.00   2539.20
    common carp             280.00   2362.75
    black carp              320.00   1272.96
    grass                   873.00      0.00
    bran                   1586.74      0.00
    other costs            3000.00      0.00
    total                  7984.74  16184.91
    Of the budget, 15.26 is left.

    Food, kg a day    supplied   eaten  spare
    grass                90.00   36.38  53.63
    bran                  8.00    3.67   4.33
    phytoplankton       134.40  127.03   7.37
    zooplankton          17.00   15.89   1.11
    snails and worms      8.00    6.47   1.53
    detritus            141.23   89.61  51.62
    Put in only the feed that's eaten: the oxygen below doesn't allow for spare feed rotting.

    Balance, kg a day  produces   eaten  harvested   dies  droppings  biomass, kg
    phytoplankton        168.00  127.03       0.00  40.97       0.00        240.0
    zooplankton           18.69   15.89       0.00   2.80      29.91         74.8
    snails and worms       8.09    6.47       0.00   1.62      24.26        404.3
    grass carp             1.50    0.00       1.20   0.30      22.50        422.5
    silver carp            4.80    0.00       4.32   0.48      52.80       1248.0
    bighead carp           0.88    0.00       0.81   0.07       4.20        230.0
    common carp            0.98    0.00       0.83   0.15       3.14        252.7
    black carp             0.28    0.00       0.24   0.04       2.16         83.2
    Of the dead matter and droppings, 111.23 kg a day is recycled as detritus.

    Oxygen on the last night  mg/L
    at dusk                   9.00
    used by living groups     3.65
    used by the mud           0.75
    used by rotting detritus  0.22
    the aerator can add       0.00
    at dawn                   4.38
    the farmer's limit        4.00

    With early losses of grass carp: 48.74 kg a day of detritus is spare.

    """
  with_tool(() => {
    expect run_on(priced_village, "--profit") == CommandResult { stdout: expected }
    expect run_on(priced_village, "--try 11,16,4,8,2")
      == rejection(["the budget: 10776.50 would be paid out, but there is 8000.00"])
  })
}

test "a species that loses money is bought if it feeds one that earns more" with scenarios {
  expected = """
    {order_16_16}
    Expected profit: -100.00
    Limiting resources: grass, the prices, detritus

    One more batch of  is ruled out by
    grass carp         grass, the prices
    mud carp           detritus

    Money for the season  paid out  taken in
    grass carp             2800.00  10400.00
    mud carp                480.00   2880.00
    grass                  8600.00      0.00
    other costs            1500.00      0.00
    total                 13380.00  13280.00

    {tables_16_16}

    """
  sample = priced.set("feed_per_kg.grass", "0.43")
  with_tool(() => {
    expect run_on(sample, "--profit") == CommandResult { stdout: expected }
  })
}

test "an empty pond may be the most profitable" with scenarios {
  expected = """
    No mix earns more than an empty pond.
    Limiting resources: the prices, detritus

    One more batch of  is ruled out by
    grass carp         the prices
    mud carp           detritus

    """
  with_tool(() => {
    expect run_on(priced.set("feed_per_kg.grass", "0.9"), "--profit")
      == CommandResult { exit_code: 1, stdout: expected }
  })
}

test "of mixes with the same profit, the largest harvest is bought" with scenarios {
  expected = """
    {order_16_16}
    Expected profit: -1500.00
    Limiting resources: grass, detritus

    One more batch of  is ruled out by
    grass carp         grass
    mud carp           detritus

    Money for the season  paid out  taken in
    grass carp             2400.00  10400.00
    mud carp               2880.00   2880.00
    grass                  8000.00      0.00
    other costs            1500.00      0.00
    total                 14780.00  13280.00

    {tables_16_16}

    """
  sample = priced
    .set("young_per_fish.grass carp", "3")
    .set("young_per_fish.mud carp", "1.8")
    .set("feed_per_kg.grass", "0.4")
  with_tool(() => {
    expect run_on(sample, "--profit") == CommandResult { stdout: expected }
  })
}

test "--profit changes nothing about --try, or about a pond where no mix is allowed"
    with scenarios {
  (budget, options) = each(("9000", "--try 2,1"), ("9000", "--try 16,20"), ("1499", ""))
  with_tool(() => {
    sample = priced.set("feed_per_kg.grass", "0.9").add("money.budget", budget)
    expect run_on(sample, "--profit {options}") == run_on(sample, options)
  })
}
