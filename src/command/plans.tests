// Choosing the mix with the largest harvest, and saying what holds it back.
import server/scenarios { CommandResult, run_command }
import ../main { run_on, with_tool }
import ../samples { scavenged, small, village }

test "the village pond gets its largest harvest" with scenarios {
  expected = """
    Young fish to buy  batches  fish  kg now  kg at harvest
    grass carp              11   550   137.5          743.6
    silver carp             16  1600    96.0         1123.2
    bighead carp             4   200    16.0          169.3
    common carp              8   400    20.0          245.5
    black carp               2    40    16.0           70.7
    total                   41  2790   285.5         2352.3

    Expected harvest: 2352.3 kg after 240 days
    Limiting resource: oxygen

    One more batch of  is ruled out by
    grass carp         oxygen
    silver carp        oxygen, the hatchery
    bighead carp       oxygen
    common carp        oxygen, the hatchery
    black carp         snails and worms, oxygen

    Food, kg a day    supplied   eaten  spare
    grass                90.00   80.03   9.98
    bran                  8.00    5.30   2.70
    phytoplankton       134.40  121.17  13.23
    zooplankton          17.00   13.97   3.03
    snails and worms      8.00    6.92   1.08
    detritus            159.63   90.00  69.64
    Put in only the feed that's eaten: the oxygen below doesn't allow for spare feed rotting.

    Balance, kg a day  produces   eaten  harvested   dies  droppings  biomass, kg
    phytoplankton        168.00  121.17       0.00  46.83       0.00        240.0
    zooplankton           16.43   13.97       0.00   2.46      26.29         65.7
    snails and worms       8.65    6.92       0.00   1.73      25.94        432.3
    grass carp             3.30    0.00       2.64   0.66      49.50        929.5
    silver carp            4.80    0.00       4.32   0.48      52.80       1248.0
    bighead carp           0.70    0.00       0.64   0.06       3.36        184.0
    common carp            1.12    0.00       0.95   0.17       3.58        288.8
    black carp             0.28    0.00       0.24   0.04       2.16         83.2
    Of the dead matter and droppings, 129.63 kg a day is recycled as detritus.

    Oxygen on the last night  mg/L
    at dusk                   9.00
    used by living groups     3.95
    used by the mud           0.75
    used by rotting detritus  0.29
    the aerator can add       0.00
    at dawn                   4.01
    the farmer's limit        4.00

    With early losses of grass carp: 63.30 kg a day of detritus is spare.

    """
  with_tool(() => { expect run_on(village) == CommandResult { stdout: expected } })
}

test "the best mix is reported with its limiting resource" with scenarios {
  expected = """
    Young fish to buy  batches  fish  kg now  kg at harvest
    grass carp               4   400    40.0          352.0
    bighead                  1    50     2.5           20.3
    total                    5   450    42.5          372.3

    Expected harvest: 372.3 kg after 200 days
    Limiting resource: oxygen

    One more batch of  is ruled out by
    grass carp         grass, oxygen
    bighead            oxygen

    Food, kg a day
    """
  with_tool(() => {
    found = run_on(small.set("dawn_limit_mg_l", "5.9"))
    expect found.exit_code == 0 and found.stdout.first_bytes(expected.size) == expected
    expect run_command("pond.json").stdout.contains("\nLimiting resources: grass, fleas\n")
  })
}

test "all the resources that tie for limiting are named" with scenarios {
  with_tool(() => {
    expect run_on(small.set("bighead.hatchery_fish", "500")).stdout
      .contains("\nLimiting resources: grass, fleas, the hatchery\n")
  })
}

test "one batch of one species is a plan" with scenarios {
  sample = small
    .set("grass carp.hatchery_fish", "100")
    .set("bighead.hatchery_fish", "0")
    .set("season_days", "1")
  with_tool(() => {
    found = run_on(sample)
    expect found.exit_code == 0
    expect found.stdout.contains("\nExpected harvest: 8.4 kg after 1 day\n")
  })
}

// The aerator makes up for all that's used, so dawn stays at the level of dusk.
test "a limit at the level of dusk can be kept" with scenarios {
  aerated = small.add("oxygen.aerator_g_h", "5000")
  with_tool(() => {
    found = run_on(aerated.set("dawn_limit_mg_l", "8"))
    expect found.exit_code == 0 and found.stdout.contains("Expected harvest: 554.5 kg")
  })
}

test "a pond with no room for a batch says why" with scenarios {
  expected = """
    Not one batch can be stocked.
    Limiting resource: oxygen

    One more batch of  is ruled out by
    grass carp         oxygen
    bighead            oxygen

    """
  with_tool(() => {
    expect run_on(small.set("dawn_limit_mg_l", "6.47"))
      == CommandResult { exit_code: 1, stdout: expected }
  })
}

test "each species' first batch may be ruled out by something different" with scenarios {
  expected = """
    Not one batch can be stocked.
    Limiting resources: oxygen, detritus

    One more batch of  is ruled out by
    grass carp         oxygen
    mud carp           detritus

    """
  with_tool(() => {
    expect run_on(scavenged.set("dawn_limit_mg_l", "8.45"))
      == CommandResult { exit_code: 1, stdout: expected }
  })
}

test "a pond that fails without any fish says so" with scenarios {
  expected = """
    No mix is allowed. Even with no fish in the pond:
    - oxygen: 6.47 mg/L would be left at dawn, but the limit is 7.00

    """
  with_tool(() => {
    expect run_on(small.set("dawn_limit_mg_l", "7"))
      == CommandResult { exit_code: 1, stdout: expected }
  })
}
