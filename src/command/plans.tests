// Choosing the mix with the largest harvest, and saying what holds it back.
import server/scenarios { CommandResult, run_command }
import ../main { run_on, with_tool }
import ../samples { small }

test "the best mix is reported with its limiting resource" with scenarios {
  expected = """
    Young fish to buy  batches  fish  kg now  kg at harvest
    grass carp               4   400    40.0          352.0
    bighead                  1    50     2.5           20.3
    total                    5   450    42.5          372.3

    Expected harvest: 372.3 kg after 200 days
    Limiting resource: oxygen

    One more batch of  is ruled out by
    grass carp         grass, oxygen
    bighead            oxygen

    Food, kg a day
    """
  with_tool(() => {
    found = run_on(small.set("dawn_limit_mg_l", "5.9"))
    expect found.exit_code == 0 and found.stdout.first_bytes(expected.size) == expected
    expect run_command("pond.json").stdout.contains("\nLimiting resources: grass, fleas\n")
  })
}

test "all the resources that tie for limiting are named" with scenarios {
  with_tool(() => {
    expect run_on(small.set("bighead.hatchery_fish", "500")).stdout
      .contains("\nLimiting resources: grass, fleas, the hatchery\n")
  })
}

test "one batch of one species is a plan" with scenarios {
  sample = small
    .set("grass carp.hatchery_fish", "100")
    .set("bighead.hatchery_fish", "0")
    .set("season_days", "1")
  with_tool(() => {
    found = run_on(sample)
    expect found.exit_code == 0
    expect found.stdout.contains("\nExpected harvest: 8.4 kg after 1 day\n")
  })
}

// The aerator makes up for all that's used, so dawn stays at the level of dusk.
test "a limit at the level of dusk can be kept" with scenarios {
  aerated = small.add("oxygen.aerator_g_h", "5000")
  with_tool(() => {
    found = run_on(aerated.set("dawn_limit_mg_l", "8"))
    expect found.exit_code == 0 and found.stdout.contains("Expected harvest: 554.5 kg")
  })
}

test "a pond with no room for a batch says why" with scenarios {
  expected = """
    Not one batch can be stocked.
    Limiting resource: oxygen

    One more batch of  is ruled out by
    grass carp         oxygen
    bighead            oxygen

    """
  with_tool(() => {
    expect run_on(small.set("dawn_limit_mg_l", "6.47"))
      == CommandResult { exit_code: 1, stdout: expected }
  })
}

test "a pond that fails without any fish says so" with scenarios {
  expected = """
    No mix is allowed. Even with no fish in the pond:
    - oxygen: 6.47 mg/L would be left at dawn, but the limit is 7.00

    """
  with_tool(() => {
    expect run_on(small.set("dawn_limit_mg_l", "7"))
      == CommandResult { exit_code: 1, stdout: expected }
  })
}
