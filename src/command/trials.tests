// Judging a mix that the adviser gives with --try.
import server/scenarios { CommandResult, run_command }
import ../main { run_on, with_tool }
import ../samples { small }

test "an allowed mix is reported in full" with scenarios {
  expected = """
    This mix is allowed.

    Young fish to buy  batches  fish  kg now  kg at harvest
    grass carp               2   200    20.0          176.0
    bighead                  4   200    10.0           81.0
    total                    6   400    30.0          257.0

    Expected harvest: 257.0 kg after 200 days

    Food, kg a day  supplied  eaten  spare
    grass              60.00  30.00  30.00
    algae              80.00  24.00  56.00
    fleas              10.00   4.00   6.00
    detritus           63.92   8.00  55.92
    Put in only the feed that's eaten: the oxygen below doesn't allow for spare feed rotting.

    Balance, kg a day  produces  eaten  harvested   dies  droppings  biomass, kg
    algae                100.00  24.00       0.00  76.00       0.00        200.0
    fleas                  8.00   4.00       0.00   4.00       8.00         40.0
    grass carp             1.00   0.00       0.80   0.20      18.00        220.0
    bighead                0.40   0.00       0.36   0.04       1.60         90.0
    Of the dead matter and droppings, 53.92 kg a day is recycled as detritus.

    Oxygen on the last night  mg/L
    at dusk                   8.00
    used by living groups     1.50
    used by the mud           0.50
    used by rotting detritus  0.03
    the aerator can add       0.00
    at dawn                   5.97
    the farmer's limit        3.00

    With early losses of grass carp: 54.02 kg a day of detritus is spare.

    """
  with_tool(() => {
    expect run_command("pond.json --try 2,4") == CommandResult { stdout: expected }
  })
}

test "a rejected mix is told every reason" with scenarios {
  expected = """
    This mix is rejected.
    - grass: 165.00 kg a day would be eaten, but 60.00 is supplied
    - oxygen: 5.234 mg/L would be left at dawn, but the limit is 5.505
    - grass carp: that's 1100 fish, but the hatchery has 1000

    """
  with_tool(() => {
    expect run_on(small.set("dawn_limit_mg_l", "5.505"), "--try 11,0")
      == CommandResult { exit_code: 1, stdout: expected }
    expect run_command("pond.json --try 999999999999999999,0").stdout
      .contains("- oxygen: it would run out before dawn\n")
  })
}

// 400 grass carp eat 60.002 kg of the 60.001, or 60.008 kg of the 60.007.
test "a slight shortage of food isn't rounded away" with scenarios {
  (conversion, supply) = each(("30.001", "60.001"), ("30.004", "60.007"))
  expected = """
    This mix is rejected.
    - grass: 60.01 kg a day would be eaten, but 60.00 is supplied

    """
  sample = small.set("grass carp.kg_per_kg_growth", conversion).set("grass.kg_day", supply)
  with_tool(() => {
    expect run_on(sample, "--try 4,0") == CommandResult { exit_code: 1, stdout: expected }
  })
}

// The aerator adds 2,014 g to 2,000 cubic meters, which is 1.007 mg/L, so dawn is at 6.97904.
test "the aerator is reported, and dawn is rounded down" with scenarios {
  aerated = small.add("oxygen.aerator_g_h", "201.4")
  expected = """
    the aerator can add       1.01
    at dawn                   6.97
    the farmer's limit        3.00

    With early losses of grass carp: 54.02 kg a day of detritus is spare.

    """
  with_tool(() => {
    expect run_on(aerated, "--try 2,4").stdout.last_bytes(expected.size) == expected
    expect run_on(aerated.set("dawn_limit_mg_l", "6.98"), "--try 2,4").stdout
      == "This mix is rejected.\n- oxygen: 6.97 mg/L would be left at dawn, but the limit is 6.98\n"
  })
}

// Dawn is at 5.97204.
test "an allowed mix isn't shown to leave less than the limit" with scenarios {
  expected = """
    at dawn                   5.972
    the farmer's limit        5.971

    With early losses of grass carp: 54.02 kg a day of detritus is spare.

    """
  with_tool(() => {
    found = run_on(small.set("dawn_limit_mg_l", "5.971"), "--try 2,4")
    expect found.stdout.last_bytes(expected.size) == expected
  })
}

// The night uses 2.02796 mg/L.
test "oxygen that lasts just until dawn hasn't run out" with scenarios {
  sample = small.set("dusk_mg_l", "2.02796").set("dawn_limit_mg_l", "1")
  with_tool(() => {
    expect run_on(sample, "--try '2, 4'").stdout
      == "This mix is rejected.\n- oxygen: 0.00 mg/L would be left at dawn, but the limit is 1.00\n"
  })
}
