// Warning of oxygen that the estimate doesn't count.
import server/scenarios { CommandResult }
import ../main { run_on, with_tool }
import ../samples { village, weedy }

// If all 300 kg of grass went in and the spare rotted, this mix would leave 3.14 mg/L at dawn.
test "the farmer is told to keep spare feed out of the pond" with scenarios {
  expected = """
    Food, kg a day    supplied   eaten   spare
    grass               300.00   94.58  205.43
    bran                  8.00    5.75    2.25
    phytoplankton       134.40  102.58   31.82
    zooplankton          17.00    8.20    8.80
    snails and worms      8.00    6.92    1.08
    detritus            167.60   80.91   86.69
    Put in only the feed that's eaten: the oxygen below doesn't allow for spare feed rotting.

    Balance, kg a day
    """
  with_tool(() => {
    found = run_on(village.set("grass.kg_day", "300"), each("", "--try 13,16,1,8,2"))
    expect found.exit_code == 0 and found.stdout.contains(expected)
  })
}

// If the algae reached 200, this mix would leave 2.41 mg/L at dawn.
test "the farmer is told that unmeasured algae may take more oxygen" with scenarios {
  expected = """
    at dawn                   4.01
    the farmer's limit        4.00
    This counts only as much phytoplankton as its eaters need. If more grows, give it as measured.

    With early losses of grass carp, silver carp, bighead carp: 53.18 kg a day of detritus is spare.

    """
  sample = village.set("phytoplankton.biomass_g_m2", `{"at_most": 200}`)
  with_tool(() => {
    found = run_on(sample, each("", "--try 12,16,5,8,2"))
    expect found.exit_code == 0 and found.stdout.last_bytes(expected.size) == expected
  })
}

test "each unmeasured plant is warned of, eaten or not, in the pond's order" with scenarios {
  expected = """
    Young fish to buy  batches  fish  kg now  kg at harvest
    mud carp                13  1300    65.0          260.0
    total                   13  1300    65.0          260.0

    Expected harvest: 260.0 kg after 200 days
    Limiting resource: algae

    One more batch of  is ruled out by
    mud carp           algae

    Food, kg a day  supplied  eaten  spare
    pondweed            8.00   0.00   8.00
    duckweed            8.00   0.00   8.00
    algae               8.00   7.80   0.20
    detritus           32.61  18.20  14.41

    Balance, kg a day  produces  eaten  harvested   dies  droppings  biomass, kg
    pondweed               0.00   0.00       0.00   0.00       0.00          0.0
    duckweed              10.00   0.00       0.00  10.00       0.00         50.0
    algae                  9.75   7.80       0.00   1.95       0.00         48.8
    mud carp               1.30   0.00       1.04   0.26      13.00        325.0
    Of the dead matter and droppings, 12.61 kg a day is recycled as detritus.

    Oxygen on the last night  mg/L
    at dusk                   9.00
    used by living groups     0.82
    used by the mud           0.50
    used by rotting detritus  0.12
    the aerator can add       0.00
    at dawn                   7.56
    the farmer's limit        4.00
    This counts only as much pondweed as its eaters need. If more grows, give it as measured.
    This counts only as much algae as its eaters need. If more grows, give it as measured.

    """
  with_tool(() => { expect run_on(weedy) == CommandResult { stdout: expected } })
}
