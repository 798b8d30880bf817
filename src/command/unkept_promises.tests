// Saying why no allowed mix keeps every promise.
import server/scenarios { CommandResult }
import ../main { run_on, with_tool }
import ../samples { airless, priced, priced_village, scavenged, small }

fn overpromised(mix: Str, shortage: Str) -> CommandResult {
  headline = "No allowed mix keeps every promise. With just the batches that they take ({mix}):"
  CommandResult { exit_code: 1, stdout: "{headline}\n- {shortage}\n" }
}

test "there's no plan if the promises can't be kept" with scenarios {
  with_tool(() => {
    expect run_on(scavenged.promise("grass carp", "800")).exit_code == 0
    expect run_on(scavenged.promise("grass carp", "800.000001"))
      == overpromised("17,0", "grass: 106.25 kg a day would be eaten, but 100.00 is supplied")
  })
}

// With the batches for both, the night uses 1.4105 mg/L.
test "promises that could each be kept may be too much together" with scenarios {
  with_tool(() => {
    expect run_on(airless.promise("grass carp", "200")).exit_code == 0
    expect run_on(airless.promise("mud carp", "320")).exit_code == 0
    expect run_on(airless.promise("grass carp", "200").promise("mud carp", "320"))
      == overpromised("4,16", "oxygen: 7.58 mg/L would be left at dawn, but the limit is 7.60")
  })
}

test "promises may be too much only with early losses" with scenarios {
  expected = """
    No allowed mix keeps every promise. With just the batches that they take (16,20):
    - detritus: 40.00 kg a day would be eaten, but 34.20 is supplied, with early losses of grass carp

    """
  sample = scavenged.promise("grass carp", "800").promise("mud carp", "400")
  with_tool(() => {
    expect run_on(sample) == CommandResult { exit_code: 1, stdout: expected }
  })
}

test "a promise doesn't outrank the budget, or early losses" with scenarios {
  options = each("", "--profit")
  with_tool(() => {
    sample = priced.add("money.budget", "4499.99")
    expect run_on(sample.promise("grass carp", "500"), options)
      == overpromised("10,0", "the budget: 4500.00 would be paid out, but there is 4499.99")
    expect run_on(priced.promise("grass carp", "800").promise("mud carp", "400"), options)
      == overpromised(
        "16,20",
        "detritus: 40.00 kg a day would be eaten, but 34.20 is supplied, with early losses of grass carp",
      )
  })
}

// The hatchery's 620 bighead make 12 batches, which weigh 243 kg at harvest.
test "each promise that the hatchery can't supply is named, however large it is" with scenarios {
  expected = """
    No allowed mix keeps every promise.
    - grass carp: the promise takes 818181818181818181900 fish, but the hatchery has 1000
    - bighead: the promise takes 650 fish, but the hatchery has 620
    With just the batches that they take, as far as the hatchery has them (10,12):
    - grass: 150.00 kg a day would be eaten, but 60.00 is supplied
    - fleas: 12.00 kg a day would be eaten, but 10.00 is supplied

    """
  sample = small.set("grass carp.survival_percent", "0.000001")
    .promise("grass carp", "9000000000000")
    .promise("bighead", "243.000001")
  with_tool(() => {
    expect run_on(sample) == CommandResult { exit_code: 1, stdout: expected }
    expect run_on(small.promise("grass carp", "880"))
      == overpromised("10,0", "grass: 150.00 kg a day would be eaten, but 60.00 is supplied")
  })
}

test "a promise beyond the hatchery doesn't hide the other shortages" with scenarios {
  expected = """
    No allowed mix keeps every promise.
    - common carp: the promise takes 450 fish, but the hatchery has 420
    With just the batches that they take, as far as the hatchery has them (15,0,0,8,0):
    - grass: 109.13 kg a day would be eaten, but 90.00 is supplied
    - the budget: 10989.68 would be paid out, but there is 8000.00

    """
  sample = priced_village.promise("grass carp", "1000").promise("common carp", "250")
  with_tool(() => {
    expect run_on(sample, each("", "--profit")) == CommandResult { exit_code: 1, stdout: expected }
  })
}

test "only the hatchery is named if the pond can take all that it has" with scenarios {
  expected = """
    No allowed mix keeps every promise.
    - grass carp: the promise takes 9000000000000 fish, but the hatchery has 420

    """
  sample = scavenged.set("grass carp.hatchery_fish", "420")
  with_tool(() => {
    expect run_on(sample.promise("grass carp", "9000000000000"))
      == CommandResult { exit_code: 1, stdout: expected }
  })
}

test "a promise isn't blamed where no mix is allowed anyway" with scenarios {
  options = each("", "--profit")
  sample = priced.add("money.budget", "1499")
  with_tool(() => {
    found = run_on(sample.promise("grass carp", "50"), options)
    expect found == run_on(sample, options) and found.stdout.starts_with("No mix is allowed.")
  })
}

test "a pond where no mix is allowed is told each shortage, and nothing of its promise"
    with scenarios {
  expected = """
    No mix is allowed. Even with no fish in the pond:
    - oxygen: 8.50 mg/L would be left at dawn, but the limit is 8.60
    - the budget: 1500.00 would be paid out, but there is 1499.99

    """
  sample =
    priced.set("dawn_limit_mg_l", "8.6").add("money.budget", "1499.999").promise("grass carp", "50")
  with_tool(() => {
    expect run_on(sample) == CommandResult { exit_code: 1, stdout: expected }
  })
}
