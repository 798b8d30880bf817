// Refusing mistakes in the options and in the pond's file.
import server/scenarios { run_command }
import ../main { refusal, run_on, with_tool }
import ../samples { Sample, priced, scavenged, small, village }

test "a mix needs a count for each species" with scenarios {
  mix = each("1", "1,2,3", "1,", "1,-2", "1,2.5", "a,b", "''")
  with_tool(() => {
    expect run_command("pond.json --try {mix}")
      == refusal("--try needs a count of batches for each of the 2 species")
  })
}

test "--profit needs money in the file" with scenarios {
  options = each("--profit", "--profit --try 0,0", "--profit --try 1,1")
  with_tool(() => {
    expect run_on(scavenged, options)
      == refusal(`--profit needs prices, but the file has no "money"`)
  })
}

test "mistakes in the figures are named" with scenarios {
  with_tool(() => {
    expect run_command("lost.json --try 0,0") == refusal(`"lost.json": no such file or folder`)
    expect run_on(small.set("grass.kg_day", "-1"), "--try 0,0")
      == refusal(`line 6: "feeds[0].kg_day": can't be negative`)
    expect run_on(small.set("grass carp.diet_percent", `{"grass": 90}`), "--try 0,0")
      == refusal("grass carp: its diet doesn't add up to 100 percent")
    expect run_on(small.set("fleas.diet_percent", `{"fleas": 75, "detritus": 25}`), "--try 0,0")
      == refusal("fleas: no steady balance, as a loop in the diets eats all that it grows")
    expect run_on(small.set("fleas.diet_percent", `{"fleas": 75, "detritus": 25}`))
      == refusal("fleas: no steady balance, as a loop in the diets eats all that it grows")
    expect run_on(small.set("dusk_mg_l", "2"))
      == refusal("oxygen: the limit at dawn is above the level at dusk")
    expect run_on(small.rename("bighead", "algae")) == refusal("algae: that name is already taken")
    expect run_on(small.set("bighead.diet_percent", `{"flees": 100}`))
      == refusal(`bighead: "flees" isn't a feed, a wild group or detritus`)
    expect run_on(small.set("bighead.droppings_percent", "91"))
      == refusal("bighead: its growth and droppings weigh more than its food")
  })
}

test "a group that eats too much of its own kind is named" with scenarios {
  sample = village.set("zooplankton.diet_percent", `{"zooplankton": 50, "phytoplankton": 50}`)
  with_tool(() => {
    expect run_on(sample)
      == refusal("zooplankton: no steady balance, as a loop in the diets eats all that it grows")
  })
}

// The fleas hold the bighead back, while oxygen and young fish are to spare.
test "a food can't pass for oxygen or the hatchery in the report" with scenarios {
  name = each("oxygen", "the hatchery")
  with_tool(() => {
    expect run_on(small.rename("fleas", name)) == refusal("{name}: that name is already taken")
  })
}

test "a misspelt field and a syntax error give their line once" with scenarios {
  with_tool(() => {
    expect run_on(small.rename("feeds", "feed"))
      == refusal(`line 6: "feed": feed isn't allowed here. Did you mean feeds?`)
    expect run_on(small.set("depth_m", "two"))
      == refusal("line 2: must be JSON, but has a syntax error at column 31")
  })
}

type Place = Int where 0 <= it < small.text.size

test "whatever is typed into the file, no line is given twice and no name is hidden" (at: Place)
    with scenarios {
  typed = each("x", "草", "9999", "-", ",", `"`, "}", "/", "NaN", "\n")
  with_tool(() => {
    sample = Sample { text: small.text[..at] + typed + small.text[at..] }
    message = run_on(sample, "--try 0,0").stderr
    expect message.count("line ") <= 1 and not message.contains("*")
  })
}

const food_names: List<Text> = [
  "grass",
  "青草",
  "snails and worms",
  `a.b[1], {c}: d`,
  `say \"grass\"`,
  `\u9752\u8349`,
  "青草".repeat(40),
]

const bad_shares: List<Text> = [
  "100.000001",
  "-1",
  "1e30",
  "1.0000001",
  `"lots"`,
  "null",
  "true",
  "[1]",
  `{"kg": 1}`,
  "97%",
  "lots",
  "九十七",
  "NaN",
  ".5",
  "'97'",
  "[[1, x]]",
  "",
]

test "a bad share is named by its food" with scenarios {
  with_tool(() => {
    expect run_on(small.set("grass carp.diet_percent", `{"grass": 970}`))
      == refusal(`line 19: "carp[0].feeding.diet_percent.grass": must be from 0 to 100`)
    expect run_on(small.rename("grass", "青草").set("grass carp.diet_percent", `{"青草": 1000}`))
      == refusal(`line 19: "carp[0].feeding.diet_percent.青草": must be from 0 to 100`)
  })
}

test "whatever is wrong with a share, the food is named as it's spelt" with scenarios {
  (piece, line, eater) = each((`"algae": 75`, 13, "wild[1]"), (`"fleas": 100`, 23, "carp[1]"))
  food = food_names[each(0..food_names.size)]
  with_tool(() => {
    for share in bad_shares + ["1, \"{food}\": 1"] {
      found = run_on(small.replace(piece, "\"bran\": 0, \"{food}\": {share}"))
      expect found.exit_code == 2 and found.stdout == "" and found.stderr.count("line ") == 1
      expect found.stderr.starts_with(
        "carp-pond: line {line}: \"{eater}.feeding.diet_percent.{food}\": "
      )
    }
  })
}

test "a price that's missing or doesn't belong is named, with its list" with scenarios {
  with_tool(() => {
    expect run_on(priced.set("harvest_per_kg", `{"grass carp": 13}`))
      == refusal(`money.harvest_per_kg: "mud carp" needs a price`)
    expect run_on(priced.set("young_per_fish", `{"mud carp": 0.3}`))
      == refusal(`money.young_per_fish: "grass carp" needs a price`)
    expect run_on(priced.replace(`"feed_per_kg": {"grass": 0.1},`, ""))
      == refusal(`money.feed_per_kg: "grass" needs a price`)
    expect run_on(priced.add("young_per_fish.grass", "1"))
      == refusal(`money.young_per_fish: "grass" doesn't belong in this list`)
    expect run_on(priced.set("harvest_per_kg", `{"grass carp": 13, "mud crap": 9}`))
      == refusal(`money.harvest_per_kg: "mud crap" doesn't belong in this list`)
    expect run_on(priced.add("feed_per_kg.detritus", "0"))
      == refusal(`money.feed_per_kg: "detritus" doesn't belong in this list`)
  })
}

test "a bad or repeated price is named as it's spelt, with its list" with scenarios {
  (piece, line, list) = each(
    (`"mud carp": 0.3`, 18, "young_per_fish"),
    (`"mud carp": 9`, 19, "harvest_per_kg"),
    (`"grass": 0.1`, 20, "feed_per_kg"),
  )
  name = food_names[each(0..food_names.size)]
  with_tool(() => {
    // The first bad share is only too large for a percentage.
    for price in bad_shares[1..] + ["1, \"{name}\": 1"] {
      found = run_on(priced.replace(piece, "\"bran\": 0, \"{name}\": {price}"))
      expect found.exit_code == 2 and found.stdout == ""
      expect found.stderr.starts_with("carp-pond: line {line}: \"money.{list}.{name}\": ")
    }
  })
}

test "a bad promise is refused and named" with scenarios {
  with_tool(() => {
    expect run_on(scavenged.promise("mud carp", "-1"))
      == refusal(`line 12: "carp[1].promised_kg": can't be negative`)
    for kg in ["-0.000001", "0.0000001", "1e13", "null", `"lots"`, `1, "promised_kg": 1`] {
      found = run_on(scavenged.promise("mud carp", kg))
      expect found.exit_code == 2 and found.stdout == ""
      expect found.stderr.starts_with(`carp-pond: line 12: "carp[1].promised_kg": `)
    }
  })
}
