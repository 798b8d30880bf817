import ./pond { Figure }
import ./samples { small }
import ./verdict { Judge }

type Millionths = Int where 0 <= it < 1_000_000

// Reads the figure that follows these words.
fn figure_after(text: Str, words: Str) -> Figure {
  (_, some(rest)) = text.cut_text(words) else panic("the report has those words")
  Figure.read(rest.words().first() else "") else panic("a figure follows them")
}

// The night uses 2.02796 mg/L. The limit is as near to dawn as its places let it be.
test "the printed dawn is under the limit just when the mix is rejected" (extra: Millionths) {
  places = each(0..=6)
  dusk = Figure.units(8_000_000 + extra)
  exact = dusk - 2.02796
  limit = exact.round(places, each(Round.floor, Round.ceiling)) else panic("it's a small figure")
  p = small.set("dusk_mg_l", "{dusk}").set("dawn_limit_mg_l", "{limit}").pond()
  text = trial(p, Judge(p).verdict([2, 4]))

  is_allowed = text.starts_with("This mix is allowed.")
  shown = figure_after(text, if is_allowed { "\nat dawn" } else { "- oxygen:" })
  expect is_allowed == (exact >= limit) and is_allowed == (shown >= limit)
  expect figure_after(text, if is_allowed { "farmer's limit" } else { "limit is" }) == limit
  expect exact - 0.01 < shown <= exact
}

test "money is rounded to two places, with halves upward" {
  (thousandths, text) = each(
    (124, "0.12"),
    (125, "0.13"),
    (-5, "0.00"),
    (-6, "-0.01"),
    (-125, "-0.12"),
    (-126, "-0.13"),
  )
  expect cash(whole(thousandths).over(whole(1000))) == text
}

// Three batches of bighead weigh 60.75 kg at harvest, which is printed as 60.8.
test "a promise is rounded halves upward, what's spare down, and what's missing up" {
  (kg, line) = each(
    ("0.000001", "0.0 kg of bighead, with 60.7 kg to spare"),
    ("60.649999", "60.6 kg of bighead, with 0.1 kg to spare"),
    ("60.65", "60.7 kg of bighead, with 0.1 kg to spare"),
    ("60.650001", "60.7 kg of bighead, with 0.0 kg to spare"),
    (`"60.75"`, "60.8 kg of bighead, with 0.0 kg to spare"),
    ("60.750001", "60.8 kg of bighead, but 0.1 kg is missing"),
    ("60.85", "60.9 kg of bighead, but 0.1 kg is missing"),
    ("60.850001", "60.9 kg of bighead, but 0.2 kg is missing"),
    ("9000000000000", "9000000000000.0 kg of bighead, but 8999999999939.3 kg is missing"),
  )
  p = small.promise("bighead", kg).pond()
  expect promises(p, [2, 3]) == "Promised: {line}\n"
}

test "a promise is shown as kept just when the harvest covers it" (gap: Millionths) {
  batches = each(1..=4)
  harvest = Figure.units(batches * 20_250_000)
  promised = harvest + Figure.units(gap * each(-1, 1))
  p = small.promise("bighead", "{promised}").pond()
  text = trial(p, Judge(p).verdict([2, batches]))

  expect text.contains("kg to spare") == (harvest >= promised)
  if harvest >= promised {
    expect harvest - promised - 0.1 < figure_after(text, "bighead, with") <= harvest - promised
  } else {
    expect promised - harvest <= figure_after(text, "bighead, but") < promised - harvest + 0.1
  }
}
