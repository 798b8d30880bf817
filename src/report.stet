// Writes what the adviser reads. Figures are only rounded here.
import unicode { Align }
import ./accounts { Accounts }
import ./food_web { Balance }
import ./fraction { Fraction, whole }
import ./outcome { Outcome }
import ./oxygen { Night }
import ./pond { Amount, Carp, Pond }
import ./promise
import ./stocking { Impasse, Plan }
import ./verdict { Case, Verdict }

pub fn plan(pond: Pond, best: Plan) -> Text {
  if not best.has_fish() {
    headline = match best.aim {
      :harvest => "Not one batch can be stocked."
      :profit => "No mix earns more than an empty pond."
    }

    return "{headline}\n{obstacles(pond, best)}"
  }

  "{order(pond, best.verdict.alive)}{obstacles(pond, best)}\n{details(pond, best.verdict)}"
}

pub fn no_plan(pond: Pond, impasse: Impasse) -> Text {
  match impasse {
    :no_mix(no_fish) =>
      "No mix is allowed. Even with no fish in the pond:\n{shortages(pond, no_fish)}"
    :overpromised(sold_out, fewest) => unkept_promises(pond, sold_out, fewest)
  }
}

fn unkept_promises(pond: Pond, sold_out: [Carp], fewest: Verdict) -> Text {
  mix = fewest.alive.mix.map(batches => "{batches}").join(",")  // This is as `--try` takes it.
  var text = "No allowed mix keeps every promise."
  if sold_out.is_empty() {
    text.add(" With just the batches that they take ({mix}):\n")
  } else {
    text.add("\n")
    for carp in sold_out { text.add("- {beyond_the_hatchery(pond, carp)}\n") }
    if fewest.is_allowed() { return text }
    text.add("With just the batches that they take, as far as the hatchery has them ({mix}):\n")
  }

  text + shortages(pond, fewest)
}

fn beyond_the_hatchery(pond: Pond, carp: Carp) -> Text {
  fish = promise.fish_needed(pond, carp).decimal()
  "{carp.name}: the promise takes {fish} fish, but the hatchery has {carp.hatchery_fish}"
}

// Describes a mix that the adviser asked about.
pub fn trial(pond: Pond, verdict: Verdict) -> Text {
  if not verdict.is_allowed() { return "This mix is rejected.\n{shortages(pond, verdict)}" }
  ["This mix is allowed.\n", order(pond, verdict.alive), details(pond, verdict)].join("\n")
}

fn order(pond: Pond, alive: Outcome) -> Text {
  var rows: List<List<Text>> = [["Young fish to buy", "batches", "fish", "kg now", "kg at harvest"]]
  var totals = List.filled(4, whole(0))
  for at, carp in pond.carp {
    batches = whole(alive.mix[at])
    fish = batches.times(whole(carp.batch_size))
    young_kg = fish.times(fraction.of(carp.young_weight_g)).over(whole(1000))
    figures = [batches, fish, young_kg, batches.times(food_web.batch_harvest_kg(pond, carp))]
    rows.push(order_row(carp.name, figures))
    for column, edit total in totals { total = total.plus(figures[column]) }
  }

  rows.push(order_row("total", totals))
  days = pond.season_days.with_noun("day", "days")
  profit = alive.accounts.map(season => "Expected profit: {cash(season.profit())}\n") else ""
  harvest = "Expected harvest: {totals[3].to_fixed(1)} kg after {days}\n"
  "{columns(rows)}\n{harvest}{profit}{promises(pond, alive.mix)}"
}

// The rounding never makes a harvest look better than it is, so a slight shortfall still shows.
fn promises(pond: Pond, mix: [Int]) -> Text {
  var lines = ""
  for at, carp in pond.carp {
    if not carp.is_promised() { continue }
    standing = match promise.standing(pond, carp, mix[at]) {
      :spare(kg) => "with {kg.to_fixed(1, :floor)} kg to spare"
      :missing(kg) => "but {kg.to_fixed(1, :ceiling)} kg is missing"
    }

    promised = fraction.of(carp.promised_kg).to_fixed(1)
    lines.add("Promised: {promised} kg of {carp.name}, {standing}\n")
  }

  lines
}

fn order_row(name: Str, figures: [Fraction]) -> List<Text> {
  [name, count(figures[0]), count(figures[1]), figures[2].to_fixed(1), figures[3].to_fixed(1)]
}

fn obstacles(pond: Pond, best: Plan) -> Text {
  var rows: List<List<Text>> = [["One more batch of", "is ruled out by"]]
  for at, carp in pond.carp {
    rows.push([carp.name, best.obstacles[at].map(obstacle => obstacle.label(pond)).join(", ")])
  }

  limiting = best.limiting(pond)
  title = if limiting.size == 1 { "Limiting resource" } else { "Limiting resources" }
  "{title}: {limiting.join(", ")}\n\n{unicode.format_table(rows, [])}"
}

fn details(pond: Pond, verdict: Verdict) -> Text {
  alive = verdict.alive
  var sections: List<Text> = [foods(pond, alive.balance), groups(alive.balance), night(pond, alive)]
  if alive.accounts is some(season) { sections.insert(0, money(pond, season)) }
  margins = verdict.cases.filter_map(case => margin(pond, alive, case))
  if not margins.is_empty() { sections.push(margins.join("")) }
  sections.join("\n")
}

// Says what's left in a worst case, if that's less than with every fish alive.
fn margin(pond: Pond, alive: Outcome, case: Case) -> Text? {
  if case.losses.is_empty() { return none }
  resource = case.usage.resource
  left = match resource {
    :feed(_) | :wild(_) | :detritus =>
      "{case.usage.spare().to_fixed(2)} kg a day of {resource.label(pond)} is spare"
    // An aerator may keep both at the level of dusk.
    :oxygen if alive.night.dawn_mg_l(pond).exceeds(case.night.dawn_mg_l(pond)) =>
      "{dawn(pond, case.night)} mg/L is left at dawn"
    :oxygen | :budget | :hatchery(_) => return none
  }

  "With {losses(pond, case)}: {left}.\n"
}

fn money(pond: Pond, season: Accounts) -> Text {
  var rows: List<List<Text>> = [["Money for the season", "paid out", "taken in"]]
  for line in season.lines {
    rows.push([line.name, cash(line.paid_out), cash(line.taken_in)])
  }

  rows.push(["total", cash(season.paid_out), cash(season.taken_in)])
  budget = pond.money?.budget else return columns(rows)
  "{columns(rows)}Of the budget, {cash(fraction.of(budget).minus(season.paid_out))} is left.\n"
}

// A half goes upward, which for a loss is toward zero.
fn cash(amount: Fraction) -> Text {
  amount.to_fixed(2, if amount.sign() < 0 { :half_down } else { :half_up })
}

fn foods(pond: Pond, balance: Balance) -> Text {
  var rows: List<List<Text>> = [["Food, kg a day", "supplied", "eaten", "spare"]]
  for food in balance.foods() {
    rows.push(row(food.name, [food.supplied, food.eaten, food.supplied.minus(food.eaten)]))
  }

  if pond.feeds.is_empty() { return columns(rows) }
  columns(rows)
    + "Put in only the feed that's eaten: the oxygen below doesn't allow for spare feed rotting.\n"
}

fn groups(balance: Balance) -> Text {
  var rows: List<List<Text>> = [
    ["Balance, kg a day", "produces", "eaten", "harvested", "dies", "droppings", "biomass, kg"],
  ]

  for group in balance.groups {
    flows = [group.produces, group.eaten, group.harvested, group.dies, group.droppings]
    rows.push(row(group.name, flows) + [group.biomass_kg.to_fixed(1)])
  }

  recycled = balance.recycled.to_fixed(2)
  "{columns(rows)}Of the dead matter and droppings, {recycled} kg a day is recycled as detritus.\n"
}

fn night(pond: Pond, outcome: Outcome) -> Text {
  causes = outcome.night
  columns([
    ["Oxygen on the last night", "mg/L"],
    ["at dusk", level(pond.oxygen.dusk_mg_l)],
    row("used by living groups", [causes.breathing]),
    row("used by the mud", [causes.mud]),
    row("used by rotting detritus", [causes.rotting]),
    row("the aerator can add", [causes.aerator]),
    ["at dawn", dawn(pond, causes)],
    ["the farmer's limit", level(pond.oxygen.dawn_limit_mg_l)],
  ]) + unmeasured_plants(pond)
}

// A plant grows whether or not it's eaten, so there may be more of it than the balance needs.
fn unmeasured_plants(pond: Pond) -> Text {
  var lines = ""
  for group in pond.wild {
    if group.biomass_g_m2 is :at_most(_) and group.feeding is none {
      lines.add("This counts only as much {group.name} as its eaters need. ")
      lines.add("If more grows, give it as measured.\n")
    }
  }

  lines
}

fn shortages(pond: Pond, verdict: Verdict) -> Text {
  var lines = ""
  for case in verdict.shortages() {
    cause = if case.losses.is_empty() { "" } else { ", with {losses(pond, case)}" }
    lines.add("- {shortage(pond, case)}{cause}\n")
  }

  lines
}

fn losses(pond: Pond, case: Case) -> Text {
  "early losses of {case.losses.map(species => pond.carp[species].name).join(", ")}"
}

// The figures are rounded apart, so that a slight shortage still shows.
fn shortage(pond: Pond, case: Case) -> Text {
  usage = case.usage
  match usage.resource {
    :feed(_) | :wild(_) | :detritus => {
      eaten = usage.used.to_fixed(2, :ceiling)
      supplied = usage.available.to_fixed(2, :floor)
      "{usage.resource.label(pond)}: {eaten} kg a day would be eaten, but {supplied} is supplied"
    }
    :oxygen if case.night.dawn_mg_l(pond).sign() < 0 => "oxygen: it would run out before dawn"
    :oxygen => {
      limit = level(pond.oxygen.dawn_limit_mg_l)
      "oxygen: {dawn(pond, case.night)} mg/L would be left at dawn, but the limit is {limit}"
    }
    :budget => {
      paid_out = usage.used.to_fixed(2, :ceiling)
      available = usage.available.to_fixed(2, :floor)
      "the budget: {paid_out} would be paid out, but there is {available}"
    }
    :hatchery(species) => {
      (fish, stock) = (count(usage.used), count(usage.available))
      "{pond.carp[species].name}: that's {fish} fish, but the hatchery has {stock}"
    }
  }
}

// It's rounded down, so that the pond never looks safer than it is. It has as many places as the
// limit, so that rounding doesn't take it below that.
fn dawn(pond: Pond, causes: Night) -> Text {
  causes.dawn_mg_l(pond).to_fixed(places(pond.oxygen.dawn_limit_mg_l), :floor)
}

// Writes one of the adviser's own figures.
fn level(mg_l: Amount) -> Text { fraction.of(mg_l).to_fixed(places(mg_l)) }

// The decimal places that show all of a figure, and at least two.
fn places(figure: Amount) -> Int {
  var needed = 2
  while figure.round(needed, :down) != figure { needed += 1 }
  needed
}

fn count(whole_number: Fraction) -> Text { whole_number.numerator.decimal() }

fn row(name: Str, figures: [Fraction]) -> List<Text> {
  var cells: List<Text> = [name]
  for figure in figures { cells.push(figure.to_fixed(2)) }
  cells
}

// Lines up a column of names and then columns of figures.
fn columns(rows: [List<Text>]) -> Text {
  alignments = List.filled_by(rows[0].size, at => if at == 0 { Align.left } else { Align.right })
  unicode.format_table(rows, alignments)
}
