// Checks the program against the slow model, on the made-up ponds.
import ./food_web { Web }
import ./fraction { Fraction }
import ./made_up { first_lossy_seed, first_priced_seed, numbered, seed_count }
import ./model { Estimate, every_choice_of_losses, every_mix }
import ./outcome { Outcome }
import ./pond { Pond }
import ./report
import ./stocking { Aim }
import ./verdict { Judge }

fn is_close(exact: Fraction, rough: F64) -> Bool {
  value = exact.numerator.divide_to_float(exact.denominator) else panic("it's a small number")
  (value - rough).abs() < 1e-7
}

// Judging a mix

fn expect_figures(p: Pond, found: Outcome, estimate: Estimate) {
  short = found.usages(p).filter(usage => usage.is_exceeded())
  expect short.map(usage => usage.resource) == estimate.shortages
  expect is_close(found.night.dawn_mg_l(p), estimate.dawn_mg_l)
  expect found.balance.foods().map(food => food.name) == estimate.foods.keys()
  for food in found.balance.foods() {
    (supplied, eaten) = estimate.foods.get(food.name) else panic("the names are the same")
    expect is_close(food.supplied, supplied) and is_close(food.eaten, eaten)
  }

  for group, kg in estimate.wild_kg { expect is_close(found.balance.groups[group].biomass_kg, kg) }
  expect (found.accounts is none) == (p.money is none)
  if found.accounts is some(season) {
    expect is_close(season.paid_out, estimate.paid_out)
      and is_close(season.profit(), estimate.profit)
  }
}

test "a mix has the model's shortages and figures, with and without early losses" {
  p = made_up.for_seed(each(0..seed_count))
  (web, mixes, choices) = (Web(p), every_mix(p), every_choice_of_losses(p))
  for at in 0..mixes.size by 7 {
    for losses in [choices[0], choices[at % choices.size]] {
      expect_figures(p, outcome.of(web, mixes[at], losses), model.estimate(p, mixes[at], losses))
    }
  }
}

test "a mix is rejected just when the model rejects it with some choice of early losses" {
  p = made_up.for_seed(each(0..seed_count))
  (judge, mixes) = (Judge(p), every_mix(p))
  for at in 0..mixes.size by 7 {
    (found, short) = (judge.verdict(mixes[at]), model.shortages(p, mixes[at]))
    expect found.is_allowed() == short.is_empty()
    expect found.shortages().map(case => case.usage.resource) == short
    for case in found.shortages() {
      expect case.losses.is_empty()
        == model.estimate(p, mixes[at]).shortages.has(case.usage.resource)
      told = model.estimate(p, mixes[at], case.losses)
      if case.usage.resource is :oxygen { expect is_close(case.night.dawn_mg_l(p), told.dawn_mg_l) }

      if case.usage.resource is :detritus {
        expect is_close(case.usage.spare(), told.spare_detritus())
      }
    }
  }
}

// Choosing the plan

test "the plan is the model's best mix, and has the model's oxygen" {
  p = made_up.for_seed(each(0..seed_count))
  best_kg = model.best(p, every_mix(p), :harvest).map(mix => model.estimate(p, mix).harvest_kg)
  plan = stocking.plan(p)
  expect plan.map(found => model.estimate(p, found.verdict.alive.mix).harvest_kg) == best_kg
  if plan is some(found) {
    for losses in every_choice_of_losses(p) {
      expect model.estimate(p, found.verdict.alive.mix, losses).shortages.is_empty()
    }

    estimate = model.estimate(p, found.verdict.alive.mix)
    expect is_close(found.verdict.alive.night.dawn_mg_l(p), estimate.dawn_mg_l)
  }
}

test "what holds the plan back is what holds the model back" {
  p = made_up.for_seed(each(0..seed_count))
  plan = stocking.plan(p) else return
  expect plan.obstacles == model.obstacles(p, plan.verdict.alive.mix)
  expect plan.limiting(p).sorted() == model.limiting(p, plan.verdict.alive.mix)
}

test "the plan for profit is the model's, and is held back as the model is" {
  p = made_up.for_seed(each(first_priced_seed..seed_count))
  plan = stocking.plan(p, :profit)
  expect plan?.verdict.alive.mix == model.best(p, every_mix(p), :profit)
  found = plan else return
  mix = found.verdict.alive.mix
  for losses in every_choice_of_losses(p) {
    expect model.estimate(p, mix, losses).shortages.is_empty()
  }

  expect found.obstacles == model.obstacles(p, mix, :profit)
  expect found.limiting(p).sorted() == model.limiting(p, mix, :profit)
}

test "a plan's worst cases are the worst of all choices, and name just the species that matter" {
  p = made_up.for_seed(each(0..seed_count))
  found = stocking.plan(p)?.verdict else return
  mix = found.alive.mix
  detritus = found.cases.first_where(case => case.usage.resource is :detritus)
    else panic("every pond has it")
  oxygen =
    found.cases.first_where(case => case.usage.resource is :oxygen) else panic("every pond has it")
  estimates = every_choice_of_losses(p).map(losses => model.estimate(p, mix, losses))
  least_spare = estimates.map(each => each.spare_detritus()).min_by(kg => kg) else 0.0
  least_dawn = estimates.map(each => each.dawn_mg_l).min_by(mg_l => mg_l) else 0.0
  expect is_close(detritus.usage.spare(), least_spare)
  expect is_close(oxygen.night.dawn_mg_l(p), least_dawn)

  alive = model.estimate(p, mix)
  for species in 0..mix.size {
    lost = model.estimate(p, mix, [species])
    expect detritus.losses.has(species) == (lost.spare_detritus() < alive.spare_detritus())
    if alive.dawn_mg_l < model.float(p.oxygen.dusk_mg_l) {
      expect oxygen.losses.has(species) == (lost.dawn_mg_l < alive.dawn_mg_l)
    }
  }
}

test "the books balance, and the harvest is no more than what comes into the pond" {
  p = made_up.for_seed(each(0..seed_count))
  balance = stocking.plan(p)?.verdict.alive.balance else return
  for group in balance.groups {
    expect group.produces == group.eaten.plus(group.harvested).plus(group.dies)
    expect group.dies.sign() >= 0 and group.biomass_kg.sign() >= 0
  }

  fed = fraction.sum(balance.feeds.map(feed => feed.eaten))
  plants = balance.groups.filter(group => group.name.starts_with("plant"))
  grown = fraction.sum(plants.map(plant => plant.produces))
  comes_in = fed.plus(grown).plus(fraction.of(p.detritus.manure_kg_day))
  harvested = fraction.sum(balance.groups.map(group => group.harvested))
  expect not harvested.plus(balance.rotting).exceeds(comes_in)
}

// Promises

test "the plan is the model's best mix of those that keep every promise" {
  (p, aim) = (made_up.with_promises(each(0..seed_count)), each(Aim.all))
  if aim is :profit and p.money is none { return }
  var keeping = every_mix(p)
  for species in 0..p.carp.size {
    keeping.retain(mix => model.keeps_promise(p, species, mix[species]))
  }

  plan = stocking.plan(p, aim)
  expect plan?.verdict.alive.mix == model.best(p, keeping, aim)
  found = plan else return
  expect found.obstacles == model.obstacles(p, found.verdict.alive.mix, aim)
  expect found.limiting(p).sorted() == model.limiting(p, found.verdict.alive.mix, aim)
}

test "a pond with promises and no plan is told the model's reason" {
  p = made_up.with_promises(each(0..seed_count))
  if stocking.plan(p) is not none { return }
  (impasse, fewest) = (stocking.impasse(p), model.fewest(p))
  expect (impasse is :no_mix(_)) == (model.best(p, every_mix(p), :harvest) is none)
  short = model.shortages(p, fewest)
  sold_out = short.filter_map(resource => if resource is :hatchery(at) { p.carp[at] } else { none })
  match impasse {
    :no_mix(no_fish) => expect no_fish.shortages().map(case => case.usage.resource)
      == model.shortages(p, List.filled(fewest.size, 0))
    :overpromised(species, found) => {
      expect species == sold_out and not short.is_empty()
      expect found.alive.mix == model.obtainable(p)
      expect found.shortages().map(case => case.usage.resource)
        == model.shortages(p, found.alive.mix)
    }
  }
}

fn reasons(text: Str) -> List<Text> {
  text.lines().filter(line => line.starts_with("- ")).map(line => Text(line))
}

test "a farmer whose promises can't be kept is told all that's short for them" {
  p = made_up.with_promises(each(0..seed_count))
  if stocking.plan(p) is not none { return }
  text = report.no_plan(p, stocking.impasse(p))
  if text.starts_with("No mix is allowed.") { return }

  (fewest, mix) = (model.fewest(p), model.obtainable(p))
  var sold_out = List<Text>()
  for at, carp in p.carp {
    if mix[at] < fewest[at] { sold_out.push(carp.name) }
  }

  short = model.shortages(p, mix).map(resource => resource.label(p))
  expect reasons(text).map(line => Text(line[2..].cut(':').0)) == sold_out + short
  expect reasons(text)[sold_out.size..] == reasons(report.trial(p, Judge(p).verdict(mix)))
  expect text.contains("({mix.map(batches => "{batches}").join(",")}):\n") == not short.is_empty()
}

// The report's warnings

// The reports of the plan and of some other allowed mixes.
fn full_reports(p: Pond) -> List<Text> {
  (judge, mixes) = (Judge(p), every_mix(p))
  var reports = List<Text>()
  if stocking.plan(p) is some(found) and found.has_fish() { reports.push(report.plan(p, found)) }
  for at in 0..mixes.size by 37 {
    found = judge.verdict(mixes[at])
    if found.is_allowed() { reports.push(report.trial(p, found)) }
  }

  reports
}

// Returns what follows a table's heading and its rows, as far as the next blank line.
fn notes_under(text: Str, heading: Str, row_count: Size) -> List<Text> {
  section = text.split_text("\n\n").first_where(part => part.starts_with(heading))
    else panic("the report has that table")
  section.lines()[1 + row_count..].map(line => Text(line))
}

test "every report warns of spare feed if the pond has any feed, spare or not" {
  p = made_up.for_seed(each(0..seed_count))
  warning =
    "Put in only the feed that's eaten: the oxygen below doesn't allow for spare feed rotting."
  for text in full_reports(p) {
    expect notes_under(text, "Food, kg a day", p.feeds.size + p.wild.size + 1)
      == if p.feeds.is_empty() { [] } else { [warning] }
  }
}

test "every report warns of each plant that may outgrow what's counted, and of nothing else" {
  p = made_up.for_seed(each(0..seed_count))
  warnings = p.wild
    .filter(group => group.name.starts_with("plant") and group.biomass_g_m2 is not :measured(_))
    .map(group => {
      "This counts only as much {group.name} as its eaters need. If more grows, give it as measured."
    })

  for text in full_reports(p) {
    expect notes_under(text, "Oxygen on the last night", 7) == warnings
  }
}

// The made-up ponds have to be varied, or the tests above would show little.

// Returns none if this seed's pond has no plan.
fn limiting_for(seed: Int, aim: Aim) -> List<Text>? {
  p = made_up.for_seed(seed)
  stocking.plan(p, aim)?.limiting(p)
}

test "the made-up ponds run into every kind of limit" {
  limiting = List.filled_by(first_lossy_seed, seed => limiting_for(seed, :harvest))
  expect 1 <= limiting.count(labels => labels is none) <= limiting.size * 25 / 60
  labels = limiting.flat_map(each => each else [])
  foods = numbered("feed", 3) + numbered("plant", 2) + numbered("animal", 3)
  for label in foods + ["detritus", "oxygen", "the hatchery"] { expect labels.has(label) }
}

test "the made-up ponds have mixes that only early losses leave short, of detritus and of oxygen" {
  var for_detritus = 0, for_oxygen = 0
  for seed in first_lossy_seed..first_priced_seed {
    p = made_up.for_seed(seed)
    short = every_mix(p)
      .filter(mix => model.estimate(p, mix).shortages.is_empty())
      .flat_map(mix => model.shortages(p, mix))
    if short.has(:detritus) { for_detritus += 1 }
    if short.has(:oxygen) { for_oxygen += 1 }
  }

  expect for_detritus >= 20 and for_oxygen >= 5
}

test "the budget and the prices each limit many of the priced ponds" {
  (aim, label) = each((Aim.harvest, "the budget"), (Aim.profit, "the prices"))
  limiting =
    List.filled_by(seed_count - first_priced_seed, at => limiting_for(first_priced_seed + at, aim))
  expect limiting.count(each => each is some(labels) and labels.has(label)) >= 30
}

test "promises change many of the made-up ponds' plans, and rule out many in each way" {
  var changed = 0, no_mix = 0, sold_out = 0, overpromised = 0
  for seed in 0..seed_count {
    p = made_up.with_promises(seed)
    if stocking.plan(p) is some(found) {
      unpromised = stocking.plan(made_up.for_seed(seed))
      if unpromised?.verdict.alive.mix != found.verdict.alive.mix { changed += 1 }
    } else {
      match stocking.impasse(p) {
        :no_mix(_) => no_mix += 1
        :overpromised([], _) => overpromised += 1
        :overpromised(_, _) => sold_out += 1
      }
    }
  }

  expect [changed, no_mix, sold_out, overpromised].all(count => count >= 25)
}
