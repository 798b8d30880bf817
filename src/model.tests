// Checks the program against a slow model, on made-up ponds. The model shares no code with it. It
// works in floats, finds the balance by going round until it settles, and tries every mix.
import random
import ./food_web { Web }
import ./fraction { Fraction }
import ./made_up { figure, first_lossy_seed, first_priced_seed, numbered, seed_count }
import ./outcome { Outcome, Resource }
import ./pond { Feeding, Figure, Pond, Wild }
import ./report
import ./stocking { Aim }
import ./verdict { Judge }

fn float(number: Figure) -> F64 { F64(number.units) / 1e6 }

// `foods` has what's supplied and what's eaten.
data Estimate {
  shortages: List<Resource>,
  foods: Map<Text, (F64, F64)>,
  wild_kg: List<F64>,
  harvest_kg: F64,
  dawn_mg_l: F64,
  paid_out: F64,
  profit: F64,
}

// Adds what this much growth eats to `eaten`, and returns its droppings.
fn eat(diet: Feeding, growth: F64, edit eaten: Map<Text, F64>) -> F64 {
  food_kg = growth * float(diet.kg_per_kg_growth)
  for food, share in diet.diet_percent {
    eaten.get_or_insert(food, 0.0) += food_kg * float(share) / 100.0
  }

  food_kg * float(diet.droppings_percent) / 100.0
}

// `losses` has the positions of the species that have had early losses.
fn model(p: Pond, mix: [Int], losses: [Int] = []) -> Estimate {
  area = float(p.area_m2)
  var sold_out = List<Resource>(), harvest_kg = 0.0, mg_h = area * float(p.oxygen.mud_mg_m2_h)
  var by_carp = Map<Text, F64>(), carp_waste = 0.0, paid_out = 0.0, taken_in = 0.0
  for at, carp in p.carp {
    if mix[at] * carp.batch_size > carp.hatchery_fish { sold_out.push(:hatchery(carp.name)) }
    var fish = F64(mix[at] * carp.batch_size), survival = float(carp.survival_percent) / 100.0
    grams = float(carp.young_weight_g) + float(carp.growth_g_day) * F64(p.season_days)
    harvest_kg += fish * survival * grams / 1000.0
    if p.money is some(money) {
      paid_out += fish * price(money.young_per_fish, carp.name)
      taken_in += fish * survival * grams / 1000.0 * price(money.harvest_per_kg, carp.name)
    }

    if losses.has(at) {
      fish *= survival
      survival = 1.0
    }

    growth = fish * float(carp.growth_g_day) / 1000.0
    mg_h += fish * grams / 1000.0 * float(carp.oxygen_mg_kg_h)
    carp_waste += eat(carp.feeding, growth, edit by_carp) + growth * (1.0 - survival)
  }

  var eaten = copy by_carp, waste = 0.0, biomass = List<F64>()
  for _ in 0..50 {
    biomass = p.wild.map(group => match group.biomass_g_m2 {
      :measured(g_m2) => float(g_m2) * area / 1000.0
      :at_most(_) => (eaten.get(group.name) else 0.0) / edible_per_kg(group)
    })

    eaten = copy by_carp
    waste = carp_waste
    for at, group in p.wild {
      growth = biomass[at] * float(group.growth_percent_day) / 100.0
      waste += growth
      if group.feeding is some(diet) { waste += eat(diet, growth, edit eaten) }
    }
  }

  var foods = Map<Text, (F64, F64)>()
  for feed in p.feeds {
    foods[feed.name] = (float(feed.kg_day), eaten.get(feed.name) else 0.0)
  }

  for at, group in p.wild {
    most_kg = match group.biomass_g_m2 {
      :measured(g) | :at_most(g) => float(g) * area / 1000.0
    }

    grazed = eaten.get(group.name) else 0.0
    foods[group.name] = (most_kg * edible_per_kg(group), grazed)
    waste -= min(grazed, biomass[at] * float(group.growth_percent_day) / 100.0)
    mg_h += biomass[at] * float(group.oxygen_mg_kg_h)
  }

  detritus = float(p.detritus.manure_kg_day) + waste * float(p.detritus.recycled_percent) / 100.0
  scavenged = eaten.get("detritus") else 0.0
  foods["detritus"] = (detritus, scavenged)
  rotting = max(detritus - scavenged, 0.0)
  mg_h += rotting * float(p.oxygen.decay_mg_kg) / 24.0 - float(p.oxygen.aerator_g_h) * 1000.0
  fall = max(mg_h, 0.0) * float(p.oxygen.night_hours) / (area * float(p.depth_m) * 1000.0)
  dawn_mg_l = float(p.oxygen.dusk_mg_l) - fall

  var shortages = List<Resource>()
  for name, (supplied, used) in foods {
    if used > supplied { shortages.push(:food(name)) }
  }

  if dawn_mg_l < float(p.oxygen.dawn_limit_mg_l) { shortages.push(:oxygen) }
  if p.money is some(money) {
    a_day =
      p.feeds.sum(feed => (eaten.get(feed.name) else 0.0) * price(money.feed_per_kg, feed.name))
    paid_out += a_day * F64(p.season_days) + float(money.other_costs)
    if money.budget is some(budget) and paid_out > float(budget) { shortages.push(:money) }
  }

  Estimate {
    shortages: shortages + sold_out,
    foods,
    wild_kg: biomass,
    harvest_kg,
    dawn_mg_l,
    paid_out,
    profit: taken_in - paid_out,
  }
}

fn price(prices: pond.Prices, name: Str) -> F64 {
  float(prices.get(name) else panic("it's priced"))
}

fn every_choice_of_losses(p: Pond) -> List<List<Int>> {
  var choices: List<List<Int>> = [[]]
  for at in 0..p.carp.size { choices += choices.map(losses => losses + [at]) }
  choices
}

// All that runs short with some choice of early losses, in the report's order.
fn model_shortages(p: Pond, mix: [Int]) -> List<Resource> {
  alive = model(p, mix)
  if p.wild.any(group => alive.shortages.has(:food(group.name))) { return alive.shortages }

  // Money is only counted with every fish alive.
  short = alive.shortages
    + every_choice_of_losses(p)
      .flat_map(losses => model(p, mix, losses).shortages)
      .filter(resource => resource is not :money)
  resources = alive.foods.keys().map(name => Resource.food(name))
    + [Resource.oxygen, Resource.money]
    + p.carp.map(carp => Resource.hatchery(carp.name))
  resources.filter(resource => short.has(resource))
}

// For each species, all that rules out one more batch of it.
fn model_obstacles(p: Pond, mix: [Int], aim: Aim = :harvest) -> List<List<Resource>> {
  List.filled_by(mix.size, species => {
    more = List.filled_by(mix.size, at => if at == species { mix[at] + 1 } else { mix[at] })
    var obstacles = model_shortages(p, more)
    if aim is :profit and model(p, more).profit < model(p, mix).profit { obstacles.push(:prices) }
    obstacles
  })
}

// The resources that no other beats at stopping species, in the order of the alphabet.
fn model_limiting(p: Pond, mix: [Int], aim: Aim = :harvest) -> List<Text> {
  obstacles = model_obstacles(p, mix, aim)
  var stops =
    model(p, mix).foods.keys().map(name => (name, obstacles.count(short => short.has(:food(name)))))
  stops.push(("oxygen", obstacles.count(short => short.has(:oxygen))))
  stops.push(("the budget", obstacles.count(short => short.has(:money))))
  stops.push(("the prices", obstacles.count(short => short.has(:prices))))
  stops.push(("the hatchery", obstacles.count(short => short.any(each => each is :hatchery(_)))))
  stops.filter(mine => stops.all(other => other.1 <= mine.1)).map(stop => stop.0).sorted()
}

fn edible_per_kg(group: Wild) -> F64 {
  float(group.growth_percent_day) * float(group.edible_percent) / 10_000.0
}

// It includes one batch more than the hatchery has.
fn every_mix(p: Pond) -> List<List<Int>> {
  var mixes: List<List<Int>> = [[]]
  for carp in p.carp {
    choices = carp.hatchery_fish / carp.batch_size + 2
    mixes = mixes.flat_map(mix => List.filled_by(choices, batches => mix + [batches]))
  }

  mixes
}

fn is_close(exact: Fraction, rough: F64) -> Bool {
  value = exact.numerator.divide_to_float(exact.denominator) else panic("it's a small number")
  (value - rough).abs() < 1e-7
}

test "the plan is the model's best mix, and has the model's oxygen" {
  p = made_up.for_seed(each(0..seed_count))
  best_kg = every_mix(p)
    .map(mix => (mix, model(p, mix)))
    .filter(((_, alive)) => alive.shortages.is_empty())
    .sorted_by(((_, alive)) => -alive.harvest_kg)
    .first_where(((mix, _)) => model_shortages(p, mix).is_empty())
    .map(((_, alive)) => alive.harvest_kg)
  plan = stocking.plan(p)
  expect plan.map(found => model(p, found.verdict.alive.mix).harvest_kg) == best_kg
  if plan is some(found) {
    for losses in every_choice_of_losses(p) {
      expect model(p, found.verdict.alive.mix, losses).shortages.is_empty()
    }

    estimate = model(p, found.verdict.alive.mix)
    expect is_close(found.verdict.alive.night.dawn_mg_l(p), estimate.dawn_mg_l)
  }
}

test "what holds the plan back is what holds the model back" {
  p = made_up.for_seed(each(0..seed_count))
  plan = stocking.plan(p) else return
  expect plan.obstacles == model_obstacles(p, plan.verdict.alive.mix)
  expect plan.limiting().sorted() == model_limiting(p, plan.verdict.alive.mix)
}

test "the plan for profit is the model's, and is held back as the model is" {
  p = made_up.for_seed(each(first_priced_seed..seed_count))
  best = every_mix(p)
    .map(mix => (mix, model(p, mix)))
    .filter(((_, alive)) => alive.shortages.is_empty())
    .sorted_by(((_, alive)) => (-alive.profit, -alive.harvest_kg))
    .first_where(((mix, _)) => model_shortages(p, mix).is_empty())
    .map(((mix, _)) => mix)
  plan = stocking.plan(p, :profit)
  expect plan?.verdict.alive.mix == best
  found = plan else return
  mix = found.verdict.alive.mix
  for losses in every_choice_of_losses(p) { expect model(p, mix, losses).shortages.is_empty() }
  expect found.obstacles == model_obstacles(p, mix, :profit)
  expect found.limiting().sorted() == model_limiting(p, mix, :profit)
}

fn expect_figures(p: Pond, found: Outcome, estimate: Estimate) {
  short = found.budgets.filter(budget => budget.is_exceeded())
  expect short.map(budget => budget.resource) == estimate.shortages
  expect is_close(found.night.dawn_mg_l(p), estimate.dawn_mg_l)
  expect found.balance.foods.map(food => food.name) == estimate.foods.keys()
  for food in found.balance.foods {
    (supplied, eaten) = estimate.foods.get(food.name) else panic("the names are the same")
    expect is_close(food.supplied, supplied) and is_close(food.eaten, eaten)
  }

  for group, kg in estimate.wild_kg { expect is_close(found.balance.groups[group].biomass_kg, kg) }
  expect (found.accounts is none) == (p.money is none)
  if found.accounts is some(season) {
    expect is_close(season.paid_out, estimate.paid_out)
      and is_close(season.profit(), estimate.profit)
  }
}

test "a mix has the model's shortages and figures, with and without early losses" {
  p = made_up.for_seed(each(0..seed_count))
  (web, mixes, choices) = (Web(p), every_mix(p), every_choice_of_losses(p))
  for at in 0..mixes.size by 7 {
    for losses in [choices[0], choices[at % choices.size]] {
      expect_figures(p, outcome.of(web, mixes[at], losses), model(p, mixes[at], losses))
    }
  }
}

test "a mix is rejected just when the model rejects it with some choice of early losses" {
  p = made_up.for_seed(each(0..seed_count))
  (judge, mixes) = (Judge(p), every_mix(p))
  for at in 0..mixes.size by 7 {
    (found, short) = (judge.verdict(mixes[at]), model_shortages(p, mixes[at]))
    expect found.is_allowed() == short.is_empty()
    expect found.shortages().map(case => case.budget.resource) == short
    for case in found.shortages() {
      expect case.losses.is_empty() == model(p, mixes[at]).shortages.has(case.budget.resource)
      told = model(p, mixes[at], case.losses)
      if case.budget.resource is :oxygen {
        expect is_close(case.night.dawn_mg_l(p), told.dawn_mg_l)
      }

      if case.budget.resource == :food("detritus") {
        expect is_close(case.budget.spare(), told.spare_detritus())
      }
    }
  }
}

fn Estimate.spare_detritus(self) -> F64 {
  (supplied, eaten) = @foods.get("detritus") else panic("every pond has detritus")
  supplied - eaten
}

test "a plan's worst cases are the worst of all choices, and name just the species that matter" {
  p = made_up.for_seed(each(0..seed_count))
  found = stocking.plan(p)?.verdict else return
  mix = found.alive.mix
  (detritus, oxygen) =
    (found.cases[found.alive.balance.foods.size - 1], found.cases[found.alive.balance.foods.size])
  estimates = every_choice_of_losses(p).map(losses => model(p, mix, losses))
  least_spare = estimates.map(each => each.spare_detritus()).min_by(kg => kg) else 0.0
  least_dawn = estimates.map(each => each.dawn_mg_l).min_by(mg_l => mg_l) else 0.0
  expect is_close(detritus.budget.spare(), least_spare)
  expect is_close(oxygen.night.dawn_mg_l(p), least_dawn)

  alive = model(p, mix)
  for species in 0..mix.size {
    lost = model(p, mix, [species])
    expect detritus.losses.has(species) == (lost.spare_detritus() < alive.spare_detritus())
    if alive.dawn_mg_l < float(p.oxygen.dusk_mg_l) {
      expect oxygen.losses.has(species) == (lost.dawn_mg_l < alive.dawn_mg_l)
    }
  }
}

test "the made-up ponds have mixes that only early losses leave short, of detritus and of oxygen" {
  var for_detritus = 0, for_oxygen = 0
  for seed in first_lossy_seed..first_priced_seed {
    p = made_up.for_seed(seed)
    short = every_mix(p)
      .filter(mix => model(p, mix).shortages.is_empty())
      .flat_map(mix => model_shortages(p, mix))
    if short.has(:food("detritus")) { for_detritus += 1 }
    if short.has(:oxygen) { for_oxygen += 1 }
  }

  expect for_detritus >= 20 and for_oxygen >= 5
}

test "the books balance, and the harvest is no more than what comes into the pond" {
  p = made_up.for_seed(each(0..seed_count))
  balance = stocking.plan(p)?.verdict.alive.balance else return
  for group in balance.groups {
    expect group.produces == group.eaten.plus(group.harvested).plus(group.dies)
    expect group.dies.sign() >= 0 and group.biomass_kg.sign() >= 0
  }

  fed = fraction.sum(balance.foods[..p.feeds.size].map(feed => feed.eaten))
  plants = balance.groups.filter(group => group.name.starts_with("plant"))
  grown = fraction.sum(plants.map(plant => plant.produces))
  comes_in = fed.plus(grown).plus(fraction.of(p.detritus.manure_kg_day))
  harvested = fraction.sum(balance.groups.map(group => group.harvested))
  expect not harvested.plus(balance.rotting).exceeds(comes_in)
}

test "the made-up ponds run into every kind of limit" {
  plans = List.filled_by(first_lossy_seed, seed => stocking.plan(made_up.for_seed(seed)))
  expect 1 <= plans.count(plan => plan is none) <= plans.size * 25 / 60
  labels = plans.flat_map(plan => plan.map(found => found.limiting()) else [])
  foods = numbered("feed", 3) + numbered("plant", 2) + numbered("animal", 3)
  for label in foods + ["detritus", "oxygen", "the hatchery"] { expect labels.has(label) }
}

test "the budget and the prices each limit many of the priced ponds" {
  (aim, label) = each((Aim.harvest, "the budget"), (Aim.profit, "the prices"))
  plans = List.filled_by(
    seed_count - first_priced_seed,
    at => stocking.plan(made_up.for_seed(first_priced_seed + at), aim),
  )
  expect plans.count(plan => plan is some(found) and found.limiting().has(label)) >= 30
}

// Each of the made-up ponds again, with promises. Most are near what some allowed mix yields, and
// that's seldom the best mix.
fn promised_pond(seed: Int) -> Pond {
  var p = made_up.for_seed(seed), rng = random.new(seed + seed_count)
  allowed = every_mix(p).filter(mix => model(p, mix).shortages.is_empty())
  near = rng.choice(allowed) else List.filled(p.carp.size, 1)
  for species in 0..near.size {
    kg = harvest_of(p, species, near[species]).to_int() else panic("it's a small number")
    if rng.chance(0.7) {
      p.carp[species].promised_kg = figure(edit rng, kg / 2, kg + kg / 8)
    }

    if rng.chance(0.1) { p.carp[species].promised_kg = figure(edit rng, 0, 200) }
  }

  p
}

fn harvest_of(p: Pond, species: Size, batches: Int) -> F64 {
  model(p, List.filled_by(p.carp.size, at => if at == species { batches } else { 0 })).harvest_kg
}

fn keeps_promise(p: Pond, species: Size, batches: Int) -> Bool {
  harvest_of(p, species, batches) >= float(p.carp[species].promised_kg)
}

// For each species, it counts up until the promise is kept.
fn model_fewest(p: Pond) -> List<Int> {
  List.filled_by(p.carp.size, species => {
    var batches = 0
    while not keeps_promise(p, species, batches) { batches += 1 }
    batches
  })
}

// Of these mixes, returns the best that's allowed.
fn model_best(p: Pond, mixes: [List<Int>], aim: Aim) -> List<Int>? {
  mixes
    .map(mix => (mix, model(p, mix)))
    .filter(((_, alive)) => alive.shortages.is_empty())
    .sorted_by(
      ((_, alive)) => (if aim is :profit { -alive.profit } else { 0.0 }, -alive.harvest_kg)
    )
    .first_where(((mix, _)) => model_shortages(p, mix).is_empty())
    .map(((mix, _)) => mix)
}

test "the plan is the model's best mix of those that keep every promise" {
  (p, aim) = (promised_pond(each(0..seed_count)), each(Aim.all))
  if aim is :profit and p.money is none { return }
  var keeping = every_mix(p)
  for species in 0..p.carp.size {
    keeping.retain(mix => keeps_promise(p, species, mix[species]))
  }

  plan = stocking.plan(p, aim)
  expect plan?.verdict.alive.mix == model_best(p, keeping, aim)
  found = plan else return
  expect found.obstacles == model_obstacles(p, found.verdict.alive.mix, aim)
  expect found.limiting().sorted() == model_limiting(p, found.verdict.alive.mix, aim)
}

test "a pond with promises and no plan is told the model's reason" {
  p = promised_pond(each(0..seed_count))
  if stocking.plan(p) is not none { return }
  (impasse, fewest) = (stocking.impasse(p), model_fewest(p))
  expect (impasse is :no_mix(_)) == (model_best(p, every_mix(p), :harvest) is none)
  short = model_shortages(p, fewest)
  sold_out = short.filter(resource => resource is :hatchery(_))
  match impasse {
    :no_mix(no_fish) => expect no_fish.shortages().map(case => case.budget.resource)
      == model_shortages(p, List.filled(fewest.size, 0))
    :sold_out(species, _) => expect species.map(carp => Resource.hatchery(carp.name)) == sold_out
    :overpromised(found) => {
      expect found.alive.mix == fewest and sold_out.is_empty() and not short.is_empty()
      expect found.shortages().map(case => case.budget.resource) == short
    }
  }
}

// The most that the farmer could buy toward the promises.
fn model_obtainable(p: Pond) -> List<Int> {
  var mix = model_fewest(p)
  for at, carp in p.carp {
    while mix[at] * carp.batch_size > carp.hatchery_fish { mix[at] -= 1 }
  }

  mix
}

fn reasons(text: Str) -> List<Text> {
  text.lines().filter(line => line.starts_with("- ")).map(line => Text(line))
}

test "a farmer whose promises can't be kept is told all that's short for them" {
  p = promised_pond(each(0..seed_count))
  if stocking.plan(p) is not none { return }
  text = report.no_plan(p, stocking.impasse(p))
  if text.starts_with("No mix is allowed.") { return }

  (fewest, mix) = (model_fewest(p), model_obtainable(p))
  var sold_out = List<Text>()
  for at, carp in p.carp {
    if mix[at] < fewest[at] { sold_out.push(carp.name) }
  }

  short = model_shortages(p, mix).map(resource => resource.label())
  expect reasons(text).map(line => Text(line[2..].cut(':').0)) == sold_out + short
  expect reasons(text)[sold_out.size..] == reasons(report.trial(p, Judge(p).verdict(mix)))
  expect text.contains("({mix.map(batches => "{batches}").join(",")}):\n") == not short.is_empty()
}

test "promises change many of the made-up ponds' plans, and rule out many in each way" {
  var changed = 0, no_mix = 0, sold_out = 0, overpromised = 0
  for seed in 0..seed_count {
    p = promised_pond(seed)
    if stocking.plan(p) is some(found) {
      unpromised = stocking.plan(made_up.for_seed(seed))
      if unpromised?.verdict.alive.mix != found.verdict.alive.mix { changed += 1 }
    } else {
      match stocking.impasse(p) {
        :no_mix(_) => no_mix += 1
        :sold_out(_, _) => sold_out += 1
        :overpromised(_) => overpromised += 1
      }
    }
  }

  expect [changed, no_mix, sold_out, overpromised].all(count => count >= 25)
}

// The reports of the plan and of some other allowed mixes.
fn full_reports(p: Pond) -> List<Text> {
  (judge, mixes) = (Judge(p), every_mix(p))
  var reports = List<Text>()
  if stocking.plan(p) is some(found) and found.has_fish() { reports.push(report.plan(p, found)) }
  for at in 0..mixes.size by 37 {
    found = judge.verdict(mixes[at])
    if found.is_allowed() { reports.push(report.trial(p, found)) }
  }

  reports
}

// Returns what follows a table's heading and its rows, as far as the next blank line.
fn notes_under(text: Str, heading: Str, row_count: Size) -> List<Text> {
  section = text.split_text("\n\n").first_where(part => part.starts_with(heading))
    else panic("the report has that table")
  section.lines()[1 + row_count..].map(line => Text(line))
}

test "every report warns of spare feed if the pond has any feed, spare or not" {
  p = made_up.for_seed(each(0..seed_count))
  warning =
    "Put in only the feed that's eaten: the oxygen below doesn't allow for spare feed rotting."
  for text in full_reports(p) {
    expect notes_under(text, "Food, kg a day", p.feeds.size + p.wild.size + 1)
      == if p.feeds.is_empty() { [] } else { [warning] }
  }
}

test "every report warns of each plant that may outgrow what's counted, and of nothing else" {
  p = made_up.for_seed(each(0..seed_count))
  warnings = p.wild
    .filter(group => group.name.starts_with("plant") and group.biomass_g_m2 is not :measured(_))
    .map(group => {
      "This counts only as much {group.name} as its eaters need. If more grows, give it as measured."
    })

  for text in full_reports(p) {
    expect notes_under(text, "Oxygen on the last night", 7) == warnings
  }
}
