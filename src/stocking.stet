// Chooses the mix for a pond, and says what holds it back.
part proofs/stocking

import big { Integer }
import ./food_web
import ./fraction { Unit }
import ./limits { sum_of }
import ./outcome { Outcome, Resource }
import ./pond { Carp, Money, Pond, prices_name }
import ./profit
import ./promise
import ./proofs/books
import ./rules { State }
import ./search { Problem }
import ./singles
import ./verdict { Judge, Verdict }

// What the plan makes the most of. Of mixes with the same profit, it takes the largest harvest.
pub type Aim = harvest | profit

// What rules out one more batch. The prices reject no mix, and only hold back a plan for profit.
pub type Obstacle = shortage(Resource) | prices

// `obstacles` has, for each species, all that rules out one more batch of it.
pub data Plan { aim: Aim, verdict: Verdict, obstacles: List<List<Obstacle>> }

// Why a pond has no plan. If it's overpromised, some mix is allowed, but none keeps every promise.
// Then `sold_out` has any species whose promise is beyond the hatchery, and `fewest` is for just
// the batches that the promises take, as far as the hatchery has them.
pub type Impasse = no_mix(no_fish: Verdict) | overpromised(sold_out: List<Carp>, fewest: Verdict)

// Returns none if no allowed mix keeps every promise.
pub fn plan(pond: Pond, aim: Aim = :harvest) -> Plan? {
  require aim is :harvest or pond.money is not none

  // Fish come in whole batches, and never more than the hatchery has.
  claim if succeeds and result is some(found) {
    found.verdict.alive.mix.size == pond.carp.size and every at, carp in pond.carp {
      0 <= found.verdict.alive.mix[at] * carp.batch_size <= carp.hatchery_fish
    }
  }

  // Whichever species have early losses, the pond has a steady balance with the mix, and in no such
  // balance does food or oxygen run short.
  claim every losses: [Int] {
    if succeeds and result is some(found) { rules.settles(pond, found.verdict.alive.mix, losses) }
  }

  claim every state: State {
    if succeeds
        and result is some(found)
        and state.mix == found.verdict.alive.mix
        and rules.is_steady(pond, state) {
      rules.has_enough_food(pond, state) and rules.has_enough_oxygen(pond, state)
    }
  }

  // Whichever species have early losses, no more is paid out than the budget.
  claim every state: State {
    if succeeds
        and result is some(found)
        and state.mix == found.verdict.alive.mix
        and rules.is_steady(pond, state) {
      rules.is_within_budget(pond, state)
    }
  }

  // The harvest covers every promise.
  claim if succeeds and result is some(found) {
    rules.keeps_promises(pond, found.verdict.alive.mix)
  }

  // If any mix is as safe, is within the budget and keeps the promises, there's a plan. One that
  // aims for harvest has at least as large a harvest.
  claim every other: State {
    if succeeds and rules.is_steady(pond, other) and rules.could_be_planned(pond, other.mix) {
      result is some(found)
        and (aim is :profit
          or rules.harvest(pond, found.verdict.alive.mix) >= rules.harvest(pond, other.mix))
    }
  }

  // One that aims for profit has more of it, or the same and at least as large a harvest.
  claim every other: State {
    if succeeds
        and aim is :profit
        and rules.is_steady(pond, other)
        and rules.could_be_planned(pond, other.mix) {
      result is some(found)
        and pond.money is some(money)
        and rules.pays_as_well(pond, money, found.verdict.alive.mix, other.mix)
    }
  }

  // The plan's books are the balance's with every fish alive, they add up, and the pond gives no
  // more than it gets.
  claim every state: State {
    if succeeds and result is some(found) and state.is_for(pond, found.verdict.alive.mix, []) {
      food_web.show_books(found.verdict.alive.balance.groups, pond, state)
        and rules.books_balance(pond, state)
        and (not rules.fits_together(pond) or rules.nothing_comes_from_nowhere(pond, state))
    }
  }

  // Its accounts have what's paid out and taken in with every fish alive.
  claim every state: State {
    if succeeds and result is some(found) and state.is_for(pond, found.verdict.alive.mix, []) {
      found.verdict.alive.shows_money(pond, state)
    }
  }

  // A pond is only refused for a loop in its diets that eats all that it grows.
  claim if fails { rules.has_a_runaway(pond) }

  // The verdict that's reported allows it.
  claim if succeeds and result is some(found) { found.verdict.is_allowed() }

  judge = Judge(pond)
  unpromised = problem_for(judge)
  problem = with_promises(unpromised, pond)
  chosen = if aim is :profit and pond.money is some(money) {
    most_profitable(judge, money, problem)
  } else {
    search.best_mix(problem)
  }

  prove every other: State {
    if rules.is_steady(pond, other) and rules.could_be_planned(pond, other.mix) {
      chosen is some(best)
        and (aim is :profit or rules.harvest(pond, best) >= rules.harvest(pond, other.mix))
    }
  } by {
    allowed_is_safe(unpromised, judge, other.mix)
    if aim is :harvest and chosen is some(best) {
      yields_are_the_harvest(problem, pond, best, other.mix)
    }
  }

  mix = try chosen
  best = judge.verdict(mix)

  // The mix keeps to the problem's limits, which say just what the rules do.
  prove rules.is_safe(pond, mix) by { allowed_is_safe(unpromised, judge, mix) }
  prove every losses: [Int] { rules.settles(pond, mix, losses) } by {
    food_web.always_settles(judge.web, mix, losses)
  }

  prove every state: State {
    if state.is_for(pond, mix, []) {
      food_web.show_books(best.alive.balance.groups, pond, state)
        and rules.books_balance(pond, state)
        and (not rules.fits_together(pond) or rules.nothing_comes_from_nowhere(pond, state))
    }
  } by {
    books.hold_if_fed(best.alive.balance, pond, state)
  }

  // The search only saw the limits, so its answer is checked against fresh balances too.
  if not best.is_allowed() { panic("a mix that keeps to the limits is allowed") }

  obstacles = List.filled_by(mix.size, species => obstacles_to(judge, aim, best.alive, species))
  Plan { aim, verdict: best, obstacles }
}

// This is only for a pond that has no plan.
pub fn impasse(pond: Pond) -> Impasse {
  proved require every other: State {
    not (rules.is_steady(pond, other) and rules.could_be_planned(pond, other.mix))
  }

  // It only says that no mix is allowed when that's so.
  claim every other: State {
    if succeeds and rules.is_steady(pond, other) and rules.is_safe(pond, other.mix) {
      result is not :no_mix(_)
    }
  }

  judge = Judge(pond)
  no_fish = judge.verdict(singles.empty_mix(pond))
  if not pond.carp.any(carp => carp.is_promised()) { return :no_mix(no_fish) }

  // Fish may save a pond that fails without them.
  problem = problem_for(judge)
  if not no_fish.is_allowed() and search.best_mix(problem) is none {
    prove every other: State {
      if rules.is_steady(pond, other) { not rules.is_safe(pond, other.mix) }
    } by {
      allowed_is_safe(problem, judge, other.mix)
    }

    return :no_mix(no_fish)
  }

  var sold_out = List<Carp>(), mix = List<Int>()
  for at, carp in pond.carp {
    if promise.batches_needed(pond, carp).to_int() is some(batches)
        and batches <= problem.stock[at] {
      mix.push(batches)
    } else {
      sold_out.push(carp)
      mix.push(problem.stock[at])
    }
  }

  :overpromised(sold_out, judge.verdict(mix))
}

fn most_profitable(judge: Judge, money: Money, problem: Problem) -> List<Int>? {
  proved require problem.stock.size == judge.web.pond.carp.size
  proved require any unit: Unit { are_yields(problem.yields, judge.web.pond, unit) }
  claim if result is some(mix) { search.is_allowed(problem, mix) }
  claim every other: [Int] {
    if search.is_allowed(problem, other) {
      result is some(mix) and rules.pays_as_well(judge.web.pond, money, mix, other)
    }
  }

  gains = profit.gains(judge.web, money)
  best = search.best_mix_by(gains, problem)
  prove every other: [Int] {
    if search.is_allowed(problem, other) and best is some(mix) {
      rules.pays_as_well(judge.web.pond, money, mix, other)
    }
  } by {
    if best is some(mix) {
      gains_are_the_profit(gains, problem, judge.web.pond, money, mix, other)
    }
  }

  best
}

// The search has the hatchery as its stock.
fn problem_for(judge: Judge) -> Problem {
  claim is_problem_for(result, judge)

  pond = judge.web.pond
  Problem {
    yields: yields(pond),
    stock: pond.carp.map(carp => carp.hatchery_fish / carp.batch_size),
    limits: judge.risks.map(risk => risk.limit),
  }
}

fn with_promises(problem: Problem, pond: Pond) -> Problem {
  proved require problem.stock.size == pond.carp.size
  claim every mix: [Int] {
    search.is_allowed(result, mix)
      == (search.is_allowed(problem, mix) and rules.keeps_promises(pond, mix))
  }

  Problem { ..problem, limits: problem.limits + promise.as_limits(pond) }
}

fn yields(pond: Pond) -> List<Integer> {
  claim any unit: Unit { are_yields(result, pond, unit) }

  harvests = List.filled_by(pond.carp.size, at => food_web.batch_harvest_kg(pond, pond.carp[at]))
  fraction.in_proportion(harvests)
}

fn obstacles_to(judge: Judge, aim: Aim, best: Outcome, species: Size) -> List<Obstacle> {
  var more = copy best.mix
  more[species] += 1
  found = judge.verdict(more)
  var obstacles = found.shortages().map(case => Obstacle.shortage(case.usage.resource))
  if aim is :profit
      and best.accounts is some(before)
      and found.alive.accounts is some(after)
      and before.profit().exceeds(after.profit()) {
    obstacles.push(:prices)
  }

  obstacles
}

pub fn Obstacle.label(self, pond: Pond) -> Text {
  match self {
    :shortage(resource) => resource.label(pond)
    :prices => prices_name
  }
}

// In a pond that's accepted, no other obstacle goes by a food's name. One without money has neither
// the budget nor the prices.
pub proof fn labels_are_clear(pond: Pond, obstacle: Obstacle) {
  require rules.fits_together(pond)
  require pond.money is not none or obstacle is not :shortage(:budget) | :prices
  claim obstacle is :shortage(:feed(_) | :wild(_) | :detritus)
    or not rules.food_names(pond).has(obstacle.label(pond))
}

pub fn Plan.has_fish(self) -> Bool { @verdict.alive.mix.any(batches => batches > 0) }

// Names the resources that rule out another batch for the most species.
pub fn Plan.limiting(self, pond: Pond) -> List<Text> {
  var species_stopped = Map<Text, Int>()
  for obstacles in @obstacles {
    for obstacle in obstacles { species_stopped.increment(obstacle.label(pond)) }
  }

  most = species_stopped.values().max() else panic("something stops the best mix from growing")
  species_stopped.keys().filter(label => species_stopped.get(label) == most)
}
