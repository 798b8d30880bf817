// Chooses the mix for a pond, and says what holds it back.
part proofs/stocking

import big { Integer }
import ./food_web { Web }
import ./fraction { Fraction, Unit }
import ./limits { Limit, keeps_to, sum_of }
import ./outcome { Outcome, Resource, limit_count, scale_at, spare_at }
import ./pond { Pond }
import ./proofs/blends { Blend }
import ./proofs/books
import ./rules { State }
import ./search { Problem }

// `obstacles` has, for each species, all that would run short with one more batch of it.
pub data Plan { outcome: Outcome, obstacles: List<List<Resource>> }

// Returns none if no mix is allowed, not even an empty pond.
pub fn plan(pond: Pond) -> Plan? {
  // Fish come in whole batches, and never more than the hatchery has.
  claim if succeeds and result is some(found) {
    found.outcome.mix.size == pond.carp.size and every at, carp in pond.carp {
      0 <= found.outcome.mix[at] * carp.batch_size <= carp.hatchery_fish
    }
  }

  // Whichever species have early losses, the pond has a steady balance with the mix, and in no such
  // balance does food or oxygen run short.
  claim every losses: [Int] {
    if succeeds and result is some(found) { rules.settles(pond, found.outcome.mix, losses) }
  }

  claim every state: State {
    if succeeds
        and result is some(found)
        and state.mix == found.outcome.mix
        and rules.is_steady(pond, state) {
      rules.has_enough_food(pond, state) and rules.has_enough_oxygen(pond, state)
    }
  }

  // If any mix is as safe, there's a plan, and its harvest is at least as large.
  claim every other: State {
    if succeeds and rules.is_steady(pond, other) and rules.is_safe(pond, other.mix) {
      result is some(found)
        and rules.harvest(pond, found.outcome.mix) >= rules.harvest(pond, other.mix)
    }
  }

  // The plan's books are the balance's with every fish alive, they add up, and the pond gives no
  // more than it gets.
  claim every state: State {
    if succeeds and result is some(found) and state.is_for(pond, found.outcome.mix, []) {
      food_web.show_books(found.outcome.balance.groups, pond, state)
        and rules.books_balance(pond, state)
        and (not rules.fits_together(pond) or rules.nothing_comes_from_nowhere(pond, state))
    }
  }

  // A pond is only refused for a loop in its diets that eats all that it grows.
  claim if fails { rules.has_a_runaway(pond) }

  // The outcome that's reported is allowed.
  claim if succeeds and result is some(found) { found.outcome.is_allowed() }

  web = Web(pond)
  table = problem(web)
  chosen = search.best_mix(table)
  prove every other: State {
    if rules.is_steady(pond, other) and rules.keeps_the_rules(pond, other) {
      chosen is some(best) and rules.harvest(pond, best) >= rules.harvest(pond, other.mix)
    }
  } by {
    allowed_is_the_rules(table, pond, other)
    if chosen is some(best) { yields_are_the_harvest(table, pond, best, other.mix) }
  }

  mix = try chosen
  best = outcome.of(web, mix)

  // The mix keeps to the table, which says just what the rules do.
  prove every state: State {
    if state.mix == mix and rules.is_steady(pond, state) { rules.keeps_the_rules(pond, state) }
  } by {
    allowed_is_the_rules(table, pond, state)
  }

  prove every state: State {
    if state.mix == mix and rules.is_steady(pond, state) {
      food_web.show_books(best.balance.groups, pond, state)
        and rules.books_balance(pond, state)
        and (not rules.fits_together(pond) or rules.nothing_comes_from_nowhere(pond, state))
    }
  } by {
    books.hold_if_fed(best.balance, pond, state)
  }

  // The search only saw the limits, so its answer is checked against the fresh balance too.
  if not best.is_allowed() { panic("a mix that keeps to the limits is allowed") }

  obstacles = List.filled_by(mix.size, species => obstacles_to(web, mix, species))
  Plan { outcome: best, obstacles }
}

// Each batch changes every budget by a fixed amount, so the empty pond and one batch of each
// species are enough to know them all.
fn problem(web: Web) -> Problem {
  claim is_table_of(result, web.pond)

  pond = web.pond
  no_fish = List.filled(pond.carp.size, 0)
  empty = spares(web, no_fish)
  singles = List.filled_by(pond.carp.size, species => spares(web, with_another(no_fish, species)))
  prove are_spares(empty, pond, one_batch(pond, -1))
  prove every species in 0..pond.carp.size {
    are_spares(singles[species], pond, one_batch(pond, species))
  }

  limits = List.filled_by(empty.size, at => limit(empty[at], singles.map(single => single[at])))
  prove every at in 0..limits.size { is_limit_of(limits[at], pond, at) } by {
    limit_is_the_rule(limits[at], empty, singles, pond, at)
  }

  Problem {
    yields: yields(pond),
    stock: pond.carp.map(carp => carp.hatchery_fish / carp.batch_size),
    limits,
  }
}

// What's to spare of each food and of oxygen. The search has the hatchery as its stock.
fn spares(web: Web, mix: [Int]) -> List<Fraction> {
  claim if every batches in mix { batches >= 0 } { are_spares(result, web.pond, mix) }
  claim result.size == limit_count(web.pond)

  budgets = outcome.of(web, mix, [], :may_be_negative).budgets
  budgets[..budgets.size - mix.size].map(budget => budget.spare())
}

// Makes the limit on one budget, from what's to spare in the empty pond and with each single batch.
fn limit(empty: Fraction, singles: [Fraction]) -> Limit {
  claim any unit: Unit { is_in_units(result, empty, singles, unit) }

  amounts = singles.map(single => empty.minus(single)) + [empty]
  var numbers = fraction.in_proportion(amounts)
  spec all_numbers = numbers
  room = numbers.pop() else panic("the room was added last")
  found = Limit { uses: numbers, room }
  prove every unit: Unit {
    if fraction.are_multiples(amounts, all_numbers, unit) {
      is_in_units(found, empty, singles, unit)
    }
  } by {
    prove every species in 0..singles.size {
      singles[species].is_ratio(
        (found.room.value() - found.uses[species].value()) * unit.top,
        unit.bottom,
      )
    } by {
      fraction.what_was_subtracted(
        amounts[species],
        empty,
        singles[species],
        found.room.value() * unit.top,
        found.uses[species].value() * unit.top,
        unit.bottom,
      )
    }
  }

  found
}

fn yields(pond: Pond) -> List<Integer> {
  claim any unit: Unit { are_yields(result, pond, unit) }

  harvests = List.filled_by(pond.carp.size, at => food_web.batch_harvest_kg(pond, pond.carp[at]))
  fraction.in_proportion(harvests)
}

fn with_another(mix: [Int], species: Size) -> List<Int> {
  var more = copy mix
  more[species] += 1
  more
}

fn obstacles_to(web: Web, mix: [Int], species: Size) -> List<Resource> {
  outcome.of(web, with_another(mix, species)).shortages().map(budget => budget.resource)
}

pub fn Plan.has_fish(self) -> Bool { @outcome.mix.any(batches => batches > 0) }

// Names the resources that rule out another batch for the most species.
pub fn Plan.limiting(self) -> List<Text> {
  var species_stopped = Map<Text, Int>()
  for resources in @obstacles {
    for resource in resources { species_stopped.increment(resource.label()) }
  }

  most = species_stopped.values().max() else panic("something stops the best mix from growing")
  species_stopped.keys().filter(label => species_stopped.get(label) == most)
}
