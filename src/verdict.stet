// Decides whether a mix is allowed, whichever species have early losses.
//
// Each batch changes what's to spare of a resource by a fixed amount: one if its fish are all
// alive, and another after early losses. So each resource has a worst case, in which every species
// has the worse of its two, and no other choice of losses has to be tried.
part proofs/verdict

import ./food_web { Web }
import ./fraction { Fraction, Unit }
import ./limits { Limit, keeps_to, sum_of }
import ./outcome { Usage, Outcome, limit_count, scale_at, spare_at }
import ./oxygen { Night }
import ./pond { Pond }
import ./proofs/blends { Blend }
import ./rules { State }
import ./singles { no_fish, one_batch }

// `losses` has the species whose early losses leave less of a resource to spare. A mix keeps to
// `limit` just when there's enough even then.
pub data Risk { limit: Limit, losses: List<Int> }

// It has a risk for each food, for oxygen and for any budget, in the order of their usages.
pub type Judge { pub readonly web: Web, pub readonly risks: List<Risk> }
  claim are_risks(@risks, @web.pond)

// One resource's usage and the pond's night, with early losses in these species.
pub data Case { usage: Usage, night: Night, losses: List<Int> }

// `alive` is the outcome with every fish alive, and `cases` has the one that decides each resource.
pub data Verdict { alive: Outcome, cases: List<Case> }

pub fn Judge.new(pond: Pond) -> Judge {
  claim if succeeds { identical(result.web.pond, pond) }
  claim if fails { rules.has_a_runaway(pond) }

  web = Web(pond)
  empty = spares(web, singles.empty_mix(pond), [])
  alive =
    List.filled_by(pond.carp.size, species => spares(web, singles.single_mix(pond, species), []))
  lost = List.filled_by(pond.carp.size, species => spares(web, singles.single_mix(pond, species), [
    species,
  ]))
  risks = List.filled_by(
    empty.size,
    at => risk(empty[at], alive.map(each => each[at]), lost.map(each => each[at])),
  )
  prove every at in 0..risks.size { is_risk_of(risks[at], pond, at) } by {
    risk_is_the_rule(risks[at], empty, alive, lost, web, at)
  }

  Judge { web, risks }
}

// What's to spare of each resource but the hatchery's.
fn spares(web: Web, mix: [Int], losses: [Int]) -> List<Fraction> {
  proved require mix.size == web.pond.carp.size
  claim are_spares(result, web.pond, mix, losses)
  claim result.size == limit_count(web.pond)

  usages = outcome.of(web, mix, losses, :may_be_negative).usages
  usages[..usages.size - mix.size].map(usage => usage.spare())
}

// `alive` and `lost` have what's to spare with a batch of each species, before and after its
// losses.
fn risk(empty: Fraction, alive: [Fraction], lost: [Fraction]) -> Risk {
  require alive.size == lost.size
  claim any unit: Unit { is_the_worse(result, empty, alive, lost, unit) }

  var losses = List<Int>(), worst = List<Fraction>()
  for species in 0..alive.size {
    invariant worst.size == species
    invariant every each in losses { 0 <= each < species }
    invariant every each in 0..species {
      losses.has(each) == fraction.is_more(alive[each], lost[each])
        and worst[each] == if losses.has(each) { lost[each] } else { alive[each] }
    }

    is_worse = alive[species].exceeds(lost[species])
    if is_worse { losses.push(species) }
    worst.push(if is_worse { lost[species] } else { alive[species] })
  }

  Risk { limit: limit(empty, worst), losses }
}

// Makes the limit on one resource, from what's to spare in the empty pond and with each single
// batch.
fn limit(empty: Fraction, stocked: [Fraction]) -> Limit {
  claim any unit: Unit { is_in_units(result, empty, stocked, unit) }

  amounts = stocked.map(spare => empty.minus(spare)) + [empty]
  var numbers = fraction.in_proportion(amounts)
  spec all_numbers = numbers
  room = numbers.pop() else panic("the room was added last")
  found = Limit { uses: numbers, room }
  prove every unit: Unit {
    if fraction.are_multiples(amounts, all_numbers, unit) {
      is_in_units(found, empty, stocked, unit)
    }
  } by {
    prove every species in 0..stocked.size {
      stocked[species].is_ratio(
        (found.room.value() - found.uses[species].value()) * unit.top,
        unit.bottom,
      )
    } by {
      fraction.what_was_subtracted(
        amounts[species],
        empty,
        stocked[species],
        found.room.value() * unit.top,
        found.uses[species].value() * unit.top,
        unit.bottom,
      )
    }
  }

  found
}

pub fn Judge.verdict(self, mix: [Int]) -> Verdict {
  claim result.alive.mix == mix
  claim if every batches in mix { batches >= 0 } {
    are_kept(result.cases) == rules.is_safe(@web.pond, mix)
  }

  claim every state: State {
    if state.is_for(@web.pond, mix, []) {
      result.alive.balance.shows(@web.pond, state, :at_least_zero)
        and result.alive.shows_money(@web.pond, state)
    }
  }

  pond = @web.pond
  alive = outcome.of(@web, mix)
  wild = alive.usages[pond.feeds.size..pond.feeds.size + pond.wild.size]
  is_wild_short = wild.any(usage => usage.is_exceeded())
  cases = List.filled_by(alive.usages.size, at => {
    as_alive = Case { usage: alive.usages[at], night: alive.night, losses: [] }
    if is_wild_short or as_alive.usage.is_exceeded() or at >= @risks.size { return as_alive }
    @worst_case(mix, at) else as_alive
  })

  // If the mix holds with every fish alive, each case is kept just when its limit is.
  prove every state: State {
    if state.is_for(pond, mix, []) { are_kept(cases) == rules.is_safe(pond, mix) }
  } by {
    if outcome.are_kept(alive.usages) {
      prove not is_wild_short and rules.keeps_the_rules(pond, state)
      outcome.spares_are_the_rules(pond, state)
      limits_are_the_rules(self, mix)
    }
  }

  Verdict { alive, cases }
}

// Returns none if this resource is at its worst with every fish alive.
fn Judge.worst_case(self, mix: [Int], at: Size) -> Case? {
  require at < @risks.size
  claim every state: State {
    if state.is_for(@web.pond, mix, []) {
      keeps_to(mix, @risks[at].limit)
        == if result is some(case) {
          case.usage.is_kept()
        } else {
          spare_at(@web.pond, state, at) >= 0
        }
    }
  }

  pond = @web.pond
  risk = @risks[at]
  losses = risk.losses.filter(species => mix[species] > 0)
  prove every state: State {
    if state.is_for(pond, mix, losses) {
      keeps_to(mix, risk.limit) == (spare_at(pond, state, at) >= 0)
    }
  } by {
    prove is_risk_of(risk, pond, at) and risk.is_met(pond, state)
  }

  if losses.is_empty() { return none }

  // The risk was measured with leftovers that may be negative. Oxygen's figure is still the real
  // one if it's short: with no detritus left to rot, it would be short with every fish alive too.
  found = outcome.of(@web, mix, losses, :may_be_negative)
  prove every state: State {
    if state.is_for(pond, mix, losses) { found.usages[at].is_kept() == keeps_to(mix, risk.limit) }
  }

  Case { usage: found.usages[at], night: found.night, losses }
}

pub fn Verdict.shortages(self) -> List<Case> { @cases.filter(case => case.usage.is_exceeded()) }

pub fn Verdict.is_allowed(self) -> Bool {
  claim result == are_kept(@cases)

  not @cases.any(case => case.usage.is_exceeded())
}

pub spec fn are_kept(cases: [Case]) -> Bool {
  every case in cases { case.usage.is_kept() }
}
