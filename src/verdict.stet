// Decides whether a mix is allowed, whichever species have early losses.
//
// Each batch changes what's to spare of a resource by a fixed amount: one if its fish are all
// alive, and another after early losses. So each resource has a worst case, in which every species
// has the worse of its two, and no other choice of losses has to be tried.
part proofs/verdict

import ./food_web { Web }
import ./fraction { Fraction, Unit }
import ./limits { Limit, keeps_to, sum_of }
import ./outcome { Outcome, Resource, Usage }
import ./oxygen { Night }
import ./pond { Pond }
import ./proofs/blends { Blend }
import ./rules { State }
import ./singles { no_fish, one_batch }

// `losses` has the species whose early losses leave less of the resource to spare. A mix keeps to
// `limit` just when there's enough even then.
pub data Risk { resource: Resource, limit: Limit, losses: List<Int> }

// It has a risk for each resource that the species share.
pub type Judge { pub readonly web: Web, pub readonly risks: List<Risk> }
  claim are_risks(@risks, @web.pond)

// One resource's usage and the pond's night, with early losses in these species.
pub data Case { usage: Usage, night: Night, losses: List<Int> }

// `alive` is the outcome with every fish alive, and `cases` has the one that decides each resource.
pub data Verdict { alive: Outcome, cases: List<Case> }

pub fn Judge.new(pond: Pond) -> Judge {
  claim if succeeds { identical(result.web.pond, pond) }
  claim if fails { rules.has_a_runaway(pond) }

  web = Web(pond)
  shared = outcome.shared_resources(pond)
  risks = risks_of(web, shared)
  Judge { web, risks }
}

// Measures each resource's risk, in the empty pond and with one batch of each species.
fn risks_of(web: Web, resources: [Resource]) -> List<Risk> {
  proved require every resource in resources { resource.is_in(web.pond) }
  claim result.size == resources.size
  claim every at in 0..result.size { result[at].resource == resources[at] }
  claim every at in 0..result.size { is_risk_of(result[at], web.pond) }

  pond = web.pond
  empty = spares(web, resources, singles.empty_mix(pond), [])
  var alive = List<List<Fraction>>(), lost = List<List<Fraction>>()
  for species in 0..pond.carp.size {
    invariant alive.size == species and lost.size == species
    invariant every done in 0..species {
      are_spares(alive[done], pond, resources, one_batch(pond, done), [])
        and are_spares(lost[done], pond, resources, one_batch(pond, done), [done])
    }

    mix = singles.single_mix(pond, species)
    alive.push(spares(web, resources, mix, []))
    lost.push(spares(web, resources, mix, [species]))
  }

  var risks = List<Risk>()
  for at, resource in resources {
    (if_alive, if_lost) = (alive.map(each => each[at]), lost.map(each => each[at]))
    found = risk(resource, empty[at], if_alive, if_lost)
    prove is_risk_of(found, pond) by { risk_is_the_rule(found, empty[at], if_alive, if_lost, web) }
    risks.push(found)
  }

  risks
}

// What's to spare of each of these resources.
fn spares(web: Web, resources: [Resource], mix: [Int], losses: [Int]) -> List<Fraction> {
  proved require every resource in resources { resource.is_in(web.pond) }
  claim are_spares(result, web.pond, resources, mix, losses)

  found = outcome.of(web, mix, losses, :may_be_negative)
  usages = resources.map(resource => found.usage(web.pond, resource))
  amounts = usages.map(usage => usage.spare())
  prove every at, resource in resources {
    is_spare(amounts[at], web.pond, resource, mix, losses)
  } by {
    usage_has_the_spare(amounts[at], usages[at], web.pond, mix, losses)
  }

  amounts
}

// `alive` and `lost` have what's to spare with a batch of each species, before and after its
// losses.
fn risk(resource: Resource, empty: Fraction, alive: [Fraction], lost: [Fraction]) -> Risk {
  require alive.size == lost.size
  claim result.resource == resource
  claim any unit: Unit { is_the_worse(result, empty, alive, lost, unit) }

  var losses = List<Int>(), worst = List<Fraction>()
  for species in 0..alive.size {
    invariant worst.size == species
    invariant every each in losses { 0 <= each < species }
    invariant every each in 0..species {
      losses.has(each) == fraction.is_more(alive[each], lost[each])
        and worst[each] == if losses.has(each) { lost[each] } else { alive[each] }
    }

    is_worse = alive[species].exceeds(lost[species])
    if is_worse { losses.push(species) }
    worst.push(if is_worse { lost[species] } else { alive[species] })
  }

  Risk { resource, limit: limit(empty, worst), losses }
}

// Makes the limit on one resource, from what's to spare in the empty pond and with each single
// batch.
fn limit(empty: Fraction, stocked: [Fraction]) -> Limit {
  claim any unit: Unit { is_in_units(result, empty, stocked, unit) }

  amounts = stocked.map(spare => empty.minus(spare)) + [empty]
  var numbers = fraction.in_proportion(amounts)
  spec all_numbers = numbers
  room = numbers.pop() else panic("the room was added last")
  found = Limit { uses: numbers, room }
  prove every unit: Unit {
    if fraction.are_multiples(amounts, all_numbers, unit) {
      is_in_units(found, empty, stocked, unit)
    }
  } by {
    prove every species in 0..stocked.size {
      stocked[species].is_ratio(
        (found.room.value() - found.uses[species].value()) * unit.top,
        unit.bottom,
      )
    } by {
      fraction.what_was_subtracted(
        amounts[species],
        empty,
        stocked[species],
        found.room.value() * unit.top,
        found.uses[species].value() * unit.top,
        unit.bottom,
      )
    }
  }

  found
}

pub fn Judge.verdict(self, mix: [Int]) -> Verdict {
  claim result.alive.mix == mix
  claim if every batches in mix { batches >= 0 } {
    are_kept(result.cases) == rules.is_safe(@web.pond, mix)
  }

  claim every state: State {
    if state.is_for(@web.pond, mix, []) {
      result.alive.balance.shows(@web.pond, state, :at_least_zero)
        and result.alive.shows_money(@web.pond, state)
    }
  }

  pond = @web.pond
  alive = outcome.of(@web, mix)
  usages = alive.usages(pond)
  is_wild_short = usages.any(usage => usage.resource is :wild(_) and usage.is_exceeded())
  cases = usages.map(usage => {
    as_alive = Case { usage, night: alive.night, losses: [] }
    if is_wild_short or usage.is_exceeded() { return as_alive }
    @worst_case(mix, usage.resource) else as_alive
  })

  // If the mix holds with every fish alive, each case is kept just when there's always enough.
  prove every state: State {
    if state.is_for(pond, mix, []) { are_kept(cases) == rules.is_safe(pond, mix) }
  } by {
    if outcome.are_kept(usages) {
      prove not is_wild_short and rules.keeps_the_rules(pond, state)
      outcome.spares_are_the_rules(pond, state)
      enough_is_safe(pond, mix)
    }
  }

  Verdict { alive, cases }
}

// Returns none if this resource is at its worst with every fish alive.
fn Judge.worst_case(self, mix: [Int], resource: Resource) -> Case? {
  proved require resource.is_in(@web.pond)
  claim every state: State {
    if state.is_for(@web.pond, mix, []) {
      is_always_enough(resource, @web.pond, mix)
        == if result is some(case) {
          case.usage.is_kept()
        } else {
          resource.spare(@web.pond, state) >= 0
        }
    }
  }

  // Fish are bought before any are lost, so the hatchery has no risk.
  risk = @risks.first_where(each => each.resource == resource) else return none
  pond = @web.pond
  losses = risk.losses.filter(species => mix[species] > 0)
  prove every state: State {
    if state.is_for(pond, mix, losses) {
      is_always_enough(resource, pond, mix) == (resource.spare(pond, state) >= 0)
    }
  } by {
    prove is_risk_of(risk, pond) and risk.is_met(pond, state)
    limit_is_the_rule(risk, @web, mix)
  }

  if losses.is_empty() { return none }

  // The risk was measured with leftovers that may be negative. Oxygen's figure is still the real
  // one if it's short: with no detritus left to rot, it would be short with every fish alive too.
  found = outcome.of(@web, mix, losses, :may_be_negative)
  usage = found.usage(pond, resource)
  prove every state: State {
    if state.is_for(pond, mix, losses) { usage.is_kept() == is_always_enough(resource, pond, mix) }
  } by {
    // The usage has this state's figures, and this state is the worst.
    prove usage.is_kept() == (resource.spare(pond, state) >= 0)
  }

  Case { usage, night: found.night, losses }
}

pub fn Verdict.shortages(self) -> List<Case> { @cases.filter(case => case.usage.is_exceeded()) }

pub fn Verdict.is_allowed(self) -> Bool {
  claim result == are_kept(@cases)

  not @cases.any(case => case.usage.is_exceeded())
}

pub spec fn are_kept(cases: [Case]) -> Bool {
  every case in cases { case.usage.is_kept() }
}
