// Chooses the mix for a pond, and says what holds it back.
import ./food_web
import ./fraction
import ./limits { Limit }
import ./outcome { Outcome, Resource }
import ./pond { Pond }
import ./search { Problem }

// `obstacles` has, for each species, all that would run short with one more batch of it.
pub data Plan { outcome: Outcome, obstacles: List<List<Resource>> }

// Returns none if no mix is allowed, not even an empty pond.
pub fn plan(pond: Pond) -> Plan? {
  // Fish come in whole batches, and never more than the hatchery has.
  claim if succeeds and result is some(found) {
    found.outcome.mix.size == pond.carp.size and every at, carp in pond.carp {
      0 <= found.outcome.mix[at] * carp.batch_size <= carp.hatchery_fish
    }
  }

  // No food or oxygen runs short. This holds because of the check below.
  claim if succeeds and result is some(found) { found.outcome.is_allowed() }

  mix = try search.best_mix(problem(pond))

  // The search only saw the limits, so its answer is balanced afresh.
  best = outcome.of(pond, mix)
  if not best.is_allowed() { panic("a mix that keeps to the limits is allowed") }

  obstacles = List.filled_by(mix.size, species => obstacles_to(pond, mix, species))
  Plan { outcome: best, obstacles }
}

// Each batch changes every budget by a fixed amount, so the empty pond and one batch of each
// species are enough to know them all.
fn problem(pond: Pond) -> Problem {
  claim if succeeds {
    result.stock == pond.carp.map(carp => carp.hatchery_fish / carp.batch_size)
  }

  no_fish = List.filled(pond.carp.size, 0)
  empty = outcome.of(pond, no_fish, :may_be_negative)
  singles = List.filled_by(pond.carp.size, species => {
    outcome.of(pond, with_another(no_fish, species), :may_be_negative)
  })

  var limits = List<Limit>()
  for at, budget in empty.budgets {
    if budget.resource is :hatchery(_) { continue }  // The search has this as its stock.
    uses_each = singles.map(single => budget.spare().minus(single.budgets[at].spare()))
    var numbers = fraction.in_proportion(uses_each + [budget.spare()])
    room = numbers.pop() else panic("the room was added last")
    limits.push(Limit { uses: numbers, room })
  }

  Problem {
    yields: fraction.in_proportion(pond.carp.map(carp => food_web.batch_harvest_kg(pond, carp))),
    stock: pond.carp.map(carp => carp.hatchery_fish / carp.batch_size),
    limits,
  }
}

fn with_another(mix: [Int], species: Size) -> List<Int> {
  var more = copy mix
  more[species] += 1
  more
}

fn obstacles_to(pond: Pond, mix: [Int], species: Size) -> List<Resource> {
  outcome.of(pond, with_another(mix, species)).shortages().map(budget => budget.resource)
}

pub fn Plan.has_fish(self) -> Bool { @outcome.mix.any(batches => batches > 0) }

// Names the resources that rule out another batch for the most species.
pub fn Plan.limiting(self) -> List<Text> {
  var species_stopped = Map<Text, Int>()
  for resources in @obstacles {
    for resource in resources { species_stopped.increment(resource.label()) }
  }

  most = species_stopped.values().max() else panic("something stops the best mix from growing")
  species_stopped.keys().filter(label => species_stopped.get(label) == most)
}
