part of stocking

// The search's problem says just what the pond's rules do.

spec fn is_problem_for(problem: Problem, judge: Judge) -> Bool {
  pond = judge.web.pond
  problem.stock == pond.carp.map(carp => carp.hatchery_fish / carp.batch_size)
    and problem.limits == judge.risks.map(risk => risk.limit)
    and any unit: Unit { are_yields(problem.yields, pond, unit) }
}

spec fn are_yields(yields: [Integer], pond: Pond, unit: Unit) -> Bool {
  unit.top > 0
    and unit.bottom > 0
    and yields.size == pond.carp.size
    and every at, carp in pond.carp {
      yields[at].value() * unit.top * rules.growth_kg
        == rules.batch_harvest(pond, carp) * unit.bottom
    }
}

proof fn allowed_is_safe(problem: Problem, judge: Judge, mix: [Int]) {
  pond = judge.web.pond

  require is_problem_for(problem, judge),
    mix.size == pond.carp.size,
    every batches in mix { batches >= 0 }

  claim search.is_allowed(problem, mix) == rules.is_safe(pond, mix)

  verdict.limits_are_the_rules(judge, mix)
}

proof fn yields_are_the_harvest(problem: Problem, pond: Pond, mix: [Int], other: [Int]) {
  require any unit: Unit { are_yields(problem.yields, pond, unit) }
  require mix.size == pond.carp.size, other.size == pond.carp.size
  require search.yield_of(problem, mix) >= search.yield_of(problem, other)
  claim rules.harvest(pond, mix) >= rules.harvest(pond, other)

  prove every unit: Unit {
    if are_yields(problem.yields, pond, unit) {
      rules.harvest(pond, mix) >= rules.harvest(pond, other)
    }
  } by {
    // Both harvests are their yields in the same unit.
    yield_is_the_harvest(problem.yields, unit, pond, mix, mix.size)
    yield_is_the_harvest(problem.yields, unit, pond, other, other.size)
    gain = search.yield_of(problem, mix) - search.yield_of(problem, other)
    prove (rules.harvest(pond, mix) - rules.harvest(pond, other)) * unit.bottom
      == gain * unit.top * rules.growth_kg
  }
}

proof fn yield_is_the_harvest(yields: [Integer], unit: Unit, pond: Pond, mix: [Int], count: Int) {
  require are_yields(yields, pond, unit), 0 <= count <= pond.carp.size
  claim sum_of(yields, mix, count) * unit.top * rules.growth_kg
    == range_list(0, count)
        .sum(at => (mix.get(at) else 0) * rules.batch_harvest(pond, pond.carp[at]))
      * unit.bottom

  if count > 0 { yield_is_the_harvest(yields, unit, pond, mix, count - 1) }
}

proof fn gains_are_the_profit(
  gains: [Integer],
  problem: Problem,
  pond: Pond,
  money: Money,
  mix: [Int],
  other: [Int],
) {
  require profit.are_gains(gains, pond, money),
    any unit: Unit { are_yields(problem.yields, pond, unit) }
  require mix.size == pond.carp.size, other.size == pond.carp.size
  require search.is_as_good(gains, problem, mix, other)
  claim rules.pays_as_well(pond, money, mix, other)

  if search.yield_of(problem, mix) >= search.yield_of(problem, other) {
    yields_are_the_harvest(problem, pond, mix, other)
  }
}
