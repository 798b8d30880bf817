part of verdict

// Each risk says just what the pond's rules do.

pub spec fn are_risks(risks: [Risk], pond: Pond) -> Bool {
  (every risk in risks { risk.resource.is_shared_in(pond) and is_risk_of(risk, pond) })
    and every resource: Resource {
      if resource.is_shared_in(pond) {
        any risk in risks { risk.resource == resource }
      }
    }
}

// With this mix, the resource isn't short, whichever species have early losses.
spec fn is_always_enough(resource: Resource, pond: Pond, mix: [Int]) -> Bool {
  every state: State {
    if state.mix == mix and rules.is_steady(pond, state) { resource.spare(pond, state) >= 0 }
  }
}

// Of the species that are stocked, just the risk's have had early losses.
spec fn Risk.is_met(self, pond: Pond, state: State) -> Bool {
  every species in 0..pond.carp.size {
    state.batches(species) == 0 or state.losses.has(species) == @losses.has(species)
  }
}

// A mix that keeps to the limit always has enough, and any other falls short when the risk is met.
spec fn is_risk_of(risk: Risk, pond: Pond) -> Bool {
  opaque
  every state: State {
    if rules.is_steady(pond, state)
        and (keeps_to(state.mix, risk.limit) or risk.is_met(pond, state)) {
      keeps_to(state.mix, risk.limit) == (risk.resource.spare(pond, state) >= 0)
    }
  }
}

spec fn is_spare(
  amount: Fraction,
  pond: Pond,
  resource: Resource,
  mix: [Int],
  losses: [Int],
) -> Bool {
  opaque
  every state: State {
    if state.is_for(pond, mix, losses) {
      amount.is_ratio(resource.spare(pond, state), resource.scale(pond) * state.parts)
    }
  }
}

spec fn are_spares(
  amounts: [Fraction],
  pond: Pond,
  resources: [Resource],
  mix: [Int],
  losses: [Int],
) -> Bool {
  amounts.size == resources.size
    and every at, resource in resources { is_spare(amounts[at], pond, resource, mix, losses) }
}

proof fn usage_has_the_spare(
  amount: Fraction,
  usage: Usage,
  pond: Pond,
  mix: [Int],
  losses: [Int],
) {
  require fraction.is_difference(amount, usage.available, usage.used)
  require every state: State {
    if state.is_for(pond, mix, losses) { usage.shows(pond, state) }
  }

  claim is_spare(amount, pond, usage.resource, mix, losses)
}

spec fn is_in_units(limit: Limit, empty: Fraction, stocked: [Fraction], unit: Unit) -> Bool {
  unit.top > 0
    and limit.uses.size == stocked.size
    and empty.is_ratio(limit.room.value() * unit.top, unit.bottom)
    and every species in 0..stocked.size {
      stocked[species].is_ratio(
        (limit.room.value() - limit.uses[species].value()) * unit.top,
        unit.bottom,
      )
    }
}

// The limit has the worse of each species' two spares, and the risk names it if that's the lost
// one.
spec fn is_the_worse(
  risk: Risk,
  empty: Fraction,
  alive: [Fraction],
  lost: [Fraction],
  unit: Unit,
) -> Bool {
  unit.top > 0
    and risk.limit.uses.size == alive.size
    and lost.size == alive.size
    and empty.is_ratio(risk.limit.room.value() * unit.top, unit.bottom)
    and every species in 0..alive.size {
      worse = if risk.losses.has(species) { lost[species] } else { alive[species] }
      risk.losses.has(species) == fraction.is_more(alive[species], lost[species])
        and worse.is_ratio(
          (risk.limit.room.value() - risk.limit.uses[species].value()) * unit.top,
          unit.bottom,
        )
    }
}

// How much more the state has to spare than the room that the limit leaves, in this unit.
spec fn slack(risk: Risk, unit: Unit, pond: Pond, state: State) -> Int {
  opaque
  left = risk.limit.room.value() - sum_of(risk.limit.uses, state.mix, pond.carp.size)
  risk.resource.spare(pond, state) * unit.bottom
    - left * unit.top * risk.resource.scale(pond) * state.parts
}

// The state has at least what the limit leaves, and just that if the risk is met.
spec fn predicts(risk: Risk, unit: Unit, pond: Pond, state: State) -> Bool {
  slack(risk, unit, pond, state) >= 0
    and (slack(risk, unit, pond, state) == 0 or not risk.is_met(pond, state))
}

// The risk predicts every state with this mix.
spec fn predicts_mix(risk: Risk, unit: Unit, pond: Pond, mix: [Int]) -> Bool {
  opaque
  every state: State {
    if state.mix == mix and rules.is_steady(pond, state) { predicts(risk, unit, pond, state) }
  }
}

proof fn risk_is_the_rule(
  risk: Risk,
  empty: Fraction,
  alive: [Fraction],
  lost: [Fraction],
  web: Web,
) {
  pond = web.pond

  require alive.size == pond.carp.size, lost.size == pond.carp.size
  require is_spare(empty, pond, risk.resource, no_fish(pond), [])
  require every species in 0..pond.carp.size {
    is_spare(alive[species], pond, risk.resource, one_batch(pond, species), [])
      and is_spare(lost[species], pond, risk.resource, one_batch(pond, species), [species])
  }

  require any unit: Unit { is_the_worse(risk, empty, alive, lost, unit) }

  claim is_risk_of(risk, pond)

  prove every unit: Unit {
    if is_the_worse(risk, empty, alive, lost, unit) { is_risk_of(risk, pond) }
  } by {
    predicts_no_fish(risk, unit, empty, pond)
    prove every species in 0..pond.carp.size {
      predicts_mix(risk, unit, pond, one_batch(pond, species))
    } by {
      predicts_one_batch(risk, unit, alive[species], lost[species], pond, species)
    }

    predicts_all(risk, unit, web)
  }
}

// The losses of species that aren't stocked make no difference.
proof fn has_the_spare(
  amount: Fraction,
  pond: Pond,
  resource: Resource,
  losses: [Int],
  state: State,
) {
  require is_spare(amount, pond, resource, state.mix, losses)
  require rules.is_steady(pond, state)
  require every species in 0..pond.carp.size {
    state.batches(species) == 0 or state.losses.has(species) == losses.has(species)
  }

  claim amount.is_ratio(resource.spare(pond, state), resource.scale(pond) * state.parts)

  same = State { ..state, losses }
  blend = Blend { a: 1, x: state, b: 0, y: state, c: 0, z: state }
  prove blend.makes(pond, same)
  prove every group in 0..pond.wild.size { rules.is_settled(pond, same, group) }

  outcome.spares_blend(pond, same, blend, resource)
}

proof fn predicts_no_fish(risk: Risk, unit: Unit, empty: Fraction, pond: Pond) {
  require is_spare(empty, pond, risk.resource, no_fish(pond), [])
  require empty.is_ratio(risk.limit.room.value() * unit.top, unit.bottom)
  claim predicts_mix(risk, unit, pond, no_fish(pond))

  singles.sum_of_no_fish(risk.limit.uses, pond, pond.carp.size)
  prove every state: State {
    if state.mix == no_fish(pond) and rules.is_steady(pond, state) {
      slack(risk, unit, pond, state) == 0
    }
  } by {
    has_the_spare(empty, pond, risk.resource, [], state)
  }
}

proof fn predicts_one_batch(
  risk: Risk,
  unit: Unit,
  alive: Fraction,
  lost: Fraction,
  pond: Pond,
  species: Int,
) {
  require 0 <= species < pond.carp.size
  require is_spare(alive, pond, risk.resource, one_batch(pond, species), []),
    is_spare(lost, pond, risk.resource, one_batch(pond, species), [species])
  require risk.losses.has(species) == fraction.is_more(alive, lost)

  worse = if risk.losses.has(species) { lost } else { alive }
  left = risk.limit.room.value() - limits.amount_at(risk.limit.uses, species)

  require worse.is_ratio(left * unit.top, unit.bottom)

  claim predicts_mix(risk, unit, pond, one_batch(pond, species))

  singles.sum_of_one_batch(risk.limit.uses, pond, species, pond.carp.size)
  prove every state: State {
    if state.mix == one_batch(pond, species) and rules.is_steady(pond, state) {
      predicts(risk, unit, pond, state)
    }
  } by {
    if state.losses.has(species) {
      has_the_spare(lost, pond, risk.resource, [species], state)
    } else {
      has_the_spare(alive, pond, risk.resource, [], state)
    }

    if state.losses.has(species) != risk.losses.has(species) {
      prove state.batches(species) == 1 and not risk.is_met(pond, state)
    }
  }
}

proof fn predicts_all(risk: Risk, unit: Unit, web: Web) {
  pond = web.pond

  require unit.top > 0, unit.bottom > 0
  require predicts_mix(risk, unit, pond, no_fish(pond))
  require every species in 0..pond.carp.size {
    predicts_mix(risk, unit, pond, one_batch(pond, species))
  }

  claim is_risk_of(risk, pond)

  prove every state: State {
    if rules.is_steady(pond, state)
        and (keeps_to(state.mix, risk.limit) or risk.is_met(pond, state)) {
      keeps_to(state.mix, risk.limit) == (risk.resource.spare(pond, state) >= 0)
    }
  } by {
    predicts_first(risk, unit, web, state, pond.carp.size)
    has_the_same_sign(risk, unit, pond, state)
  }
}

proof fn has_the_same_sign(risk: Risk, unit: Unit, pond: Pond, state: State) {
  require unit.top > 0, unit.bottom > 0, rules.is_steady(pond, state)
  require slack(risk, unit, pond, state) >= 0
  claim if keeps_to(state.mix, risk.limit) or slack(risk, unit, pond, state) == 0 {
    keeps_to(state.mix, risk.limit) == (risk.resource.spare(pond, state) >= 0)
  }
}

// This goes by induction over the species, for a state that has only the first `count` of them.
proof fn predicts_first(risk: Risk, unit: Unit, web: Web, state: State, count: Int) {
  pond = web.pond

  require 0 <= count <= pond.carp.size, rules.is_steady(pond, state)
  require every species in count..pond.carp.size { state.batches(species) == 0 }
  require predicts_mix(risk, unit, pond, no_fish(pond))
  require every species in 0..pond.carp.size {
    predicts_mix(risk, unit, pond, one_batch(pond, species))
  }

  decreases count

  claim predicts(risk, unit, pond, state)

  if count == 0 {
    prove state.mix == no_fish(pond)
    return
  }

  species = count - 1
  food_web.always_settles(web, one_batch(pond, species), state.losses)
  food_web.always_settles(web, no_fish(pond), state.losses)
  prove every single: State {
    every empty: State {
      if single.is_for(pond, one_batch(pond, species), state.losses)
          and empty.is_for(pond, no_fish(pond), state.losses) {
        predicts(risk, unit, pond, state)
      }
    }
  } by {
    rest = singles.without_species(state, species, single, empty)
    singles.rest_is_steady(pond, state, species, single, empty)
    predicts_first(risk, unit, web, rest, species)
    predicts_one_more(risk, unit, pond, state, species, single, empty)
  }
}

proof fn predicts_one_more(
  risk: Risk,
  unit: Unit,
  pond: Pond,
  state: State,
  species: Int,
  single: State,
  empty: State,
) {
  require 0 <= species < pond.carp.size, rules.is_steady(pond, state)
  require single.is_for(pond, one_batch(pond, species), state.losses),
    empty.is_for(pond, no_fish(pond), state.losses)

  rest = singles.without_species(state, species, single, empty)
  blend = singles.taking_out(state, species, single, empty)

  require blend.makes(pond, rest)
  require predicts(risk, unit, pond, rest),
    predicts(risk, unit, pond, single),
    predicts(risk, unit, pond, empty)

  claim predicts(risk, unit, pond, state)

  slack_blends(risk, unit, pond, state, species, single, empty)
  prove risk.is_met(pond, empty)
  prove blend.a > 0 and blend.b <= 0
  if risk.is_met(pond, state) {
    prove risk.is_met(pond, rest)
    prove blend.b == 0 or risk.is_met(pond, single)
  }
}

proof fn slack_blends(
  risk: Risk,
  unit: Unit,
  pond: Pond,
  state: State,
  species: Int,
  single: State,
  empty: State,
) {
  require 0 <= species < pond.carp.size,
    state.mix.size == pond.carp.size,
    single.parts > 0,
    empty.parts > 0
  require single.mix == one_batch(pond, species), empty.mix == no_fish(pond)

  rest = singles.without_species(state, species, single, empty)
  blend = singles.taking_out(state, species, single, empty)

  require blend.makes(pond, rest)

  claim slack(risk, unit, pond, rest) == blend.weigh(
    slack(risk, unit, pond, state),
    slack(risk, unit, pond, single),
    slack(risk, unit, pond, empty),
  )

  outcome.spares_blend(pond, rest, blend, risk.resource)
  singles.sum_of_one_batch(risk.limit.uses, pond, species, pond.carp.size)
  singles.sum_of_no_fish(risk.limit.uses, pond, pond.carp.size)
  singles.sum_without(risk.limit.uses, state.mix, species, pond.carp.size)
}

// The limits say just what the rules do, for every choice of early losses.
pub proof fn limits_are_the_rules(judge: Judge, mix: [Int]) {
  pond = judge.web.pond

  require mix.size == pond.carp.size, every batches in mix { batches >= 0 }

  claim rules.is_safe(pond, mix)
    == (rules.is_in_stock(pond, mix) and every risk in judge.risks { keeps_to(mix, risk.limit) })

  enough_is_safe(pond, mix)
  food_web.always_settles(judge.web, mix, [])
  prove every risk in judge.risks {
    keeps_to(mix, risk.limit) == is_always_enough(risk.resource, pond, mix)
  } by {
    limit_is_the_rule(risk, judge.web, mix)
  }
}

proof fn limit_is_the_rule(risk: Risk, web: Web, mix: [Int]) {
  pond = web.pond

  require is_risk_of(risk, pond), mix.size == pond.carp.size, every batches in mix { batches >= 0 }

  claim keeps_to(mix, risk.limit) == is_always_enough(risk.resource, pond, mix)

  food_web.always_settles(web, mix, risk.losses)
}

proof fn enough_is_safe(pond: Pond, mix: [Int]) {
  claim rules.is_safe(pond, mix) == every resource: Resource {
    if resource.is_in(pond) { is_always_enough(resource, pond, mix) }
  }

  prove every state: State {
    if rules.is_steady(pond, state) {
      rules.keeps_the_rules(pond, state) == every resource: Resource {
        if resource.is_in(pond) { resource.spare(pond, state) >= 0 }
      }
    }
  } by {
    outcome.spares_are_the_rules(pond, state)
  }
}
