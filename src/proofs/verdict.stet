part of verdict

// Each risk says just what the pond's rules do.

pub spec fn are_risks(risks: [Risk], pond: Pond) -> Bool {
  risks.size == limit_count(pond) and every at in 0..risks.size { is_risk_of(risks[at], pond, at) }
}

// Of the species that are stocked, just the risk's have had early losses.
spec fn Risk.is_met(self, pond: Pond, state: State) -> Bool {
  every species in 0..pond.carp.size {
    state.batches(species) == 0 or state.losses.has(species) == @losses.has(species)
  }
}

// A mix that keeps to the limit always has enough, and any other falls short when the risk is met.
spec fn is_risk_of(risk: Risk, pond: Pond, at: Int) -> Bool {
  opaque
  every state: State {
    if rules.is_steady(pond, state)
        and (keeps_to(state.mix, risk.limit) or risk.is_met(pond, state)) {
      keeps_to(state.mix, risk.limit) == (spare_at(pond, state, at) >= 0)
    }
  }
}

spec fn are_spares(spares: [Fraction], pond: Pond, mix: [Int], losses: [Int]) -> Bool {
  opaque
  spares.size == limit_count(pond) and every state: State {
    if state.is_for(pond, mix, losses) {
      every at in 0..spares.size {
        spares[at].is_ratio(spare_at(pond, state, at), scale_at(pond, at) * state.parts)
      }
    }
  }
}

spec fn is_in_units(limit: Limit, empty: Fraction, stocked: [Fraction], unit: Unit) -> Bool {
  unit.top > 0
    and limit.uses.size == stocked.size
    and empty.is_ratio(limit.room.value() * unit.top, unit.bottom)
    and every species in 0..stocked.size {
      stocked[species].is_ratio(
        (limit.room.value() - limit.uses[species].value()) * unit.top,
        unit.bottom,
      )
    }
}

// The limit has the worse of each species' two spares, and the risk names it if that's the lost
// one.
spec fn is_the_worse(
  risk: Risk,
  empty: Fraction,
  alive: [Fraction],
  lost: [Fraction],
  unit: Unit,
) -> Bool {
  unit.top > 0
    and risk.limit.uses.size == alive.size
    and lost.size == alive.size
    and empty.is_ratio(risk.limit.room.value() * unit.top, unit.bottom)
    and every species in 0..alive.size {
      worse = if risk.losses.has(species) { lost[species] } else { alive[species] }
      risk.losses.has(species) == fraction.is_more(alive[species], lost[species])
        and worse.is_ratio(
          (risk.limit.room.value() - risk.limit.uses[species].value()) * unit.top,
          unit.bottom,
        )
    }
}

// How much more the state has to spare than the room that the limit leaves, in this unit.
spec fn slack(limit: Limit, unit: Unit, pond: Pond, at: Int, state: State) -> Int {
  opaque
  left = limit.room.value() - sum_of(limit.uses, state.mix, pond.carp.size)
  spare_at(pond, state, at) * unit.bottom - left * unit.top * scale_at(pond, at) * state.parts
}

// The state has at least what the limit leaves, and just that if the risk is met.
spec fn predicts(risk: Risk, unit: Unit, pond: Pond, at: Int, state: State) -> Bool {
  slack(risk.limit, unit, pond, at, state) >= 0
    and (slack(risk.limit, unit, pond, at, state) == 0 or not risk.is_met(pond, state))
}

// The risk predicts every state with this mix.
spec fn predicts_mix(risk: Risk, unit: Unit, pond: Pond, at: Int, mix: [Int]) -> Bool {
  opaque
  every state: State {
    if state.mix == mix and rules.is_steady(pond, state) { predicts(risk, unit, pond, at, state) }
  }
}

proof fn risk_is_the_rule(
  risk: Risk,
  empty: [Fraction],
  alive: [List<Fraction>],
  lost: [List<Fraction>],
  web: Web,
  at: Int,
) {
  pond = web.pond

  require 0 <= at < limit_count(pond), alive.size == pond.carp.size, lost.size == pond.carp.size
  require empty.size == limit_count(pond), are_spares(empty, pond, no_fish(pond), [])
  require every species in 0..pond.carp.size {
    alive[species].size == limit_count(pond)
      and lost[species].size == limit_count(pond)
      and are_spares(alive[species], pond, one_batch(pond, species), [])
      and are_spares(lost[species], pond, one_batch(pond, species), [species])
  }

  require any unit: Unit {
    is_the_worse(risk, empty[at], alive.map(each => each[at]), lost.map(each => each[at]), unit)
  }

  claim is_risk_of(risk, pond, at)

  prove every unit: Unit {
    if is_the_worse(
      risk,
      empty[at],
      alive.map(each => each[at]),
      lost.map(each => each[at]),
      unit,
    ) {
      is_risk_of(risk, pond, at)
    }
  } by {
    predicts_no_fish(risk, unit, empty, pond, at)
    prove every species in 0..pond.carp.size {
      predicts_mix(risk, unit, pond, at, one_batch(pond, species))
    } by {
      predicts_one_batch(risk, unit, alive[species], lost[species], pond, at, species)
    }

    predicts_all(risk, unit, web, at)
  }
}

// The losses of species that aren't stocked make no difference.
proof fn has_the_spare(spares: [Fraction], pond: Pond, losses: [Int], state: State, at: Int) {
  require are_spares(spares, pond, state.mix, losses), 0 <= at < limit_count(pond)
  require rules.is_steady(pond, state)
  require every species in 0..pond.carp.size {
    state.batches(species) == 0 or state.losses.has(species) == losses.has(species)
  }

  claim at < spares.size
    and spares[at].is_ratio(spare_at(pond, state, at), scale_at(pond, at) * state.parts)

  same = State { ..state, losses }
  blend = Blend { a: 1, x: state, b: 0, y: state, c: 0, z: state }
  prove blend.makes(pond, same)
  prove every group in 0..pond.wild.size { rules.is_settled(pond, same, group) }

  outcome.spares_blend(pond, same, blend, at)
}

proof fn predicts_no_fish(risk: Risk, unit: Unit, empty: [Fraction], pond: Pond, at: Int) {
  require 0 <= at < limit_count(pond), at < empty.size, are_spares(empty, pond, no_fish(pond), [])
  require empty[at].is_ratio(risk.limit.room.value() * unit.top, unit.bottom)
  claim predicts_mix(risk, unit, pond, at, no_fish(pond))

  singles.sum_of_no_fish(risk.limit.uses, pond, pond.carp.size)
  prove every state: State {
    if state.mix == no_fish(pond) and rules.is_steady(pond, state) {
      slack(risk.limit, unit, pond, at, state) == 0
    }
  } by {
    has_the_spare(empty, pond, [], state, at)
  }
}

proof fn predicts_one_batch(
  risk: Risk,
  unit: Unit,
  alive: [Fraction],
  lost: [Fraction],
  pond: Pond,
  at: Int,
  species: Int,
) {
  require 0 <= at < limit_count(pond),
    at < alive.size,
    at < lost.size,
    0 <= species < pond.carp.size
  require are_spares(alive, pond, one_batch(pond, species), []),
    are_spares(lost, pond, one_batch(pond, species), [species])
  require risk.losses.has(species) == fraction.is_more(alive[at], lost[at])

  worse = if risk.losses.has(species) { lost[at] } else { alive[at] }
  left = risk.limit.room.value() - limits.amount_at(risk.limit.uses, species)

  require worse.is_ratio(left * unit.top, unit.bottom)

  claim predicts_mix(risk, unit, pond, at, one_batch(pond, species))

  singles.sum_of_one_batch(risk.limit.uses, pond, species, pond.carp.size)
  prove every state: State {
    if state.mix == one_batch(pond, species) and rules.is_steady(pond, state) {
      predicts(risk, unit, pond, at, state)
    }
  } by {
    if state.losses.has(species) {
      has_the_spare(lost, pond, [species], state, at)
    } else {
      has_the_spare(alive, pond, [], state, at)
    }

    if state.losses.has(species) != risk.losses.has(species) {
      prove state.batches(species) == 1 and not risk.is_met(pond, state)
    }
  }
}

proof fn predicts_all(risk: Risk, unit: Unit, web: Web, at: Int) {
  pond = web.pond

  require unit.top > 0, unit.bottom > 0
  require predicts_mix(risk, unit, pond, at, no_fish(pond))
  require every species in 0..pond.carp.size {
    predicts_mix(risk, unit, pond, at, one_batch(pond, species))
  }

  claim is_risk_of(risk, pond, at)

  prove every state: State {
    if rules.is_steady(pond, state)
        and (keeps_to(state.mix, risk.limit) or risk.is_met(pond, state)) {
      keeps_to(state.mix, risk.limit) == (spare_at(pond, state, at) >= 0)
    }
  } by {
    predicts_first(risk, unit, web, at, state, pond.carp.size)
    has_the_same_sign(risk.limit, unit, pond, at, state)
  }
}

proof fn has_the_same_sign(limit: Limit, unit: Unit, pond: Pond, at: Int, state: State) {
  require unit.top > 0, unit.bottom > 0, rules.is_steady(pond, state)
  require slack(limit, unit, pond, at, state) >= 0
  claim if keeps_to(state.mix, limit) or slack(limit, unit, pond, at, state) == 0 {
    keeps_to(state.mix, limit) == (spare_at(pond, state, at) >= 0)
  }
}

// This goes by induction over the species, for a state that has only the first `count` of them.
proof fn predicts_first(risk: Risk, unit: Unit, web: Web, at: Int, state: State, count: Int) {
  pond = web.pond

  require 0 <= count <= pond.carp.size, rules.is_steady(pond, state)
  require every species in count..pond.carp.size { state.batches(species) == 0 }
  require predicts_mix(risk, unit, pond, at, no_fish(pond))
  require every species in 0..pond.carp.size {
    predicts_mix(risk, unit, pond, at, one_batch(pond, species))
  }

  decreases count

  claim predicts(risk, unit, pond, at, state)

  prove predicts_mix(risk, unit, pond, at, no_fish(pond))

  if count == 0 {
    prove state.mix == no_fish(pond)
    return
  }

  species = count - 1
  prove predicts_mix(risk, unit, pond, at, one_batch(pond, species))
  food_web.always_settles(web, one_batch(pond, species), state.losses)
  food_web.always_settles(web, no_fish(pond), state.losses)
  prove every single: State {
    every empty: State {
      if single.is_for(pond, one_batch(pond, species), state.losses)
          and empty.is_for(pond, no_fish(pond), state.losses) {
        predicts(risk, unit, pond, at, state)
      }
    }
  } by {
    rest = singles.without_species(state, species, single, empty)
    singles.rest_is_steady(pond, state, species, single, empty)
    predicts_first(risk, unit, web, at, rest, species)
    predicts_one_more(risk, unit, pond, at, state, species, single, empty)
  }
}

proof fn predicts_one_more(
  risk: Risk,
  unit: Unit,
  pond: Pond,
  at: Int,
  state: State,
  species: Int,
  single: State,
  empty: State,
) {
  require 0 <= species < pond.carp.size, rules.is_steady(pond, state)
  require single.is_for(pond, one_batch(pond, species), state.losses),
    empty.is_for(pond, no_fish(pond), state.losses)

  rest = singles.without_species(state, species, single, empty)
  blend = singles.taking_out(state, species, single, empty)

  require blend.makes(pond, rest)
  require predicts(risk, unit, pond, at, rest),
    predicts(risk, unit, pond, at, single),
    predicts(risk, unit, pond, at, empty)

  claim predicts(risk, unit, pond, at, state)

  slack_blends(risk.limit, unit, pond, at, state, species, single, empty)
  prove risk.is_met(pond, empty)
  prove blend.a > 0 and blend.b <= 0
  if risk.is_met(pond, state) {
    prove risk.is_met(pond, rest)
    prove blend.b == 0 or risk.is_met(pond, single)
  }
}

proof fn slack_blends(
  limit: Limit,
  unit: Unit,
  pond: Pond,
  at: Int,
  state: State,
  species: Int,
  single: State,
  empty: State,
) {
  require 0 <= species < pond.carp.size,
    state.mix.size == pond.carp.size,
    single.parts > 0,
    empty.parts > 0
  require single.mix == one_batch(pond, species), empty.mix == no_fish(pond)

  rest = singles.without_species(state, species, single, empty)
  blend = singles.taking_out(state, species, single, empty)

  require blend.makes(pond, rest)

  claim slack(limit, unit, pond, at, rest) == blend.weigh(
    slack(limit, unit, pond, at, state),
    slack(limit, unit, pond, at, single),
    slack(limit, unit, pond, at, empty),
  )

  outcome.spares_blend(pond, rest, blend, at)
  singles.sum_of_one_batch(limit.uses, pond, species, pond.carp.size)
  singles.sum_of_no_fish(limit.uses, pond, pond.carp.size)
  singles.sum_without(limit.uses, state.mix, species, pond.carp.size)
}

// The limits say just what the rules do, for every choice of early losses.
pub proof fn limits_are_the_rules(judge: Judge, mix: [Int]) {
  pond = judge.web.pond

  require mix.size == pond.carp.size, every batches in mix { batches >= 0 }

  claim rules.is_safe(pond, mix)
    == (rules.is_in_stock(pond, mix) and every risk in judge.risks { keeps_to(mix, risk.limit) })

  if rules.is_safe(pond, mix) {
    food_web.always_settles(judge.web, mix, [])
    prove every at in 0..judge.risks.size { keeps_to(mix, judge.risks[at].limit) } by {
      risk = judge.risks[at]
      food_web.always_settles(judge.web, mix, risk.losses)
      prove every state: State {
        if state.is_for(pond, mix, risk.losses) { keeps_to(mix, risk.limit) }
      }
    }
  } else if rules.is_in_stock(pond, mix)
      and every risk in judge.risks { keeps_to(mix, risk.limit) } {
    prove every state: State {
      if state.mix == mix and rules.is_steady(pond, state) { rules.keeps_the_rules(pond, state) }
    } by {
      outcome.spares_are_the_rules(pond, state)
      prove every at in 0..limit_count(pond) { spare_at(pond, state, at) >= 0 } by {
        prove is_risk_of(judge.risks[at], pond, at)
      }
    }
  }
}
