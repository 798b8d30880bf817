part of stocking

// The search's table says just what the pond's rules do.

spec fn is_table_of(table: Problem, pond: Pond) -> Bool {
  table.stock == pond.carp.map(carp => carp.hatchery_fish / carp.batch_size)
    and table.limits.size == limit_count(pond)
    and (every at in 0..table.limits.size { is_limit_of(table.limits[at], pond, at) })
    and any unit: Unit { are_yields(table.yields, pond, unit) }
}

spec fn is_limit_of(limit: Limit, pond: Pond, at: Int) -> Bool {
  opaque
  every state: State {
    if rules.is_steady(pond, state) {
      keeps_to(state.mix, limit) == (spare_at(pond, state, at) >= 0)
    }
  }
}

spec fn are_yields(yields: [Integer], pond: Pond, unit: Unit) -> Bool {
  unit.top > 0
    and unit.bottom > 0
    and yields.size == pond.carp.size
    and every at, carp in pond.carp {
      yields[at].value() * unit.top * rules.growth_kg
        == rules.batch_harvest(pond, carp) * unit.bottom
    }
}

// One batch of this species, or no fish at all if it's -1.
spec fn one_batch(pond: Pond, species: Int) -> [Int] {
  range_list(0, pond.carp.size).map(at => if at == species { 1 } else { 0 })
}

spec fn are_spares(spares: [Fraction], pond: Pond, mix: [Int]) -> Bool {
  spares.size == limit_count(pond)
    and (any state: State { state.mix == mix and rules.is_steady(pond, state) })
    and every state: State {
      if state.mix == mix and rules.is_steady(pond, state) {
        every at in 0..spares.size {
          spares[at].is_ratio(spare_at(pond, state, at), scale_at(pond, at) * state.parts)
        }
      }
    }
}

spec fn is_in_units(limit: Limit, empty: Fraction, singles: [Fraction], unit: Unit) -> Bool {
  unit.top > 0
    and limit.uses.size == singles.size
    and empty.is_ratio(limit.room.value() * unit.top, unit.bottom)
    and every species in 0..singles.size {
      singles[species].is_ratio(
        (limit.room.value() - limit.uses[species].value()) * unit.top,
        unit.bottom,
      )
    }
}

// The room that the limit leaves, in this unit, is what the state has to spare.
spec fn predicts(limit: Limit, unit: Unit, pond: Pond, at: Int, state: State) -> Bool {
  opaque
  left = limit.room.value() - sum_of(limit.uses, state.mix, pond.carp.size)
  spare_at(pond, state, at) * unit.bottom == left * unit.top * scale_at(pond, at) * state.parts
}

// The pond has a steady state with this mix, and the limit predicts every such state.
spec fn predicts_mix(limit: Limit, unit: Unit, pond: Pond, at: Int, mix: [Int]) -> Bool {
  (any state: State { state.mix == mix and rules.is_steady(pond, state) }) and every state: State {
    if state.mix == mix and rules.is_steady(pond, state) { predicts(limit, unit, pond, at, state) }
  }
}

proof fn limit_is_the_rule(
  limit: Limit,
  empty: [Fraction],
  singles: [List<Fraction>],
  pond: Pond,
  at: Int,
) {
  require 0 <= at < limit_count(pond), singles.size == pond.carp.size
  require are_spares(empty, pond, one_batch(pond, -1))
  require every species in 0..singles.size {
    are_spares(singles[species], pond, one_batch(pond, species))
  }

  require any unit: Unit {
    is_in_units(limit, empty[at], singles.map(single => single[at]), unit)
  }

  claim is_limit_of(limit, pond, at)

  prove every unit: Unit {
    if is_in_units(limit, empty[at], singles.map(single => single[at]), unit) {
      is_limit_of(limit, pond, at)
    }
  } by {
    predicts_one_batch(limit, unit, empty, pond, at, -1)
    prove every species in 0..singles.size {
      predicts_mix(limit, unit, pond, at, one_batch(pond, species))
    } by {
      predicts_one_batch(limit, unit, singles[species], pond, at, species)
    }

    predicts_all(limit, unit, pond, at)
  }
}

proof fn predicts_one_batch(
  limit: Limit,
  unit: Unit,
  spares: [Fraction],
  pond: Pond,
  at: Int,
  species: Int,
) {
  require 0 <= at < limit_count(pond),
    -1 <= species < pond.carp.size,
    are_spares(spares, pond, one_batch(pond, species))
  require spares[at].is_ratio(
    (limit.room.value() - limits.amount_at(limit.uses, species)) * unit.top,
    unit.bottom,
  )
  claim predicts_mix(limit, unit, pond, at, one_batch(pond, species))

  sum_of_one_batch(limit.uses, pond, species, pond.carp.size)
}

proof fn sum_of_one_batch(amounts: [Integer], pond: Pond, species: Int, count: Int) {
  require 0 <= count <= pond.carp.size
  claim sum_of(amounts, one_batch(pond, species), count)
    == if 0 <= species < count { limits.amount_at(amounts, species) } else { 0 }

  if count > 0 { sum_of_one_batch(amounts, pond, species, count - 1) }
}

proof fn sum_without(amounts: [Integer], mix: [Int], species: Int, count: Int) {
  require 0 <= species < mix.size
  claim sum_of(amounts, mix.with_item_at(species, 0), count)
    == sum_of(amounts, mix, count)
      - if species < count { limits.amount_at(amounts, species) * mix[species] } else { 0 }

  if count > 0 { sum_without(amounts, mix, species, count - 1) }
}

proof fn predicts_all(limit: Limit, unit: Unit, pond: Pond, at: Int) {
  require unit.top > 0, unit.bottom > 0
  require every species in -1..pond.carp.size {
    predicts_mix(limit, unit, pond, at, one_batch(pond, species))
  }

  claim is_limit_of(limit, pond, at)

  prove every state: State {
    if rules.is_steady(pond, state) {
      keeps_to(state.mix, limit) == (spare_at(pond, state, at) >= 0)
    }
  } by {
    predicts_first(limit, unit, pond, at, state, pond.carp.size)
    has_the_same_sign(limit, unit, pond, at, state)
  }
}

proof fn has_the_same_sign(limit: Limit, unit: Unit, pond: Pond, at: Int, state: State) {
  require unit.top > 0,
    unit.bottom > 0,
    rules.is_steady(pond, state),
    predicts(limit, unit, pond, at, state)
  claim keeps_to(state.mix, limit) == (spare_at(pond, state, at) >= 0)
}

// This goes by induction over the species, for a state that has only the first `count` of them.
proof fn predicts_first(limit: Limit, unit: Unit, pond: Pond, at: Int, state: State, count: Int) {
  require 0 <= count <= pond.carp.size, rules.is_steady(pond, state)
  require every species in count..pond.carp.size { state.batches(species) == 0 }
  require every species in -1..pond.carp.size {
    predicts_mix(limit, unit, pond, at, one_batch(pond, species))
  }

  decreases count
  claim predicts(limit, unit, pond, at, state)

  prove predicts_mix(limit, unit, pond, at, one_batch(pond, -1))

  if count == 0 { return }

  species = count - 1
  prove every single: State {
    every empty: State {
      if single.mix == one_batch(pond, species)
          and rules.is_steady(pond, single)
          and empty.mix == one_batch(pond, -1)
          and rules.is_steady(pond, empty) {
        predicts(limit, unit, pond, at, state)
      }
    }
  } by {
    rest = without_species(state, species, single, empty)
    rest_is_steady(pond, state, species, single, empty)
    predicts_first(limit, unit, pond, at, rest, species)
    predicts_one_more(limit, unit, pond, at, state, species, single, empty)
  }
}

// Takes a species out of a state: for each batch, a pond with just one gives way to an empty pond.
spec fn taking_out(state: State, species: Int, single: State, empty: State) -> Blend {
  batches = state.batches(species) * state.parts
  Blend {
    a: single.parts * empty.parts,
    x: state,
    b: -batches * empty.parts,
    y: single,
    c: batches * single.parts,
    z: empty,
  }
}

spec fn without_species(state: State, species: Int, single: State, empty: State) -> State {
  blend = taking_out(state, species, single, empty)
  State {
    mix: if 0 <= species < state.mix.size { state.mix.with_item_at(species, 0) } else { state.mix },
    losses: state.losses,
    wild: range_list(0, state.wild.size)
      .map(at => blend.weigh(state.biomass(at), single.biomass(at), empty.biomass(at))),
    parts: state.parts * single.parts * empty.parts,
  }
}

proof fn rest_is_steady(pond: Pond, state: State, species: Int, single: State, empty: State) {
  require 0 <= species < pond.carp.size,
    single.mix == one_batch(pond, species),
    empty.mix == one_batch(pond, -1)
  require rules.is_steady(pond, state), rules.is_steady(pond, single), rules.is_steady(pond, empty)

  rest = without_species(state, species, single, empty)
  blend = taking_out(state, species, single, empty)
  claim blend.makes(pond, rest) and rules.is_steady(pond, rest)

  prove blend.makes(pond, rest)
  prove every group in 0..pond.wild.size { rules.is_settled(pond, rest, group) } by {
    blends.blend_is_settled(pond, rest, blend, group)
  }
}

proof fn predicts_one_more(
  limit: Limit,
  unit: Unit,
  pond: Pond,
  at: Int,
  state: State,
  species: Int,
  single: State,
  empty: State,
) {
  require 0 <= species < pond.carp.size,
    state.mix.size == pond.carp.size,
    single.parts > 0,
    empty.parts > 0
  require single.mix == one_batch(pond, species), empty.mix == one_batch(pond, -1)

  rest = without_species(state, species, single, empty)
  blend = taking_out(state, species, single, empty)

  require blend.makes(pond, rest)
  require predicts(limit, unit, pond, at, rest),
    predicts(limit, unit, pond, at, single),
    predicts(limit, unit, pond, at, empty)

  claim predicts(limit, unit, pond, at, state)

  outcome.spares_blend(pond, rest, blend, at)
  sum_of_one_batch(limit.uses, pond, species, pond.carp.size)
  sum_of_one_batch(limit.uses, pond, -1, pond.carp.size)
  sum_without(limit.uses, state.mix, species, pond.carp.size)
  left = limit.room.value() - sum_of(limit.uses, state.mix, pond.carp.size)
  each = limits.amount_at(limit.uses, species)
  (batches, worth) = (state.mix[species], unit.top * scale_at(pond, at))
  (of_rest, of_state) =
    (spare_at(pond, rest, at) * unit.bottom, spare_at(pond, state, at) * unit.bottom)
  (of_single, of_empty) =
    (spare_at(pond, single, at) * unit.bottom, spare_at(pond, empty, at) * unit.bottom)
  prove of_rest == (left + each * batches) * worth * (state.parts * single.parts * empty.parts)
  prove of_single == (limit.room.value() - each) * worth * single.parts
  prove of_empty == limit.room.value() * worth * empty.parts
  prove of_rest == blend.weigh(of_state, of_single, of_empty)
  prove blend.b * of_single + blend.c * of_empty
    == each * batches * worth * (state.parts * single.parts * empty.parts)
  prove of_state == left * worth * state.parts
}

proof fn allowed_is_the_rules(table: Problem, pond: Pond, state: State) {
  require is_table_of(table, pond), rules.is_steady(pond, state)
  claim search.is_allowed(table, state.mix) == rules.keeps_the_rules(pond, state)

  outcome.spares_are_the_rules(pond, state)
  prove every at in 0..limit_count(pond) {
    keeps_to(state.mix, table.limits[at]) == (spare_at(pond, state, at) >= 0)
  }
}

proof fn yields_are_the_harvest(table: Problem, pond: Pond, mix: [Int], other: [Int]) {
  require is_table_of(table, pond), mix.size == pond.carp.size, other.size == pond.carp.size
  require search.yield_of(table, mix) >= search.yield_of(table, other)
  claim rules.harvest(pond, mix) >= rules.harvest(pond, other)

  prove every unit: Unit {
    if are_yields(table.yields, pond, unit) {
      rules.harvest(pond, mix) >= rules.harvest(pond, other)
    }
  } by {
    yield_is_the_harvest(table.yields, unit, pond, mix, mix.size)
    yield_is_the_harvest(table.yields, unit, pond, other, other.size)
  }
}

proof fn yield_is_the_harvest(yields: [Integer], unit: Unit, pond: Pond, mix: [Int], count: Int) {
  require are_yields(yields, pond, unit), 0 <= count <= pond.carp.size
  claim sum_of(yields, mix, count) * unit.top * rules.growth_kg
    == range_list(0, count)
        .sum(at => (mix.get(at) else 0) * rules.batch_harvest(pond, pond.carp[at]))
      * unit.bottom

  if count > 0 { yield_is_the_harvest(yields, unit, pond, mix, count - 1) }
}
