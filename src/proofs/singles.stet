part of singles

// Any steady state can be taken apart into single batches, one species at a time.

// Takes a species out of a state: for each batch, a pond with just one gives way to an empty pond.
pub spec fn taking_out(state: State, species: Int, single: State, empty: State) -> Blend {
  batches = state.batches(species) * state.parts
  Blend {
    a: single.parts * empty.parts,
    x: state,
    b: -batches * empty.parts,
    y: single,
    c: batches * single.parts,
    z: empty,
  }
}

pub spec fn without_species(state: State, species: Int, single: State, empty: State) -> State {
  blend = taking_out(state, species, single, empty)
  State {
    mix: if 0 <= species < state.mix.size { state.mix.with_item_at(species, 0) } else { state.mix },
    losses: state.losses,
    wild: range_list(0, state.wild.size)
      .map(at => blend.weigh(state.biomass(at), single.biomass(at), empty.biomass(at))),
    parts: state.parts * single.parts * empty.parts,
  }
}

pub proof fn rest_is_steady(pond: Pond, state: State, species: Int, single: State, empty: State) {
  require 0 <= species < pond.carp.size,
    single.mix == one_batch(pond, species),
    empty.mix == no_fish(pond),
    single.losses == state.losses
  require rules.is_steady(pond, state), rules.is_steady(pond, single), rules.is_steady(pond, empty)

  rest = without_species(state, species, single, empty)
  blend = taking_out(state, species, single, empty)
  claim blend.makes(pond, rest) and rules.is_steady(pond, rest)

  prove blend.makes(pond, rest)
  prove every group in 0..pond.wild.size { rules.is_settled(pond, rest, group) } by {
    blends.blend_is_settled(pond, rest, blend, group)
  }
}

pub proof fn sum_of_no_fish(amounts: [Integer], pond: Pond, count: Int) {
  claim sum_of(amounts, no_fish(pond), count) == 0

  if count > 0 { sum_of_no_fish(amounts, pond, count - 1) }
}

pub proof fn sum_of_one_batch(amounts: [Integer], pond: Pond, species: Int, count: Int) {
  require 0 <= count <= pond.carp.size
  claim sum_of(amounts, one_batch(pond, species), count)
    == if 0 <= species < count { limits.amount_at(amounts, species) } else { 0 }

  if count > 0 { sum_of_one_batch(amounts, pond, species, count - 1) }
}

pub proof fn sum_without(amounts: [Integer], mix: [Int], species: Int, count: Int) {
  require 0 <= species < mix.size
  claim sum_of(amounts, mix.with_item_at(species, 0), count)
    == sum_of(amounts, mix, count)
      - if species < count { limits.amount_at(amounts, species) * mix[species] } else { 0 }

  if count > 0 { sum_without(amounts, mix, species, count - 1) }
}
