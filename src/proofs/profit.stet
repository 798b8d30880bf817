part of profit

// The profit is linear in the mix, so single batches tell all about it.

// It says that a mix's profit is `base`, plus `step` times its gain, all over `bottom`.
spec data Formula { numbers: List<Integer>, base: Int, step: Int, bottom: Int }

spec fn formula_of(numbers: [Integer], empty: Fraction, unit: Unit) -> Formula {
  Formula {
    numbers,
    base: empty.top() * unit.bottom,
    step: unit.top * empty.bottom(),
    bottom: empty.bottom() * unit.bottom,
  }
}

// How far the state's profit is from the formula's.
spec fn Formula.error(self, pond: Pond, money: Money, state: State) -> Int {
  opaque
  top = @base + @step * sum_of(@numbers, state.mix, pond.carp.size)
  rules.profit(pond, money, state) * @bottom - top * state.parts * rules.coin()
}

// It's right for one batch of this species, or for no fish if that's -1.
spec fn Formula.fits_batch(self, pond: Pond, money: Money, species: Int) -> Bool {
  opaque
  every state: State {
    if state.is_for(pond, one_batch(pond, species), []) { @error(pond, money, state) == 0 }
  }
}

spec fn is_profit(amount: Fraction, pond: Pond, money: Money, mix: [Int]) -> Bool {
  opaque
  every state: State {
    if state.is_for(pond, mix, []) {
      amount.is_ratio(rules.profit(pond, money, state), state.parts * rules.coin())
    }
  }
}

proof fn fits_one_batch(
  formula: Formula,
  amount: Fraction,
  pond: Pond,
  money: Money,
  species: Int,
) {
  require -1 <= species < pond.carp.size, is_profit(amount, pond, money, one_batch(pond, species))
  require amount.is_ratio(
    formula.base + formula.step * amount_at(formula.numbers, species),
    formula.bottom,
  )
  claim formula.fits_batch(pond, money, species)

  verdict.sum_of_one_batch(formula.numbers, pond, species, pond.carp.size)
}

proof fn fits_all(formula: Formula, web: Web, money: Money) {
  pond = web.pond

  require formula.step > 0, formula.bottom > 0
  require every species in -1..pond.carp.size { formula.fits_batch(pond, money, species) }

  claim are_gains(formula.numbers, pond, money)

  prove every state: State {
    every other: State {
      if state.is_for(pond, state.mix, []) and other.is_for(pond, other.mix, []) {
        rank_alike(formula.numbers, pond, money, state, other)
      }
    }
  } by {
    fits_first(formula, web, money, state, pond.carp.size)
    fits_first(formula, web, money, other, pond.carp.size)
    gain_is_the_lead(formula, pond, money, state, other)
  }
}

proof fn gain_is_the_lead(formula: Formula, pond: Pond, money: Money, state: State, other: State) {
  require formula.step > 0, formula.bottom > 0, state.parts > 0, other.parts > 0
  require formula.error(pond, money, state) == 0, formula.error(pond, money, other) == 0
  claim rank_alike(formula.numbers, pond, money, state, other)

  gain = sum_of(formula.numbers, state.mix, pond.carp.size)
    - sum_of(formula.numbers, other.mix, pond.carp.size)
  scale = formula.step * state.parts * other.parts * rules.coin()
  prove rules.profit_lead(pond, money, state, other) * formula.bottom == gain * scale
}

// This goes by induction over the species, for a state that has only the first `count` of them.
proof fn fits_first(formula: Formula, web: Web, money: Money, state: State, count: Int) {
  pond = web.pond

  require 0 <= count <= pond.carp.size, state.is_for(pond, state.mix, [])
  require every species in count..pond.carp.size { state.batches(species) == 0 }
  require every species in -1..pond.carp.size { formula.fits_batch(pond, money, species) }
  decreases count

  claim formula.error(pond, money, state) == 0

  prove formula.fits_batch(pond, money, -1)
  if count == 0 {
    prove state.mix == one_batch(pond, -1)
    return
  }

  species = count - 1
  prove formula.fits_batch(pond, money, species)
  food_web.always_settles(web, one_batch(pond, species), [])
  food_web.always_settles(web, one_batch(pond, -1), [])
  prove every single: State {
    every empty: State {
      if single.is_for(pond, one_batch(pond, species), [])
          and empty.is_for(pond, one_batch(pond, -1), []) {
        formula.error(pond, money, state) == 0
      }
    }
  } by {
    verdict.rest_is_steady(pond, state, species, single, empty)
    fits_first(formula, web, money, verdict.without_species(state, species, single, empty), species)
    errors_blend(formula, pond, money, state, species, single, empty)
  }
}

proof fn errors_blend(
  formula: Formula,
  pond: Pond,
  money: Money,
  state: State,
  species: Int,
  single: State,
  empty: State,
) {
  require 0 <= species < pond.carp.size, state.mix.size == pond.carp.size
  require single.mix == one_batch(pond, species), empty.mix == one_batch(pond, -1)

  rest = verdict.without_species(state, species, single, empty)
  blend = verdict.taking_out(state, species, single, empty)

  require blend.makes(pond, rest)

  claim formula.error(pond, money, rest) == blend.weigh(
    formula.error(pond, money, state),
    formula.error(pond, money, single),
    formula.error(pond, money, empty),
  )

  blends.profit_blends(pond, money, rest, blend)
  verdict.sum_of_one_batch(formula.numbers, pond, species, pond.carp.size)
  verdict.sum_of_one_batch(formula.numbers, pond, -1, pond.carp.size)
  verdict.sum_without(formula.numbers, state.mix, species, pond.carp.size)
  prove rules.profit(pond, money, rest) * formula.bottom == blend.weigh(
    rules.profit(pond, money, state) * formula.bottom,
    rules.profit(pond, money, single) * formula.bottom,
    rules.profit(pond, money, empty) * formula.bottom,
  )
}
