part of profit

// The profit is linear in the mix, so single batches tell all about it.

// It says that a mix's profit is `base`, plus `step` times its gain, all over `bottom`.
spec data Formula { numbers: List<Integer>, base: Int, step: Int, bottom: Int }

spec fn formula_of(numbers: [Integer], empty: Fraction, unit: Unit) -> Formula {
  Formula {
    numbers,
    base: empty.top() * unit.bottom,
    step: unit.top * empty.bottom(),
    bottom: empty.bottom() * unit.bottom,
  }
}

// How far the state's profit is from the formula's.
spec fn Formula.error(self, pond: Pond, money: Money, state: State) -> Int {
  opaque
  top = @base + @step * sum_of(@numbers, state.mix, pond.carp.size)
  rules.profit(pond, money, state) * @bottom - top * state.parts * rules.coin()
}

// It's right for this mix.
spec fn Formula.fits(self, pond: Pond, money: Money, mix: [Int]) -> Bool {
  opaque
  every state: State {
    if state.is_for(pond, mix, []) { @error(pond, money, state) == 0 }
  }
}

spec fn is_profit(amount: Fraction, pond: Pond, money: Money, mix: [Int]) -> Bool {
  opaque
  every state: State {
    if state.is_for(pond, mix, []) {
      amount.is_ratio(rules.profit(pond, money, state), state.parts * rules.coin())
    }
  }
}

proof fn fits_no_fish(formula: Formula, amount: Fraction, pond: Pond, money: Money) {
  require is_profit(amount, pond, money, no_fish(pond))
  require amount.is_ratio(formula.base, formula.bottom)
  claim formula.fits(pond, money, no_fish(pond))

  singles.sum_of_no_fish(formula.numbers, pond, pond.carp.size)
}

proof fn fits_one_batch(
  formula: Formula,
  amount: Fraction,
  pond: Pond,
  money: Money,
  species: Int,
) {
  require 0 <= species < pond.carp.size, is_profit(amount, pond, money, one_batch(pond, species))
  require amount.is_ratio(
    formula.base + formula.step * amount_at(formula.numbers, species),
    formula.bottom,
  )
  claim formula.fits(pond, money, one_batch(pond, species))

  singles.sum_of_one_batch(formula.numbers, pond, species, pond.carp.size)
}

proof fn fits_all(formula: Formula, web: Web, money: Money) {
  pond = web.pond

  require formula.step > 0, formula.bottom > 0
  require formula.fits(pond, money, no_fish(pond))
  require every species in 0..pond.carp.size { formula.fits(pond, money, one_batch(pond, species)) }

  claim are_gains(formula.numbers, pond, money)

  prove every state: State {
    every other: State {
      if state.is_for(pond, state.mix, []) and other.is_for(pond, other.mix, []) {
        rank_alike(formula.numbers, pond, money, state, other)
      }
    }
  } by {
    fits_first(formula, web, money, state, pond.carp.size)
    fits_first(formula, web, money, other, pond.carp.size)
    gain_is_the_lead(formula, pond, money, state, other)
  }
}

proof fn gain_is_the_lead(formula: Formula, pond: Pond, money: Money, state: State, other: State) {
  require formula.step > 0, formula.bottom > 0, state.parts > 0, other.parts > 0
  require formula.error(pond, money, state) == 0, formula.error(pond, money, other) == 0
  claim rank_alike(formula.numbers, pond, money, state, other)

  gain = sum_of(formula.numbers, state.mix, pond.carp.size)
    - sum_of(formula.numbers, other.mix, pond.carp.size)
  scale = formula.step * state.parts * other.parts * rules.coin()
  prove rules.profit_lead(pond, money, state, other) * formula.bottom == gain * scale
}

// This goes by induction over the species, for a state that has only the first `count` of them.
proof fn fits_first(formula: Formula, web: Web, money: Money, state: State, count: Int) {
  pond = web.pond

  require 0 <= count <= pond.carp.size, state.is_for(pond, state.mix, [])
  require every species in count..pond.carp.size { state.batches(species) == 0 }
  require formula.fits(pond, money, no_fish(pond))
  require every species in 0..pond.carp.size { formula.fits(pond, money, one_batch(pond, species)) }
  decreases count

  claim formula.error(pond, money, state) == 0

  if count == 0 {
    prove state.mix == no_fish(pond)
    return
  }

  species = count - 1
  prove formula.fits(pond, money, one_batch(pond, species))
  food_web.always_settles(web, one_batch(pond, species), [])
  food_web.always_settles(web, no_fish(pond), [])
  prove every single: State {
    every empty: State {
      if single.is_for(pond, one_batch(pond, species), [])
          and empty.is_for(pond, no_fish(pond), []) {
        formula.error(pond, money, state) == 0
      }
    }
  } by {
    singles.rest_is_steady(pond, state, species, single, empty)
    fits_first(formula, web, money, singles.without_species(state, species, single, empty), species)
    errors_blend(formula, pond, money, state, species, single, empty)
  }
}

proof fn errors_blend(
  formula: Formula,
  pond: Pond,
  money: Money,
  state: State,
  species: Int,
  single: State,
  empty: State,
) {
  require 0 <= species < pond.carp.size, state.mix.size == pond.carp.size
  require single.mix == one_batch(pond, species), empty.mix == no_fish(pond)

  rest = singles.without_species(state, species, single, empty)
  blend = singles.taking_out(state, species, single, empty)

  require blend.makes(pond, rest)

  claim formula.error(pond, money, rest) == blend.weigh(
    formula.error(pond, money, state),
    formula.error(pond, money, single),
    formula.error(pond, money, empty),
  )

  blends.profit_blends(pond, money, rest, blend)
  singles.sum_of_one_batch(formula.numbers, pond, species, pond.carp.size)
  singles.sum_of_no_fish(formula.numbers, pond, pond.carp.size)
  singles.sum_without(formula.numbers, state.mix, species, pond.carp.size)
  prove rules.profit(pond, money, rest) * formula.bottom == blend.weigh(
    rules.profit(pond, money, state) * formula.bottom,
    rules.profit(pond, money, single) * formula.bottom,
    rules.profit(pond, money, empty) * formula.bottom,
  )
}
