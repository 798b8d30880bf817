// Each batch adds a fixed amount to the profit, whatever else is stocked. This measures those
// amounts, for the search.
part proofs/profit

import big { Integer }
import ./accounts
import ./food_web { Web }
import ./fraction { Fraction, Unit }
import ./limits { amount_at, sum_of }
import ./pond { Money, Pond }
import ./proofs/blends
import ./rules { State }
import ./verdict { one_batch }

// Returns whole numbers in proportion to what a batch of each species adds.
pub fn gains(web: Web, money: Money) -> List<Integer> {
  claim are_gains(result, web.pond, money)

  empty = with_one_batch(web, money, -1)
  singles = List.filled_by(web.pond.carp.size, species => with_one_batch(web, money, species))
  amounts = singles.map(single => single.minus(empty))
  numbers = fraction.in_proportion(amounts)
  prove every unit: Unit {
    if fraction.are_multiples(amounts, numbers, unit) { are_gains(numbers, web.pond, money) }
  } by {
    formula = formula_of(numbers, empty, unit)
    fits_one_batch(formula, empty, web.pond, money, -1)
    prove every species in 0..singles.size { formula.fits_batch(web.pond, money, species) } by {
      fits_one_batch(formula, singles[species], web.pond, money, species)
    }

    fits_all(formula, web, money)
  }

  numbers
}

// The profit with one batch of this species, or no fish if it's -1.
fn with_one_batch(web: Web, money: Money, species: Int) -> Fraction {
  claim is_profit(result, web.pond, money, one_batch(web.pond, species))

  mix = List.filled_by(web.pond.carp.size, at => if at == species { 1 } else { 0 })
  prove mix == one_batch(web.pond, species)
  accounts.of(web.pond, money, mix, food_web.balance(web, mix)).profit()
}

// With every fish alive, one mix has more gain than another just when it has more profit.
pub spec fn are_gains(numbers: [Integer], pond: Pond, money: Money) -> Bool {
  opaque
  every state: State {
    every other: State {
      if state.is_for(pond, state.mix, []) and other.is_for(pond, other.mix, []) {
        rank_alike(numbers, pond, money, state, other)
      }
    }
  }
}

pub spec fn rank_alike(
  numbers: [Integer],
  pond: Pond,
  money: Money,
  state: State,
  other: State,
) -> Bool {
  gain = sum_of(numbers, state.mix, pond.carp.size) - sum_of(numbers, other.mix, pond.carp.size)
  lead = rules.profit_lead(pond, money, state, other)
  (gain > 0) == (lead > 0) and (gain == 0) == (lead == 0)
}
