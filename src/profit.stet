// Each batch adds a fixed amount to the profit, whatever else is stocked. This measures those
// amounts, for the search.
part proofs/profit

import big { Integer }
import ./accounts
import ./food_web { Web }
import ./fraction { Fraction, Unit }
import ./limits { amount_at, sum_of }
import ./pond { Money, Pond }
import ./proofs/blends
import ./rules { State }
import ./singles { no_fish, one_batch }

// Returns whole numbers in proportion to what a batch of each species adds.
pub fn gains(web: Web, money: Money) -> List<Integer> {
  claim are_gains(result, web.pond, money)

  empty = with_mix(web, money, singles.empty_mix(web.pond))
  profits = List.filled_by(
    web.pond.carp.size,
    species => with_mix(web, money, singles.single_mix(web.pond, species)),
  )
  amounts = profits.map(single => single.minus(empty))
  numbers = fraction.in_proportion(amounts)
  prove every unit: Unit {
    if fraction.are_multiples(amounts, numbers, unit) { are_gains(numbers, web.pond, money) }
  } by {
    formula = formula_of(numbers, empty, unit)
    fits_no_fish(formula, empty, web.pond, money)
    prove every species in 0..profits.size {
      formula.fits(web.pond, money, one_batch(web.pond, species))
    } by {
      fits_one_batch(formula, profits[species], web.pond, money, species)
    }

    fits_all(formula, web, money)
  }

  numbers
}

// The profit with every fish alive.
fn with_mix(web: Web, money: Money, mix: [Int]) -> Fraction {
  claim is_profit(result, web.pond, money, mix)

  accounts.of(web.pond, money, mix, food_web.balance(web, mix)).profit()
}

// With every fish alive, one mix has more gain than another just when it has more profit.
pub spec fn are_gains(numbers: [Integer], pond: Pond, money: Money) -> Bool {
  opaque
  every state: State {
    every other: State {
      if state.is_for(pond, state.mix, []) and other.is_for(pond, other.mix, []) {
        rank_alike(numbers, pond, money, state, other)
      }
    }
  }
}

pub spec fn rank_alike(
  numbers: [Integer],
  pond: Pond,
  money: Money,
  state: State,
  other: State,
) -> Bool {
  gain = sum_of(numbers, state.mix, pond.carp.size) - sum_of(numbers, other.mix, pond.carp.size)
  lead = rules.profit_lead(pond, money, state, other)
  (gain > 0) == (lead > 0) and (gain == 0) == (lead == 0)
}
