// Each batch adds a fixed amount to the profit, whatever else is stocked. This measures those
// amounts, for the search.
import big { Integer }
import ./accounts
import ./food_web { Web }
import ./fraction { Fraction }
import ./pond { Money }

// Returns whole numbers in proportion to what a batch of each species adds.
pub fn gains(web: Web, money: Money) -> List<Integer> {
  empty = with_one_batch(web, money, -1)
  singles = List.filled_by(web.pond.carp.size, species => with_one_batch(web, money, species))
  fraction.in_proportion(singles.map(single => single.minus(empty)))
}

// The profit with one batch of this species, or no fish if it's -1.
fn with_one_batch(web: Web, money: Money, species: Int) -> Fraction {
  mix = List.filled_by(web.pond.carp.size, at => if at == species { 1 } else { 0 })
  accounts.of(web.pond, money, mix, food_web.balance(web, mix)).profit()
}
