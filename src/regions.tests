// Builds limits and regions from plain numbers, for the tests of the search and its parts.
import big { Integer }
import ./limits { Limit, at_most, no_fewer }
import ./oval { Oval }
import ./simplex { Corner }

pub fn integers(numbers: [Int]) -> List<Integer> { numbers.map(n => Integer.from_int(n)) }

pub fn limit(amounts: [Int], room: Int) -> Limit {
  Limit { uses: integers(amounts), room: Integer.from_int(room) }
}

// These each have a limit for each of two species.
pub fn within_stock(stock: Int) -> List<Limit> {
  List.filled_by(2, species => at_most(stock, species, 2))
}

pub fn not_negative() -> List<Limit> {
  List.filled_by(2, species => no_fewer(Integer.from_int(0), species, 2))
}

pub data Measured { corner: Corner, oval: Oval }

// Adds limits to this stock of each of two species. The corner has the most of the first, and then
// of the second.
pub fn measured(stock: Int, more: [([Int], Int)]) -> Measured {
  region =
    within_stock(stock) + not_negative() + more.map(((amounts, room)) => limit(amounts, room))
  var corner = Corner(integers([1000, 1]), [stock, stock])
  expect corner.settle(region) is none
  Measured { corner, oval: Oval(region, corner) }
}
