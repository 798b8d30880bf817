import ./limits { at_most }

fn integers(numbers: [Int]) -> List<Integer> { numbers.map(n => Integer.from_int(n)) }

// Adds limits to this stock of each of two species, and splits that, starting with no useful guess.
fn split_of(stock: Int, more: [([Int], Int)]) -> Split {
  region = List.filled_by(2, species => at_most(stock, species, 2))
    + List.filled_by(2, species => at_most(-1, species, 2).opposite())
    + more.map(((amounts, room)) => Limit { uses: integers(amounts), room: Integer.from_int(room) })
  split(region, [stock, stock], cuts.single_species(2))
}

// A direction and its opposite make the same split.
fn Split.shown(self) -> Text {
  sign = @across.first_where(amount => not amount.is_zero())?.sign() else 0
  "{@across.map(amount => amount.mul_int(sign))} at {@middle.mul_int(sign)}"
}

test "a strip is split along its length" {
  expect split_of(1000, [([3, 7], 2004), ([-3, -7], -2000)]).shown() == "[3, 7] at 2002"
}

test "a strip that's finer than a float's precision is split along its length too" {
  (a, b) = (1_000_000_007, 999_999_937)
  expect split_of(10.pow(17), [([a, -b], 2), ([-a, b], 0)]).shown()
    == "[1000000007, -999999937] at 1"
}

test "a direction that's already fixed is passed over" {
  expect split_of(1000, [([1, 0], 5), ([-1, 0], -5), ([0, 2], 201)]).shown() == "[0, 1] at 50"
}

// It's at 5.25, so no part of the split has a point.
test "a direction that's fixed between whole numbers is split" {
  expect split_of(1000, [([4, 0], 21), ([-4, 0], -21)]).shown() == "[1, 0] at 5"
}
