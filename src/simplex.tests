fn integers(numbers: [Int]) -> List<Integer> { numbers.map(n => Integer.from_int(n)) }

// Adds limits to a stock of 10 batches of two species.
fn with_stock(more: [([Int], Int)]) -> List<Limit> {
  stock = List.filled_by(2, species => limits.at_most(10, species, 2))
  stock
    + more.map(((amounts, room)) => Limit { uses: integers(amounts), room: Integer.from_int(room) })
}

fn Corner.shown(self) -> Text { "{@point.batches} yield {@point.yields}, over {@scale}" }

test "finds the best corner, and moves on when a limit is added" {
  var corner = Corner(integers([5, 4]), [10, 10])
  expect corner.settle(with_stock([([6, 4], 24), ([1, 2], 6)])) is none
  expect corner.shown() == "[24, 12] yield 168, over 8"
  expect corner.settle(with_stock([([6, 4], 24), ([1, 2], 6), ([0, 1], 1)])) is none
  expect corner.shown() == "[20, 6] yield 124, over 6"
}

test "shows why no point fits" {
  var corner = Corner(integers([1, 1]), [10, 10])
  weights = corner.settle(with_stock([([-1, -2], -31)])) else panic("there's no such point")
  expect "{weights}" == "[1, 2, 1]"
}

test "a species with a negative yield is only bought if a limit needs it" {
  not_negative = List.filled_by(2, species => limits.at_most(-1, species, 2).opposite())
  var corner = Corner(integers([1, -3]), [10, 10])
  expect corner.settle(with_stock([]) + not_negative) is none
  expect corner.shown() == "[10, 0] yield 10, over 1"
  needed = Limit { uses: integers([-1, -1]), room: Integer.from_int(-12) }
  expect corner.settle(with_stock([]) + not_negative + [needed]) is none
  expect corner.shown() == "[10, 2] yield 4, over 1"
}
