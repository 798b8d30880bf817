fn integers(numbers: [Int]) -> List<Integer> { numbers.map(n => Integer.from_int(n)) }

// Adds limits to a stock of 10 batches of two species.
fn with_stock(more: [([Int], Int)]) -> List<Limit> {
  stock = List.filled_by(2, species => limits.at_most(10, species, 2))
  stock
    + more.map(((amounts, room)) => Limit { uses: integers(amounts), room: Integer.from_int(room) })
}

fn Corner.shown(self) -> Text { "{@point.batches} yield {@point.yields}, over {@scale}" }

test "finds the best corner, and moves on when a limit is added" {
  var corner = Corner(integers([5, 4]), [10, 10])
  expect corner.settle(with_stock([([6, 4], 24), ([1, 2], 6)])) is none
  expect corner.shown() == "[24, 12] yield 168, over 8"
  expect corner.settle(with_stock([([6, 4], 24), ([1, 2], 6), ([0, 1], 1)])) is none
  expect corner.shown() == "[20, 6] yield 124, over 6"
}

test "shows why no point fits" {
  var corner = Corner(integers([1, 1]), [10, 10])
  weights = corner.settle(with_stock([([-1, -2], -31)])) else panic("there's no such point")
  expect "{weights}" == "[1, 2, 1]"
}
