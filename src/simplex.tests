import ./regions { integers, limit, not_negative, within_stock }

fn Corner.shown(self) -> Text { "{@point.batches} yield {@point.yields}, over {@scale}" }

test "finds the best corner, and moves on when a limit is added" {
  region = within_stock(10) + [limit([6, 4], 24), limit([1, 2], 6)]
  var corner = Corner(integers([5, 4]), [10, 10])
  expect corner.settle(region) is none
  expect corner.shown() == "[24, 12] yield 168, over 8"
  expect corner.settle(region + [limit([0, 1], 1)]) is none
  expect corner.shown() == "[20, 6] yield 124, over 6"
}

test "shows why no point fits" {
  var corner = Corner(integers([1, 1]), [10, 10])
  weights =
    corner.settle(within_stock(10) + [limit([-1, -2], -31)]) else panic("there's no such point")
  expect "{weights}" == "[1, 2, 1]"
}

test "a species with a negative yield is only bought if a limit needs it" {
  region = within_stock(10) + not_negative()
  var corner = Corner(integers([1, -3]), [10, 10])
  expect corner.settle(region) is none
  expect corner.shown() == "[10, 0] yield 10, over 1"
  expect corner.settle(region + [limit([-1, -1], -12)]) is none
  expect corner.shown() == "[10, 2] yield 4, over 1"
}
