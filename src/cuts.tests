import ./regions { Measured, integers, measured }

// It starts with no useful guess. A direction and its opposite make the same cuts.
fn thinnest(shape: Oval, rounds: Int) -> Text {
  var directions = single_species(2)
  for _ in 0..rounds { directions = thinner(directions, shape) }
  sign = directions[0].first_where(amount => not amount.is_zero())?.sign() else 0
  "{directions[0].map(amount => amount.mul_int(sign))}"
}

fn Limit.shown(self) -> Text { "{@uses} <= {@room}" }

test "a strip is cut along its length" {
  expect thinnest(measured(1000, [([3, 7], 2004), ([-3, -7], -2000)]).oval, 1) == "[3, 7]"
}

test "a strip that's finer than a float's precision is cut along its length too" {
  (a, b) = (1_000_000_007, 999_999_937)
  expect thinnest(measured(10.pow(17), [([a, -b], 2), ([-a, b], 0)]).oval, 3)
    == "[1000000007, -999999937]"
}

test "a direction that's already fixed is passed over" {
  Measured { corner, oval: shape } = measured(1000, [([1, 0], 5), ([-1, 0], -5), ([0, 2], 201)])
  expect beside(corner, thinner(single_species(2), shape))?.shown() == "[0, 1] <= 100"
}

// It's at 5.25, so neither side of the cut has a point.
test "a direction that's fixed between whole numbers is cut" {
  Measured { corner, oval: shape } = measured(1000, [([4, 0], 21), ([-4, 0], -21)])
  cut = beside(corner, thinner(single_species(2), shape)) else panic("it's not in whole batches")
  expect cut.shown() == "[1, 0] <= 5" and centered(cut, shape) == cut
}

test "only a corner in whole batches has no cut, however poor the directions are" {
  poor: List<List<Integer>> = [integers([2, 0]), integers([0, 2])]
  expect beside(measured(1000, [([0, 2], 201)]).corner, poor)?.shown() == "[0, 1] <= 100"
  expect beside(measured(1000, [([0, 2], 200)]).corner, poor) is none
}

test "a wide region is halved, and the corner's half comes first" {
  Measured { corner, oval: shape } = measured(1000, [([0, 2], 201)])
  cut = beside(corner, single_species(2)) else panic("it's not in whole batches")
  half = centered(if each(false, true) { cut } else { cut.opposite() }, shape)
  expect half.allows([0, 75]) and not half.allows([0, 25])
}
