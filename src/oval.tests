import ./regions { integers, measured }

fn Oval.radius(self, direction: [Int]) -> F64 { @along(integers(direction)).radius() }

test "the oval is in the middle of a square, and fills most of its width" {
  view = measured(100, []).oval.along(integers([1, 0]))
  expect -70.0 < view.middle < -30.0 and 25.0 < view.radius() < 50.0
  expect view.middle - view.radius() > -100.0 and view.middle + view.radius() < 0.0
}

test "a strip is thin across, and wide along its length" {
  oval = measured(1000, [([3, 7], 2004), ([-3, -7], -2000)]).oval
  expect 1.0 < oval.radius([3, 7]) < 2.0 and 100.0 < oval.radius([1, 0]) < 334.0
}

test "a strip that's finer than a float's precision is measured too" {
  (a, b) = (1_000_000_007, 999_999_937)
  oval = measured(10.pow(17), [([a, -b], 2), ([-a, b], 0)]).oval
  expect 0.5 < oval.radius([a, -b]) < 1.0 and 1e16 < oval.radius([1, 0]) < 5e16
}

test "a flat region is measured along what's left of it" {
  oval = measured(1000, [([1, 0], 5), ([-1, 0], -5), ([0, 2], 201)]).oval
  expect oval.radius([1, 0]) < 1e-6 and 20.0 < oval.radius([0, 1]) < 50.25
}

test "a limit that uses nothing changes nothing, and the tighter of two alike counts" {
  expect measured(100, [([0, 0], 0)]).oval.radius([1, 1]) == measured(100, []).oval.radius([1, 1])
  rooms = each((10, 90), (90, 10))
  expect 2.0 < measured(100, [([1, 0], rooms.0), ([1, 0], rooms.1)]).oval.radius([1, 0]) < 5.0
}
