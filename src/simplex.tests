// Adds walls to the square from 0 to 10.
fn in_square(more: [Wall]) -> List<Wall> {
  var walls = List.filled_by(2, at => Wall { normal: axis(2, at), bound: 10.0 })
  for at in 0..2 { walls.push(Wall { normal: axis(2, at, -1.0), bound: 0.0 }) }
  walls + more
}

fn shown(numbers: [F64]) -> Text { numbers.map(x => (x + 0.0).to_fixed(2)).join(" ") }

test "finds the best corner and its prices" {
  walls =
    in_square([Wall { normal: [6.0, 4.0], bound: 24.0 }, Wall { normal: [1.0, 2.0], bound: 6.0 }])

  found = maximize([5.0, 4.0], walls)
  expect found.is_feasible and shown(found.corner.point) == "3.00 1.50"
  expect shown(found.weights) == "0.00 0.00 0.00 0.00 0.75 0.50"
}

test "shows why no point fits" {
  found = maximize([1.0, 1.0], in_square([Wall { normal: [-1.0, -2.0], bound: -31.0 }]))
  expect not found.is_feasible and shown(found.weights) == "1.00 2.00 0.00 0.00 1.00"
}
