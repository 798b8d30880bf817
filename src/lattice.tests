fn thinnest(spans: [List<F64>]) -> List<F64> {
  direction = thin_directions(spans, spans.size)[0]
  if direction.sum() < 0.0 { direction.map(x => -x) } else { direction }
}

expect thinnest([[50.0, 0.0], [0.0, 0.3]]) == [0.0, 1.0]
expect thinnest([[1000.0, -1000.0], [0.2, 0.0]]) == [1.0, 1.0]
expect thinnest([[700.0, -300.0, 0.0], [0.0, 1100.0, -700.0], [0.01, 0.0, 0.0]]) == [3.0, 7.0, 11.0]

// The directions' numbers have to stay small enough for floats to work with them exactly.
test "a very long shape still gets a basis" {
  basis = thin_directions([[1.234567e18, 0.987654321e18], [0.0, 0.001]], 2)
  (first, second) = (basis[0], basis[1])
  expect (first + second).all(x => x.abs() < 1e7)
  expect (first[0] * second[1] - first[1] * second[0]).abs() == 1.0
}
