import ./regions { limit }

fn weights(numbers: [u64]) -> List<Nat> { numbers.map(n => Nat.from_u64(n)) }

test "a mix keeps to a limit or to its opposite" {
  mix = [each(0..4), each(0..4)]
  expect limit([2, -1], 3).allows(mix) == (2 * mix[0] - mix[1] <= 3)
  expect limit([2, -1], 3).opposite().allows(mix) == (2 * mix[0] - mix[1] > 3)
}

test "limits only contradict if the uses cancel and the room is negative" {
  expect contradict([limit([2, -2], 1), limit([-1, 1], -1)], weights([1, 2]), 2)
  expect not contradict([limit([2, -2], 1), limit([-1, 1], -1)], weights([1, 3]), 2)
  expect not contradict([limit([2, -2], 2), limit([-1, 1], -1)], weights([1, 2]), 2)
  expect not contradict([limit([2, -2], 1), limit([-1, 1], -1)], weights([0, 0]), 2)
}
