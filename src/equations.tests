import ./fraction { whole }

fn equation(factors: [Int], total: Int) -> (Equation, Fraction) {
  (Equation { factors: factors.map(n => whole(n)) }, whole(total))
}

fn solve(system: [(Equation, Fraction)]) -> List<Fraction> {
  Solver(system.map(each => each.0)).solve(system.map(each => each.1))
}

expect solve([]).is_empty()
expect solve([equation([2, -1], 4), equation([-1, 3], 3)]) == [whole(3), whole(2)]
expect solve([equation([0], 1)]) fails Runaway { at: 0 }
expect solve([equation([2, -3], 1), equation([-2, 3], 1)]) fails Runaway { at: 1 }
expect solve([equation([1, -2], 1), equation([-2, 1], 1)]) fails Runaway { at: 1 }

test "finds the unknowns that the totals were made from" (takes: [[u8; 4]; 4], unknowns: [u8; 4]) {
  system = List.filled_by(4, row => {
    // A diagonal above the rest of its row rules out a runaway.
    factors = List.filled_by(4, at => if at == row { 1000 } else { -Int(takes[row][at]) })
    equation(factors, List.filled_by(4, at => factors[at] * unknowns[at]).sum())
  })

  expect solve(system) == unknowns.map(n => whole(n))
}
