part of equations

// The proof follows the elimination in whole numbers.

spec fn Row.without(self, pivot: Row, at: Int) -> Row {
  Row {
    factors: range_list(0, @factors.size)
      .map(column => @factor(column) * pivot.factor(at) - pivot.factor(column) * @factor(at)),
    total: @total * pivot.factor(at) - pivot.total * @factor(at),
    bottom: @bottom * pivot.factor(at),
  }
}

spec fn eliminated(rows: [Row], at: Int) -> [Row] {
  claim result.size == rows.size

  pivot = rows.get(at) else return rows
  range_list(0, rows.size).map(row => if row == at { pivot } else { rows[row].without(pivot, at) })
}

spec fn after_steps(rows: [Row], count: Int) -> [Row] {
  claim result.size == rows.size

  if count <= 0 { rows } else { eliminated(after_steps(rows, count - 1), count - 1) }
}

// The rows say the same as the given ones, and each of the first `count` unknowns is only in its
// own.
spec fn is_reduced(rows: [Row], given: [Row], count: Int) -> Bool {
  rows.size == given.size
    and 0 <= count <= rows.size
    and (every row in rows { row.factors.size == rows.size })
    and only_take(rows)
    and (every at in 0..count { rows[at].factors[at] > 0 })
    and (every row in 0..rows.size {
      every at in 0..count { row == at or rows[row].factors[at] == 0 }
    })
    and (every unknowns: Ratios { solves(unknowns, rows) == solves(unknowns, given) })
    and (every unknowns: Ratios {
      if all_gain(unknowns.tops, given) { all_gain(unknowns.tops, rows) }
    })
}

proof fn left_sides_subtract(row: Row, pivot: Row, at: Int, unknowns: [Int]) {
  require pivot.factors.size == row.factors.size
  claim row.without(pivot, at).left_side(unknowns)
    == row.left_side(unknowns) * pivot.factor(at) - pivot.left_side(unknowns) * row.factor(at)

  sums.sums_blend(
    row.factors.size,
    column => row.without(pivot, at).factor(column) * (unknowns.get(column) else 0),
    pivot.factor(at),
    column => row.factor(column) * (unknowns.get(column) else 0),
    -row.factor(at),
    column => pivot.factor(column) * (unknowns.get(column) else 0),
    0,
    _ => 0,
  )
}

proof fn step_reduces(rows: [Row], given: [Row], at: Int) {
  require is_reduced(rows, given, at), at < rows.size, rows[at].factors[at] > 0
  claim is_reduced(eliminated(rows, at), given, at + 1)

  next = eliminated(rows, at)
  prove every row in next { row.factors.size == rows.size }
  prove only_take(next)
  prove every unknowns: Ratios {
    solves(unknowns, next) == solves(unknowns, rows)
      and (not all_gain(unknowns.tops, rows) or all_gain(unknowns.tops, next))
  } by {
    step_keeps(rows, at, unknowns)
  }
}

proof fn step_keeps(rows: [Row], at: Int, unknowns: Ratios) {
  require 0 <= at < rows.size,
    (every row in rows { row.factors.size == rows.size }),
    only_take(rows),
    rows[at].factors[at] > 0
  claim solves(unknowns, eliminated(rows, at)) == solves(unknowns, rows)
  claim if all_gain(unknowns.tops, rows) { all_gain(unknowns.tops, eliminated(rows, at)) }

  next = eliminated(rows, at)
  prove next[at] == rows[at]
  prove every row in 0..rows.size {
    if row != at {
      next[row].left_side(unknowns.tops)
        == rows[row].left_side(unknowns.tops) * rows[at].factors[at]
          - rows[at].left_side(unknowns.tops) * rows[row].factors[at]
    }
  } by {
    left_sides_subtract(rows[row], rows[at], at, unknowns.tops)
  }

  if rows[at].left_side(unknowns.tops) == rows[at].total * unknowns.bottom {
    prove every row in 0..rows.size {
      (next[row].left_side(unknowns.tops) == next[row].total * unknowns.bottom)
        == (rows[row].left_side(unknowns.tops) == rows[row].total * unknowns.bottom)
    }
  }
}

proof fn runs_away(rows: [Row], given: [Row], at: Int) {
  require is_reduced(rows, given, at), at < rows.size, rows[at].factors[at] <= 0
  claim every unknowns: Ratios { not all_gain(unknowns.tops, given) }

  prove every unknowns: Ratios { not all_gain(unknowns.tops, rows) }
}

pub proof fn one_factor(row: Row, at: Int, unknowns: [Int]) {
  require 0 <= at < row.factors.size, unknowns.size == row.factors.size
  require every other in 0..row.factors.size { other == at or row.factors[other] == 0 }
  claim row.left_side(unknowns) == row.factors[at] * unknowns[at]
}

proof fn reads_off(answer: [Fraction], rows: [Row], given: [Row]) {
  require is_reduced(rows, given, rows.size), answer.size == rows.size
  require every at in 0..rows.size { answer[at].is_ratio(rows[at].total, rows[at].factors[at]) }
  claim is_answer(answer, given)

  prove every unknowns: Ratios {
    solves(unknowns, rows) == are_ratios(answer, unknowns.tops, unknowns.bottom)
      and (not solves(unknowns, rows) or every top in unknowns.tops { top >= 0 })
  } by {
    if unknowns.bottom > 0 and unknowns.tops.size == rows.size {
      prove every at in 0..rows.size {
        rows[at].left_side(unknowns.tops) == rows[at].factors[at] * unknowns.tops[at]
      } by {
        one_factor(rows[at], at, unknowns.tops)
      }
    }
  }
}

// Solves the first `count` of these reduced rows, over a bottom that's a multiple of `factor`.
spec fn solution(rows: [Row], count: Int, factor: Int) -> Ratios {
  opaque

  require factor > 0, 0 <= count <= rows.size, every at in 0..count { rows[at].factor(at) > 0 }
  claim result.tops.size == count and result.bottom > 0 and result.bottom % factor == 0
  claim every at in 0..count {
    rows[at].factor(at) * result.tops[at] == rows[at].total * result.bottom
  }

  if count == 0 { return Ratios { tops: [], bottom: factor } }
  (rest, last) = (solution(rows, count - 1, factor), rows[count - 1])
  Ratios {
    tops: rest.tops.map(top => top * last.factor(count - 1)) + [last.total * rest.bottom],
    bottom: rest.bottom * last.factor(count - 1),
  }
}

pub proof fn has_a_solution(solver: Solver, given: [Row], factor: Int) {
  require solver.is_for(given), factor > 0
  claim any unknowns: Ratios { solves(unknowns, given) and unknowns.bottom % factor == 0 }

  rows = after_steps(given, given.size)
  unknowns = solution(rows, rows.size, factor)
  prove every at in 0..rows.size {
    rows[at].left_side(unknowns.tops) == rows[at].total * unknowns.bottom
  } by {
    one_factor(rows[at], at, unknowns.tops)
  }
}

// This multiple of the pivot cancels the row's unknown.
spec fn cancels(multiple: Fraction, row: Row, pivot: Row, at: Int) -> Bool {
  multiple.is_ratio(row.factor(at) * pivot.bottom, row.bottom * pivot.factor(at))
}

spec fn are_multiples(multiples: [Fraction], rows: [Row], at: Int) -> Bool {
  multiples.size == rows.size
    and 0 <= at < rows.size
    and every row in 0..rows.size { cancels(multiples[row], rows[row], rows[at], at) }
}

spec fn are_steps(steps: [List<Fraction>], rows: [Row]) -> Bool {
  every at in 0..steps.size { are_multiples(steps[at], after_steps(rows, at), at) }
}

spec fn can_cancel(
  equation: Equation,
  row: Row,
  pivot: Equation,
  pivot_row: Row,
  multiple: Fraction,
  at: Int,
) -> Bool {
  equation.is_row(row)
    and pivot.is_row(pivot_row)
    and pivot_row.factors.size == row.factors.size
    and 0 <= at < row.factors.size
    and cancels(multiple, row, pivot_row, at)
}

proof fn factor_cancels(
  rest: Fraction,
  own: Fraction,
  taken: Fraction,
  other: Fraction,
  multiple: Fraction,
  row: Row,
  pivot: Row,
  at: Int,
  column: Int,
) {
  require 0 <= at < row.factors.size,
    0 <= column < row.factors.size,
    pivot.factors.size == row.factors.size
  require own.is_ratio(row.factors[column], row.bottom),
    other.is_ratio(pivot.factors[column], pivot.bottom)
  require multiple.is_ratio(row.factors[at] * pivot.bottom, row.bottom * pivot.factors[at])
  require fraction.is_product(taken, other, multiple), fraction.is_difference(rest, own, taken)
  claim rest.is_ratio(row.without(pivot, at).factors[column], row.without(pivot, at).bottom)

  prove rest.is_ratio(
    row.factors[column] * pivot.factors[at] - pivot.factors[column] * row.factors[at],
    row.bottom * pivot.factors[at],
  )
}

proof fn total_cancels(
  rest: Fraction,
  own: Fraction,
  taken: Fraction,
  other: Fraction,
  multiple: Fraction,
  row: Row,
  pivot: Row,
  at: Int,
) {
  require own.is_ratio(row.total, row.bottom), other.is_ratio(pivot.total, pivot.bottom)
  require cancels(multiple, row, pivot, at)
  require fraction.is_product(taken, other, multiple), fraction.is_difference(rest, own, taken)
  claim rest.is_ratio(row.without(pivot, at).total, row.without(pivot, at).bottom)
}
