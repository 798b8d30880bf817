// Solves the equations of groups that feed on each other.
part proofs/equations

import ./fraction { Fraction, Ratios, are_ratios }
import ./proofs/sums

// It says that the sum of each factor times its unknown is `total`.
pub data Equation { factors: List<Fraction>, total: Fraction }

// The unknown at this position is in a loop that takes at least as much as it gives.
pub data Runaway { at: Size }

// Equation i is about unknown i, and its other factors are zero or negative. Such a system has an
// answer that isn't negative, for all totals that aren't, just when every pivot is positive. So
// this is Gauss-Jordan elimination that never swaps rows.
pub fn solve(take equations: List<Equation>) -> List<Fraction> {
  require equations.all(equation => equation.factors.size == equations.size)
  claim if succeeds { result.size == equations.size }
  claim if fails runaway { runaway.at < equations.size }
  claim every system: System {
    if succeeds and are_rows(equations, system.rows) and only_take(system.rows) {
      is_answer(result, system.rows)
    }
  }

  // It only gives up on equations whose loops really do take as much as they give.
  claim every system: System {
    if fails and are_rows(equations, system.rows) and only_take(system.rows) {
      every unknowns: Ratios { not all_gain(unknowns.tops, system.rows) }
    }
  }

  spec given = equations
  for at in 0..equations.size {
    invariant equations.size == given.size
    invariant every equation in equations { equation.factors.size == given.size }
    invariant every system: System {
      if are_rows(given, system.rows) and only_take(system.rows) {
        are_rows(equations, after_steps(system.rows, at))
          and is_reduced(after_steps(system.rows, at), system.rows, at)
      }
    }

    if equations[at].factors[at].sign() <= 0 {
      prove every system: System {
        if are_rows(given, system.rows) and only_take(system.rows) {
          every unknowns: Ratios { not all_gain(unknowns.tops, system.rows) }
        }
      } by {
        runs_away(after_steps(system.rows, at), system.rows, at)
      }

      fail Runaway { at }
    }

    prove every system: System {
      if are_rows(given, system.rows) and only_take(system.rows) {
        after_steps(system.rows, at)[at].factors[at] > 0
          and is_reduced(after_steps(system.rows, at + 1), system.rows, at + 1)
      }
    } by {
      step_reduces(after_steps(system.rows, at), system.rows, at)
    }

    spec before = equations
    eliminate(edit equations, at)
    prove every system: System {
      if are_rows(given, system.rows) and only_take(system.rows) {
        are_rows(equations, after_steps(system.rows, at + 1))
      }
    } by {
      now = System { rows: after_steps(system.rows, at) }
      prove are_rows(before, now.rows)
      prove are_rows(equations, eliminated(now.rows, at))
    }
  }

  answer = List.filled_by(equations.size, at => equations[at].total.over(equations[at].factors[at]))
  prove every system: System {
    if are_rows(given, system.rows) and only_take(system.rows) { is_answer(answer, system.rows) }
  } by {
    reads_off(answer, after_steps(system.rows, given.size), system.rows)
  }

  answer
}

// Takes this unknown out of every equation but its own.
fn eliminate(edit equations: List<Equation>, at: Size) {
  proved require at < equations.size
    and every equation in equations { equation.factors.size == equations.size }
  claim equations.size == old equations.size
  claim every equation in equations { equation.factors.size == equations.size }
  claim every system: System {
    if are_rows(old equations, system.rows) and system.rows[at].factors[at] > 0 {
      are_rows(equations, eliminated(system.rows, at))
    }
  }

  pivot = copy equations[at]
  equations = List.filled_by(equations.size, row => if row == at {
    pivot
  } else {
    equations[row].without(pivot, at)
  })
}

// Subtracts the multiple of the pivot that cancels this unknown.
fn Equation.without(self, pivot: Equation, at: Size) -> Equation {
  claim result.factors.size == @factors.size
  claim every row: Row {
    every pivot_row: Row {
      if can_cancel(self, row, pivot, pivot_row, at) { result.is_row(row.without(pivot_row, at)) }
    }
  }

  multiple = @factors[at].over(pivot.factors[at])
  taken = pivot.factors.map(factor => factor.times(multiple))
  rest = Equation {
    factors: List.filled_by(@factors.size, column => @factors[column].minus(taken[column])),
    total: @total.minus(pivot.total.times(multiple)),
  }

  prove every row: Row {
    every pivot_row: Row {
      if can_cancel(self, row, pivot, pivot_row, at) { rest.is_row(row.without(pivot_row, at)) }
    }
  } by {
    next = row.without(pivot_row, at)
    prove multiple.is_ratio(row.factors[at] * pivot_row.bottom, row.bottom * pivot_row.factors[at])
    prove every column in 0..row.factors.size {
      rest.factors[column].is_ratio(next.factors[column], next.bottom)
    } by {
      factor_cancels(
        rest.factors[column],
        @factors[column],
        taken[column],
        pivot.factors[column],
        multiple,
        row,
        pivot_row,
        at,
        column,
      )
    }
  }

  rest
}

// An equation in whole numbers, each of which is over `bottom`.
pub spec data Row { factors: List<Int>, total: Int, bottom: Int }
pub spec data System { rows: List<Row> }

pub spec fn Equation.is_row(self, row: Row) -> Bool {
  are_ratios(@factors, row.factors, row.bottom) and @total.is_ratio(row.total, row.bottom)
}

pub spec fn are_rows(equations: [Equation], rows: [Row]) -> Bool {
  rows.size == equations.size and every at in 0..rows.size {
    rows[at].factors.size == rows.size and equations[at].is_row(rows[at])
  }
}

pub spec fn Row.factor(self, at: Int) -> Int { @factors.get(at) else 0 }

pub spec fn Row.left_side(self, unknowns: [Int]) -> Int {
  opaque
  range_list(0, @factors.size).sum(at => @factor(at) * (unknowns.get(at) else 0))
}

pub spec fn solves(unknowns: Ratios, rows: [Row]) -> Bool {
  unknowns.bottom > 0 and unknowns.tops.size == rows.size and every at in 0..rows.size {
    rows[at].left_side(unknowns.tops) == rows[at].total * unknowns.bottom
  }
}

// No total is negative, and nor is any factor positive but that of an equation's own unknown.
pub spec fn only_take(rows: [Row]) -> Bool {
  every at in 0..rows.size {
    rows[at].total >= 0
      and every other in 0..rows[at].factors.size { other == at or rows[at].factors[other] <= 0 }
  }
}

// The answer solves the equations, nothing else does, and none of it is negative.
pub spec fn is_answer(answer: [Fraction], rows: [Row]) -> Bool {
  every unknowns: Ratios {
    solves(unknowns, rows) == are_ratios(answer, unknowns.tops, unknowns.bottom)
      and (not solves(unknowns, rows) or every top in unknowns.tops { top >= 0 })
  }
}

// With these unknowns, every equation gives more than the others take from it.
pub spec fn all_gain(unknowns: [Int], rows: [Row]) -> Bool {
  unknowns.size == rows.size
    and every at in 0..rows.size { unknowns[at] >= 0 and rows[at].left_side(unknowns) > 0 }
}
