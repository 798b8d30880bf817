// Solves the equations of groups that feed on each other.
part proofs/equations

import ./fraction { Fraction, Ratios, are_ratios }
import ./proofs/sums

// The left side of an equation, which is the sum of each factor times its unknown.
pub data Equation { factors: List<Fraction> }

// A record of an elimination, which solves its equations for any totals. Step i took `steps[i][j]`
// times equation i from each other equation j, and in the end equation i had only `pivots[i]` left.
pub type Solver { steps: List<List<Fraction>>, pivots: List<Fraction> }

// The unknown at this position is in a loop that takes at least as much as it gives.
pub data Runaway { at: Size }

// Equation i is about unknown i, and its other factors are zero or negative. Such a system has an
// answer that isn't negative, for all totals that aren't, just when every pivot is positive. So
// this is Gauss-Jordan elimination that never swaps rows.
pub fn Solver.new(take equations: List<Equation>) -> Solver {
  require equations.all(equation => equation.factors.size == equations.size)
  claim if fails runaway { runaway.at < equations.size }
  claim every system: System {
    if succeeds and are_rows(equations, system.rows) and only_take(system.rows) {
      result.is_for(system.rows)
    }
  }

  // It only gives up on equations whose loops really do take as much as they give.
  claim every system: System {
    if fails and are_rows(equations, system.rows) and only_take(system.rows) {
      every unknowns: Ratios { not all_gain(unknowns.tops, system.rows) }
    }
  }

  spec given = equations
  var steps = List<List<Fraction>>()
  for at in 0..equations.size {
    invariant equations.size == given.size and steps.size == at
    invariant every system: System {
      if are_rows(given, system.rows) and only_take(system.rows) {
        are_rows(equations, after_steps(system.rows, at))
          and is_reduced(after_steps(system.rows, at), system.rows, at)
          and are_steps(steps, system.rows)
      }
    }

    if equations[at].factors[at].sign() <= 0 {
      prove every system: System {
        if are_rows(given, system.rows) and only_take(system.rows) {
          every unknowns: Ratios { not all_gain(unknowns.tops, system.rows) }
        }
      } by {
        runs_away(after_steps(system.rows, at), system.rows, at)
      }

      fail Runaway { at }
    }

    prove every system: System {
      if are_rows(given, system.rows) and only_take(system.rows) {
        after_steps(system.rows, at)[at].factors[at] > 0
          and is_reduced(after_steps(system.rows, at + 1), system.rows, at + 1)
      }
    } by {
      step_reduces(after_steps(system.rows, at), system.rows, at)
    }

    multiples = eliminate(edit equations, at)
    prove every system: System {
      if are_rows(given, system.rows) and only_take(system.rows) {
        are_rows(equations, after_steps(system.rows, at + 1))
          and are_multiples(multiples, after_steps(system.rows, at), at)
      }
    } by {
      now = System { rows: after_steps(system.rows, at) }
      prove are_rows(equations, eliminated(now.rows, at))
    }

    steps.push(multiples)
  }

  Solver { steps, pivots: List.filled_by(equations.size, at => equations[at].factors[at]) }
}

// Returns the unknowns with which each equation adds up to its total.
pub fn Solver.solve(self, take totals: List<Fraction>) -> List<Fraction> {
  claim result.size == totals.size
  claim every system: System {
    if @is_for(system.rows) and are_totals(totals, system.rows) { is_answer(result, system.rows) }
  }

  spec given = totals
  for at in 0..totals.size {
    invariant totals.size == given.size
    invariant every system: System {
      if @is_for(system.rows) and are_totals(given, system.rows) {
        are_totals(totals, after_steps(system.rows, at))
      }
    }

    spec before = totals
    totals = take_step(totals, @steps[at], at)
    prove every system: System {
      if @is_for(system.rows) and are_totals(given, system.rows) {
        are_totals(totals, after_steps(system.rows, at + 1))
      }
    } by {
      now = System { rows: after_steps(system.rows, at) }
      prove are_totals(before, now.rows) and are_multiples(@steps[at], now.rows, at)
      prove are_totals(totals, eliminated(now.rows, at))
    }
  }

  answer = List.filled_by(totals.size, at => totals[at].over(@pivots[at]))
  prove every system: System {
    if @is_for(system.rows) and are_totals(given, system.rows) { is_answer(answer, system.rows) }
  } by {
    reads_off(answer, after_steps(system.rows, given.size), system.rows)
  }

  answer
}

// Takes this unknown out of every equation but its own, and returns the multiples that did that.
fn eliminate(edit equations: List<Equation>, at: Size) -> List<Fraction> {
  proved require at < equations.size
    and every equation in equations { equation.factors.size == equations.size }
  claim equations.size == old equations.size
  claim every equation in equations { equation.factors.size == equations.size }
  claim every system: System {
    if are_rows(old equations, system.rows) and system.rows[at].factors[at] > 0 {
      are_rows(equations, eliminated(system.rows, at)) and are_multiples(result, system.rows, at)
    }
  }

  pivot = copy equations[at]
  multiples = equations.map(equation => equation.factors[at].over(pivot.factors[at]))
  prove every system: System {
    if are_rows(equations, system.rows) and system.rows[at].factors[at] > 0 {
      are_multiples(multiples, system.rows, at)
    }
  }

  equations = List.filled_by(equations.size, row => if row == at {
    pivot
  } else {
    equations[row].without(pivot, multiples[row], at)
  })

  multiples
}

// Subtracts the multiple of the pivot that cancels this unknown.
fn Equation.without(self, pivot: Equation, multiple: Fraction, _at: Size) -> Equation {
  claim result.factors.size == @factors.size
  claim every row: Row {
    every pivot_row: Row {
      if can_cancel(self, row, pivot, pivot_row, multiple, _at) {
        result.is_row(row.without(pivot_row, _at))
      }
    }
  }

  taken = pivot.factors.map(factor => factor.times(multiple))
  rest = Equation {
    factors: List.filled_by(@factors.size, column => @factors[column].minus(taken[column])),
  }

  prove every row: Row {
    every pivot_row: Row {
      if can_cancel(self, row, pivot, pivot_row, multiple, _at) {
        rest.is_row(row.without(pivot_row, _at))
      }
    }
  } by {
    next = row.without(pivot_row, _at)
    prove every column in 0..row.factors.size {
      rest.factors[column].is_ratio(next.factors[column], next.bottom)
    } by {
      factor_cancels(
        rest.factors[column],
        @factors[column],
        taken[column],
        pivot.factors[column],
        multiple,
        row,
        pivot_row,
        _at,
        column,
      )
    }
  }

  rest
}

// Does to the totals what a step of the elimination did to their equations.
fn take_step(totals: [Fraction], multiples: [Fraction], at: Size) -> List<Fraction> {
  require at < totals.size
  claim result.size == totals.size
  claim every system: System {
    if are_totals(totals, system.rows) and are_multiples(multiples, system.rows, at) {
      are_totals(result, eliminated(system.rows, at))
    }
  }

  taken = multiples.map(multiple => totals[at].times(multiple))
  rest = List.filled_by(totals.size, row => if row == at {
    totals[at]
  } else {
    totals[row].minus(taken[row])
  })

  prove every system: System {
    if are_totals(totals, system.rows) and are_multiples(multiples, system.rows, at) {
      are_totals(rest, eliminated(system.rows, at))
    }
  } by {
    next = eliminated(system.rows, at)
    prove every row in 0..rest.size { rest[row].is_ratio(next[row].total, next[row].bottom) } by {
      if row != at {
        total_cancels(
          rest[row],
          totals[row],
          taken[row],
          totals[at],
          multiples[row],
          system.rows[row],
          system.rows[at],
          at,
        )
      }
    }
  }

  rest
}

// An equation in whole numbers, each of which is over `bottom`.
pub spec data Row { factors: List<Int>, total: Int, bottom: Int }
pub spec data System { rows: List<Row> }

pub spec fn Equation.is_row(self, row: Row) -> Bool {
  are_ratios(@factors, row.factors, row.bottom)
}

pub spec fn are_rows(equations: [Equation], rows: [Row]) -> Bool {
  rows.size == equations.size and every at in 0..rows.size {
    rows[at].factors.size == rows.size and equations[at].is_row(rows[at])
  }
}

pub spec fn are_totals(totals: [Fraction], rows: [Row]) -> Bool {
  rows.size == totals.size
    and every at in 0..rows.size { totals[at].is_ratio(rows[at].total, rows[at].bottom) }
}

// It's the record of these rows' elimination.
pub spec fn Solver.is_for(self, rows: [Row]) -> Bool {
  opaque
  last = after_steps(rows, rows.size)
  @steps.size == rows.size
    and @pivots.size == rows.size
    and are_steps(@steps, rows)
    and is_reduced(last, rows, rows.size)
    and every at in 0..rows.size { @pivots[at].is_ratio(last[at].factors[at], last[at].bottom) }
}

pub spec fn Row.factor(self, at: Int) -> Int { @factors.get(at) else 0 }

pub spec fn Row.left_side(self, unknowns: [Int]) -> Int {
  opaque
  range_list(0, @factors.size).sum(at => @factor(at) * (unknowns.get(at) else 0))
}

pub spec fn solves(unknowns: Ratios, rows: [Row]) -> Bool {
  unknowns.bottom > 0 and unknowns.tops.size == rows.size and every at in 0..rows.size {
    rows[at].left_side(unknowns.tops) == rows[at].total * unknowns.bottom
  }
}

// No total is negative, and nor is any factor positive but that of an equation's own unknown.
pub spec fn only_take(rows: [Row]) -> Bool {
  every at in 0..rows.size {
    rows[at].total >= 0
      and every other in 0..rows[at].factors.size { other == at or rows[at].factors[other] <= 0 }
  }
}

// The answer solves the equations, nothing else does, and none of it is negative.
pub spec fn is_answer(answer: [Fraction], rows: [Row]) -> Bool {
  every unknowns: Ratios {
    solves(unknowns, rows) == are_ratios(answer, unknowns.tops, unknowns.bottom)
      and (not solves(unknowns, rows) or every top in unknowns.tops { top >= 0 })
  }
}

// With these unknowns, every equation gives more than the others take from it.
pub spec fn all_gain(unknowns: [Int], rows: [Row]) -> Bool {
  unknowns.size == rows.size
    and every at in 0..rows.size { unknowns[at] >= 0 and rows[at].left_side(unknowns) > 0 }
}
