// Solves the equations of groups that feed on each other.
import ./fraction { Fraction }

// It says that the sum of each factor times its unknown is `total`.
pub data Equation { factors: List<Fraction>, total: Fraction }

// The unknown at this position is in a loop that takes at least as much as it gives.
pub data Runaway { at: Size }

// Equation i is about unknown i, and its other factors are zero or negative. Such a system has an
// answer that isn't negative, for all totals that aren't, just when every pivot is positive. So
// this is Gauss-Jordan elimination that never swaps rows.
pub fn solve(take equations: List<Equation>) -> List<Fraction> {
  require equations.all(equation => equation.factors.size == equations.size)

  for at in 0..equations.size {
    pivot = copy equations[at]
    if pivot.factors[at].sign() <= 0 { fail Runaway { at } }
    for row, edit other in equations {
      if row != at {
        other.subtract(pivot, other.factors[at].over(pivot.factors[at]))
      }
    }
  }

  List.filled_by(equations.size, at => equations[at].total.over(equations[at].factors[at]))
}

fn Equation.subtract(edit self, other: Equation, multiple: Fraction) {
  for at, edit factor in @factors { factor = factor.minus(other.factors[at].times(multiple)) }
  @total = @total.minus(other.total.times(multiple))
}
