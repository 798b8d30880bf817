// Guides the search, by letting batches be fractions. The search checks all that it's told here.
import big { Integer, Nat }
import ./search { Limit, Problem, Region }
import ./simplex { Solution, Wall }

// `weights` has one for the goal and then one for each limit. Their weighted sum is the likeliest
// to rule the region out. `mix` is worth trying, and `species` is worth splitting at `batches`.
pub data Hint { weights: List<Nat>, mix: List<Int>, species: Size, batches: Int }

// A limit in floats, divided by 2 to the power `exponent` so that it can't overflow.
data Scaled { wall: Wall, exponent: Int }

pub type Guide { gains: Scaled, limits: List<Scaled> }

// A weight keeps this many bits after its point, which is more than a float has.
const weight_bits = 100

pub fn Guide.new(problem: Problem) -> Guide {
  gains = scaled(Limit { uses: problem.yields, room: Integer.from_int(0) })
  Guide { gains, limits: problem.limits.map(limit => scaled(limit)) }
}

fn scaled(limit: Limit) -> Scaled {
  var exponent = limit.room.magnitude.bit_length()
  for amount in limit.uses { exponent = max(exponent, amount.magnitude.bit_length()) }
  scale = Integer.from_int(1).shl(exponent)
  normal = limit.uses.map(amount => part_of(amount, scale))
  Scaled { wall: Wall { normal, bound: part_of(limit.room, scale) }, exponent }
}

fn part_of(n: Integer, scale: Integer) -> F64 {
  n.divide_to_float(scale) else panic("the scale is larger than the number")
}

pub fn Guide.hint(self, region: Region) -> Hint {
  size = region.low.size
  var walls = List<Wall>()
  for at, high in region.high {
    walls.push(Wall { normal: simplex.axis(size, at), bound: F64(high) })
  }

  for at, low in region.low {
    walls.push(Wall { normal: simplex.axis(size, at, -1.0), bound: -F64(low) })
  }

  for limit in @limits { walls.push(limit.wall) }

  solution = simplex.maximize(@gains.wall.normal, walls)
  point = solution.corner.point
  mix = List.filled_by(
    size,
    at => point[at].round().to_int_clamped(region.low[at], region.high[at]),
  )
  species =
    List.filled_by(size, at => (point[at] - point[at].round()).abs()).find_max_by(x => x) else 0
  batches = point[species].floor().to_int_clamped(region.low[species], region.high[species])
  Hint { weights: @exact_weights(solution, 2 * size), mix, species, batches }
}

// Undoes the scaling. The limits' walls begin at `first`.
fn Guide.exact_weights(self, solution: Solution, first: Size) -> List<Nat> {
  var top = @gains.exponent
  for limit in @limits { top = max(top, limit.exponent) }
  goal = if solution.is_feasible { 1.0 } else { 0.0 }
  var weights: List<Nat> = [exact_weight(goal, top - @gains.exponent)]
  for at, limit in @limits {
    weights.push(exact_weight(solution.weights[first + at], top - limit.exponent))
  }

  weights
}

// Any weight is safe, so one that overflowed is left out.
fn exact_weight(weight: F64, shift: Size) -> Nat {
  if weight <= 0.0 { return Nat.zero() }
  exact = Integer.from_float(weight * 2.0.powi(weight_bits)) else return Nat.zero()
  exact.magnitude.shl(shift)
}
