// Measures a region's shape, by fitting an oval in its middle. That's Dikin's ellipsoid at the
// analytic center. It's in floats, since a poor measure only costs time.
import big { Integer }
import math
import ./lattice { add_multiple }
import ./limits { Limit }
import ./simplex { Corner, Vector }

// Newton's method usually takes about ten.
const max_rounds = 100

// A region may be flat, so each limit is eased by far less than its last digit, but not by so
// little that the floats overflow.
const ease_bits = 20
const max_ease_bits = 300

// The oval is placed by how far it is along each of a corner's edges. The limits are restated that
// way in exact numbers, so a region may be much thinner than a float's precision.
pub type Oval { edges: List<Edge>, center: List<F64>, axes: List<List<F64>> }

// One step along an edge is `path` over `length`.
data Edge { path: Vector, length: Integer }

// The oval, seen along a direction. `middle` is how far its center is beyond the corner, and
// `reaches` has how far each axis goes from there.
pub data View { middle: F64, reaches: List<F64> }

// The corner has to keep to the region's limits.
pub fn Oval.new(region: [Limit], corner: Corner) -> Oval {
  edges = corner.edges.map(path => Edge { path, length: longest(path.batches) })
  var rates = List<List<F64>>(), spares = List<F64>(), bits = 0
  for limit in region {
    // A limit that uses nothing, or is too far away for a float, does nothing to the shape.
    size = longest(limit.uses)
    spare = corner.excess(limit).neg().divide_to_float(size.mul(corner.scale)) else continue
    rates.push(edges.map(edge => edge.rate(limit.uses, size)))
    spares.push(spare)
    bits = max(bits, size.magnitude.bit_length())
  }

  ease = 0.5.powi(min(bits + ease_bits, max_ease_bits))
  (center, axes) = fit(rates, spares.map(spare => spare + ease), edges.size)
  Oval { edges, center, axes }
}

pub fn Oval.along(self, direction: [Integer]) -> View {
  rates = @edges.map(edge => edge.rate(direction, Integer.from_int(1)))
  View { middle: math.dot(rates, @center), reaches: @axes.map(axis => math.dot(rates, axis)) }
}

// The region goes at least this far each way from the middle.
pub fn View.radius(self) -> F64 { math.dot(@reaches, @reaches).sqrt() }

fn longest(numbers: [Integer]) -> Integer {
  (numbers.max_by(number => number.magnitude.bit_length()) else panic("there's a species")).abs()
}

// What a step along the edge uses, in this unit.
fn Edge.rate(self, amounts: [Integer], unit: Integer) -> F64 {
  used = @path.use_of(amounts)
  if used.is_zero() { return 0.0 }
  used.divide_to_float(unit.mul(@length)) else panic("a direction's numbers fit in a float")
}

// Returns the center and the axes. For each limit, `rates` has what a step along each edge uses,
// and `spares` has what's left at the corner. The center is where the product of what's left is
// largest, which Newton's method finds.
fn fit(rates: [List<F64>], spares: [F64], size: Size) -> (List<F64>, List<List<F64>>) {
  count = spares.size
  var center = inner_point(rates, spares, size)
  left = List.filled_by(count, at => spares[at] - math.dot(rates[at], center))

  // A move has the share that it uses of what's left of each limit, and then its steps.
  var moves = List.filled_by(size, edge => {
    List.filled_by(count, at => rates[at][edge] / left[at])
      + List.filled_by(size, other => if other == edge { 1.0 } else { 0.0 })
  })

  for _ in 0..max_rounds {
    square_up(edit moves, count)
    var inward = List.filled(count + size, 0.0)
    for move in moves { add_multiple(edit inward, move, -math.sum(move[..count])) }
    shares = inward[..count]
    if not (math.dot(shares, shares) > 0.5) { break }

    length = best_length(shares)
    add_multiple(edit center, inward[count..], length)
    for edit move in moves {
      for at, share in shares { move[at] /= 1.0 - length * share }
    }
  }

  (center, moves.map(move => copy move[count..]))
}

// Averages the corner and the farthest point back along each edge.
fn inner_point(rates: [List<F64>], spares: [F64], size: Size) -> List<F64> {
  List.filled_by(size, edge => {
    var steps = F64.max_value()
    for at, spare in spares {
      if rates[at][edge] < 0.0 { steps = min(steps, spare / -rates[at][edge]) }
    }

    -steps / F64(size + 1)
  })
}

// Combines the moves so that their shares are at right angles and of length 1, as the axes' are.
fn square_up(edit moves: List<List<F64>>, count: Size) {
  for at in 0..moves.size {
    for earlier in 0..at {
      moves.edit_two(at, earlier, (move, other) => {
        add_multiple(edit move, other, -math.dot(move[..count], other[..count]))
      })
    }

    length = math.dot(moves[at][..count], moves[at][..count]).sqrt()
    for edit x in moves[at] { x /= length }
  }
}

// Returns about how much of a move leaves the largest product, and never enough to reach a limit.
fn best_length(shares: [F64]) -> F64 {
  var low = 0.0, high = 1.0 / max(shares.max_by(share => share) else 0.0, 1e-12)
  for _ in 0..8 {
    length = (low + high) / 2.0
    is_short = shares.sum(share => share / (1.0 - length * share)) < 0.0
    if is_short { low = length } else { high = length }
  }

  max(low, 1.0 / (1.0 + math.dot(shares, shares).sqrt()))
}
