// Finds whole-number directions in which a shape is thin, by Lenstra, Lenstra and Lovász's
// reduction. It's in floats, since a poor direction only costs time.

// A step of 1 along an axis counts as this much width, which keeps a direction's numbers small. If
// the shape is wide along that axis it counts as more, or rounding would swamp it.
const least_step_width = 1e-7
const step_width_per_width = 1e-11

// Rounding could make the reduction circle, so it stops after this many rounds for each pair.
const rounds_per_pair = 100

// `spans` are vectors across the shape, so its width in a direction d is about the length of the
// list of d · span. Returns a basis of the whole-number directions, with the thinnest first.
pub fn thin_directions(spans: [List<F64>], size: Size) -> List<List<F64>> {
  steps = List.filled_by(size, at => step_width(spans.map(span => span[at])))
  var basis = List.filled_by(size, at => {
    axis = List.filled_by(size, other => if other == at { steps[at] } else { 0.0 })
    axis + spans.map(span => span[at])
  })

  reduce(edit basis)
  basis.sort_by(vector => dot_in_order(vector, vector))
  basis.map(vector => List.filled_by(size, at => vector[at] / steps[at]))
}

// It's a power of two, so that its multiples are exact.
fn step_width(lengths: [F64]) -> F64 {
  width = max(dot_in_order(lengths, lengths).sqrt() * step_width_per_width, least_step_width)
  2.0.pow(width.log2().round())
}

fn reduce(edit basis: List<List<F64>>) {
  // Each is the part of a finished vector that's at right angles to those before it.
  var uprights = List<List<F64>>(), squares = List<F64>()
  for _ in 0..rounds_per_pair * basis.size * basis.size {
    at = uprights.size
    if at == basis.size { return }

    var upright = copy basis[at], lean = 0.0
    for earlier in reverse 0..at {
      shadow = dot_in_order(upright, uprights[earlier]) / squares[earlier]
      steps = shadow.round()
      if steps != 0.0 {
        add_multiple(edit upright, basis[earlier], -steps)
        basis.edit_two(at, earlier, (vector, other) => add_multiple(edit vector, other, -steps))
      }

      add_multiple(edit upright, uprights[earlier], steps - shadow)
      if earlier == at - 1 { lean = shadow - steps }
    }

    square = dot_in_order(upright, upright)
    if at > 0 and square < (0.9 - lean * lean) * squares[at - 1] {
      basis.swap(at - 1, at)
      uprights.truncate(at - 1)
      squares.truncate(at - 1)
    } else {
      uprights.push(upright)
      squares.push(square)
    }
  }
}

// This adds in order. `math.dot` doesn't, so it rounds differently, and now and then that leads the
// search to another of the mixes that tie for best.
fn dot_in_order(a: [F64], b: [F64]) -> F64 {
  var sum = 0.0
  for at, x in a { sum += x * b[at] }
  sum
}

pub fn add_multiple(edit vector: [F64], other: [F64], multiple: F64) {
  for at, edit x in vector { x += other[at] * multiple }
}
