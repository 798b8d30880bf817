// Measures a region's real shape, to say where to split it. That's much slower than the guess in
// cuts.stet, so it's for regions where the guess has failed. It too only decides how long a search
// takes.
import big { Integer }
import ./cuts
import ./limits { Limit }
import ./simplex { Corner, divide }

// Three or four rounds are usual. Each can thin a direction by many powers of ten.
const max_rounds = 10

// The region is to be split into the mixes whose total along `across` is less than `middle`, those
// where it's just that, and those where it's more. `directions` are for cutting each of them up.
pub data Split { across: List<Integer>, middle: Integer, directions: List<List<Integer>> }

// A line between the region's two farthest points in some direction.
data Chord { low: Corner, high: Corner }

// The region has to have a point that isn't in whole batches. Each part is smaller than the region:
// the middle one is flat in one more direction, and the others are at most half as wide.
pub fn split(region: [Limit], stock: [Int], guesses: [List<Integer>]) -> Split {
  directions =
    thin_directions(region, stock, guesses[..stock.size]) + cuts.single_species(stock.size)
  for across in directions {
    chord = Chord(region, stock, across)
    (low, high) = chord.ends_along(across)
    middle = divide(low.add(high).add(chord.scale()), chord.scale().mul_int(2))
    is_fixed = low == high and low == middle.mul(chord.scale())
    if not is_fixed { return Split { across, middle, directions } }
  }

  panic("the region isn't a single mix")
}

// Measures the region along each direction, and combines the directions into ones along which all
// the chords so far are short. Those may yet be wide elsewhere, so they're measured in their turn.
// The floats only ever describe one round's step, so their rounding doesn't build up.
fn thin_directions(region: [Limit], stock: [Int], guesses: [List<Integer>]) -> List<List<Integer>> {
  var directions = copy guesses, chords = List<Chord>()
  for _ in 0..max_rounds {
    chords += directions.map(direction => Chord(region, stock, direction))
    before = width_bits(chords, directions)
    spans = chords.map(chord => directions.map(direction => chord.length_along(direction)))
    directions =
      cuts.thin_directions(spans, directions.size).map(counts => combine(directions, counts))

    // Another round isn't worth it, unless this one promised half a bit for each direction.
    if before - width_bits(chords, directions) < F64(directions.size) / 2.0 { break }
  }

  directions
}

// How many bits it would take to number the slices in all of these directions.
fn width_bits(chords: [Chord], directions: [List<Integer>]) -> F64 {
  directions.sum(direction => {
    var width = 0.0
    for chord in chords { width = max(width, chord.length_along(direction).abs()) }
    (width + 1.0).log2()
  })
}

// Adds up so many of each direction.
fn combine(directions: [List<Integer>], counts: [Integer]) -> List<Integer> {
  List.filled_by(directions[0].size, species => {
    var sum = Integer.from_int(0)
    for at, count in counts { sum = sum.add(count.mul(directions[at][species])) }
    sum
  })
}

fn Chord.new(region: [Limit], stock: [Int], direction: [Integer]) -> Chord {
  low = farthest(region, stock, direction.map(amount => amount.neg()))
  high = farthest(region, stock, direction)
  Chord { low, high }
}

fn farthest(region: [Limit], stock: [Int], direction: [Integer]) -> Corner {
  var corner = Corner(direction, stock)
  if corner.settle(region) is not none { panic("the region has a point") }
  corner
}

fn Chord.scale(self) -> Integer { @low.scale.mul(@high.scale) }

// Where its ends are along a direction, both multiplied by its scale.
fn Chord.ends_along(self, direction: [Integer]) -> (Integer, Integer) {
  (@low.point.use_of(direction).mul(@high.scale), @high.point.use_of(direction).mul(@low.scale))
}

fn Chord.length_along(self, direction: [Integer]) -> F64 {
  (low, high) = @ends_along(direction)
  high.sub(low).divide_to_float(@scale()) else panic("a width fits in a float")
}
