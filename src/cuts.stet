// Chooses where the search splits a region. This decides how long it takes, and not what it yields.
import big { Integer }
import ./lattice
import ./limits { Limit }
import ./simplex { Corner, Vector, divide }

// A span of this many batches counts as wide, however much longer it is.
const wide = 1e4

// Returns directions to cut across, for a search below `best` for a yield of at least `goal`. Each
// has a whole number for each species, so every mix has a whole total along it.
//
// Two species that are nearly alike can stand in for each other in countless ways. Cutting on the
// count of either gets nowhere, but one cut on their sum settles both. So the directions in which
// the good mixes vary least come first. Each species by itself comes last, so that only a corner in
// whole batches escapes them all. The shape is only guessed from the corner's edges, which is
// quick.
pub fn directions(best: Corner, goal: Integer, stock: [Int]) -> List<List<Integer>> {
  spare = best.point.yields.sub(goal.mul(best.scale))
  spans = best.edges.map(edge => span(edge, spare, best.scale, stock))
  thin_directions(spans, stock.size) + single_species(stock.size)
}

pub fn thin_directions(spans: [List<F64>], size: Size) -> List<List<Integer>> {
  lattice.thin_directions(spans, size).filter_map(direction => exact(direction))
}

pub fn single_species(count: Size) -> List<List<Integer>> {
  List.filled_by(count, species => limits.at_most(0, species, count).uses)
}

// Returns how far a mix can move along an edge before it has lost the spare yield, or crossed some
// species' whole stock.
fn span(edge: Vector, spare: Integer, scale: Integer, stock: [Int]) -> List<F64> {
  longest = edge.batches.max_by(count => count.magnitude.bit_length())
    else panic("there's an edge for each species")
  step =
    edge.batches.map(count => count.divide_to_float(longest) else panic("an edge goes somewhere"))

  // There's no quotient if the edge loses no yield.
  var length = min(longest.mul(spare).abs().divide_to_float(edge.yields.mul(scale)) else wide, wide)
  for species, part in step {
    if part != 0.0 { length = min(length, F64(stock[species]) / part.abs()) }
  }

  step.map(part => part * length)
}

fn exact(direction: [F64]) -> List<Integer>? {
  var numbers = List<Integer>()
  for x in direction { numbers.push(try Integer.from_float(x)) }
  numbers
}

// Returns a limit such that the corner keeps neither to it nor to its opposite, and is nearer to
// it. It's across the first direction that has one, or none if the corner is in whole batches.
pub fn choose(corner: Corner, directions: [List<Integer>]) -> Limit? {
  for direction in directions {
    position = corner.point.use_of(direction)
    below = divide(position, corner.scale)
    past = position.sub(below.mul(corner.scale))
    if past.is_zero() { continue }
    cut = Limit { uses: direction, room: below }
    return if past.mul_int(2).compare(corner.scale) <= 0 { cut } else { cut.opposite() }
  }

  none
}

pub fn whole_batches(corner: Corner) -> List<Int> {
  corner.point.batches.map(count => {
    divide(count, corner.scale).to_int() else panic("a settled corner is within the stock")
  })
}
