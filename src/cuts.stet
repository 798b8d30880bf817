// Chooses where the search splits a region. This decides how long it takes, and not what it yields.
import big { Integer }
import ./lattice
import ./limits { Limit }
import ./oval { Oval }
import ./simplex { Corner, divide }

// If the oval goes this far each way, a cut at its middle leaves both halves smaller.
const least_radius = 2.0

// Combines these directions into as many that are thinner, with the thinnest first. Each has a
// whole number for each species, so every mix has a whole total along it.
//
// Two species that are nearly alike can stand in for each other in countless ways. Cutting on the
// count of either gets nowhere, but one cut on their sum settles both. So the directions in which
// the region varies least come first. The floats only ever describe one step from the directions
// that were given, so their rounding doesn't build up.
pub fn thinner(directions: [List<Integer>], shape: Oval) -> List<List<Integer>> {
  views = directions.map(direction => shape.along(direction))
  spans = List.filled_by(views.size, axis => views.map(view => view.reaches[axis]))
  thin =
    lattice.thin_directions(spans, views.size).filter_map(counts => combine(directions, counts))
  if thin.size == directions.size { thin } else { directions }
}

// Adds up so many of each direction. There's no sum if the floats have overflowed.
fn combine(directions: [List<Integer>], counts: [F64]) -> List<Integer>? {
  var sum = List.filled(directions.size, Integer.from_int(0))
  for at, direction in directions {
    if counts[at] == 0.0 { continue }
    count = try Integer.from_float(counts[at])
    for species, edit amount in sum { amount = amount.add(count.mul(direction[species])) }
  }

  sum
}

pub fn single_species(count: Size) -> List<List<Integer>> {
  List.filled_by(count, species => limits.one_batch(species, count))
}

// Returns a limit such that the corner keeps neither to it nor to its opposite, and is nearer to
// it. It's across the first direction that has one, or else a single species. There's none if the
// corner is in whole batches.
pub fn beside(corner: Corner, directions: [List<Integer>]) -> Limit? {
  across(corner, directions) else across(corner, single_species(directions.size))
}

fn across(corner: Corner, directions: [List<Integer>]) -> Limit? {
  for direction in directions {
    position = corner.point.use_of(direction)
    below = divide(position, corner.scale)
    past = position.sub(below.mul(corner.scale))
    if past.is_zero() { continue }
    cut = Limit { uses: direction, room: below }
    return if past.mul_int(2).compare(corner.scale) <= 0 { cut } else { cut.opposite() }
  }

  none
}

// Moves a cut from beside the corner to the region's middle, if the region is wide enough there.
// The limit that's returned then has the corner's half.
pub fn centered(cut: Limit, shape: Oval) -> Limit {
  view = shape.along(cut.uses)
  steps = Integer.from_float(view.middle.round()) else return cut
  if view.radius() < least_radius { return cut }
  moved = Limit { uses: cut.uses, room: cut.room.add(steps) }
  if steps.negative { moved.opposite() } else { moved }
}

pub fn whole_batches(corner: Corner) -> List<Int> {
  corner.point.batches.map(count => {
    divide(count, corner.scale).to_int() else panic("a settled corner is within the stock")
  })
}
