// Chooses where the search splits a region. This decides how long it takes, and not what it yields.
import big { Integer }
import ./limits { Limit }
import ./simplex { Corner, divide }

// A direction has a whole number for each species, so every mix has a whole total along it.
pub fn directions(species_count: Size) -> List<List<Integer>> {
  List.filled_by(species_count, species => limits.at_most(0, species, species_count).uses)
}

// Returns a limit such that the corner keeps neither to it nor to its opposite, and is nearer to
// it. It's across the first direction that has one, or none if the corner is in whole batches.
pub fn choose(corner: Corner, directions: [List<Integer>]) -> Limit? {
  for direction in directions {
    position = corner.point.use_of(direction)
    below = divide(position, corner.scale)
    past = position.sub(below.mul(corner.scale))
    if past.is_zero() { continue }
    cut = Limit { uses: direction, room: below }
    return if past.mul_int(2).compare(corner.scale) <= 0 { cut } else { cut.opposite() }
  }

  none
}

pub fn whole_batches(corner: Corner) -> List<Int> {
  corner.point.batches.map(count => {
    divide(count, corner.scale).to_int() else panic("a settled corner is within the stock")
  })
}
