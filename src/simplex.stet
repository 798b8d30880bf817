// Solves a small linear program in floats, by the dual simplex method. The search only takes its
// answers as hints, so rounding can cost time but can't change the harvest that's found.

// It holds at a point x if normal · x <= bound.
pub data Wall { normal: List<F64>, bound: F64 }

// A point where as many walls meet as there are dimensions. `edges[i]` is the move that raises the
// normal · x of `walls[i]` by 1 and stays on the others, and `prices[i]` is what that move gains.
pub data Corner { point: List<F64>, walls: List<Size>, edges: List<List<F64>>, prices: List<F64> }

// Adding up the walls with these weights shows that no point gains more than the corner, or if
// `is_feasible` is false, that no point keeps within them all.
pub data Solution { is_feasible: Bool, corner: Corner, weights: List<F64> }

// A sum that's this small beside its terms is taken for rounding noise.
const noise = 1e-13

pub fn dot(a: [F64], b: [F64]) -> F64 {
  var sum = 0.0
  for at, x in a { sum += x * b[at] }
  sum
}

pub fn add_multiple(edit vector: [F64], other: [F64], multiple: F64) {
  for at, edit x in vector { x = sum_without_noise(x, other[at] * multiple) }
}

pub fn axis(size: Size, along: Size, length: F64 = 1.0) -> List<F64> {
  List.filled_by(size, at => if at == along { length } else { 0.0 })
}

fn sum_without_noise(a: F64, b: F64) -> F64 {
  if (a + b).abs() <= noise * a.abs() { 0.0 } else { a + b }
}

// Returns a · b - offset.
fn excess(a: [F64], b: [F64], offset: F64) -> F64 {
  var sum = -offset, size = offset.abs()
  for at, x in a {
    sum += x * b[at]
    size += (x * b[at]).abs()
  }

  if sum.abs() <= noise * size { 0.0 } else { sum }
}

// Finds the point within the walls where gains · x is largest. No gain may be negative, and the
// first walls have to be the upper bounds of the coordinates, in order.
pub fn maximize(gains: [F64], walls: [Wall]) -> Solution {
  size = gains.size
  var corner = Corner {
    point: List.filled_by(size, at => walls[at].bound),
    walls: List.filled_by(size, at => at),
    edges: List.filled_by(size, at => axis(size, at)),
    prices: gains,
  }

  // Ties could make it circle. If it's cut short, its prices still give a bound, but a looser one.
  for _ in 0..4 * walls.size {
    entering = corner.most_broken(walls) else break
    rates = corner.edges.map(edge => excess(walls[entering].normal, edge, 0.0))
    leaving = corner.cheapest_edge(rates) else {
      var weights = corner.spread(rates.map(rate => -rate), walls.size)
      weights[entering] = 1.0
      return Solution { is_feasible: false, corner, weights }
    }

    corner.pivot(leaving, entering, rates, walls)
  }

  Solution { is_feasible: true, weights: corner.spread(corner.prices, walls.size), corner }
}

fn Corner.most_broken(self, walls: [Wall]) -> Size? {
  var worst: Size? = none, worst_distance = 0.0
  for at, wall in walls {
    over = excess(wall.normal, @point, wall.bound)
    if over <= 0.0 or @walls.has(at) { continue }
    distance = over / dot(wall.normal, wall.normal).sqrt()
    if distance > worst_distance {
      worst = at
      worst_distance = distance
    }
  }

  worst
}

// Of the edges that lead back toward a broken wall, this one gives up least.
fn Corner.cheapest_edge(self, rates: [F64]) -> Size? {
  var best: Size? = none, best_cost = F64.infinity()
  for at, rate in rates {
    if rate > 0.0 and @prices[at] / rate < best_cost {
      best = at
      best_cost = @prices[at] / rate
    }
  }

  best
}

fn Corner.pivot(edit self, leaving: Size, entering: Size, rates: [F64], walls: [Wall]) {
  edge = @edges[leaving].map(x => x / rates[leaving])
  price = @prices[leaving] / rates[leaving]
  for at, rate in rates {
    add_multiple(edit @edges[at], edge, -rate)
    @prices[at] = sum_without_noise(@prices[at], -rate * price)
  }

  @walls[leaving] = entering
  @edges[leaving] = edge
  @prices[leaving] = price

  // It's worked out afresh, since a move from a far corner would lose its last digits.
  for edit x in @point { x = 0.0 }
  for at, wall in @walls { add_multiple(edit @point, @edges[at], walls[wall].bound) }
}

// Turns a number for each of the corner's walls into one for each wall of the program.
fn Corner.spread(self, numbers: [F64], wall_count: Size) -> List<F64> {
  var weights = List.filled(wall_count, 0.0)
  for at, wall in @walls { weights[wall] = numbers[at] }
  weights
}
