// Finds the best mix if batches could be fractions, by the dual simplex method. It's exact, since
// in floats it stalls on species that yield the same for their oxygen, and advisers do enter those.
import big { Integer, Nat }
import ./limits { Limit }

// Batches of each species and what they yield, all multiplied by a corner's `scale`.
pub data Vector { batches: List<Integer>, yields: Integer }

// A point where as many limits meet as there are species. `tight` has their positions, and
// `edges[i]` is the move that uses 1 more of limit `tight[i]` and the same of the others. No edge
// loses yield, so no point that keeps to those limits yields more than the corner.
pub type Corner {
  pub readonly point: Vector,
  pub readonly edges: List<Vector>,
  pub readonly scale: Integer,
  tight: List<Size>,
}

// Buys all of the stock, but none of a species whose yield is negative. The limits have to begin
// with `at_most` each species' stock, in order, and go on with `no_fewer` than 0 of each.
pub fn Corner.new(yields: [Integer], stock: [Int]) -> Corner {
  count = stock.size
  mix = List.filled_by(count, at => if yields[at].negative { 0 } else { stock[at] })
  batches = mix.map(bought => Integer.from_int(bought))
  Corner {
    point: Vector { batches, yields: limits.total(yields, mix) },
    edges: List.filled_by(count, at => {
      more = limits.one_batch(at, count)
      step = if yields[at].negative { more.map(amount => amount.neg()) } else { more }
      Vector { batches: step, yields: yields[at].abs() }
    }),
    scale: Integer.from_int(1),
    tight: List.filled_by(count, at => if yields[at].negative { count + at } else { at }),
  }
}

// Moves to the best point that keeps to all of the limits. If there isn't one, it returns weights
// with which they contradict each other. It may be called again with more limits on the end.
pub fn Corner.settle(edit self, all: [Limit]) -> List<Nat>? {
  // Taking the first limit, here and among equally cheap edges, keeps it from going in circles.
  while all.find_where(limit => @excess(limit).sign() > 0) is some(broken) {
    rates = @edges.map(edge => edge.use_of(all[broken].uses))
    leaving = @cheapest_edge(rates) else {
      var weights = List.filled(all.size, Nat.zero())
      weights[broken] = @scale.magnitude
      for at, rate in rates { weights[@tight[at]] = rate.magnitude }
      return weights
    }

    @pivot(leaving, rates, @excess(all[broken]))
    @tight[leaving] = broken
  }

  none
}

pub fn Vector.use_of(self, amounts: [Integer]) -> Integer {
  var sum = Integer.from_int(0)
  for at, amount in amounts {
    if amount.is_zero() or @batches[at].is_zero() { continue }
    sum = sum.add(amount.mul(@batches[at]))
  }

  sum
}

// How far the corner is past a limit, multiplied by its scale.
pub fn Corner.excess(self, limit: Limit) -> Integer {
  @point.use_of(limit.uses).sub(limit.room.mul(@scale))
}

// Of the edges that lead back toward a broken limit, this one gives up the least yield.
fn Corner.cheapest_edge(self, rates: [Integer]) -> Size? {
  var best: Size? = none
  for at, rate in rates {
    if rate.sign() <= 0 { continue }
    if best is some(rival) {
      order = @edges[at].yields.mul(rates[rival]).compare(@edges[rival].yields.mul(rate))
      if (order, @tight[at]) > (0, @tight[rival]) { continue }
    }

    best = at
  }

  best
}

// Goes back along an edge until the excess is gone. As in Bareiss's elimination, each division by
// the old scale is exact, which keeps the numbers short without any fractions.
fn Corner.pivot(edit self, leaving: Size, rates: [Integer], excess: Integer) {
  path = copy @edges[leaving]
  for at, edit edge in @edges {
    if at != leaving { edge.eliminate(rates[at], path, rates[leaving], @scale) }
  }

  @point.eliminate(excess, path, rates[leaving], @scale)
  @scale = rates[leaving]
}

fn Vector.eliminate(edit self, rate: Integer, path: Vector, path_rate: Integer, scale: Integer) {
  for at, edit count in @batches {
    count = divide(count.mul(path_rate).sub(path.batches[at].mul(rate)), scale)
  }

  @yields = divide(@yields.mul(path_rate).sub(path.yields.mul(rate)), scale)
}

// Divides, and rounds down.
pub fn divide(n: Integer, scale: Integer) -> Integer {
  (n.div_rem_floor(scale) else panic("a scale is positive")).quotient
}
