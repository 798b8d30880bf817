// Finds the best mix, in whole batches, by branch and bound. It knows nothing of ponds.
import big { Integer, Nat }
import ./hints { Guide }

// A mix keeps to a limit if its batches use no more than `room`. A negative use makes more room.
pub data Limit { uses: List<Integer>, room: Integer }

// Each list has a number for each species: a batch's yield, and the batches that can be bought.
pub data Problem { yields: List<Integer>, stock: List<Int>, limits: List<Limit> }

// All of the mixes that have from `low` to `high` batches of each species.
pub data Region { low: List<Int>, high: List<Int> }

// Returns an allowed mix with the largest yield, or none if no mix is allowed.
pub fn best_mix(problem: Problem) -> List<Int>? {
  everything = Region { low: List.filled(problem.stock.size, 0), high: problem.stock }

  // The first limit is the goal, which only lets in mixes that beat the best so far.
  goal = at_least(problem.yields, everything.least_total(problem.yields))
  guide = Guide(problem)
  var limits = [goal] + problem.limits
  var best: List<Int>? = none, waiting: List<Region> = [everything]
  while waiting.pop() is some(region) {
    hint = guide.hint(region)
    if region.breaks(weighted_sum(limits, hint.weights)) { continue }

    mix = hint.mix
    if limits.all(limit => limit.allows(mix)) {
      limits[0] = at_least(problem.yields, total(problem.yields, mix).add_int(1))
      best = mix
      waiting.push(region)
      continue
    }

    widest = region.widest() else continue
    (fewer, more) = if hint.batches < region.high[hint.species] {
      region.split(hint.species, hint.batches)
    } else {
      region.split(widest, region.low[widest] + (region.high[widest] - region.low[widest]) / 2)
    }

    waiting.push(fewer)
    waiting.push(more)
  }

  best
}

fn total(amounts: [Integer], mix: [Int]) -> Integer {
  var sum = Integer.from_int(0)
  for at, amount in amounts { sum = sum.add(amount.mul_int(mix[at])) }
  sum
}

fn at_least(amounts: [Integer], least: Integer) -> Limit {
  Limit { uses: amounts.map(amount => amount.neg()), room: least.neg() }
}

// A mix that keeps to every limit keeps to this one, whatever the weights are.
fn weighted_sum(limits: [Limit], weights: [Nat]) -> Limit {
  zero = Integer.from_int(0)
  var sum = Limit { uses: List.filled(limits[0].uses.size, zero), room: zero }
  for at, limit in limits {
    if weights[at].is_zero() { continue }
    weight = weights[at].to_integer()
    for i, edit amount in sum.uses { amount = amount.add(limit.uses[i].mul(weight)) }
    sum.room = sum.room.add(limit.room.mul(weight))
  }

  sum
}

fn Limit.allows(self, mix: [Int]) -> Bool { total(@uses, mix).compare(@room) <= 0 }

fn Region.least_total(self, amounts: [Integer]) -> Integer {
  corner =
    List.filled_by(amounts.size, at => if amounts[at].negative { @high[at] } else { @low[at] })
  total(amounts, corner)
}

// Returns true if no mix in the region keeps to the limit.
fn Region.breaks(self, limit: Limit) -> Bool { @least_total(limit.uses).compare(limit.room) > 0 }

// Returns the species with the most choices, or none if the region is one mix.
fn Region.widest(self) -> Size? {
  widths = List.filled_by(@low.size, at => @high[at] - @low[at])
  species = try widths.find_max_by(width => width)
  if widths[species] > 0 { species } else { none }
}

// Returns the mixes with at most this many batches of the species, and those with more.
fn Region.split(self, species: Size, batches: Int) -> (Region, Region) {
  var fewer = self, more = self
  fewer.high[species] = batches
  more.low[species] = batches + 1
  (fewer, more)
}
