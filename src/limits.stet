// Linear limits on a mix, in whole numbers of any size.
import big { Integer, Nat }

// A mix keeps to a limit if its batches use no more than `room`. A negative use makes more room.
pub data Limit { uses: List<Integer>, room: Integer }

pub fn total(amounts: [Integer], mix: [Int]) -> Integer {
  var sum = Integer.from_int(0)
  for at, amount in amounts { sum = sum.add(amount.mul_int(mix[at])) }
  sum
}

pub fn Limit.allows(self, mix: [Int]) -> Bool { total(@uses, mix).compare(@room) <= 0 }

// Returns the limit that allows just the mixes that this one doesn't.
pub fn Limit.opposite(self) -> Limit {
  Limit { uses: @uses.map(amount => amount.neg()), room: @room.add_int(1).neg() }
}

pub fn at_least(amounts: [Integer], least: Integer) -> Limit {
  Limit { uses: amounts, room: least.sub_int(1) }.opposite()
}

// Allows at most this many batches of one species.
pub fn at_most(batches: Int, species: Size, species_count: Size) -> Limit {
  amounts = List.filled_by(species_count, at => Integer.from_int(if at == species { 1 } else { 0 }))
  Limit { uses: amounts, room: Integer.from_int(batches) }
}

// Returns true if the limits, added up with these weights, say that 0 is less than 0. Then no mix
// keeps to them all.
pub fn contradict(limits: [Limit], weights: [Nat], species_count: Size) -> Bool {
  zero = Integer.from_int(0)
  var sum = Limit { uses: List.filled(species_count, zero), room: zero }
  for at, limit in limits {
    if not weights[at].is_zero() { sum = sum.plus(limit, weights[at].to_integer()) }
  }

  sum.room.negative and sum.uses.all(amount => amount.is_zero())
}

fn Limit.plus(self, other: Limit, weight: Integer) -> Limit {
  Limit {
    uses: List.filled_by(@uses.size, at => @uses[at].add(other.uses[at].mul(weight))),
    room: @room.add(other.room.mul(weight)),
  }
}
