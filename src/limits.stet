// Linear limits on a mix, in whole numbers of any size.
import big { Integer, Nat }

// A mix keeps to a limit if its batches use no more than `room`. A negative use makes more room.
pub data Limit { uses: List<Integer>, room: Integer }

// Adds up each species' amount times its batches, for the first `count` species.
pub spec fn sum_of(amounts: [Integer], mix: [Int], count: Int) -> Int {
  if count <= 0 { return 0 }
  sum_of(amounts, mix, count - 1) + amount_at(amounts, count - 1) * (mix.get(count - 1) else 0)
}

pub spec fn amount_at(amounts: [Integer], at: Int) -> Int {
  if 0 <= at < amounts.size { amounts[at].value() } else { 0 }
}

pub spec fn keeps_to(mix: [Int], limit: Limit) -> Bool {
  sum_of(limit.uses, mix, mix.size) <= limit.room.value()
}

pub spec fn keeps_to_all(mix: [Int], limits: [Limit]) -> Bool {
  every limit in limits { keeps_to(mix, limit) }
}

pub fn total(amounts: [Integer], mix: [Int]) -> Integer {
  claim result.value() == sum_of(amounts, mix, mix.size)

  var sum = Integer.from_int(0)
  for at, batches in mix { sum = sum.add(amounts[at].mul_int(batches)) }

  sum
}

pub fn Limit.allows(self, mix: [Int]) -> Bool {
  claim result == keeps_to(mix, self)

  total(@uses, mix).compare(@room) <= 0
}

pub fn Limit.opposite(self) -> Limit {
  claim every mix: [Int] { keeps_to(mix, result) != keeps_to(mix, self) }

  negated = @uses.map(amount => amount.neg())
  prove every mix: [Int] {
    sum_of(negated, mix, mix.size) == -sum_of(@uses, mix, mix.size)
  } by {
    sums_add([], @uses, -1, negated, mix, mix.size)
    sum_of_zeros([], mix, mix.size)
  }

  Limit { uses: negated, room: @room.add_int(1).neg() }
}

pub fn at_least(amounts: [Integer], least: Integer) -> Limit {
  claim every mix: [Int] {
    keeps_to(mix, result) == (sum_of(amounts, mix, mix.size) >= least.value())
  }

  Limit { uses: amounts, room: least.sub_int(1) }.opposite()
}

// Has 1 for this species, and 0 for the others. As a limit's uses, it counts that species' batches.
pub fn one_batch(species: Size, species_count: Size) -> List<Integer> {
  require species < species_count
  claim every mix: [Int] {
    if mix.size == species_count { sum_of(result, mix, mix.size) == mix[species] }
  }

  List.filled_by(species_count, at => Integer.from_int(if at == species { 1 } else { 0 }))
}

// Allows at most this many batches of one species.
pub fn at_most(batches: Int, species: Size, species_count: Size) -> Limit {
  require species < species_count
  claim every mix: [Int] {
    if mix.size == species_count { keeps_to(mix, result) == (mix[species] <= batches) }
  }

  Limit { uses: one_batch(species, species_count), room: Integer.from_int(batches) }
}

// Allows no fewer than this many batches of one species.
pub fn no_fewer(batches: Integer, species: Size, species_count: Size) -> Limit {
  require species < species_count
  claim every mix: [Int] {
    if mix.size == species_count { keeps_to(mix, result) == (mix[species] >= batches.value()) }
  }

  at_least(one_batch(species, species_count), batches)
}

// Returns true if the limits, added up with these weights, say that 0 is less than 0.
pub fn contradict(limits: [Limit], weights: [Nat], species_count: Size) -> Bool {
  claim every mix: [Int] {
    if result and mix.size == species_count { not keeps_to_all(mix, limits) }
  }

  zero = Integer.from_int(0)
  var sum = Limit { uses: List.filled(species_count, zero), room: zero }
  prove every mix: [Int] { keeps_to(mix, sum) } by { sum_of_zeros(sum.uses, mix, mix.size) }
  for at, limit in limits {
    invariant sum.uses.size == species_count
    invariant every mix: [Int] {
      if mix.size == species_count and keeps_to_all(mix, limits) { keeps_to(mix, sum) }
    }

    if not weights[at].is_zero() { sum = sum.plus(limit, weights[at].to_integer()) }
  }

  if not sum.uses.all(amount => amount.is_zero()) { return false }

  // The uses have cancelled, so every mix uses 0, which is more than a negative room.
  prove every mix: [Int] { sum_of(sum.uses, mix, mix.size) == 0 }

  sum.room.compare(zero) < 0
}

fn Limit.plus(self, other: Limit, weight: Integer) -> Limit {
  require not weight.negative
  claim result.uses.size == @uses.size
  claim every mix: [Int] {
    if mix.size == @uses.size and keeps_to(mix, self) and keeps_to(mix, other) {
      keeps_to(mix, result)
    }
  } by {
    sums_add(@uses, other.uses, weight.value(), result.uses, mix, mix.size)
  }

  Limit {
    uses: List.filled_by(@uses.size, at => @uses[at].add(other.uses[at].mul(weight))),
    room: @room.add(other.room.mul(weight)),
  }
}

pub proof fn sums_add(
  a: [Integer],
  b: [Integer],
  weight: Int,
  both: [Integer],
  mix: [Int],
  count: Int,
) {
  claim if every at in 0..count {
    amount_at(both, at) == amount_at(a, at) + weight * amount_at(b, at)
  } {
    sum_of(both, mix, count) == sum_of(a, mix, count) + weight * sum_of(b, mix, count)
  }

  if count > 0 { sums_add(a, b, weight, both, mix, count - 1) }
}

proof fn sum_of_zeros(amounts: [Integer], mix: [Int], count: Int) {
  require every amount in amounts { amount.value() == 0 }
  claim sum_of(amounts, mix, count) == 0

  if count > 0 { sum_of_zeros(amounts, mix, count - 1) }
}
