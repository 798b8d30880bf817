import random
import ./regions { integers, limit }

data Plain { yields: List<Int>, stock: List<Int>, limits: List<(List<Int>, Int)> }

fn Plain.exact(self) -> Problem {
  limits = @limits.map(((amounts, room)) => limit(amounts, room))
  Problem { yields: integers(@yields), stock: @stock, limits }
}

fn Plain.solve(self) -> List<Int>? { best_mix(@exact()) }

fn dot(amounts: [Int], mix: [Int]) -> Int {
  List.filled_by(mix.size, at => amounts[at] * mix[at]).sum()
}

fn Plain.allowed_mixes(self) -> List<List<Int>> {
  var mixes: List<List<Int>> = [[]]
  for most in @stock {
    mixes = mixes.flat_map(mix => List.filled_by(most + 1, batches => mix + [batches]))
  }

  mixes.filter(mix => @limits.all(((amounts, room)) => dot(amounts, mix) <= room))
}

fn made_up(edit rng: random.Rng) -> Plain {
  count = rng.between(1, 4)
  spread = if rng.chance(0.5) { 4 } else { 1000 }  // Small numbers make ties.
  Plain {
    yields: List.filled_by(count, _ => rng.between(1, spread)),
    stock: List.filled_by(count, _ => rng.between(0, 7)),
    limits: List.filled_by(rng.between(0, 4), _ => {
      (
        List.filled_by(count, _ => rng.between(-spread / 2, spread)),
        rng.between(-spread, 6 * spread),
      )
    }),
  }
}

test "finds as much as trying every mix does" {
  var rng = random.new(each(0..400))
  problem = made_up(edit rng)
  allowed = problem.allowed_mixes()
  found = best_mix(problem.exact())
  expect found.map(mix => dot(problem.yields, mix))
    == allowed.map(mix => dot(problem.yields, mix)).max()
  if found is some(mix) { expect allowed.has(mix) }
}

test "finds the most gain, even if it's a loss, and then the most yield" {
  var rng = random.new(each(0..400))
  problem = made_up(edit rng)
  spread = each(1, 3, 1000)
  gains = problem.stock.map(_ => rng.between(-spread, spread))
  allowed = problem.allowed_mixes()
  found = best_mix_by(integers(gains), problem.exact())
  expect found.map(mix => (dot(gains, mix), dot(problem.yields, mix)))
    == allowed.map(mix => (dot(gains, mix), dot(problem.yields, mix))).max()
  if found is some(mix) { expect allowed.has(mix) }
}

test "the species with the best rate isn't always in the best mix" {
  expect Plain { yields: [7, 5], stock: [9, 9], limits: [([6, 5], 10)] }.solve() == [0, 2]
}

test "a mix may be allowed although the empty one isn't" {
  expect Plain { yields: [1, 9], stock: [3, 3], limits: [([-2, 3], -1)] }.solve() == [3, 1]
}

test "no mix is allowed if only part of a batch would fit" {
  expect Plain { yields: [1], stock: [5], limits: [([2], 3), ([-2], -3)] }.solve() is none
}

// Only the last species can fill the odd unit of room, and it isn't worth it. Cutting on single
// species would try every way to fill the rest with the others.
test "species that yield the same for their room don't slow it down" {
  problem = Plain {
    yields: [600, 1000, 1400, 2200, 2600, 100],
    stock: List.filled(6, 1_000_000),
    limits: [([6, 10, 14, 22, 26, 7], 1_000_001)],
  }

  expect problem.solve().map(mix => dot(problem.yields, mix)) == 100_000_000
}

// The best has 100,001 batches of the first two species, and 99,999 of the others.
test "twin species don't slow it down" {
  problem = Plain {
    yields: [5, 5, 4, 4],
    stock: List.filled(4, 1_000_000),
    limits: [([7, 7, 2, 2], 900_005), ([2, 2, 7, 7], 900_005)],
  }

  expect problem.solve().map(mix => dot(problem.yields, mix)) == 900_001
}
