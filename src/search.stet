// Finds the best mix, in whole batches, by branch and bound. It knows nothing of ponds. The
// simplex, the oval and the cuts only make proposals, and each mix that's taken or region that's
// dropped is checked.
import big { Integer }
import ./cuts
import ./limits {
  Limit, amount_at, at_least, at_most, contradict, keeps_to_all, no_fewer, sum_of, total,
}
import ./oval { Oval }
import ./simplex { Corner }

// Each list has a number for each species: a batch's yield, which may be negative, and the batches
// that can be bought.
pub data Problem { yields: List<Integer>, stock: List<Int>, limits: List<Limit> }

// The mixes that keep to these cuts, as well as to the problem's limits and the goal. `corner` is
// where the search for their best point resumes, and `directions` are the ones to cut across.
data Region { cuts: List<Limit>, corner: Corner, directions: List<List<Integer>> }

// A few cuts can change a region's shape, and so which directions are thin. Cutting across stale
// ones can take minutes, so it's measured again after this many.
const cuts_per_measure = 4

// After this many cuts for each species, they're taken to be only shaving slivers off a region.
const cuts_before_halving = 2

pub spec fn is_allowed(problem: Problem, mix: [Int]) -> Bool {
  mix.size == problem.stock.size
    and every species, batches in mix { 0 <= batches <= problem.stock[species] }
    and keeps_to_all(mix, problem.limits)
}

pub spec fn yield_of(problem: Problem, mix: [Int]) -> Int { sum_of(problem.yields, mix, mix.size) }

// Returns an allowed mix with the largest yield, or none if no mix is allowed.
pub fn best_mix(problem: Problem) -> List<Int>? {
  claim if result is some(mix) { is_allowed(problem, mix) }
  claim every other: [Int] {
    if is_allowed(problem, other) {
      result is some(mix) and yield_of(problem, mix) >= yield_of(problem, other)
    }
  }

  var top = Corner(problem.yields, problem.stock)
  _ = top.settle(problem.all_limits())  // If they contradict each other, best_from will check that.

  // It aims just under the most that fractions of batches would yield, and lowers its aim until it
  // finds a mix. A high aim leaves little to search, where a low one could wander among poor mixes.
  floor = problem.least_yield()
  ceiling = simplex.divide(top.point.yields, top.scale)
  var shortfall = Integer.from_int(1)
  loop {
    goal = ceiling.sub(shortfall)
    if best_from(goal, problem, top) is some(mix) { return mix }
    if goal.compare(floor) <= 0 { return none }
    shortfall = shortfall.mul_int(2)
  }
}

// Of the allowed mixes with the most gain, returns one with the largest yield. `gains` has a
// batch's gain for each species.
pub fn best_mix_by(gains: [Integer], problem: Problem) -> List<Int>? {
  require problem.yields.all(amount => amount.sign() >= 0)
  claim if result is some(mix) { is_allowed(problem, mix) }
  claim every other: [Int] {
    if is_allowed(problem, other) {
      result is some(mix) and is_as_good(gains, problem, mix, other)
    }
  }

  // The least gain outweighs the whole stock's yield, so one search settles both.
  weight = total(problem.yields, problem.stock).add_int(1)
  yields = List.filled_by(problem.stock.size, at => problem.yields[at].add(gains[at].mul(weight)))
  weighted = Problem { ..problem, yields }
  best = best_mix(weighted)
  prove every other: [Int] {
    if is_allowed(problem, other) { best is some(mix) and is_as_good(gains, problem, mix, other) }
  } by {
    if best is some(mix) {
      gain_comes_first(gains, problem, weight.value(), weighted.yields, mix, other)
    }
  }

  best
}

proof fn gain_comes_first(
  gains: [Integer],
  problem: Problem,
  weight: Int,
  both: [Integer],
  mix: [Int],
  other: [Int],
) {
  count = problem.stock.size

  require is_allowed(problem, mix), is_allowed(problem, other)
  require every amount in problem.yields { amount.value() >= 0 }
  require weight > yield_of(problem, problem.stock)
  require every at in 0..count {
    amount_at(both, at) == amount_at(problem.yields, at) + weight * amount_at(gains, at)
  }

  require sum_of(both, mix, count) >= sum_of(both, other, count)

  claim is_as_good(gains, problem, mix, other)

  limits.sums_add(problem.yields, gains, weight, both, mix, count)
  limits.sums_add(problem.yields, gains, weight, both, other, count)
  stock_yields_most(problem, mix, count)
  stock_yields_most(problem, other, count)
}

proof fn stock_yields_most(problem: Problem, mix: [Int], count: Int) {
  require is_allowed(problem, mix), every amount in problem.yields { amount.value() >= 0 }
  claim 0 <= sum_of(problem.yields, mix, count) <= sum_of(problem.yields, problem.stock, count)

  if count > 0 { stock_yields_most(problem, mix, count - 1) }
}

pub spec fn is_as_good(gains: [Integer], problem: Problem, mix: [Int], other: [Int]) -> Bool {
  lead = sum_of(gains, mix, mix.size) - sum_of(gains, other, other.size)
  lead > 0 or (lead == 0 and yield_of(problem, mix) >= yield_of(problem, other))
}

// The whole stock of each species that yields less than nothing, and no other fish, yields this.
fn Problem.least_yield(self) -> Integer {
  claim every mix: [Int] {
    if is_allowed(self, mix) { yield_of(self, mix) >= result.value() }
  }

  worst = List.filled_by(@stock.size, at => if @yields[at].negative { @stock[at] } else { 0 })
  total(@yields, worst)
}

// Returns an allowed mix with the largest yield, or none if no allowed mix yields at least `least`.
fn best_from(least: Integer, problem: Problem, top: Corner) -> List<Int>? {
  claim if result is some(mix) {
    is_allowed(problem, mix) and yield_of(problem, mix) >= least.value()
  }

  claim every other: [Int] {
    if is_allowed(problem, other) and yield_of(problem, other) >= least.value() {
      result is some(mix) and yield_of(problem, mix) >= yield_of(problem, other)
    }
  }

  count = problem.stock.size
  problem_limits = problem.all_limits()
  var best: List<Int>? = none, goal = copy least
  var waiting: List<Region> = [
    Region { cuts: [], corner: top, directions: cuts.single_species(count) },
  ]
  while waiting.pop() is some(popped) {
    invariant goal.value() >= least.value()
    invariant match best {
      some(mix) => is_allowed(problem, mix)
        and yield_of(problem, mix) == goal.value() - 1
        and goal.value() > least.value()
      none => goal.value() == least.value()
    }

    invariant every mix: [Int] {
      if is_allowed(problem, mix) and yield_of(problem, mix) >= goal.value() {
        any region in waiting { keeps_to_all(mix, region.cuts) }
      }
    }

    // The goal may have risen since the corner was settled, but a corner never rests on that limit.
    var region = popped
    region_limits = (copy problem_limits) + [at_least(problem.yields, goal)] + region.cuts
    if region.corner.settle(region_limits) is some(weights) {
      if not contradict(region_limits, weights, count) {
        panic("the simplex's weights show a contradiction")
      }
    } else if region.next_cut(region_limits) is some(cut) {
      waiting.push(Region { ..region, cuts: region.cuts + [cut.opposite()] })
      region.cuts.push(cut)
      waiting.push(region)
    } else {
      mix = cuts.whole_batches(region.corner)
      if mix.size != count or not region_limits.all(limit => limit.allows(mix)) {
        panic("a settled corner keeps to the limits")
      }

      // The region goes back, since it's only dropped once it's shown to have nothing better.
      goal = total(problem.yields, mix).add_int(1)
      best = mix
      waiting.push(region)
    }
  }

  best
}

// The region's corner has to keep to its limits, which include the problem's and the goal. Returns
// none if that corner is in whole batches.
fn Region.next_cut(edit self, region_limits: [Limit]) -> Limit? {
  claim @cuts == old @cuts

  guess = try cuts.beside(@corner, @directions)
  is_halving = @cuts.size >= cuts_before_halving * @directions.size
  if not is_halving and @cuts.size % cuts_per_measure != 0 { return guess }

  shape = Oval(region_limits, @corner)
  @directions = cuts.thinner(@directions, shape)
  cut = try cuts.beside(@corner, @directions)
  if is_halving { cuts.centered(cut, shape) } else { cut }
}

fn Problem.all_limits(self) -> List<Limit> {
  claim every mix: [Int] {
    if mix.size == @stock.size { keeps_to_all(mix, result) == is_allowed(self, mix) }
  }

  count = @stock.size
  within_stock = List.filled_by(count, species => at_most(@stock[species], species, count))
  not_negative = List.filled_by(count, species => no_fewer(Integer.from_int(0), species, count))
  within_stock + not_negative + @limits
}
