// Finds the best mix, in whole batches, by branch and bound. It knows nothing of ponds. The simplex
// and the cuts only make proposals, and each mix that's taken or region that's dropped is checked.
import big { Integer }
import ./cuts
import ./limits { Limit, at_least, at_most, contradict, keeps_to_all, sum_of, total }
import ./simplex { Corner }

// Each list has a number for each species: a batch's yield, and the batches that can be bought.
pub data Problem { yields: List<Integer>, stock: List<Int>, limits: List<Limit> }

// The mixes that keep to these limits. `corner` is where the search for their best point resumes.
data Region { limits: List<Limit>, corner: Corner, directions: List<List<Integer>> }

pub spec fn is_allowed(problem: Problem, mix: [Int]) -> Bool {
  mix.size == problem.stock.size
    and every species, batches in mix { 0 <= batches <= problem.stock[species] }
    and keeps_to_all(mix, problem.limits)
}

pub spec fn yield_of(problem: Problem, mix: [Int]) -> Int { sum_of(problem.yields, mix, mix.size) }

// Returns an allowed mix with the largest yield, or none if no mix is allowed.
pub fn best_mix(problem: Problem) -> List<Int>? {
  claim if result is some(mix) { is_allowed(problem, mix) }
  claim every other: [Int] {
    if is_allowed(problem, other) {
      result is some(mix) and yield_of(problem, mix) >= yield_of(problem, other)
    }
  }

  var top = Corner(problem.yields, problem.stock)
  _ = top.settle(problem.all_limits())  // If they contradict each other, find_mix will check that.

  var best = try good_mix(problem, top)
  while find_mix(problem, top, total(problem.yields, best).add_int(1)) is some(better) {
    best = better
  }

  best
}

// Aims just under the most that fractions of batches would yield, and lowers its aim until it finds
// a mix. A high aim leaves little to search, where a low one could wander among poor mixes.
fn good_mix(problem: Problem, top: Corner) -> List<Int>? {
  require problem.yields.all(amount => amount.sign() >= 0)
  claim if result is some(mix) { is_allowed(problem, mix) }
  claim every mix: [Int] {
    if is_allowed(problem, mix) { result is not none }
  }

  prove every mix: [Int] {
    if is_allowed(problem, mix) { yield_of(problem, mix) >= 0 }
  }

  ceiling = simplex.divide(top.point.yields, top.scale)
  var shortfall = Integer.from_int(1)
  loop {
    goal = ceiling.sub(shortfall)
    if find_mix(problem, top, goal) is some(mix) { return mix }
    if goal.sign() <= 0 { return none }
    shortfall = shortfall.mul_int(2)
  }
}

// Returns an allowed mix that yields at least `goal`, or none if there isn't one.
fn find_mix(problem: Problem, top: Corner, goal: Integer) -> List<Int>? {
  claim if result is some(mix) {
    is_allowed(problem, mix) and yield_of(problem, mix) >= goal.value()
  }

  claim every mix: [Int] {
    if is_allowed(problem, mix) and yield_of(problem, mix) >= goal.value() { result is not none }
  }

  rules = problem.all_limits() + [at_least(problem.yields, goal)]
  directions = cuts.directions(top, goal, problem.stock)
  var waiting: List<Region> = [Region { limits: rules, corner: top, directions }]
  while waiting.pop() is some(next) {
    invariant every mix: [Int] {
      if mix.size == problem.stock.size and keeps_to_all(mix, rules) {
        any region in waiting { keeps_to_all(mix, region.limits) }
      }
    }

    var region = next
    if region.corner.settle(region.limits) is some(weights) {
      if not contradict(region.limits, weights, problem.stock.size) {
        panic("the simplex's weights show a contradiction")
      }
    } else if cuts.choose(region.corner, region.directions) is some(cut) {
      // A region that has been cut many times may have another shape than the whole did.
      depth = region.limits.size - rules.size + 1
      if depth % (2 * problem.stock.size) == 0 {
        region.directions = cuts.directions(region.corner, goal, problem.stock)
      }

      waiting.push(Region { ..region, limits: region.limits + [cut.opposite()] })
      region.limits.push(cut)
      waiting.push(region)
    } else {
      mix = cuts.whole_batches(region.corner)
      if mix.size != problem.stock.size or not rules.all(limit => limit.allows(mix)) {
        panic("a settled corner keeps to the limits")
      }

      return mix
    }
  }

  none
}

fn Problem.all_limits(self) -> List<Limit> {
  claim every mix: [Int] {
    if mix.size == @stock.size { keeps_to_all(mix, result) == is_allowed(self, mix) }
  }

  count = @stock.size
  within_stock = List.filled_by(count, species => at_most(@stock[species], species, count))
  not_negative = List.filled_by(count, species => at_most(-1, species, count).opposite())
  within_stock + not_negative + @limits
}
