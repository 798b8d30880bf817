// Finds the best mix, in whole batches, by branch and bound. It knows nothing of ponds. The
// simplex, the cuts and the survey only make proposals, and each mix that's taken or region that's
// dropped is checked.
import big { Integer }
import ./cuts
import ./limits { Limit, amount_at, at_least, at_most, contradict, keeps_to_all, sum_of, total }
import ./simplex { Corner }
import ./survey

// Each list has a number for each species: a batch's yield, which may be negative, and the batches
// that can be bought.
pub data Problem { yields: List<Integer>, stock: List<Int>, limits: List<Limit> }

// The mixes that keep to these limits. `corner` is where the search for their best point resumes.
data Region { limits: List<Limit>, corner: Corner, directions: List<List<Integer>> }

// Once it has a mix, the search may ask for any that's better, or first for ones that are much
// better. Both end at the same yield, but of mixes that tie, they may not end at the same one.
pub type Pace = steps | leaps

// Goals that are missed cost the most, so after this many it asks if any better mix is left at all.
const max_misses = 4

type Finding = found(List<Int>) | empty | undecided

pub spec fn is_allowed(problem: Problem, mix: [Int]) -> Bool {
  mix.size == problem.stock.size
    and every species, batches in mix { 0 <= batches <= problem.stock[species] }
    and keeps_to_all(mix, problem.limits)
}

pub spec fn yield_of(problem: Problem, mix: [Int]) -> Int { sum_of(problem.yields, mix, mix.size) }

// Returns an allowed mix with the largest yield, or none if no mix is allowed.
pub fn best_mix(problem: Problem, pace: Pace = :steps) -> List<Int>? {
  claim if result is some(mix) { is_allowed(problem, mix) }
  claim every other: [Int] {
    if is_allowed(problem, other) {
      result is some(mix) and yield_of(problem, mix) >= yield_of(problem, other)
    }
  }

  var top = Corner(problem.yields, problem.stock)
  _ = top.settle(problem.all_limits())  // If they contradict each other, find_mix will check that.

  var best = try good_mix(problem, top), ceiling = simplex.divide(top.point.yields, top.scale)
  loop {
    if pace is :leaps { leap(problem, top, edit best, edit ceiling) }
    best = find_mix(problem, top, total(problem.yields, best).add_int(1)) else return best
  }
}

// Keeps halving the gap between the best mix's yield and the most that any could have.
fn leap(problem: Problem, top: Corner, edit best: List<Int>, edit ceiling: Integer) {
  claim if is_allowed(problem, old best) { is_allowed(problem, best) }

  var misses = 0
  while misses < max_misses {
    reached = total(problem.yields, best)
    if reached.compare(ceiling) >= 0 { return }
    goal = simplex.divide(reached.add(ceiling).add_int(1), Integer.from_int(2))
    if find_mix(problem, top, goal) is some(better) {
      best = better
    } else {
      ceiling = goal.sub_int(1)
      misses += 1
    }
  }
}

// Of the allowed mixes with the most gain, returns one with the largest yield. `gains` has a
// batch's gain for each species.
pub fn best_mix_by(gains: [Integer], problem: Problem) -> List<Int>? {
  require problem.yields.all(amount => amount.sign() >= 0)
  claim if result is some(mix) { is_allowed(problem, mix) }
  claim every other: [Int] {
    if is_allowed(problem, other) {
      result is some(mix) and is_as_good(gains, problem, mix, other)
    }
  }

  // The least gain outweighs the whole stock's yield, so one search settles both.
  weight = total(problem.yields, problem.stock).add_int(1)
  yields = List.filled_by(problem.stock.size, at => problem.yields[at].add(gains[at].mul(weight)))
  weighted = Problem { ..problem, yields }
  best = best_mix(weighted, :leaps)
  prove every other: [Int] {
    if is_allowed(problem, other) { best is some(mix) and is_as_good(gains, problem, mix, other) }
  } by {
    if best is some(mix) {
      gain_comes_first(gains, problem, weight.value(), weighted.yields, mix, other)
    }
  }

  best
}

proof fn gain_comes_first(
  gains: [Integer],
  problem: Problem,
  weight: Int,
  both: [Integer],
  mix: [Int],
  other: [Int],
) {
  count = problem.stock.size

  require is_allowed(problem, mix), is_allowed(problem, other)
  require every amount in problem.yields { amount.value() >= 0 }
  require weight > yield_of(problem, problem.stock)
  require every at in 0..count {
    amount_at(both, at) == amount_at(problem.yields, at) + weight * amount_at(gains, at)
  }

  require sum_of(both, mix, count) >= sum_of(both, other, count)

  claim is_as_good(gains, problem, mix, other)

  limits.sums_add(problem.yields, gains, weight, both, mix, count)
  limits.sums_add(problem.yields, gains, weight, both, other, count)
  stock_yields_most(problem, mix, count)
  stock_yields_most(problem, other, count)
}

proof fn stock_yields_most(problem: Problem, mix: [Int], count: Int) {
  require is_allowed(problem, mix), every amount in problem.yields { amount.value() >= 0 }
  claim 0 <= sum_of(problem.yields, mix, count) <= sum_of(problem.yields, problem.stock, count)

  if count > 0 { stock_yields_most(problem, mix, count - 1) }
}

pub spec fn is_as_good(gains: [Integer], problem: Problem, mix: [Int], other: [Int]) -> Bool {
  lead = sum_of(gains, mix, mix.size) - sum_of(gains, other, other.size)
  lead > 0 or (lead == 0 and yield_of(problem, mix) >= yield_of(problem, other))
}

// Aims just under the most that fractions of batches would yield, and lowers its aim until it finds
// a mix. A high aim leaves little to search, where a low one could wander among poor mixes.
fn good_mix(problem: Problem, top: Corner) -> List<Int>? {
  claim if result is some(mix) { is_allowed(problem, mix) }
  claim every mix: [Int] {
    if is_allowed(problem, mix) { result is not none }
  }

  floor = problem.least_yield()
  ceiling = simplex.divide(top.point.yields, top.scale)
  var shortfall = Integer.from_int(1)
  loop {
    goal = ceiling.sub(shortfall)
    if find_mix(problem, top, goal) is some(mix) { return mix }
    if goal.compare(floor) <= 0 { return none }
    shortfall = shortfall.mul_int(2)
  }
}

// The whole stock of each species that yields less than nothing, and no other fish, yields this.
fn Problem.least_yield(self) -> Integer {
  claim every mix: [Int] {
    if is_allowed(self, mix) { yield_of(self, mix) >= result.value() }
  }

  worst = List.filled_by(@stock.size, at => if @yields[at].negative { @stock[at] } else { 0 })
  total(@yields, worst)
}

// Returns an allowed mix that yields at least `goal`, or none if there isn't one.
fn find_mix(problem: Problem, top: Corner, goal: Integer) -> List<Int>? {
  claim if result is some(mix) {
    is_allowed(problem, mix) and yield_of(problem, mix) >= goal.value()
  }

  claim every mix: [Int] {
    if is_allowed(problem, mix) and yield_of(problem, mix) >= goal.value() { result is not none }
  }

  rules = problem.all_limits() + [at_least(problem.yields, goal)]
  directions = cuts.directions(top, goal, problem.stock)
  var waiting: List<Region> = [Region { limits: rules, corner: top, directions }]
  while waiting.pop() is some(region) {
    invariant every mix: [Int] {
      if mix.size == problem.stock.size and keeps_to_all(mix, rules) {
        any region in waiting { keeps_to_all(mix, region.limits) }
      }
    }

    match region.skim(problem.stock.size) {
      :found(mix) => {
        if mix.size != problem.stock.size or not rules.all(limit => limit.allows(mix)) {
          panic("a settled corner keeps to the limits")
        }

        return mix
      }
      :empty => {}
      :undecided => {
        split = survey.split(region.limits, problem.stock, region.directions)
        below = Limit { uses: split.across, room: split.middle.sub_int(1) }
        above = Limit { uses: split.across, room: split.middle }.opposite()

        // The middle is searched first, since that's where the region has the most room for a mix.
        waiting.push(region.part([below], split.directions))
        waiting.push(region.part([above], split.directions))
        waiting.push(region.part([below.opposite(), above.opposite()], split.directions))
      }
    }
  }

  none
}

fn Region.part(self, more: [Limit], directions: [List<Integer>]) -> Region {
  Region { limits: @limits + more, corner: @corner, directions }
}

// Looks for a mix by cutting off one best corner after another. That's usually quick, but with poor
// directions it can shave off slivers without end. So it gives up after about the work of a survey.
fn Region.skim(self, species_count: Size) -> Finding {
  claim every mix: [Int] {
    if result is :empty and mix.size == species_count { not keeps_to_all(mix, @limits) }
  }

  max_steps = 2 * species_count * species_count + 10
  max_limits = @limits.size + 4 * species_count
  var waiting: List<Region> = [self]
  for _ in 0..max_steps {
    invariant every mix: [Int] {
      if mix.size == species_count and keeps_to_all(mix, @limits) {
        any region in waiting { keeps_to_all(mix, region.limits) }
      }
    }

    var region = waiting.pop() else return :empty
    if region.corner.settle(region.limits) is some(weights) {
      if not contradict(region.limits, weights, species_count) {
        panic("the simplex's weights show a contradiction")
      }
    } else {
      cut = cuts.choose(region.corner, region.directions)
        else return :found(cuts.whole_batches(region.corner))
      if region.limits.size == max_limits { return :undecided }
      waiting.push(Region { ..region, limits: region.limits + [cut.opposite()] })
      region.limits.push(cut)
      waiting.push(region)
    }
  }

  :undecided
}

fn Problem.all_limits(self) -> List<Limit> {
  claim every mix: [Int] {
    if mix.size == @stock.size { keeps_to_all(mix, result) == is_allowed(self, mix) }
  }

  count = @stock.size
  within_stock = List.filled_by(count, species => at_most(@stock[species], species, count))
  not_negative = List.filled_by(count, species => at_most(-1, species, count).opposite())
  within_stock + not_negative + @limits
}
