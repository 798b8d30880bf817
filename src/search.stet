// Finds the best mix, in whole batches, by branch and bound. It knows nothing of ponds.
import big { Integer }
import ./cuts
import ./limits { Limit, at_most, contradict, total }
import ./simplex { Corner }

// Each list has a number for each species: a batch's yield, and the batches that can be bought.
pub data Problem { yields: List<Integer>, stock: List<Int>, limits: List<Limit> }

// The mixes that keep to these limits. `corner` is where the search for their best point resumes.
data Region { limits: List<Limit>, corner: Corner }

// Returns an allowed mix with the largest yield, or none if no mix is allowed.
pub fn best_mix(problem: Problem) -> List<Int>? {
  var best: List<Int>? = none
  while find_mix(problem, best) is some(better) { best = better }
  best
}

// Returns an allowed mix that yields more than `to_beat`, or none if there isn't one.
fn find_mix(problem: Problem, to_beat: List<Int>?) -> List<Int>? {
  var rules = problem.all_limits()
  if to_beat is some(mix) {
    rules.push(Limit { uses: problem.yields, room: total(problem.yields, mix) }.opposite())
  }

  species_count = problem.stock.size
  directions = cuts.directions(species_count)
  var waiting: List<Region> = [
    Region { limits: rules, corner: Corner(problem.yields, problem.stock) },
  ]
  while waiting.pop() is some(next) {
    var region = next
    if region.corner.settle(region.limits) is some(weights) {
      if not contradict(region.limits, weights, species_count) {
        panic("the simplex's weights are sound")
      }
    } else if cuts.choose(region.corner, directions) is some(cut) {
      waiting.push(Region { ..region, limits: region.limits + [cut.opposite()] })
      region.limits.push(cut)
      waiting.push(region)
    } else {
      mix = cuts.whole_batches(region.corner)
      if not rules.all(limit => limit.allows(mix)) { panic("a settled corner keeps to the limits") }
      return mix
    }
  }

  none
}

fn Problem.all_limits(self) -> List<Limit> {
  count = @stock.size
  within_stock = List.filled_by(count, species => at_most(@stock[species], species, count))
  not_negative = List.filled_by(count, species => at_most(-1, species, count).opposite())
  within_stock + not_negative + @limits
}
