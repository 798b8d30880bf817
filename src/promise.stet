// Compares what a species yields with what's been promised to a buyer, by its exact weight.
import big { Integer }
import ./food_web
import ./fraction { Fraction, whole }
import ./limits { Limit, keeps_to_all }
import ./pond { Carp, Pond }
import ./rules { growth_kg }

// Each is in kg. A promise that's kept exactly has 0 to spare.
pub type Standing = spare(Fraction) | missing(Fraction)

pub fn standing(pond: Pond, carp: Carp, batches: Int) -> Standing {
  spec beyond = rules.beyond_promise(pond, carp, batches)
  claim match result {
    :spare(kg) => beyond >= 0 and kg.is_ratio(beyond, growth_kg)
    :missing(kg) => beyond < 0 and kg.is_ratio(-beyond, growth_kg)
  }

  promised = fraction.of(carp.promised_kg)
  harvest = whole(batches).times(food_web.batch_harvest_kg(pond, carp))
  if promised.exceeds(harvest) { return :missing(promised.minus(harvest)) }
  :spare(harvest.minus(promised))
}

// The fewest batches that keep the promise. It may be far more than any hatchery has.
pub fn batches_needed(pond: Pond, carp: Carp) -> Integer {
  claim every batches: Int {
    (batches >= result.value()) == (rules.beyond_promise(pond, carp, batches) >= 0)
  }

  exact = fraction.of(carp.promised_kg).over(food_web.batch_harvest_kg(pond, carp))
  needed = exact.ceiling()
  spec promised = carp.promised_kg.units * 1000 * rules.all
  spec batch = rules.batch_harvest(pond, carp)
  prove exact.is_ratio(promised, batch)
  prove (needed.value() - 1) * batch < promised <= needed.value() * batch
  needed
}

pub fn fish_needed(pond: Pond, carp: Carp) -> Integer {
  batches_needed(pond, carp).mul_int(carp.batch_size)
}

// A species that isn't promised gets no limit, and so costs the search nothing.
pub fn as_limits(pond: Pond) -> List<Limit> {
  claim every mix: [Int] {
    if mix.size == pond.carp.size and (every batches in mix { batches >= 0 }) {
      keeps_to_all(mix, result) == rules.keeps_promises(pond, mix)
    }
  }

  var found = List<Limit>()
  for at, carp in pond.carp {
    if carp.is_promised() {
      found.push(limits.no_fewer(batches_needed(pond, carp), at, pond.carp.size))
    }
  }

  found
}
