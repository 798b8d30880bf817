// Compares what a species yields with what's been promised to a buyer, by its exact weight.
import big { Integer }
import ./food_web
import ./fraction { Fraction, whole }
import ./limits { Limit }
import ./pond { Carp, Pond }

// Each is in kg. A promise that's kept exactly has 0 to spare.
pub type Standing = spare(Fraction) | missing(Fraction)

pub fn standing(pond: Pond, carp: Carp, batches: Int) -> Standing {
  promised = fraction.of(carp.promised_kg)
  harvest = whole(batches).times(food_web.batch_harvest_kg(pond, carp))
  if promised.exceeds(harvest) { return :missing(promised.minus(harvest)) }
  :spare(harvest.minus(promised))
}

// The fewest batches that keep the promise. It may be far more than any hatchery has.
pub fn batches_needed(pond: Pond, carp: Carp) -> Integer {
  fraction.of(carp.promised_kg).over(food_web.batch_harvest_kg(pond, carp)).ceiling()
}

pub fn fish_needed(pond: Pond, carp: Carp) -> Integer {
  batches_needed(pond, carp).mul_int(carp.batch_size)
}

// A species that isn't promised gets no limit, and so costs the search nothing.
pub fn as_limits(pond: Pond) -> List<Limit> {
  var found = List<Limit>()
  for at, carp in pond.carp {
    if carp.is_promised() {
      found.push(limits.no_fewer(batches_needed(pond, carp), at, pond.carp.size))
    }
  }

  found
}
