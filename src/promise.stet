// Compares what a species yields with what's been promised to a buyer, by its exact weight.
import ./food_web
import ./fraction { Fraction, whole }
import ./pond { Carp, Pond }

// Each is in kg. A promise that's kept exactly has 0 to spare.
pub type Standing = spare(Fraction) | missing(Fraction)

pub fn standing(pond: Pond, carp: Carp, batches: Int) -> Standing {
  promised = fraction.of(carp.promised_kg)
  harvest = whole(batches).times(food_web.batch_harvest_kg(pond, carp))
  if promised.exceeds(harvest) { return :missing(promised.minus(harvest)) }
  :spare(harvest.minus(promised))
}
