// Estimates the oxygen at dawn on the season's last night, when the carp are heaviest.
import ./food_web { Balance }
import ./fraction { Fraction, whole }
import ./pond { Pond }

// What each cause takes from the water between dusk and dawn, or adds to it, in mg/L.
pub data Night { breathing: Fraction, mud: Fraction, rotting: Fraction, aerator: Fraction }

pub fn night(pond: Pond, balance: Balance) -> Night {
  area_m2 = fraction.of(pond.area_m2)
  liters = area_m2.times(fraction.of(pond.depth_m)).times(whole(1000))
  hours_per_liter = fraction.of(pond.oxygen.night_hours).over(liters)
  rotting_kg_h = balance.rotting.over(whole(24))
  Night {
    breathing: fraction.sum(balance.groups.map(group => group.oxygen_mg_h)).times(hours_per_liter),
    mud: area_m2.times(fraction.of(pond.oxygen.mud_mg_m2_h)).times(hours_per_liter),
    rotting: rotting_kg_h.times(fraction.of(pond.oxygen.decay_mg_kg)).times(hours_per_liter),
    aerator: fraction.of(pond.oxygen.aerator_g_h).times(whole(1000)).times(hours_per_liter),
  }
}

// This is negative if the aerator could give more than is used.
pub fn Night.fall(self) -> Fraction { @breathing.plus(@mud).plus(@rotting).minus(@aerator) }

pub fn allowed_fall(pond: Pond) -> Fraction {
  fraction.of(pond.oxygen.dusk_mg_l).minus(fraction.of(pond.oxygen.dawn_limit_mg_l))
}

// An aerator only replaces what's used, so dawn is never above dusk. The result is negative if the
// oxygen runs out before dawn.
pub fn Night.dawn_mg_l(self, pond: Pond) -> Fraction {
  dusk = fraction.of(pond.oxygen.dusk_mg_l)
  if @fall().sign() > 0 { dusk.minus(@fall()) } else { dusk }
}
