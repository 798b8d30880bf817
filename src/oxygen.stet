// Estimates the oxygen at dawn on the season's last night, when the carp are heaviest.
import ./food_web { Balance, Group }
import ./fraction { Fraction, Ratios, are_ratios, whole }
import ./pond { Pond }
import ./rules { State, all, one }

// What each cause takes from the water between dusk and dawn, or adds to it, in mg/L.
pub data Night { breathing: Fraction, mud: Fraction, rotting: Fraction, aerator: Fraction }

pub fn night(pond: Pond, balance: Balance) -> Night {
  claim every state: State {
    if food_web.show_books(balance.groups, pond, state) and balance.shows_rotting(pond, state) {
      result.has_levels(levels_of(pond, state))
    }
  }

  Night {
    breathing: by_breathing(pond, balance.groups),
    mud: by_mud(pond),
    rotting: by_rotting(pond, balance.rotting),
    aerator: by_aerator(pond),
  }
}

// Turns mg an hour into mg/L overnight.
fn hours_per_liter(pond: Pond) -> Fraction {
  claim result.is_ratio(
    pond.oxygen.night_hours.units * 1000,
    pond.area_m2.units * pond.depth_m.units,
  )

  liters = fraction.of(pond.area_m2).times(fraction.of(pond.depth_m)).times(whole(1000))
  fraction.of(pond.oxygen.night_hours).over(liters)
}

fn by_breathing(pond: Pond, groups: [Group]) -> Fraction {
  claim every state: State {
    if food_web.show_books(groups, pond, state) {
      is_level(result, rules.used_by_breathing(pond, state), pond, state.parts)
    }
  }

  each_mg_h = groups.map(group => group.oxygen_mg_h)
  mg_h = fraction.sum(each_mg_h)
  prove every state: State {
    if food_web.show_books(groups, pond, state) {
      mg_h.is_ratio(rules.breathing(pond, state), state.parts * rules.growth_kg * one)
    }
  } by {
    tops = rules.books(pond, state).map(group => group.oxygen)
    prove are_ratios(each_mg_h, tops, state.parts * rules.growth_kg * one)
  }

  mg_h.times(hours_per_liter(pond))
}

fn by_mud(pond: Pond) -> Fraction {
  claim is_level(result, rules.used_by_mud(pond), pond, 1)

  fraction.of(pond.area_m2).times(fraction.of(pond.oxygen.mud_mg_m2_h)).times(hours_per_liter(pond))
}

fn by_rotting(pond: Pond, kg_day: Fraction) -> Fraction {
  claim every state: State {
    if kg_day.is_ratio(rules.rotting(pond, state), state.parts * rules.flow_kg() * all) {
      is_level(result, rules.used_by_rotting(pond, state), pond, state.parts)
    }
  }

  kg_day.over(whole(24)).times(fraction.of(pond.oxygen.decay_mg_kg)).times(hours_per_liter(pond))
}

fn by_aerator(pond: Pond) -> Fraction {
  claim is_level(result, rules.added_by_aerator(pond), pond, 1)

  fraction.of(pond.oxygen.aerator_g_h).times(whole(1000)).times(hours_per_liter(pond))
}

// This is negative if the aerator could give more than is used.
pub fn Night.fall(self) -> Fraction {
  claim every levels: Ratios {
    if @has_levels(levels) {
      result.is_ratio(
        levels.tops[0] + levels.tops[1] + levels.tops[2] - levels.tops[3],
        levels.bottom,
      )
    }
  }

  @breathing.plus(@mud).plus(@rotting).minus(@aerator)
}

pub fn allowed_fall(pond: Pond) -> Fraction {
  claim result.is_ratio(pond.oxygen.dusk_mg_l.units - pond.oxygen.dawn_limit_mg_l.units, one)

  fraction.of(pond.oxygen.dusk_mg_l).minus(fraction.of(pond.oxygen.dawn_limit_mg_l))
}

// An aerator only replaces what's used, so dawn is never above dusk. The result is negative if the
// oxygen runs out before dawn.
pub fn Night.dawn_mg_l(self, pond: Pond) -> Fraction {
  dusk = fraction.of(pond.oxygen.dusk_mg_l)
  if @fall().sign() > 0 { dusk.minus(@fall()) } else { dusk }
}

pub inline spec fn is_level(mg_l: Fraction, oxygen: Int, pond: Pond, parts: Int) -> Bool {
  mg_l.is_ratio(oxygen, rules.water(pond) * one * parts)
}

pub spec fn Night.has_levels(self, levels: Ratios) -> Bool {
  levels.tops.size == 4
    and @breathing.is_ratio(levels.tops[0], levels.bottom)
    and @mud.is_ratio(levels.tops[1], levels.bottom)
    and @rotting.is_ratio(levels.tops[2], levels.bottom)
    and @aerator.is_ratio(levels.tops[3], levels.bottom)
}

pub spec fn levels_of(pond: Pond, state: State) -> Ratios {
  Ratios {
    tops: [
      rules.used_by_breathing(pond, state),
      rules.used_by_mud(pond) * state.parts,
      rules.used_by_rotting(pond, state),
      rules.added_by_aerator(pond) * state.parts,
    ],
    bottom: rules.water(pond) * one * state.parts,
  }
}
