part of food_web

// The carp of this mix, with nothing else in the pond.
spec fn alone(mix: [Int], losses: [Int]) -> State { State { mix, losses, wild: [], parts: 1 } }

spec fn Eaters.are_carp(self, pond: Pond, mix: [Int], losses: [Int]) -> Bool {
  mix.size == pond.carp.size
    and (every batches in mix { batches >= 0 })
    and identical(@feedings, rules.carp_feedings(pond))
    and are_ratios(@produces, rules.carp_growth(pond, alone(mix, losses)), growth_kg)
}

// These fractions are the biomass of every steady state with this mix, and there is such a state.
spec fn is_the_biomass(biomass: [Fraction], pond: Pond, mix: [Int], losses: [Int]) -> Bool {
  opaque
  rules.settles(pond, mix, losses) and every state: State {
    if state.is_for(pond, mix, losses) {
      are_ratios(biomass, state.wild, state.parts * rules.biomass_kg)
        and every amount in state.wild { amount >= 0 }
    }
  }
}

spec fn factor_of(wild: Wild, other: Wild, is_same: Bool) -> Int {
  opaque

  claim is_same or result <= 0

  match wild.biomass_g_m2 {
    :measured(_) => if is_same { one * all * all } else { 0 }
    :at_most(_) => (
      (if is_same { wild.edible_percent.units * one } else { 0 })
        - rules.need(other.feeding, wild.name)
    ) * other.growth_percent_day.units
  }
}

spec fn total_of(pond: Pond, mix: [Int], losses: [Int], wild: Wild) -> Int {
  match wild.biomass_g_m2 {
    :measured(_) => rules.top_biomass(pond, wild) * all * all
    :at_most(_) => rules.eaten_by(
      rules.carp_feedings(pond),
      rules.carp_growth(pond, alone(mix, losses)),
      wild.name,
    )
  }
}

spec fn factors_of(pond: Pond, group: Int) -> [Int] {
  wild = pond.wild.get(group) else return []
  range_list(0, pond.wild.size)
    .map(other => factor_of(wild, pond.wild[other], other == group) * rules.biomass_kg)
}

spec fn row_of(pond: Pond, mix: [Int], losses: [Int], group: Int) -> Row {
  wild = pond.wild.get(group) else return Row { factors: [], total: 0, bottom: 0 }
  Row {
    factors: factors_of(pond, group),
    total: total_of(pond, mix, losses, wild),
    bottom: rules.flow_kg(),
  }
}

spec fn rows_of(pond: Pond, mix: [Int], losses: [Int]) -> [Row] {
  range_list(0, pond.wild.size).map(group => row_of(pond, mix, losses, group))
}

spec fn is_solver_of(solver: Solver, pond: Pond) -> Bool {
  opaque
  every stocked: State {
    if every batches in stocked.mix { batches >= 0 } {
      solver.is_for(rows_of(pond, stocked.mix, stocked.losses))
    }
  }
}

proof fn rows_only_take(pond: Pond, mix: [Int], losses: [Int]) {
  require every batches in mix { batches >= 0 }
  claim equations.only_take(rows_of(pond, mix, losses))

  growth = rules.carp_growth(pond, alone(mix, losses))
  prove every amount in growth { amount >= 0 }
}

pub proof fn eaten_is_not_negative(feedings: [Feeding?], growth: [Int], food_name: Str) {
  require every amount in growth { amount >= 0 }
  claim rules.eaten_by(feedings, growth, food_name) >= 0
}

proof fn unmeasured_left_side(pond: Pond, state: State, mix: [Int], losses: [Int], group: Int) {
  require 0 <= group < pond.wild.size, pond.wild[group].biomass_g_m2 is :at_most(_)

  wild = pond.wild[group]
  row = row_of(pond, mix, losses, group)
  edible = state.biomass(group) * wild.growth_percent_day.units * wild.edible_percent.units * one
  growth = rules.wild_growth(pond, state)
  feedings = rules.wild_feedings(pond)
  claim row.left_side(state.wild)
    == rules.biomass_kg * (edible - rules.eaten_by(feedings, growth, wild.name))

  (amount, name) = (edible, wild.name)
  sums.sums_blend(
    pond.wild.size,
    at => row.factor(at) * (state.wild.get(at) else 0),
    rules.biomass_kg,
    at => if at == group { amount } else { 0 },
    -rules.biomass_kg,
    at => (growth.get(at) else 0) * rules.need(feedings.get(at) else none, name),
    0,
    _ => 0,
  )
  prove range_list(0, pond.wild.size).sum(at => if at == group { amount } else { 0 }) == amount
}

proof fn no_gain_is_a_runaway(pond: Pond, mix: [Int], losses: [Int]) {
  require every unknowns: Ratios {
    not equations.all_gain(unknowns.tops, rows_of(pond, mix, losses))
  }

  claim rules.has_a_runaway(pond)

  prove every state: State { not rules.has_a_surplus(pond, state) } by {
    if rules.has_a_surplus(pond, state) {
      prove every group in 0..pond.wild.size {
        row_of(pond, mix, losses, group).left_side(state.wild) > 0
      } by {
        if pond.wild[group].biomass_g_m2 is :measured(_) {
          equations.one_factor(row_of(pond, mix, losses, group), group, state.wild)
        } else {
          unmeasured_left_side(pond, state, mix, losses, group)
        }
      }

      unknowns = Ratios { tops: state.wild, bottom: 1 }
      prove equations.all_gain(unknowns.tops, rows_of(pond, mix, losses))
    }
  }
}

proof fn row_says_settled(pond: Pond, state: State, group: Int) {
  require 0 <= group < pond.wild.size, state.wild.size == pond.wild.size
  claim rules.is_settled(pond, state, group)
    == (row_of(pond, state.mix, state.losses, group).left_side(state.wild)
      == row_of(pond, state.mix, state.losses, group).total * (state.parts * rules.biomass_kg))

  wild = pond.wild[group]
  row = row_of(pond, state.mix, state.losses, group)
  if wild.biomass_g_m2 is :measured(_) {
    equations.one_factor(row, group, state.wild)
  } else {
    unmeasured_left_side(pond, state, state.mix, state.losses, group)
    single = rules.carp_growth(pond, alone(state.mix, state.losses))
    blends.eating_blends(
      rules.carp_feedings(pond),
      wild.name,
      rules.carp_growth(pond, state),
      state.parts,
      single,
      0,
      single,
      0,
      single,
    )
  }
}

proof fn rows_say_steady(pond: Pond, state: State) {
  require state.mix.size == pond.carp.size, every batches in state.mix { batches >= 0 }
  claim rules.is_steady(pond, state) == equations.solves(
    Ratios { tops: state.wild, bottom: state.parts * rules.biomass_kg },
    rows_of(pond, state.mix, state.losses),
  )

  rows = rows_of(pond, state.mix, state.losses)
  if state.wild.size == pond.wild.size {
    prove every group in 0..pond.wild.size {
      rules.is_settled(pond, state, group)
        == (rows[group].left_side(state.wild)
          == rows[group].total * (state.parts * rules.biomass_kg))
    } by {
      row_says_settled(pond, state, group)
    }
  }
}

// A web has a steady balance with any mix and any early losses.
pub proof fn always_settles(web: Web, mix: [Int], losses: [Int]) {
  pond = web.pond

  require mix.size == pond.carp.size, every batches in mix { batches >= 0 }

  claim rules.settles(pond, mix, losses)

  stocked = alone(mix, losses)
  rows = rows_of(pond, stocked.mix, stocked.losses)
  equations.has_a_solution(web.solver, rows, rules.biomass_kg)
  prove every unknowns: Ratios {
    if equations.solves(unknowns, rows) and unknowns.bottom % rules.biomass_kg == 0 {
      rules.settles(pond, mix, losses)
    }
  } by {
    found = State { mix, losses, wild: unknowns.tops, parts: unknowns.bottom / rules.biomass_kg }
    rows_say_steady(pond, found)
  }
}

proof fn answer_is_steady(biomass: [Fraction], pond: Pond, mix: [Int], losses: [Int]) {
  require mix.size == pond.carp.size, every batches in mix { batches >= 0 }
  require equations.is_answer(biomass, rows_of(pond, mix, losses))
  claim is_the_biomass(biomass, pond, mix, losses)

  common = fraction.over_one_bottom(biomass, rules.biomass_kg)
  found = State { mix, losses, wild: common.tops, parts: common.bottom / rules.biomass_kg }
  rows_say_steady(pond, found)
  prove rules.is_steady(pond, found)
  prove every state: State {
    if state.is_for(pond, mix, losses) {
      are_ratios(biomass, state.wild, state.parts * rules.biomass_kg)
        and every amount in state.wild { amount >= 0 }
    }
  } by {
    rows_say_steady(pond, state)
  }
}

spec fn are_all_eaters(eaters: (Eaters, Eaters), pond: Pond, state: State) -> Bool {
  state.parts > 0
    and identical(eaters.0.feedings, rules.carp_feedings(pond))
    and identical(eaters.1.feedings, rules.wild_feedings(pond))
    and are_ratios(eaters.0.produces, rules.carp_growth(pond, state), state.parts * growth_kg)
    and are_ratios(eaters.1.produces, rules.wild_growth(pond, state), state.parts * growth_kg)
}

proof fn carp_eat(eaters: Eaters, groups: [Group], pond: Pond, mix: [Int], losses: [Int]) {
  require groups.size == pond.carp.size, eaters.produces.size == groups.size
  require every at in 0..groups.size {
    eaters.produces[at] == groups[at].produces
      and groups[at].shows(rules.carp_books(pond, alone(mix, losses), at), 1)
  }

  claim are_ratios(eaters.produces, rules.carp_growth(pond, alone(mix, losses)), growth_kg)
}

proof fn carp_eat_in_parts(eaters: Eaters, pond: Pond, state: State) {
  require eaters.are_carp(pond, state.mix, state.losses), state.parts > 0
  claim are_ratios(eaters.produces, rules.carp_growth(pond, state), state.parts * growth_kg)
}

proof fn shows_in_parts(group: Group, books: Books, split: Books, parts: Int) {
  require group.shows(books, 1),
    parts > 0,
    blends.is_blend_of_books(split, parts, books, 0, books, 0, books)
  claim group.shows(split, parts)
}
