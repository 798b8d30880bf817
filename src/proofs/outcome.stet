part of outcome

// Nothing that's left of a food was raised to zero.
spec fn is_all_exact(pond: Pond, state: State, leftover: Leftover) -> Bool {
  leftover.is_exact(pond, state)
    and (leftover is :may_be_negative or rules.rotting(pond, state) >= 0)
}

spec fn are_usages(usages: [Usage], pond: Pond, state: State, leftover: Leftover) -> Bool {
  count = natural_count(pond)
  usages.size == limit_count(pond) + pond.carp.size
    and state.mix.size == pond.carp.size
    and (every at in 0..count - 2 { usages[at].shows(pond, state, at) })
    and (not leftover.is_exact(pond, state) or usages[count - 2].shows(pond, state, count - 2))
    and (not is_all_exact(pond, state, leftover) or usages[count - 1].shows(pond, state, count - 1))
    and (limit_count(pond) == count or usages[count].shows(pond, state, count))
    and (every at, carp in pond.carp {
      usages[limit_count(pond) + at].is_kept()
        == (state.mix[at] * carp.batch_size <= carp.hatchery_fish)
    })
    and every amount in state.wild { amount >= 0 }
}

proof fn foods_show(
  usages: [Usage],
  balance: Balance,
  pond: Pond,
  state: State,
  leftover: Leftover,
) {
  count = natural_count(pond)

  require balance.shows(pond, state, leftover), usages.size >= count, state.parts > 0
  require every at in 0..count - 1 {
    usages[at].used == balance.foods[at].eaten
      and usages[at].available == balance.foods[at].supplied
  }

  claim every at in 0..count - 2 { usages[at].shows(pond, state, at) } by {
    if at < pond.feeds.size {
      prove balance.foods[at].shows_feed(pond, state, pond.feeds[at])
    }
  }

  claim if leftover.is_exact(pond, state) { usages[count - 2].shows(pond, state, count - 2) }
}

proof fn oxygen_shows(usage: Usage, pond: Pond, state: State) {
  require state.parts > 0
  require usage.used.is_ratio(
    rules.fall_by_dawn(pond, state),
    rules.water(pond) * one * state.parts,
  )
  require usage.available.is_ratio(
    pond.oxygen.dusk_mg_l.units - pond.oxygen.dawn_limit_mg_l.units,
    one,
  )
  claim usage.shows(pond, state, natural_count(pond) - 1)
}

proof fn budget_shows(usage: Usage, pond: Pond, money: Money, state: State) {
  require state.parts > 0, identical(pond.money, some(money))
  require usage.used.is_ratio(rules.paid_out(pond, money, state), state.parts * rules.coin())
  require money.budget is some(most) and usage.available.is_ratio(most.units, one)
  claim usage.shows(pond, state, natural_count(pond))
}

proof fn kept_if_spare(usage: Usage, pond: Pond, state: State, at: Int) {
  require usage.shows(pond, state, at)
  claim usage.is_kept() == (spare_at(pond, state, at) >= 0)
}

pub proof fn spares_are_the_rules(pond: Pond, state: State) {
  count = natural_count(pond)
  claim rules.has_enough_food(pond, state)
    == every at in 0..count - 1 { spare_at(pond, state, at) >= 0 }
  claim rules.has_enough_oxygen(pond, state) == (spare_at(pond, state, count - 1) >= 0)
  claim rules.is_within_budget(pond, state)
    == (limit_count(pond) == count or spare_at(pond, state, count) >= 0)

  prove every at, wild in pond.wild {
    (spare_at(pond, state, pond.feeds.size + at) >= 0)
      == (rules.eaten(pond, state, wild.name) <= rules.wild_supply(pond, wild) * state.parts)
  }

  prove spare_at(pond, state, count - 2) == rules.rotting(pond, state)
}

// A wild group that isn't overeaten has some growth left to die.
pub proof fn some_is_left(pond: Pond, state: State, group: Int) {
  require rules.is_steady(pond, state), 0 <= group < pond.wild.size, state.biomass(group) >= 0
  require spare_at(pond, state, pond.feeds.size + group) >= 0
  claim rules.wild_books(pond, state, group).dies >= 0

  prove rules.is_settled(pond, state, group)
}

proof fn usages_are_the_rules(usages: [Usage], pond: Pond, state: State, leftover: Leftover) {
  require rules.is_steady(pond, state), are_usages(usages, pond, state, leftover)
  claim are_kept(usages) == rules.keeps_the_rules(pond, state)

  count = natural_count(pond)
  spares_are_the_rules(pond, state)

  if every at in 0..count - 2 { spare_at(pond, state, at) >= 0 } {
    prove every group in 0..pond.wild.size { rules.wild_books(pond, state, group).dies >= 0 } by {
      some_is_left(pond, state, group)
    }

    kept_if_spare(usages[count - 2], pond, state, count - 2)
  }
}

pub proof fn spares_blend(pond: Pond, state: State, blend: Blend, at: Int) {
  require blend.makes(pond, state)
  claim spare_at(pond, state, at) == blend.weigh(
    spare_at(pond, blend.x, at),
    spare_at(pond, blend.y, at),
    spare_at(pond, blend.z, at),
  )

  // Each kind of resource is made of flows that blend.
  if pond.feeds.get(at) is some(feed) {
    blends.eaten_blends(pond, state, blend, feed.name)
  } else if pond.wild.get(at - pond.feeds.size) is some(wild) {
    blends.eaten_blends(pond, state, blend, wild.name)
  } else if at == natural_count(pond) and pond.money is some(money) and money.budget is not none {
    blends.young_cost_blends(pond, money, state, blend)
    blends.feed_cost_blends(pond, money, state, blend)
  } else {
    blends.waste_and_breathing_blend(pond, state, blend)
    prove rules.rotting(pond, state) == blend.weigh(
      rules.rotting(pond, blend.x),
      rules.rotting(pond, blend.y),
      rules.rotting(pond, blend.z),
    )
    prove rules.fall_by_dawn(pond, state) == blend.weigh(
      rules.fall_by_dawn(pond, blend.x),
      rules.fall_by_dawn(pond, blend.y),
      rules.fall_by_dawn(pond, blend.z),
    )
  }
}
