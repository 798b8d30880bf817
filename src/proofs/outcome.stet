part of outcome

// Each rule is kept just when its resources aren't short.
pub proof fn spares_are_the_rules(pond: Pond, state: State) {
  claim rules.has_enough_food(pond, state) == every resource: Resource {
    if resource is :feed(_) | :wild(_) | :detritus { resource.spare(pond, state) >= 0 }
  }

  claim rules.has_enough_oxygen(pond, state) == (Resource.oxygen.spare(pond, state) >= 0)
  claim rules.is_within_budget(pond, state) == (Resource.budget.spare(pond, state) >= 0)
  claim if rules.is_steady(pond, state) {
    rules.keeps_the_rules(pond, state) == every resource: Resource {
      if resource.is_in(pond) { resource.spare(pond, state) >= 0 }
    }
  }

  prove every at, feed in pond.feeds {
    (Resource.feed(at).spare(pond, state) >= 0)
      == (rules.eaten(pond, state, feed.name) <= rules.feed_supply(feed) * state.parts)
  }

  prove every at, wild in pond.wild {
    (Resource.wild(at).spare(pond, state) >= 0)
      == (rules.eaten(pond, state, wild.name) <= rules.wild_supply(pond, wild) * state.parts)
  }

  prove Resource.detritus.spare(pond, state) == rules.rotting(pond, state)

  if rules.is_steady(pond, state) {
    prove every at, carp in pond.carp {
      (Resource.hatchery(at).spare(pond, state) >= 0)
        == (state.mix[at] * carp.batch_size <= carp.hatchery_fish)
    }
  }
}

// A wild group that isn't overeaten has some growth left to die.
pub proof fn some_is_left(pond: Pond, state: State, group: Size) {
  require rules.is_steady(pond, state), group < pond.wild.size, state.biomass(group) >= 0
  require Resource.wild(group).spare(pond, state) >= 0
  claim rules.wild_books(pond, state, group).dies >= 0

  prove rules.is_settled(pond, state, group)
}

// Detritus and oxygen are only inexact when a food is short, and that food's usage shows it.
proof fn usages_are_the_rules(usages: [Usage], pond: Pond, state: State, leftover: Leftover) {
  require rules.is_steady(pond, state), every amount in state.wild { amount >= 0 }
  require every resource: Resource {
    resource.is_in(pond) == any usage in usages { usage.resource == resource }
  }

  require every usage in usages {
    if usage.resource.is_exact(pond, state, leftover) { usage.shows(pond, state) }
  }

  claim are_kept(usages) == rules.keeps_the_rules(pond, state)

  spares_are_the_rules(pond, state)
  prove every usage in usages {
    if usage.resource.is_exact(pond, state, leftover) {
      usage.is_kept() == (usage.resource.spare(pond, state) >= 0)
    }
  }

  if are_kept(usages) or rules.keeps_the_rules(pond, state) {
    prove every group in 0..pond.wild.size { rules.wild_books(pond, state, group).dies >= 0 } by {
      some_is_left(pond, state, group)
    }

    prove Resource.detritus.is_in(pond) and Resource.detritus.spare(pond, state) >= 0
  }
}

pub proof fn spares_blend(pond: Pond, state: State, blend: Blend, resource: Resource) {
  require blend.makes(pond, state)
  claim resource.spare(pond, state) == blend.weigh(
    resource.spare(pond, blend.x),
    resource.spare(pond, blend.y),
    resource.spare(pond, blend.z),
  )

  // Each kind of resource is made of flows that blend.
  match resource {
    :feed(at) if pond.feeds.get(at) is some(feed) =>
      blends.eaten_blends(pond, state, blend, feed.name)
    :wild(at) if pond.wild.get(at) is some(wild) =>
      blends.eaten_blends(pond, state, blend, wild.name)
    :detritus | :oxygen => {
      blends.waste_and_breathing_blend(pond, state, blend)
      prove rules.rotting(pond, state) == blend.weigh(
        rules.rotting(pond, blend.x),
        rules.rotting(pond, blend.y),
        rules.rotting(pond, blend.z),
      )
      prove rules.fall_by_dawn(pond, state) == blend.weigh(
        rules.fall_by_dawn(pond, blend.x),
        rules.fall_by_dawn(pond, blend.y),
        rules.fall_by_dawn(pond, blend.z),
      )
    }
    :budget if pond.money is some(money) => {
      blends.young_cost_blends(pond, money, state, blend)
      blends.feed_cost_blends(pond, money, state, blend)
    }
    else => {}
  }
}
