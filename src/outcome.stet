// Compares what a mix would use with what's available, for one choice of early losses.
part proofs/outcome

import ./accounts { Accounts }
import ./food_web { Balance, Leftover, Web }
import ./fraction { Fraction, is_more, whole }
import ./oxygen { Night }
import ./pond { Carp, Money, Pond, budget_name, detritus_name, hatchery_name, oxygen_name }
import ./proofs/blends { Blend }
import ./rules { State, all, one }

// What a mix can run short of.
pub type Resource = food(Text) | oxygen | budget | hatchery(species: Text)

pub fn Resource.label(self) -> Text {
  match self {
    :food(name) => name
    :oxygen => oxygen_name
    :budget => budget_name
    :hatchery(_) => hatchery_name
  }
}

// Food is in kg a day, oxygen in mg/L overnight, money for the season, and the hatchery in fish.
pub data Usage { resource: Resource, used: Fraction, available: Fraction }

// What would come of stocking a mix. Every mix in a pond has the same resources in the same order.
pub data Outcome {
  mix: List<Int>,
  balance: Balance,
  night: Night,
  accounts: Accounts?,  // A pond without prices has none.
  usages: List<Usage>,
}

pub fn of(
  web: Web,
  mix: [Int],
  losses: [Int] = [],
  leftover: Leftover = :at_least_zero,
) -> Outcome {
  claim result.mix == mix
  claim result.usages.size == limit_count(web.pond) + web.pond.carp.size
  claim if every batches in mix { batches >= 0 } { rules.settles(web.pond, mix, losses) }

  // It uses no more than there is just when the mix keeps the rules.
  claim every state: State {
    if state.is_for(web.pond, mix, losses) {
      are_kept(result.usages) == rules.keeps_the_rules(web.pond, state)
    }
  }

  claim every state: State {
    if state.is_for(web.pond, mix, losses) { result.balance.shows(web.pond, state, leftover) }
  }

  claim every state: State {
    if state.is_for(web.pond, mix, losses) and leftover is :may_be_negative {
      every at in 0..limit_count(web.pond) { result.usages[at].shows(web.pond, state, at) }
    }
  }

  claim every state: State {
    if state.is_for(web.pond, mix, losses) { result.shows_money(web.pond, state) }
  }

  pond = web.pond
  balance = food_web.balance(web, mix, losses, leftover)
  night = oxygen.night(pond, balance)
  season = pond.money.map(money => accounts.of(pond, money, mix, balance))
  foods = balance.foods.map(food => {
    Usage { resource: :food(food.name), used: food.eaten, available: food.supplied }
  })

  air = Usage { resource: :oxygen, used: night.fall(), available: oxygen.allowed_fall(pond) }
  var budget = List<Usage>()
  if season is some(priced) and pond.money?.budget is some(most) {
    budget.push(Usage { resource: :budget, used: priced.paid_out, available: fraction.of(most) })
  }

  hatchery = List.filled_by(mix.size, at => hatchery_usage(pond.carp[at], mix[at]))
  usages = foods + [air] + budget + hatchery
  prove every state: State {
    if state.is_for(pond, mix, losses) { are_usages(usages, pond, state, leftover) }
  } by {
    count = natural_count(pond)
    prove balance.shows(pond, state, leftover)
    prove every at in 0..count - 1 {
      usages[at].used == balance.foods[at].eaten
        and usages[at].available == balance.foods[at].supplied
    }

    foods_show(usages, balance, pond, state, leftover)
    if is_all_exact(pond, state, leftover) {
      levels = oxygen.levels_of(pond, state)
      prove night.has_levels(levels)
      prove usages[count - 1].used.is_ratio(rules.fall_by_dawn(pond, state), levels.bottom)
      oxygen_shows(usages[count - 1], pond, state)
    }

    if pond.money is some(money) and money.budget is not none {
      prove accounts.shows_feeds(balance, pond, state)
      budget_shows(usages[count], pond, money, state)
    }

    prove every at, carp in pond.carp {
      usages[limit_count(pond) + at].is_kept() == (mix[at] * carp.batch_size <= carp.hatchery_fish)
    }
  }

  prove every state: State {
    if state.is_for(pond, mix, losses) { are_kept(usages) == rules.keeps_the_rules(pond, state) }
  } by {
    usages_are_the_rules(usages, pond, state, leftover)
  }

  Outcome { mix, balance, night, accounts: season, usages }
}

fn hatchery_usage(carp: Carp, batches: Int) -> Usage {
  claim result.used.is_ratio(batches * carp.batch_size, 1)
    and result.available.is_ratio(carp.hatchery_fish, 1)

  Usage {
    resource: :hatchery(carp.name),
    used: whole(batches).times(whole(carp.batch_size)),
    available: whole(carp.hatchery_fish),
  }
}

pub fn Usage.spare(self) -> Fraction {
  claim fraction.is_difference(result, @available, @used)

  @available.minus(@used)
}

// Using exactly what's available is allowed.
pub fn Usage.is_exceeded(self) -> Bool { @used.exceeds(@available) }

pub spec fn Usage.is_kept(self) -> Bool { not is_more(@used, @available) }

pub spec fn are_kept(usages: [Usage]) -> Bool {
  every usage in usages { usage.is_kept() }
}

pub spec fn Outcome.shows_money(self, pond: Pond, state: State) -> Bool {
  money = pond.money else return @accounts is none
  @accounts is some(season) and season.shows(pond, money, state)
}

// The first usages are the pond's own: each feed, each wild group, detritus and oxygen.
pub spec fn natural_count(pond: Pond) -> Int { pond.feeds.size + pond.wild.size + 2 }

// Those and any budget are the search's limits.
pub spec fn limit_count(pond: Pond) -> Int {
  natural_count(pond) + if pond.money?.budget is none { 0 } else { 1 }
}

// These are over `scale_at` times the state's parts.
pub spec data Amounts { used: Int, available: Int }

pub spec fn amounts_at(pond: Pond, state: State, at: Int) -> Amounts {
  opaque
  if pond.feeds.get(at) is some(feed) {
    Amounts {
      used: rules.eaten(pond, state, feed.name),
      available: rules.feed_supply(feed) * state.parts,
    }
  } else if pond.wild.get(at - pond.feeds.size) is some(wild) {
    Amounts {
      used: rules.eaten(pond, state, wild.name),
      available: rules.wild_supply(pond, wild) * state.parts,
    }
  } else if at == natural_count(pond) - 2 {
    Amounts {
      used: rules.eaten(pond, state, detritus_name) * all,
      available: rules.detritus_supply(pond, state),
    }
  } else if at == natural_count(pond) and pond.money is some(money) and money.budget is some(most) {
    Amounts {
      used: rules.paid_out(pond, money, state),
      available: most.units * rules.flow_kg() * state.parts,
    }
  } else {
    margin = pond.oxygen.dusk_mg_l.units - pond.oxygen.dawn_limit_mg_l.units
    Amounts {
      used: rules.fall_by_dawn(pond, state),
      available: margin * rules.water(pond) * state.parts,
    }
  }
}

pub spec fn spare_at(pond: Pond, state: State, at: Int) -> Int {
  amounts_at(pond, state, at).available - amounts_at(pond, state, at).used
}

pub spec fn scale_at(pond: Pond, at: Int) -> Int {
  opaque

  claim result > 0

  if at < natural_count(pond) - 2 {
    rules.flow_kg()
  } else if at == natural_count(pond) - 2 {
    rules.flow_kg() * all
  } else if at == natural_count(pond) {
    rules.coin()
  } else {
    rules.water(pond) * one
  }
}

pub spec fn Usage.shows(self, pond: Pond, state: State, at: Int) -> Bool {
  bottom = scale_at(pond, at) * state.parts
  @used.is_ratio(amounts_at(pond, state, at).used, bottom)
    and @available.is_ratio(amounts_at(pond, state, at).available, bottom)
}
