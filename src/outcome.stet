// Compares what a mix would use with what's available, for one choice of early losses.
part proofs/outcome

import ./accounts { Accounts }
import ./food_web { Balance, Leftover, Web }
import ./fraction { Fraction, is_more, whole }
import ./oxygen { Night }
import ./pond { Pond, budget_name, detritus_name, hatchery_name, oxygen_name }
import ./proofs/blends { Blend }
import ./rules { State, all, one }

// What a mix can run short of. A feed, a wild group or a species is given by its position in the
// pond's list of them.
pub type Resource = feed(Size) | wild(Size) | detritus | oxygen | budget | hatchery(species: Size)

// Food is in kg a day, oxygen in mg/L overnight, money for the season, and the hatchery in fish.
pub data Usage { resource: Resource, used: Fraction, available: Fraction }

// What would come of stocking a mix.
pub data Outcome {
  mix: List<Int>,
  balance: Balance,
  night: Night,
  accounts: Accounts?,  // A pond without prices has none.
}

// Lists the pond's resources, in the order that the report names them.
fn resources(pond: Pond) -> List<Resource> {
  claim every resource: Resource { result.has(resource) == resource.is_in(pond) }

  shared_resources(pond) + List.filled_by(pond.carp.size, species => Resource.hatchery(species))
}

// The species share all but the hatchery, where each has its own stock.
pub fn shared_resources(pond: Pond) -> List<Resource> {
  claim every resource: Resource { result.has(resource) == resource.is_shared_in(pond) }

  var found = List.filled_by(pond.feeds.size, at => Resource.feed(at))
    + List.filled_by(pond.wild.size, at => Resource.wild(at))
    + [Resource.detritus, Resource.oxygen]
  if pond.money?.budget is not none { found.push(:budget) }
  found
}

pub fn Resource.label(self, pond: Pond) -> Text {
  match self {
    :feed(at) => pond.feeds[at].name
    :wild(at) => pond.wild[at].name
    :detritus => detritus_name
    :oxygen => oxygen_name
    :budget => budget_name
    :hatchery(_) => hatchery_name
  }
}

pub fn of(
  web: Web,
  mix: [Int],
  losses: [Int] = [],
  leftover: Leftover = :at_least_zero,
) -> Outcome {
  claim result.mix == mix and mix.size == web.pond.carp.size
  claim if every batches in mix { batches >= 0 } { rules.settles(web.pond, mix, losses) }
  claim every state: State {
    if state.is_for(web.pond, mix, losses) { result.shows(web.pond, state, leftover) }
  }

  pond = web.pond
  balance = food_web.balance(web, mix, losses, leftover)
  night = oxygen.night(pond, balance)
  season = pond.money.map(money => accounts.of(pond, money, mix, balance))
  Outcome { mix, balance, night, accounts: season }
}

pub fn Outcome.usages(self, pond: Pond) -> List<Usage> {
  claim every usage in result { usage.resource.is_in(pond) }
  claim every resource: Resource {
    if resource.is_in(pond) {
      any usage in result { usage.resource == resource }
    }
  }

  // The mix uses no more than there is just when it keeps the rules.
  claim every state: State {
    every leftover: Leftover {
      if @shows(pond, state, leftover) { are_kept(result) == rules.keeps_the_rules(pond, state) }
    }
  }

  found = resources(pond).map(resource => @usage(pond, resource))
  prove every state: State {
    every leftover: Leftover {
      if @shows(pond, state, leftover) { are_kept(found) == rules.keeps_the_rules(pond, state) }
    }
  } by {
    usages_are_the_rules(found, pond, state, leftover)
  }

  found
}

pub fn Outcome.usage(self, pond: Pond, resource: Resource) -> Usage {
  claim result.resource == resource
  claim every state: State {
    every leftover: Leftover {
      if @shows(pond, state, leftover) and resource.is_exact(pond, state, leftover) {
        result.shows(pond, state)
      }
    }
  }

  (used, available) = match resource {
    :feed(at) => (@balance.feeds[at].eaten, @balance.feeds[at].supplied)
    :wild(at) => (@balance.wild[at].eaten, @balance.wild[at].supplied)
    :detritus => (@balance.detritus.eaten, @balance.detritus.supplied)
    :oxygen => (@night.fall(), oxygen.allowed_fall(pond))
    :budget => {
      season = @accounts else panic("a pond with a budget has prices")
      (season.paid_out, fraction.of(pond.money?.budget else panic("the pond has this resource")))
    }
    :hatchery(species) => {
      carp = pond.carp[species]
      (whole(@mix[species]).times(whole(carp.batch_size)), whole(carp.hatchery_fish))
    }
  }

  Usage { resource, used, available }
}

pub fn Usage.spare(self) -> Fraction {
  claim fraction.is_difference(result, @available, @used)

  @available.minus(@used)
}

// Using exactly what's available is allowed.
pub fn Usage.is_exceeded(self) -> Bool { @used.exceeds(@available) }

pub spec fn Usage.is_kept(self) -> Bool { not is_more(@used, @available) }

pub spec fn are_kept(usages: [Usage]) -> Bool {
  every usage in usages { usage.is_kept() }
}

pub spec fn Resource.is_in(self, pond: Pond) -> Bool {
  match self {
    :feed(at) => at < pond.feeds.size
    :wild(at) => at < pond.wild.size
    :detritus | :oxygen => true
    :budget => pond.money?.budget is not none
    :hatchery(species) => species < pond.carp.size
  }
}

pub spec fn Resource.is_shared_in(self, pond: Pond) -> Bool {
  @is_in(pond) and self is not :hatchery(_)
}

// The pond has this resource, and its figures don't rest on a leftover that was raised to zero.
pub spec fn Resource.is_exact(self, pond: Pond, state: State, leftover: Leftover) -> Bool {
  match self {
    :detritus => leftover.is_exact(pond, state)
    :oxygen => leftover.is_exact(pond, state)
      and (leftover is :may_be_negative or rules.rotting(pond, state) >= 0)
    :feed(_) | :wild(_) | :budget | :hatchery(_) => @is_in(pond)
  }
}

// The outcome has this steady state's figures.
pub spec fn Outcome.shows(self, pond: Pond, state: State, leftover: Leftover) -> Bool {
  rules.is_steady(pond, state)
    and @mix == state.mix
    and @balance.shows(pond, state, leftover)
    and @shows_money(pond, state)
    and (not Resource.oxygen.is_exact(pond, state, leftover)
      or @night.has_levels(oxygen.levels_of(pond, state)))
}

pub spec fn Outcome.shows_money(self, pond: Pond, state: State) -> Bool {
  money = pond.money else return @accounts is none
  @accounts is some(season) and season.shows(pond, money, state)
}

pub spec fn Usage.shows(self, pond: Pond, state: State) -> Bool {
  amounts = @resource.amounts(pond, state)
  bottom = @resource.scale(pond) * state.parts
  @used.is_ratio(amounts.used, bottom) and @available.is_ratio(amounts.available, bottom)
}

// These are over the resource's scale times the state's parts.
pub spec data Amounts { used: Int, available: Int }

// Both are 0 for a resource that the pond doesn't have.
pub spec fn Resource.amounts(self, pond: Pond, state: State) -> Amounts {
  opaque
  match self {
    :feed(at) if pond.feeds.get(at) is some(feed) => Amounts {
      used: rules.eaten(pond, state, feed.name),
      available: rules.feed_supply(feed) * state.parts,
    }
    :wild(at) if pond.wild.get(at) is some(wild) => Amounts {
      used: rules.eaten(pond, state, wild.name),
      available: rules.wild_supply(pond, wild) * state.parts,
    }
    :detritus => Amounts {
      used: rules.eaten(pond, state, detritus_name) * all,
      available: rules.detritus_supply(pond, state),
    }
    :oxygen => {
      margin = pond.oxygen.dusk_mg_l.units - pond.oxygen.dawn_limit_mg_l.units
      Amounts {
        used: rules.fall_by_dawn(pond, state),
        available: margin * rules.water(pond) * state.parts,
      }
    }
    :budget if pond.money is some(money) and money.budget is some(most) => Amounts {
      used: rules.paid_out(pond, money, state),
      available: most.units * rules.flow_kg() * state.parts,
    }
    :hatchery(species) if pond.carp.get(species) is some(carp) => Amounts {
      used: state.batches(species) * state.parts * carp.batch_size,
      available: carp.hatchery_fish * state.parts,
    }
    else => Amounts { used: 0, available: 0 }
  }
}

pub spec fn Resource.scale(self, pond: Pond) -> Int {
  opaque

  claim result > 0

  match self {
    :feed(_) | :wild(_) => rules.flow_kg()
    :detritus => rules.flow_kg() * all
    :oxygen => rules.water(pond) * one
    :budget => rules.coin()
    :hatchery(_) => 1
  }
}

pub spec fn Resource.spare(self, pond: Pond, state: State) -> Int {
  @amounts(pond, state).available - @amounts(pond, state).used
}
