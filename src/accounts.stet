// Works out what a season with a given mix pays out and takes in.
part proofs/accounts

import ./food_web { Balance }
import ./fraction { Fraction, whole }
import ./pond { Carp, Feed, Money, Pond, Prices }
import ./rules { State, growth_kg, one }

pub data Line { name: Text, paid_out: Fraction, taken_in: Fraction }

// It has a line for each species, for each feed and for the other costs, and their totals.
pub data Accounts { lines: List<Line>, paid_out: Fraction, taken_in: Fraction }

// `balance` is the pond's with this mix.
pub fn of(pond: Pond, money: Money, mix: [Int], balance: Balance) -> Accounts {
  claim every state: State {
    if state.mix == mix and shows_feeds(balance, pond, state) { result.shows(pond, money, state) }
  }

  carp = List.filled_by(pond.carp.size, at => carp_line(pond, money, pond.carp[at], mix[at]))
  feeds = List.filled_by(
    pond.feeds.size,
    at => feed_line(pond, money, pond.feeds[at], balance.feeds[at].eaten),
  )
  other = Line { name: "other costs", paid_out: fraction.of(money.other_costs), taken_in: whole(0) }
  (young_costs, sales) = (carp.map(line => line.paid_out), carp.map(line => line.taken_in))
  feed_costs = feeds.map(line => line.paid_out)
  (for_young, for_feed) = (fraction.sum(young_costs), fraction.sum(feed_costs))
  taken_in = fraction.sum(sales)
  prove every state: State {
    if state.mix == mix and shows_feeds(balance, pond, state) {
      for_young.is_ratio(rules.young_cost(pond, money, state), state.parts * one)
        and for_feed.is_ratio(rules.feed_cost(pond, money, state), state.parts * rules.coin())
        and taken_in.is_ratio(rules.taken_in(pond, money, state), state.parts * growth_kg * one)
    }
  } by {
    young_costs_add_up(for_young, young_costs, pond, money, state)
    feed_costs_add_up(for_feed, feed_costs, pond, money, state)
    sales_add_up(taken_in, sales, pond, money, state)
  }

  Accounts {
    lines: carp + feeds + [other],
    paid_out: for_young.plus(for_feed).plus(other.paid_out),
    taken_in,
  }
}

pub fn Accounts.profit(self) -> Fraction {
  claim fraction.is_difference(result, @taken_in, @paid_out)

  @taken_in.minus(@paid_out)
}

fn carp_line(pond: Pond, money: Money, carp: Carp, batches: Int) -> Line {
  claim result.paid_out.is_ratio(
    batches * carp.batch_size * rules.price(money.young_per_fish, carp.name),
    one,
  )
  claim result.taken_in.is_ratio(
    batches * rules.batch_harvest(pond, carp) * rules.price(money.harvest_per_kg, carp.name),
    growth_kg * one,
  )

  fish = whole(batches).times(whole(carp.batch_size))
  harvest_kg = whole(batches).times(food_web.batch_harvest_kg(pond, carp))
  Line {
    name: carp.name,
    paid_out: fish.times(price(money.young_per_fish, carp.name)),
    taken_in: harvest_kg.times(price(money.harvest_per_kg, carp.name)),
  }
}

fn feed_line(pond: Pond, money: Money, feed: Feed, kg_day: Fraction) -> Line {
  claim every state: State {
    if kg_day.is_ratio(rules.eaten(pond, state, feed.name), state.parts * rules.flow_kg()) {
      result.paid_out.is_ratio(
        rules.eaten(pond, state, feed.name) * pond.season_days
          * rules.price(money.feed_per_kg, feed.name),
        state.parts * rules.coin(),
      )
    }
  }

  kg = kg_day.times(whole(pond.season_days))
  Line {
    name: feed.name,
    paid_out: kg.times(price(money.feed_per_kg, feed.name)),
    taken_in: whole(0),
  }
}

fn price(prices: Prices, name: Str) -> Fraction {
  claim result.is_ratio(rules.price(prices, name), one)

  fraction.of(prices.get(name) else panic("a pond that was read has every price"))
}

pub spec fn shows_feeds(balance: Balance, pond: Pond, state: State) -> Bool {
  state.parts > 0
    and balance.feeds.size >= pond.feeds.size
    and every at, feed in pond.feeds { balance.feeds[at].shows_feed(pond, state, feed) }
}

pub spec fn Accounts.shows(self, pond: Pond, money: Money, state: State) -> Bool {
  @paid_out.is_ratio(rules.paid_out(pond, money, state), state.parts * rules.coin())
    and @taken_in.is_ratio(rules.taken_in(pond, money, state), state.parts * growth_kg * one)
}
