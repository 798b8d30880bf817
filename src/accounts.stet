// Works out what a season with a given mix pays out and takes in.
import ./food_web { Balance }
import ./fraction { Fraction, whole }
import ./pond { Carp, Feed, Money, Pond, Prices }

pub data Line { name: Text, paid_out: Fraction, taken_in: Fraction }

// It has a line for each species, for each feed and for the other costs, and their totals.
pub data Accounts { lines: List<Line>, paid_out: Fraction, taken_in: Fraction }

// `balance` is the pond's with this mix.
pub fn of(pond: Pond, money: Money, mix: [Int], balance: Balance) -> Accounts {
  carp = List.filled_by(pond.carp.size, at => carp_line(pond, money, pond.carp[at], mix[at]))
  feeds = List.filled_by(
    pond.feeds.size,
    at => feed_line(pond, money, pond.feeds[at], balance.foods[at].eaten),
  )
  other = Line { name: "other costs", paid_out: fraction.of(money.other_costs), taken_in: whole(0) }
  for_fish = fraction.sum(carp.map(line => line.paid_out))
  for_feed = fraction.sum(feeds.map(line => line.paid_out))
  Accounts {
    lines: carp + feeds + [other],
    paid_out: for_fish.plus(for_feed).plus(other.paid_out),
    taken_in: fraction.sum(carp.map(line => line.taken_in)),
  }
}

pub fn Accounts.profit(self) -> Fraction { @taken_in.minus(@paid_out) }

fn carp_line(pond: Pond, money: Money, carp: Carp, batches: Int) -> Line {
  fish = whole(batches).times(whole(carp.batch_size))
  harvest_kg = whole(batches).times(food_web.batch_harvest_kg(pond, carp))
  Line {
    name: carp.name,
    paid_out: fish.times(price(money.young_per_fish, carp.name)),
    taken_in: harvest_kg.times(price(money.harvest_per_kg, carp.name)),
  }
}

fn feed_line(pond: Pond, money: Money, feed: Feed, kg_day: Fraction) -> Line {
  kg = kg_day.times(whole(pond.season_days))
  Line {
    name: feed.name,
    paid_out: kg.times(price(money.feed_per_kg, feed.name)),
    taken_in: whole(0),
  }
}

fn price(prices: Prices, name: Str) -> Fraction {
  fraction.of(prices.get(name) else panic("a pond that was read has every price"))
}
