part of accounts

// Each kind of line adds up to the rules' total.

proof fn young_costs_add_up(
  total: Fraction,
  amounts: [Fraction],
  pond: Pond,
  money: Money,
  state: State,
) {
  require fraction.is_total(total, amounts), amounts.size == pond.carp.size, state.parts > 0
  require every at in 0..amounts.size {
    amounts[at].is_ratio(
      state.batches(at) * pond.carp[at].batch_size
        * rules.price(money.young_per_fish, pond.carp[at].name),
      one,
    )
  }

  claim total.is_ratio(rules.young_cost(pond, money, state), state.parts * one)

  tops = range_list(0, pond.carp.size).map(at => {
    state.batches(at) * state.parts * pond.carp[at].batch_size
      * rules.price(money.young_per_fish, pond.carp[at].name)
  })

  prove fraction.are_ratios(amounts, tops, state.parts * one)
}

proof fn feed_costs_add_up(
  total: Fraction,
  amounts: [Fraction],
  pond: Pond,
  money: Money,
  state: State,
) {
  require fraction.is_total(total, amounts), amounts.size == pond.feeds.size, state.parts > 0
  require every at in 0..amounts.size {
    amounts[at].is_ratio(
      rules.eaten(pond, state, pond.feeds[at].name) * pond.season_days
        * rules.price(money.feed_per_kg, pond.feeds[at].name),
      state.parts * rules.coin(),
    )
  }

  claim total.is_ratio(rules.feed_cost(pond, money, state), state.parts * rules.coin())

  tops = range_list(0, pond.feeds.size).map(at => {
    rules.eaten(pond, state, pond.feeds[at].name) * pond.season_days
      * rules.price(money.feed_per_kg, pond.feeds[at].name)
  })

  prove fraction.are_ratios(amounts, tops, state.parts * rules.coin())
}

proof fn sales_add_up(
  total: Fraction,
  amounts: [Fraction],
  pond: Pond,
  money: Money,
  state: State,
) {
  require fraction.is_total(total, amounts), amounts.size == pond.carp.size, state.parts > 0
  require every at in 0..amounts.size {
    amounts[at].is_ratio(
      state.batches(at) * rules.batch_harvest(pond, pond.carp[at])
        * rules.price(money.harvest_per_kg, pond.carp[at].name),
      growth_kg * one,
    )
  }

  claim total.is_ratio(rules.taken_in(pond, money, state), state.parts * growth_kg * one)

  tops = range_list(0, pond.carp.size).map(at => {
    state.batches(at) * state.parts * rules.batch_harvest(pond, pond.carp[at])
      * rules.price(money.harvest_per_kg, pond.carp[at].name)
  })

  prove fraction.are_ratios(amounts, tops, state.parts * growth_kg * one)
}
