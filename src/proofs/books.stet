// A steady pond that has enough food keeps rule 5.
import ../food_web { Balance }
import ../outcome
import ../pond { Feeding, Pond, detritus_name }
import ../rules { State, all, one }

pub proof fn hold_if_fed(balance: Balance, pond: Pond, state: State) {
  require rules.is_steady(pond, state),
    rules.has_enough_food(pond, state),
    balance.shows(pond, state, :at_least_zero)
  claim food_web.show_books(balance.groups, pond, state) and rules.books_balance(pond, state)
  claim if rules.fits_together(pond) { rules.nothing_comes_from_nowhere(pond, state) }

  prove every group in 0..pond.wild.size { rules.wild_books(pond, state, group).dies >= 0 } by {
    outcome.some_is_left(pond, state, group)
  }

  each_group_balances(pond, state)
  if rules.fits_together(pond) { the_whole_balances(pond, state) }
}

proof fn growth_is_not_negative(pond: Pond, state: State) {
  require rules.is_steady(pond, state), every amount in state.wild { amount >= 0 }
  claim every amount in rules.carp_growth(pond, state) { amount >= 0 }
  claim every amount in rules.wild_growth(pond, state) { amount >= 0 }
}

proof fn each_group_balances(pond: Pond, state: State) {
  require rules.is_steady(pond, state), every amount in state.wild { amount >= 0 }
  require every group in 0..pond.wild.size { rules.wild_books(pond, state, group).dies >= 0 }
  claim rules.books_balance(pond, state)

  growth_is_not_negative(pond, state)
  prove every at, wild in pond.wild {
    rules.wild_books(pond, state, at).eaten >= 0
      and rules.wild_books(pond, state, at).droppings >= 0
  } by {
    food_web.eaten_is_not_negative(
      rules.carp_feedings(pond),
      rules.carp_growth(pond, state),
      wild.name,
    )
  }
}

spec fn are_distinct(foods: [Text]) -> Bool {
  every at in 0..foods.size {
    every earlier in 0..at { foods[earlier] != foods[at] }
  }
}

// What an animal puts out for its growth, in growth and droppings. A plant eats nothing for it.
spec fn put_out(feeding: Feeding?) -> Int {
  if feeding is none { 0 } else { one * all + rules.passed_out(feeding) }
}

// All of a diet is charged to some food.
proof fn diet_is_charged(feeding: Feeding, foods: [Text]) {
  require are_distinct(foods), rules.is_possible(feeding, foods)
  claim foods.sum(food => rules.need(feeding, food)) >= put_out(feeding)

  entries = feeding.diet_percent.entry_list()
  kg = feeding.kg_per_kg_growth.units

  // Each share names just one food, so adding up by food is the same as adding up by share.
  sum_by_rows_or_columns(
    foods,
    entries,
    (food, entry) => if food == entry.key { kg * entry.value.units } else { 0 },
    food => rules.need(feeding, food),
    entry => kg * entry.value.units,
  )
}

// The food that these eaters take covers their growth and their droppings.
proof fn eaters_are_charged(feedings: [Feeding?], growth: [Int], foods: [Text]) {
  require are_distinct(foods), growth.size == feedings.size, every amount in growth { amount >= 0 }
  require every each in feedings {
    if each is some(feeding) { rules.is_possible(feeding, foods) }
  }

  claim foods.sum(food => rules.eaten_by(feedings, growth, food))
    >= range_list(0, feedings.size).sum(at => growth[at] * put_out(feedings[at]))

  last = feedings.size - 1
  if last < 0 { return }

  eaters_are_charged(feedings[..last], growth[..last], foods)
  last_eater_adds(feedings, growth, foods)
  if feedings[last] is some(feeding) { diet_is_charged(feeding, foods) }
  prove foods.sum(food => rules.need(feedings[last], food)) >= put_out(feedings[last])
  prove range_list(0, feedings.size).sum(at => growth[at] * put_out(feedings[at]))
    == range_list(0, last).sum(at => growth[..last][at] * put_out(feedings[..last][at]))
      + growth[last] * put_out(feedings[last])
}

proof fn last_eater_adds(feedings: [Feeding?], growth: [Int], foods: [Text]) {
  require growth.size == feedings.size, feedings.size > 0

  last = feedings.size - 1
  claim foods.sum(food => rules.eaten_by(feedings, growth, food))
    == foods.sum(food => rules.eaten_by(feedings[..last], growth[..last], food))
      + growth[last] * foods.sum(food => rules.need(feedings[last], food))

  if foods.last() is some(name) {
    prove rules.eaten_by(feedings, growth, name)
      == rules.eaten_by(feedings[..last], growth[..last], name)
        + growth[last] * rules.need(feedings[last], name)
    last_eater_adds(feedings, growth, foods[..foods.size - 1])
  }
}

spec fn wild_put_out(pond: Pond, state: State) -> Int {
  range_list(0, pond.wild.size)
    .sum(at => rules.wild_growth(pond, state)[at] * put_out(rules.wild_feedings(pond)[at]))
}

spec fn carp_put_out(pond: Pond, state: State) -> Int {
  range_list(0, pond.carp.size)
    .sum(at => rules.carp_growth(pond, state)[at] * put_out(rules.carp_feedings(pond)[at]))
}

proof fn all_are_charged(pond: Pond, state: State) {
  require rules.is_steady(pond, state),
    rules.fits_together(pond),
    every amount in state.wild { amount >= 0 }
  claim rules.eaten(pond, state, detritus_name)
      + pond.feeds.sum(feed => rules.eaten(pond, state, feed.name))
      + pond.wild.sum(wild => rules.eaten(pond, state, wild.name))
    >= wild_put_out(pond, state) + carp_put_out(pond, state)

  foods = rules.food_names(pond)
  prove are_distinct(foods)
  growth_is_not_negative(pond, state)
  eaters_are_charged(rules.carp_feedings(pond), rules.carp_growth(pond, state), foods)
  eaters_are_charged(rules.wild_feedings(pond), rules.wild_growth(pond, state), foods)
  prove foods.sum(food => rules.eaten(pond, state, food))
    >= wild_put_out(pond, state) + carp_put_out(pond, state)
}

proof fn what_is_put_out(pond: Pond, state: State) {
  claim rules.books(pond, state).sum(group => group.harvested)
      + rules.waste(pond, state)
      + pond.wild.sum(wild => rules.eaten(pond, state, wild.name))
    == wild_put_out(pond, state)
      + carp_put_out(pond, state)
      + range_list(0, pond.wild.size).sum(at => if pond.wild[at].feeding is none {
        rules.wild_books(pond, state, at).produces
      } else {
        0
      })

  what_carp_put_out(pond, state, pond.carp.size)
  what_wild_put_out(pond, state, pond.wild.size)
}

proof fn what_wild_put_out(pond: Pond, state: State, count: Int) {
  require 0 <= count <= pond.wild.size
  claim rules.books(pond, state)[..count]
        .sum(group => group.harvested + group.dies + group.droppings)
      + pond.wild[..count].sum(wild => rules.eaten(pond, state, wild.name))
    == range_list(0, count)
        .sum(at => rules.wild_growth(pond, state)[at] * put_out(rules.wild_feedings(pond)[at]))
      + range_list(0, count).sum(at => if pond.wild[at].feeding is none {
        rules.wild_books(pond, state, at).produces
      } else {
        0
      })

  if count > 0 {
    what_wild_put_out(pond, state, count - 1)
    (group, wild) = (rules.books(pond, state)[count - 1], pond.wild[count - 1])
    prove group == rules.wild_books(pond, state, count - 1)
    prove group.harvested + group.dies + group.droppings + rules.eaten(pond, state, wild.name)
      == rules.wild_growth(pond, state)[count - 1] * put_out(rules.wild_feedings(pond)[count - 1])
        + if wild.feeding is none { group.produces } else { 0 }
  }
}

proof fn what_carp_put_out(pond: Pond, state: State, count: Int) {
  require 0 <= count <= pond.carp.size
  claim rules.books(pond, state)[pond.wild.size..pond.wild.size + count]
      .sum(group => group.harvested + group.dies + group.droppings)
    == range_list(0, count)
      .sum(at => rules.carp_growth(pond, state)[at] * put_out(rules.carp_feedings(pond)[at]))

  if count > 0 {
    what_carp_put_out(pond, state, count - 1)
    group = rules.books(pond, state)[pond.wild.size + count - 1]
    prove group == rules.carp_books(pond, state, count - 1)
    prove group.harvested + group.dies + group.droppings
      == rules.carp_growth(pond, state)[count - 1] * put_out(rules.carp_feedings(pond)[count - 1])
  }
}

proof fn the_whole_balances(pond: Pond, state: State) {
  require rules.is_steady(pond, state),
    rules.fits_together(pond),
    rules.books_balance(pond, state),
    every amount in state.wild { amount >= 0 }
  claim rules.nothing_comes_from_nowhere(pond, state)

  all_are_charged(pond, state)
  what_is_put_out(pond, state)
  prove rules.waste(pond, state) >= 0
}
