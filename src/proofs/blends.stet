// The rules are linear: a weighted sum of states has the same weighted sum of their flows.
import ./sums
import ../pond { Feeding, Money, Pond }
import ../rules { Books, State }

// It stands for `a * x + b * y + c * z`.
pub spec data Blend { a: Int, x: State, b: Int, y: State, c: Int, z: State }

pub inline spec fn Blend.weigh(self, of_x: Int, of_y: Int, of_z: Int) -> Int {
  @a * of_x + @b * of_y + @c * of_z
}

pub spec fn Blend.makes(self, pond: Pond, state: State) -> Bool {
  state.parts == @weigh(@x.parts, @y.parts, @z.parts)
    and (every at in 0..pond.wild.size {
      state.biomass(at) == @weigh(@x.biomass(at), @y.biomass(at), @z.biomass(at))
    })
    and every at in 0..pond.carp.size {
      state.batches(at) * state.parts
          == @weigh(@x.batches(at) * @x.parts, @y.batches(at) * @y.parts, @z.batches(at) * @z.parts)
        and rules.living(pond, state, at) == @weigh(
          rules.living(pond, @x, at),
          rules.living(pond, @y, at),
          rules.living(pond, @z, at),
        )
    }
}

pub spec fn is_blend_of_books(
  blend: Books,
  a: Int,
  x: Books,
  b: Int,
  y: Books,
  c: Int,
  z: Books,
) -> Bool {
  blend.produces == a * x.produces + b * y.produces + c * z.produces
    and blend.eaten == a * x.eaten + b * y.eaten + c * z.eaten
    and blend.harvested == a * x.harvested + b * y.harvested + c * z.harvested
    and blend.dies == a * x.dies + b * y.dies + c * z.dies
    and blend.droppings == a * x.droppings + b * y.droppings + c * z.droppings
    and blend.oxygen == a * x.oxygen + b * y.oxygen + c * z.oxygen
}

pub proof fn eating_blends(
  feedings: [Feeding?],
  food_name: Str,
  blend: [Int],
  a: Int,
  x: [Int],
  b: Int,
  y: [Int],
  c: Int,
  z: [Int],
) {
  require blend.size == x.size == y.size == z.size == feedings.size
  require every at in 0..feedings.size { blend[at] == a * x[at] + b * y[at] + c * z[at] }
  claim rules.eaten_by(feedings, blend, food_name)
    == a * rules.eaten_by(feedings, x, food_name)
      + b * rules.eaten_by(feedings, y, food_name)
      + c * rules.eaten_by(feedings, z, food_name)

  sums.sums_blend(
    feedings.size,
    at => (blend.get(at) else 0) * rules.need(feedings.get(at) else none, food_name),
    a,
    at => (x.get(at) else 0) * rules.need(feedings.get(at) else none, food_name),
    b,
    at => (y.get(at) else 0) * rules.need(feedings.get(at) else none, food_name),
    c,
    at => (z.get(at) else 0) * rules.need(feedings.get(at) else none, food_name),
  )
}

pub proof fn eaten_blends(pond: Pond, state: State, blend: Blend, food: Str) {
  require blend.makes(pond, state)
  claim rules.eaten(pond, state, food) == blend.weigh(
    rules.eaten(pond, blend.x, food),
    rules.eaten(pond, blend.y, food),
    rules.eaten(pond, blend.z, food),
  )

  eating_blends(
    rules.carp_feedings(pond),
    food,
    rules.carp_growth(pond, state),
    blend.a,
    rules.carp_growth(pond, blend.x),
    blend.b,
    rules.carp_growth(pond, blend.y),
    blend.c,
    rules.carp_growth(pond, blend.z),
  )
  eating_blends(
    rules.wild_feedings(pond),
    food,
    rules.wild_growth(pond, state),
    blend.a,
    rules.wild_growth(pond, blend.x),
    blend.b,
    rules.wild_growth(pond, blend.y),
    blend.c,
    rules.wild_growth(pond, blend.z),
  )
}

proof fn wild_books_blend(pond: Pond, state: State, blend: Blend, at: Int) {
  require blend.makes(pond, state), 0 <= at < pond.wild.size
  claim is_blend_of_books(
    rules.wild_books(pond, state, at),
    blend.a,
    rules.wild_books(pond, blend.x, at),
    blend.b,
    rules.wild_books(pond, blend.y, at),
    blend.c,
    rules.wild_books(pond, blend.z, at),
  )

  eaten_blends(pond, state, blend, pond.wild[at].name)
}

proof fn carp_books_blend(pond: Pond, state: State, blend: Blend, at: Int) {
  require blend.makes(pond, state), 0 <= at < pond.carp.size
  claim is_blend_of_books(
    rules.carp_books(pond, state, at),
    blend.a,
    rules.carp_books(pond, blend.x, at),
    blend.b,
    rules.carp_books(pond, blend.y, at),
    blend.c,
    rules.carp_books(pond, blend.z, at),
  )
}

proof fn totals_blend(all: [Books], a: Int, x: [Books], b: Int, y: [Books], c: Int, z: [Books]) {
  require all.size == x.size == y.size == z.size
  require every at in 0..all.size { is_blend_of_books(all[at], a, x[at], b, y[at], c, z[at]) }
  claim all.sum(group => group.dies + group.droppings)
    == a * x.sum(group => group.dies + group.droppings)
      + b * y.sum(group => group.dies + group.droppings)
      + c * z.sum(group => group.dies + group.droppings)
  claim all.sum(group => group.oxygen)
    == a * x.sum(group => group.oxygen)
      + b * y.sum(group => group.oxygen)
      + c * z.sum(group => group.oxygen)

  last = all.size - 1
  if last >= 0 {
    totals_blend(all[..last], a, x[..last], b, y[..last], c, z[..last])
  }
}

pub proof fn waste_and_breathing_blend(pond: Pond, state: State, blend: Blend) {
  require blend.makes(pond, state)
  claim rules.waste(pond, state) == blend.weigh(
    rules.waste(pond, blend.x),
    rules.waste(pond, blend.y),
    rules.waste(pond, blend.z),
  )
  claim rules.breathing(pond, state) == blend.weigh(
    rules.breathing(pond, blend.x),
    rules.breathing(pond, blend.y),
    rules.breathing(pond, blend.z),
  )

  all = rules.books(pond, state)
  (x, y, z) = (rules.books(pond, blend.x), rules.books(pond, blend.y), rules.books(pond, blend.z))
  prove every at in 0..all.size {
    is_blend_of_books(all[at], blend.a, x[at], blend.b, y[at], blend.c, z[at])
  } by {
    if at < pond.wild.size {
      wild_books_blend(pond, state, blend, at)
    } else {
      carp_books_blend(pond, state, blend, at - pond.wild.size)
    }
  }

  totals_blend(all, blend.a, x, blend.b, y, blend.c, z)
}

pub proof fn blend_is_settled(pond: Pond, state: State, blend: Blend, group: Int) {
  require blend.makes(pond, state), 0 <= group < pond.wild.size
  require rules.is_settled(pond, blend.x, group),
    rules.is_settled(pond, blend.y, group),
    rules.is_settled(pond, blend.z, group)
  claim rules.is_settled(pond, state, group)

  eaten_blends(pond, state, blend, pond.wild[group].name)
}

// This puts `sums_blend` in terms of states.
proof fn terms_blend(count: Int, state: State, blend: Blend, term: fn(State, Int) -> Int) {
  require every at in 0..count {
    term(state, at) == blend.weigh(term(blend.x, at), term(blend.y, at), term(blend.z, at))
  }

  claim range_list(0, count).sum(at => term(state, at)) == blend.weigh(
    range_list(0, count).sum(at => term(blend.x, at)),
    range_list(0, count).sum(at => term(blend.y, at)),
    range_list(0, count).sum(at => term(blend.z, at)),
  )

  sums.sums_blend(
    count,
    at => term(state, at),
    blend.a,
    at => term(blend.x, at),
    blend.b,
    at => term(blend.y, at),
    blend.c,
    at => term(blend.z, at),
  )
}

pub proof fn young_cost_blends(pond: Pond, money: Money, state: State, blend: Blend) {
  require blend.makes(pond, state)
  claim rules.young_cost(pond, money, state) == blend.weigh(
    rules.young_cost(pond, money, blend.x),
    rules.young_cost(pond, money, blend.y),
    rules.young_cost(pond, money, blend.z),
  )

  terms_blend(pond.carp.size, state, blend, (each, at) => {
    if pond.carp.get(at) is some(carp) {
      each.batches(at) * each.parts * carp.batch_size * rules.price(money.young_per_fish, carp.name)
    } else {
      0
    }
  })
}

pub proof fn feed_cost_blends(pond: Pond, money: Money, state: State, blend: Blend) {
  require blend.makes(pond, state)
  claim rules.feed_cost(pond, money, state) == blend.weigh(
    rules.feed_cost(pond, money, blend.x),
    rules.feed_cost(pond, money, blend.y),
    rules.feed_cost(pond, money, blend.z),
  )

  prove every feed in pond.feeds {
    rules.eaten(pond, state, feed.name) == blend.weigh(
      rules.eaten(pond, blend.x, feed.name),
      rules.eaten(pond, blend.y, feed.name),
      rules.eaten(pond, blend.z, feed.name),
    )
  } by {
    eaten_blends(pond, state, blend, feed.name)
  }

  terms_blend(pond.feeds.size, state, blend, (each, at) => {
    if pond.feeds.get(at) is some(feed) {
      rules.eaten(pond, each, feed.name) * pond.season_days
        * rules.price(money.feed_per_kg, feed.name)
    } else {
      0
    }
  })
}

proof fn taken_in_blends(pond: Pond, money: Money, state: State, blend: Blend) {
  require blend.makes(pond, state)
  claim rules.taken_in(pond, money, state) == blend.weigh(
    rules.taken_in(pond, money, blend.x),
    rules.taken_in(pond, money, blend.y),
    rules.taken_in(pond, money, blend.z),
  )

  terms_blend(pond.carp.size, state, blend, (each, at) => {
    if pond.carp.get(at) is some(carp) {
      each.batches(at) * each.parts * rules.batch_harvest(pond, carp)
        * rules.price(money.harvest_per_kg, carp.name)
    } else {
      0
    }
  })
}

pub proof fn profit_blends(pond: Pond, money: Money, state: State, blend: Blend) {
  require blend.makes(pond, state)
  claim rules.profit(pond, money, state) == blend.weigh(
    rules.profit(pond, money, blend.x),
    rules.profit(pond, money, blend.y),
    rules.profit(pond, money, blend.z),
  )

  young_cost_blends(pond, money, state, blend)
  feed_cost_blends(pond, money, state, blend)
  taken_in_blends(pond, money, state, blend)
}
