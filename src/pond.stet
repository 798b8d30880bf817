// The figures that an adviser enters, and the checks on them. Each field's name has its unit.
import json { Json }
import ./fraction
import ./rules

pub type Figure = Decimal(6)
pub type Amount = Figure where it >= 0, "can't be negative"
pub type Positive = Figure where it > 0, "must be more than 0"
pub type Percent = Figure where 0 <= it <= 100, "must be from 0 to 100"
pub type PositivePercent = Figure where 0 < it <= 100, "must be more than 0, and at most 100"
pub type Hours = Figure where 0 < it <= 24, "must be more than 0, and at most 24"
pub type Count = Int where 0 <= it <= max_count, "can't be negative, or have over 18 digits"
pub type PositiveCount = Int where it >= 1, "must be at least 1"
pub type Name = Text where is_name(it), "must be one line, and not blank"

// This leaves an Int room to count one batch more than a hatchery has.
pub const max_count = 999_999_999_999_999_999

// Diets call the dead matter in the pond by this name.
pub const detritus_name = "detritus"

// The report lists these beside the foods, so nothing else may have their names.
pub const oxygen_name = "oxygen"
pub const hatchery_name = "the hatchery"

// These are only taken in a file that has money.
pub const budget_name = "the budget"
pub const prices_name = "the prices"

pub data Pond {
  area_m2: Positive,
  depth_m: Positive,
  season_days: PositiveCount,
  oxygen: Oxygen,
  detritus: Detritus,
  feeds: List<Feed> = [],
  wild: List<Wild> = [],
  carp: List<Carp>,
  money: Money? = none,
}

pub data Oxygen {
  dusk_mg_l: Amount,
  dawn_limit_mg_l: Amount,
  night_hours: Hours,
  mud_mg_m2_h: Amount,
  decay_mg_kg: Amount,  // Each kg of detritus that nothing eats takes this much as it rots.
  aerator_g_h: Amount = 0,
}

pub data Detritus {
  manure_kg_day: Amount,
  recycled_percent: Percent,  // This part of all droppings and dead matter becomes detritus.
}

// A food that the farmer brings, such as grass. Only as much as is eaten goes into the pond.
pub data Feed { name: Name, kg_day: Amount }

// A living group that isn't stocked, such as plankton or snails.
pub data Wild {
  name: Name,
  biomass_g_m2: Biomass,
  growth_percent_day: Positive,
  edible_percent: PositivePercent,  // The rest of its growth always dies uneaten.
  oxygen_mg_kg_h: Amount,
  feeding: Feeding? = none,  // Plants have none.
}

// If nobody has measured a group, the balance works out how much of it there has to be.
pub type Biomass = measured(Amount) | at_most(Amount)

pub data Carp {
  name: Name,
  batch_size: PositiveCount,
  hatchery_fish: Count,
  young_weight_g: Positive,
  growth_g_day: Positive,
  survival_percent: PositivePercent,
  oxygen_mg_kg_h: Amount,
  feeding: Feeding,
  promised_kg: Amount = 0,  // A buyer has been promised this much of its harvest.
}

pub fn Carp.is_promised(self) -> Bool { @promised_kg > 0 }

pub data Feeding {
  kg_per_kg_growth: Positive,
  droppings_percent: Percent,
  diet_percent: Map<Text, Percent>,
}

pub data Money {
  young_per_fish: Prices = Map(),
  harvest_per_kg: Prices = Map(),
  feed_per_kg: Prices = Map(),
  other_costs: Amount = 0,
  budget: Amount? = none,
}

pub type Prices = Map<Text, Amount>

pub Pond is Json { null_is_none = false }
pub Money is Json { null_is_none = false }

// Figures that are each in range, but don't fit together.
pub type Mistake =
  | no_carp
  | limit_above_dusk
  | name_taken(Text)
  | unknown_food(eater: Text, food: Text)
  | diet_not_whole(eater: Text)
  | grows_from_nothing(eater: Text)
  | no_price(list: Text, name: Text)
  | stray_price(list: Text, name: Text)

pub fn Mistake.message(self) -> Text {
  match self {
    :no_carp => "carp: list at least one species"
    :limit_above_dusk => "oxygen: the limit at dawn is above the level at dusk"
    :name_taken(name) => "{name}: that name is already taken"
    :unknown_food(eater, food) => "{eater}: \"{food}\" isn't a feed, a wild group or detritus"
    :diet_not_whole(eater) => "{eater}: its diet doesn't add up to 100 percent"
    :grows_from_nothing(eater) => "{eater}: its growth and droppings weigh more than its food"
    :no_price(list, name) => "money.{list}: \"{name}\" needs a price"
    :stray_price(list, name) => "money.{list}: \"{name}\" doesn't belong in this list"
  }
}

fn is_name(text: Str) -> Bool {
  not text.is_blank() and not text.chars.any(c => c.is_unsafe_to_print())
}

pub fn read(source: [u8]) -> Pond {
  claim if succeeds { rules.fits_together(result) }

  pond = json.decode_strict<Pond>(source)
  pond.check()
  pond
}

fn Pond.check(self) {
  claim succeeds == rules.fits_together(self)

  if @carp.is_empty() { fail Mistake.no_carp }
  if @oxygen.dawn_limit_mg_l > @oxygen.dusk_mg_l { fail Mistake.limit_above_dusk }

  feeds = @feeds.map(feed => Text(feed.name))
  carp = @carp.map(species => Text(species.name))
  foods: List<Text> = [Text(detritus_name)] + feeds + @wild.map(group => Text(group.name))
  names = foods + carp + [Text(oxygen_name), Text(hatchery_name)]
  for at, name in names {
    if names[..at].has(name) { fail Mistake.name_taken(name) }
  }

  for group in @wild {
    if group.feeding is some(feeding) { feeding.check(group.name, foods) }
  }

  for species in @carp { species.feeding.check(species.name, foods) }

  money = @money else return
  if names.has(budget_name) { fail Mistake.name_taken(budget_name) }
  if names.has(prices_name) { fail Mistake.name_taken(prices_name) }
  check_prices("young_per_fish", money.young_per_fish, carp)
  check_prices("harvest_per_kg", money.harvest_per_kg, carp)
  check_prices("feed_per_kg", money.feed_per_kg, feeds)
}

fn check_prices(list: Str, prices: Prices, names: [Text]) {
  claim succeeds == rules.are_prices_of(prices, names)

  for name, _ in prices {
    if not names.has(name) { fail Mistake.stray_price(list, name) }
  }

  for name in names {
    if not prices.has(name) { fail Mistake.no_price(list, name) }
  }
}

fn Feeding.check(self, eater: Str, foods: [Text]) {
  claim succeeds == rules.is_possible(self, foods)

  for food, _ in @diet_percent {
    if not foods.has(food) { fail Mistake.unknown_food(eater, food) }
  }

  if not @is_whole() { fail Mistake.diet_not_whole(eater) }
  if @grows_from_nothing() { fail Mistake.grows_from_nothing(eater) }
}

fn Feeding.is_whole(self) -> Bool {
  claim result == (@diet_percent.entry_list().sum(entry => entry.value.units) == rules.all)

  shares = @diet_percent.entry_list().map(entry => fraction.percent(entry.value))
  prove fraction.are_ratios(
    shares,
    @diet_percent.entry_list().map(entry => entry.value.units),
    rules.all,
  )
  fraction.sum(shares).minus(fraction.whole(1)).sign() == 0
}

fn Feeding.grows_from_nothing(self) -> Bool {
  claim result
    == (rules.one * rules.all + rules.passed_out(self) > @kg_per_kg_growth.units * rules.all)

  one = fraction.whole(1)
  one.exceeds(fraction.of(@kg_per_kg_growth).times(one.minus(fraction.percent(@droppings_percent))))
}
