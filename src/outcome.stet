// Decides whether a mix is allowed.
import ./food_web { Balance, Leftover }
import ./fraction { Fraction, whole }
import ./oxygen { Night }
import ./pond { Pond }

pub type Resource = food(Text) | oxygen | hatchery(species: Text)

pub fn Resource.label(self) -> Text {
  match self {
    :food(name) => name
    :oxygen => "oxygen"
    :hatchery(_) => "the hatchery"
  }
}

// Food is in kg a day, oxygen in mg/L overnight, and the hatchery in fish.
pub data Budget { resource: Resource, used: Fraction, available: Fraction }

// What would come of stocking a mix. Every mix in a pond has the same resources in the same order.
pub data Outcome { mix: List<Int>, balance: Balance, night: Night, budgets: List<Budget> }

pub fn of_no_fish(pond: Pond) -> Outcome { of(pond, List.filled(pond.carp.size, 0)) }

pub fn of(pond: Pond, mix: [Int], leftover: Leftover = :at_least_zero) -> Outcome {
  claim if succeeds { result.mix == mix }

  balance = food_web.balance(pond, mix, leftover)
  night = oxygen.night(pond, balance)
  var budgets = balance.foods.map(food => {
    Budget { resource: :food(food.name), used: food.eaten, available: food.supplied }
  })

  budgets.push(Budget {
    resource: :oxygen,
    used: night.fall(),
    available: oxygen.allowed_fall(pond),
  })

  for at, carp in pond.carp {
    fish = whole(mix[at]).times(whole(carp.batch_size))
    budgets.push(Budget {
      resource: :hatchery(carp.name),
      used: fish,
      available: whole(carp.hatchery_fish),
    })
  }

  Outcome { mix, balance, night, budgets }
}

pub fn Budget.spare(self) -> Fraction { @available.minus(@used) }

// Using exactly what's available is allowed.
pub fn Budget.is_exceeded(self) -> Bool { @used.exceeds(@available) }

pub fn Outcome.shortages(self) -> List<Budget> { @budgets.filter(budget => budget.is_exceeded()) }

pub fn Outcome.is_allowed(self) -> Bool { not @budgets.any(budget => budget.is_exceeded()) }
