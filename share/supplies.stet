// Meals and stove fuel, and how many days they last.
import json { Json }

pub type Liters = Decimal(2)

// What the whole party uses in a day.
pub data Needs { meals: DailyMeals, fuel: DailyFuel }

pub Needs is Json

pub type DailyMeals = Int where 1 <= it <= 100_000, "Enter a whole number from 1 to 100,000."
pub type DailyFuel = Liters where 0.01 <= it <= 100_000, "Enter from 0.01 to 100,000 liters."

// What was counted at one camp, or made up one load.
pub data Stock { meals: Meals, fuel: Fuel }

pub type Meals = Int where 0 <= it <= 100_000, "Enter a whole number from 0 to 100,000."
pub type Fuel = Liters where 0 <= it <= 100_000, "Enter from 0 to 100,000 liters."

// What a camp's count and loads add up to. Below zero, it holds none of that, and is short.
pub data Balance { meals: Int = 0, fuel: Liters = 0 }

pub fn Balance.of(stock: Stock) -> Balance { Balance { meals: stock.meals, fuel: stock.fuel } }

pub fn Balance.plus(self, other: Balance) -> Balance {
  Balance { meals: @meals + other.meals, fuel: @fuel + other.fuel }
}

pub fn Balance.minus(self, other: Balance) -> Balance {
  Balance { meals: @meals - other.meals, fuel: @fuel - other.fuel }
}

pub fn Balance.held(self) -> Balance { Balance { meals: max(@meals, 0), fuel: max(@fuel, 0) } }

pub fn Balance.shortfall(self) -> Balance { @held().minus(self) }

pub fn Balance.is_empty(self) -> Bool { @meals <= 0 and @fuel <= 0 }

pub fn Balance.is_short(self) -> Bool { @meals < 0 or @fuel < 0 }

// Claims count in meals and in hundredths of a liter.
pub spec fn Balance.units(self) -> (Int, Int) { (@meals, @fuel.units) }

// What several camps hold between them, less every shortfall, and the whole days that it lasts.
pub data Supply { meals: Int, fuel: Liters, food_days: Int, fuel_days: Int, days: Int }

// A short camp has sent out supplies that it never had, and they may be counted wherever they went.
// So the shortfalls of `all` the camps are taken off what's held at those that are `reached`.
pub fn supply_from(reached: [Balance], all: [Balance], needs: Needs) -> Supply {
  claim result.meals == meals_left(reached, all) and result.fuel.units == fuel_left(reached, all)
  claim result.food_days == result.meals / needs.meals
  claim result.fuel_days == result.fuel.units / needs.fuel.units
  claim result.days == min(result.food_days, result.fuel_days)

  // The party can eat and cook on every day that it's promised, and couldn't on one more.
  claim is_enough(reached, all, needs, result.days)
    and not is_enough(reached, all, needs, result.days + 1)

  meals = max(reached.sum(it => it.held().meals) - all.sum(it => it.shortfall().meals), 0)
  fuel = Liters.units(
    max(reached.sum(it => it.held().fuel.units) - all.sum(it => it.shortfall().fuel.units), 0)
  )
  (food_days, fuel_days) = (meals / needs.meals, fuel.units / needs.fuel.units)
  Supply { meals, fuel, food_days, fuel_days, days: min(food_days, fuel_days) }
}

spec fn meals_left(reached: [Balance], all: [Balance]) -> Int {
  max(reached.sum(it => max(it.meals, 0)) - all.sum(it => max(-it.meals, 0)), 0)
}

spec fn fuel_left(reached: [Balance], all: [Balance]) -> Int {
  max(reached.sum(it => max(it.fuel.units, 0)) - all.sum(it => max(-it.fuel.units, 0)), 0)
}

spec fn is_enough(reached: [Balance], all: [Balance], needs: Needs, days: Int) -> Bool {
  days * needs.meals <= meals_left(reached, all)
    and days * needs.fuel.units <= fuel_left(reached, all)
}
