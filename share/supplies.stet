// Meals and stove fuel, and how many days they last.
import json { Json }

pub type Liters = Decimal(2)

// What the whole party uses in a day.
pub data Needs { meals: DailyMeals, fuel: DailyFuel }

pub Needs is Json

pub type DailyMeals = Int where 1 <= it <= 100_000, "Enter a whole number from 1 to 100,000."
pub type DailyFuel = Liters where 0.01 <= it <= 100_000, "Enter from 0.01 to 100,000 liters."

// What was counted at one camp, or made up one load.
pub data Stock { meals: Meals, fuel: Fuel }

pub type Meals = Int where 0 <= it <= 100_000, "Enter a whole number from 0 to 100,000."
pub type Fuel = Liters where 0 <= it <= 100_000, "Enter from 0 to 100,000 liters."

// What a camp's count and loads add up to. Below zero, it holds none of that, and is short.
pub data Balance { meals: Int = 0, fuel: Liters = 0 }

pub fn Balance.of(stock: Stock) -> Balance { Balance { meals: stock.meals, fuel: stock.fuel } }

pub fn Balance.plus(self, other: Balance) -> Balance {
  Balance { meals: @meals + other.meals, fuel: @fuel + other.fuel }
}

pub fn Balance.minus(self, other: Balance) -> Balance {
  Balance { meals: @meals - other.meals, fuel: @fuel - other.fuel }
}

pub fn Balance.held(self) -> Balance { Balance { meals: max(@meals, 0), fuel: max(@fuel, 0) } }

pub fn Balance.shortfall(self) -> Balance { @held().minus(self) }

pub fn Balance.is_empty(self) -> Bool { @meals <= 0 and @fuel <= 0 }

pub fn Balance.is_short(self) -> Bool { @meals < 0 or @fuel < 0 }

// Claims count in meals and in hundredths of a liter.
pub spec fn Balance.units(self) -> (Int, Int) { (@meals, @fuel.units) }

// What several camps hold between them, and the whole days that it lasts.
pub data Supply { meals: Int, fuel: Liters, food_days: Int, fuel_days: Int, days: Int }

pub fn supply_from(stocks: [Stock], needs: Needs) -> Supply {
  claim result.meals == stocks.sum(stock => stock.meals)
  claim result.fuel.units == stocks.sum(stock => stock.fuel.units)
  claim result.food_days == result.meals / needs.meals
  claim result.fuel_days == result.fuel.units / needs.fuel.units
  claim result.days == min(result.food_days, result.fuel_days)

  // The party can eat and cook on every day that it's promised, and couldn't on one more.
  claim is_enough(stocks, needs, result.days) and not is_enough(stocks, needs, result.days + 1)

  meals: Int = stocks.sum(stock => stock.meals)
  fuel = Liters.units(stocks.sum(stock => stock.fuel.units))
  (food_days, fuel_days) = (meals / needs.meals, fuel.units / needs.fuel.units)
  Supply { meals, fuel, food_days, fuel_days, days: min(food_days, fuel_days) }
}

spec fn is_enough(stocks: [Stock], needs: Needs, days: Int) -> Bool {
  days * needs.meals <= stocks.sum(stock => stock.meals)
    and days * needs.fuel.units <= stocks.sum(stock => stock.fuel.units)
}
