const needs = Needs { meals: 12, fuel: 0.7 }

fn days_at(camps: [Balance]) -> Int { supply_from(camps, camps, needs).days }

fn days(meals: Meals, fuel: Fuel) -> Int { days_at([Balance { meals, fuel }]) }

test "whichever runs out first sets the days" {
  expect days(120, 2.1) == 3
  expect days(36, 7) == 3
  expect days(500, 0) == 0 and days(0, 50) == 0
}

test "part of a day doesn't count" {
  expect days(35, 7) == 2
  expect days(120, 2.09) == 2
}

test "camps are added up before they're rounded down" {
  half_a_day = Balance { meals: 6, fuel: 0.35 }
  expect days_at([half_a_day, half_a_day]) == 1
  expect days_at([Balance { meals: 24 }, Balance { fuel: 1.4 }]) == 2
}

expect days_at([]) == 0

test "a camp is short of meals and of fuel separately" {
  balance = Balance { meals: -18, fuel: 1.25 }
  expect balance.held() == Balance { fuel: 1.25 } and balance.shortfall() == Balance { meals: 18 }
  expect balance.is_short() and not balance.is_empty()
  expect Balance { fuel: -0.01 }.is_short() and Balance { fuel: -0.01 }.is_empty()
  expect Balance {}.is_empty() and not Balance {}.is_short()
}

test "a shortfall is taken off once, down to zero, whether or not its camp is reached" {
  (base, short) = (Balance { meals: 60, fuel: 7 }, Balance { meals: -24, fuel: -9 })
  supply = supply_from(each([base].list(), [base, short].list()), [base, short], needs)
  expect supply == Supply { meals: 36, fuel: 0, food_days: 3, fuel_days: 0, days: 0 }
}
