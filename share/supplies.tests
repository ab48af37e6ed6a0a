const needs = Needs { meals: 12, fuel: 0.7 }

fn days(meals: Meals, fuel: Fuel) -> Int { supply_from([Stock { meals, fuel }], needs).days }

test "whichever runs out first sets the days" {
  expect days(120, 2.1) == 3
  expect days(36, 7) == 3
  expect days(500, 0) == 0 and days(0, 50) == 0
}

test "part of a day doesn't count" {
  expect days(35, 7) == 2
  expect days(120, 2.09) == 2
}

test "camps are added up before they're rounded down" {
  half_a_day = Stock { meals: 6, fuel: 0.35 }
  expect supply_from([half_a_day, half_a_day], needs).days == 1
  expect supply_from([Stock { meals: 24, fuel: 0 }, Stock { meals: 0, fuel: 1.4 }], needs).days == 2
}

expect supply_from([], needs).days == 0

test "a camp is short of meals and of fuel separately" {
  balance = Balance { meals: -18, fuel: 1.25 }
  expect balance.held() == Balance { fuel: 1.25 } and balance.shortfall() == Balance { meals: 18 }
  expect balance.is_short() and not balance.is_empty()
  expect Balance { fuel: -0.01 }.is_short() and Balance { fuel: -0.01 }.is_empty()
  expect Balance {}.is_empty() and not Balance {}.is_short()
}
