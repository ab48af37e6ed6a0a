import ../share/supplies { Stock }

fn made(number: Int, day: Str, status: Status = :accepted) -> Placed {
  date = time.Date.parse(day) else never
  tally = Tally { camp_id: "lake", date, stock: Stock { meals: 1, fuel: 1 } }
  saved = Entry { number, tally, author_id: "ana", handed_in_at: Moment.epoch(), status }
  Placed { saved, first_number: number }
}

expect in_use([]) is none

test "the latest counting date wins, across a month's or a year's end" {
  expect in_use([made(1, "2027-01-02"), made(2, "2026-12-31")])?.saved.number == 1
  expect in_use([made(1, "2027-01-31"), made(2, "2027-02-01"), made(3, "2027-01-15")])?.saved.number
    == 2
}

test "a tie goes to the count that was handed in later, in whatever order they're listed" {
  (first, second) = (made(1, "2027-02-01"), made(2, "2027-02-01"))
  expect in_use([first, second])?.saved.number == 2 and in_use([second, first])?.saved.number == 2
}

test "only an accepted count is used" {
  newer = made(2, "2027-02-09", status: each(:waiting, :returned, :corrected, :withdrawn))
  expect in_use([made(1, "2027-02-01"), newer])?.saved.number == 1
}
