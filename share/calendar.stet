// The party's calendar. The page and the server both go by it, wherever their own clocks are set.
import time

// Argentina, Magallanes and Aysén all keep UTC−3 through the year.
pub fn date_in_patagonia(moment: Moment) -> time.Date { time.date(moment - 3h) }

test "the day turns at midnight in Patagonia" {
  midnight = time.parse("2027-03-01T03:00:00Z") else never
  expect "{date_in_patagonia(midnight - 1s)}" == "2027-02-28"
  expect "{date_in_patagonia(midnight)}" == "2027-03-01"
}
