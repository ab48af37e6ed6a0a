// How amounts, dates and lists are written.
import locale
import time
import ../../share/supplies { Liters, Stock }
import ../../share/tallies { Kind }
import ../../src/camps { Camp }
import ../../src/counts { Entry }

pub fn days(number: Int) -> Text { number.with_noun("day", "days") }

pub fn meals(number: Int) -> Text { number.with_noun("meal", "meals") }

pub fn liters(fuel: Liters) -> Text { "{locale.number(fuel)} L" }

pub fn stock(counted: Stock) -> Text { "{meals(counted.meals)} · {liters(counted.fuel)}" }

pub fn day(date: time.Date) -> Text { locale.date(date) }

pub fn age(days_old: Int) -> Text {
  if days_old <= 0 { "today" } else if days_old == 1 { "yesterday" } else { "{days(days_old)} ago" }
}

pub fn camp_names(listed: [Camp]) -> Text { locale.list(listed.map(camp => camp.details.name)) }

pub fn title(kind: Kind, number: Int) -> Text {
  if kind is :count { "Count {number}" } else { "Load {number}" }
}

// The camp that was counted, or where a load went.
pub fn subject(entry: Entry) -> Text {
  if entry.destination is some(to) { return "{entry.camp} to {to}" }
  if entry.tally.is_load() { "Used up at {entry.camp}" } else { entry.camp }
}
