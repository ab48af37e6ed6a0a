// How amounts, dates and lists are written.
import locale
import time
import ../../share/supplies { Balance, Liters }
import ../../share/tallies { Kind }
import ../../src/camps { Camp }
import ../../src/entry_log { Entry }

pub fn days(number: Int) -> Text { number.with_noun("day", "days") }

pub fn meals(number: Int) -> Text { number.with_noun("meal", "meals") }

pub fn liters(fuel: Liters) -> Text { "{locale.number(fuel)} L" }

// As in "48 meals and 4.5 L", for the middle of a sentence.
pub fn amounts(of: Balance) -> Text { "{meals(of.meals)} and {liters(of.fuel)}" }

// As in "48 meals · 4.5 L", for a label or between parentheses.
pub fn brief_amounts(of: Balance) -> Text { "{meals(of.meals)} · {liters(of.fuel)}" }

// As in "2 counts and 1 load". This leaves out whichever there are none of.
pub fn counts_and_loads(counts: Int, loads: Int) -> Text {
  (of_counts, of_loads) = (counts.with_noun("count", "counts"), loads.with_noun("load", "loads"))
  if loads == 0 { of_counts } else if counts == 0 { of_loads } else { "{of_counts} and {of_loads}" }
}

// This leaves out whichever of meals and fuel the camp isn't short of.
pub fn shortfall(balance: Balance) -> Text {
  short = balance.shortfall()
  if short.fuel == 0 { return meals(short.meals) }
  if short.meals == 0 { liters(short.fuel) } else { amounts(short) }
}

pub fn warning_of_shortfall(camp: Camp) -> Text {
  "{camp.details.name} is short by {shortfall(camp.balance)}, which is taken off every total. "
    + "Check its loads before a recount or packing up clears that."
}

pub fn warning_of_same_day(camp: Str, counted_on: time.Date, load: Int) -> Text {
  "{camp}'s count of {day(counted_on)} is taken to include load {load}, from the same day."
}

pub fn days_forecast(now: Int, then: Int) -> Text {
  if now == then { return "Days left would stay at {now}." }
  "Days left would go from {now} to {then}."
}

pub fn day(date: time.Date) -> Text { locale.date(date) }

pub fn age(days_old: Int) -> Text {
  if days_old <= 0 { "today" } else if days_old == 1 { "yesterday" } else { "{days(days_old)} ago" }
}

pub fn camp_names(listed: [Camp]) -> Text { locale.list(listed.map(camp => camp.details.name)) }

// As in "A, B or C". `locale.list` would put a comma before the "or".
pub fn one_of(names: [Text]) -> Text {
  if names.size < 2 { return names.join("") }
  "{names[..names.size - 1].join(", ")} or {names[names.size - 1]}"
}

pub fn title(of: Kind, number: Int) -> Text {
  if of is :count { "Count {number}" } else { "Load {number}" }
}

pub fn kind(entry: Entry) -> Text {
  if entry.destination is some(to) { return "Carried to {to}" }
  if entry.tally.is_load() { "Used up" } else { "Count" }
}

// The camp that was counted, or where a load went.
pub fn subject(entry: Entry) -> Text {
  if entry.destination is some(to) { return "{entry.camp} to {to}" }
  if entry.tally.is_load() { "Used up at {entry.camp}" } else { entry.camp }
}

// `camp_id` is one of the entry's ends.
pub fn end_name(entry: Entry, camp_id: Str) -> Text {
  if camp_id == entry.tally.camp_id { return entry.camp }
  entry.destination else panic("only a carry has a second end")
}
