// What a count or a load says.
import bytes { Bytes }
import time
import ./supplies { Balance, Stock }
import ./words { Note }

// The last two are loads. `to` is a camp's id.
pub type Kind = count | carried(to: Text) | used_up

// What a member wrote down at a camp: all that was there, or else a load that left it.
pub data Tally {
  camp_id: Text,
  date: time.Date,
  stock: Stock,
  note: Note = "",
  kind: Kind = :count,
}

pub Tally is Bytes { date as "counted_on" }

pub fn Tally.is_load(self) -> Bool { @kind is not :count }

pub fn Tally.noun(self) -> Str {
  if @is_load() { "load" } else { "count" }
}

pub fn Tally.destination(self) -> Text? {
  if @kind is :carried(to) { to } else { none }
}

// The ids of its one or two camps.
pub fn Tally.ends(self) -> List<Text> {
  if @kind is :carried(to) { [@camp_id, to] } else { [@camp_id] }
}

// What a load adds at one of its ends, which is negative at the camp that it left.
pub fn Tally.change_at(self, camp_id: Str) -> Balance {
  if camp_id == @camp_id { Balance {}.minus(Balance.of(@stock)) } else { Balance.of(@stock) }
}

// A count is taken to include every load of its own day.
pub fn Tally.is_after(self, count: Tally?) -> Bool {
  if count is some(counted) { @date > counted.date } else { true }
}
