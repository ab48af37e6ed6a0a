// Today's date in Patagonia, which keeps up if the page is left open overnight.
import time
import ../../share/calendar { date_in_patagonia }

// This can be a minute behind, so it's only for showing ages. Read the clock for a date to save.
var date = date_in_patagonia(Clock.now())

task keep_up {
  loop {
    await sleep(1m)
    @date = date_in_patagonia(Clock.now())
  }
}

pub fn days_since(earlier: time.Date) -> Int { @date.day_number() - earlier.day_number() }

// Whether a count from that day should be marked as old.
pub fn is_long_ago(earlier: time.Date) -> Bool { days_since(earlier) > 7 }
