// Accept all, and the question that it asks first. The entries that it's about are a *batch*.
import calls { Seen }
import server/backend { Tx, User }
import ./accepting { Redrawn, redrawn_by }
import ./camps { Camp }
import ./entry { Review }
import ./outlook
import ./review_meaning { is_pair_among, may_accept_all }
import ./state { State, quartermaster_to }

// What accepting a batch of entries would do, which their cards can't say, since each is about one
// alone. `days` has the days left before and after. An Accept all only checks `after`.
pub data BatchForecast { after: CampsAfterBatch, days: (Int, Int)? }

// A batch's camps as they would then be, and the same-day pairs that its entries would be in.
pub data CampsAfterBatch { camps: List<Camp>, same_day: List<SameDay> }

// A load that the count in use at one of its camps is taken to include, as they share a date.
pub data SameDay { camp_id: Text, load: Int }

export query if_all_accepted(user: User, db: State, numbers: List<Int>) -> BatchForecast {
  state.check_may_review(user)
  check_all_wait(user, db, numbers)
  then = db.with_accepted(user, numbers)
  BatchForecast { after: camps_after(user, then, numbers), days: days_between(user, db, then) }
}

// Accepts just the entries that were on the screen. What an entry says never changes, so its number
// stands for it. This is one change to the store, which saves all of it or none.
export mutation accept_all(
  user: User,
  edit db: State,
  edit tx: Tx,
  numbers: List<Int>,
  seen: Seen<CampsAfterBatch>,
) -> List<Redrawn> {
  claim succeeds == may_accept_all(user, old db, tx.role, numbers, seen.value)
  claim if succeeds { db.has_accepted_all(old db, numbers) } else { identical(db, old db) }

  claim if succeeds {
    every number in numbers {
      db.saved_entry(number)?.review == Review { reviewer_id: tx.user_id, at: tx.now }
    }
  }

  quartermaster = quartermaster_to("accept a count or a load", tx)
  check_all_wait(user, db, numbers)
  seen.check_unchanged(
    camps_after(user, db.with_accepted(user, numbers), numbers),
    message: "A camp, or what it holds, has changed. See what accepting them all would do, and try again.",
  )
  redrawn = redrawn_by(user, db, numbers)
  review = Review { reviewer_id: quartermaster.id, at: tx.now }
  for done, number in numbers {
    invariant db.has_accepted_all(old db, numbers[..done])
    invariant every earlier in numbers[..done] { db.saved_entry(earlier)?.review == review }

    db.review_entry(quartermaster, number, :accepted, review)
  }

  redrawn
}

fn check_all_wait(user: User, db: State, numbers: [Int]) {
  claim succeeds == (every number in numbers { db.saved_entry(number)?.status == :waiting })

  for number in numbers {
    saved = db.entry_numbered(user, number)
    if saved.status is not :waiting {
      fail calls.invalid(
        "Nothing was accepted, as {saved.tally.noun()} {number} has since been {saved.status.name}."
      )
    }
  }
}

pub fn camps_after(user: User, then: State, numbers: [Int]) -> CampsAfterBatch {
  CampsAfterBatch {
    camps: camps_of(user, then, numbers),
    same_day: same_day_pairs(user, then, numbers),
  }
}

fn camps_of(user: User, db: State, numbers: [Int]) -> List<Camp> {
  claim if succeeds and db.is_valid() {
    every camp in result {
      camp.in_use == db.used_at(camp.id)?.tally and camp.balance.units() == db.balance(camp.id)
    }
  }

  claim if succeeds and db.is_valid() {
    every number in numbers {
      every id: Text {
        if db.saved_entry(number) is some(saved) and state.has_end_at(saved.tally, id) {
          any camp in result { camp.id == id }
        }
      }
    }
  }

  ends = numbers.flat_map(number => db.entry_numbered(user, number).tally.ends())
  prove every number in numbers {
    every id: Text {
      if db.saved_entry(number) is some(saved) and state.has_end_at(saved.tally, id) {
        ends.has(id)
      }
    }
  }

  camps.among(user, db, ends)
}

// Those whose count or load is among the numbers.
fn same_day_pairs(user: User, db: State, numbers: [Int]) -> List<SameDay> {
  claim if db.is_valid() {
    every pair: SameDay { result.has(pair) == is_pair_among(db, numbers, pair) }
  }

  ids = db.all_camps(user).map(it => it.0)
  var pairs = List<SameDay>()
  for done, camp_id in ids {
    invariant if db.is_valid() {
      every pair: SameDay {
        pairs.has(pair) == (ids[..done].has(pair.camp_id) and is_pair_among(db, numbers, pair))
      }
    }

    pairs += same_day_pairs_at(user, db, numbers, camp_id)
  }

  pairs
}

fn same_day_pairs_at(user: User, db: State, numbers: [Int], camp_id: Str) -> List<SameDay> {
  claim if db.is_valid() {
    every pair: SameDay {
      result.has(pair) == (pair.camp_id == camp_id and is_pair_among(db, numbers, pair))
    }
  }

  count = db.count_in_use(user, camp_id) else return []
  loads = db.loads_on(user, camp_id, count.tally.date)
    .filter(load => numbers.has(count.number) or numbers.has(load))
  prove if db.is_valid() {
    every pair: SameDay {
      if pair.camp_id == camp_id { loads.has(pair.load) == is_pair_among(db, numbers, pair) }
    }
  }

  loads.map(load => SameDay { camp_id, load })
}

fn days_between(user: User, now: State, then: State) -> (Int, Int)? {
  before = try outlook.overview(user, now).expedition
  after = try outlook.overview(user, then).expedition
  (before.days_left(), after.days_left())
}
