// A card's Accept. It comes with what the card showed, since what it does depends on its camps'
// other entries, which someone else may be reviewing.
import calls { Seen }
import server/backend { Tx, User }
import ./entry { Review }
import ./forecasts { CampForecast, camp_forecasts }
import ./review_meaning { are_camp_forecasts, camp_forecasts_are_unique, may_accept }
import ./state { State, quartermaster_to }

// How an Accept changed a card that's still waiting. It's worked out in the same change, so the
// screen can tell that from anyone else's doing, even if both reach it together.
pub data Redrawn { number: Int, before: List<CampForecast>, after: List<CampForecast> }

export mutation accept(
  user: User,
  edit db: State,
  edit tx: Tx,
  number: Int,
  seen: Seen<List<CampForecast>>,
) -> List<Redrawn> {
  claim if (old db).is_valid() { succeeds == may_accept(old db, tx.role, number, seen.value) }

  claim if succeeds {
    (old db).has_same_plan(db) and db.has_just_accepted(old db, number)
  }

  quartermaster = quartermaster_to("accept a count or a load", tx)
  saved = db.entry_numbered(user, number)
  if saved.status is not :waiting {
    fail calls.invalid(entry.news_of(saved.status, saved.tally.noun()))
  }

  at_camps = camp_forecasts(user, db, saved)
  proof if db.is_valid() and are_camp_forecasts(db, saved, seen.value) {
    camp_forecasts_are_unique(db, saved, seen.value, at_camps)
  }

  seen.check_unchanged(
    at_camps,
    message: "A camp, or what it holds, has changed. See what accepting this one would do, and try again.",
  )
  redrawn = redrawn_by(user, db, [number])
  db.review_entry(quartermaster, number, :accepted, Review {
    reviewer_id: quartermaster.id,
    at: tx.now,
  })

  redrawn
}

pub fn redrawn_by(user: User, db: State, numbers: [Int]) -> List<Redrawn> {
  claim succeeds == (every number in numbers { db.saved_entry(number) is not none })

  then = db.with_accepted(user, numbers)
  ends = Set.of(numbers.flat_map(number => db.entry_numbered(user, number).tally.ends()))
  then.entries_that_are(user, :waiting)
    .filter(waiting => waiting.tally.ends().any(id => ends.has(id)))
    .map(waiting => Redrawn {
      number: waiting.number,
      before: camp_forecasts(user, db, waiting),
      after: camp_forecasts(user, then, waiting),
    })
    .filter(it => it.before != it.after)
}
