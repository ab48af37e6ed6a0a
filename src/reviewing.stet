// The quartermaster's decisions on counts. What a count says never changes, so its status is all
// that can be out of date on their screen.
import calls
import server/backend { Tx, User }
import ../share/expedition { Expedition }
import ../share/words { Reason }
import ./count { Review, Status, Tally }
import ./counts
import ./outlook
import ./state { State, quartermaster_to }

// A waiting count, and what accepting it would do. `days` has the days left before and after.
pub data Pending { count: counts.Count, in_use: Tally?, would_be_used: Bool, days: (Int, Int)? }

// In the order that they were handed in.
export query queue(user: User, db: State) -> List<Pending> {
  state.check_may_review(user)
  overview = outlook.overview(user, db)
  db.counts_that_are(user, :waiting).map(saved => forecast(user, db, saved, overview.expedition))
}

fn forecast(user: User, db: State, waiting: count.Count, expedition: Expedition?) -> Pending {
  Tally { camp_id, stock, .. } = waiting.tally
  as_accepted = count.Count { ..waiting, status: :accepted }
  would_be_used =
    count.in_use(db.counts_at(user, camp_id) + [as_accepted])?.number == waiting.number
  Pending {
    count: counts.one(user, db, waiting.number),
    in_use: db.count_in_use(user, camp_id)?.tally,
    would_be_used,
    days: expedition.map(it => {
      now = it.days_left()
      (now, if would_be_used { it.with_recounted(camp_id, stock).days_left() } else { now })
    }),
  }
}

export mutation accept(user: User, edit db: State, edit tx: Tx, number: Int) {
  quartermaster = quartermaster_to("accept a count", tx)
  check_status(user, db, number, :waiting)
  db.review_count(quartermaster, number, :accepted, Review {
    reviewer_id: quartermaster.id,
    at: tx.now,
  })
}

// A count that was accepted by mistake can be returned too, but only by someone who knows that it
// was accepted.
export mutation send_back(
  user: User,
  edit db: State,
  edit tx: Tx,
  number: Int,
  was_accepted: Bool,
  reason: Reason,
) {
  quartermaster = quartermaster_to("return a count", tx)
  check_status(user, db, number, if was_accepted { :accepted } else { :waiting })
  db.review_count(quartermaster, number, :returned, Review {
    reviewer_id: quartermaster.id,
    at: tx.now,
    reason,
  })
}

fn check_status(user: User, db: State, number: Int, expected: Status) {
  status = db.count_numbered(user, number).status
  if status != expected { fail calls.invalid(news_of(status)) }
}

table news_of(status: Status) -> Str {
  :waiting   => "That count hasn't been accepted."
  :accepted  => "That count has already been accepted."
  :returned  => "That count has already been returned."
  :corrected => "Its author has since corrected that count. Review the new one instead."
  :withdrawn => "Its author has since withdrawn that count."
}
