// The quartermaster's decisions on counts. What a count says never changes, so its status is all
// that can be out of date on their screen.
import calls
import server/backend { Tx, User }
import ../share/expedition { Expedition }
import ../share/words { Reason }
import ./count { Review, Status, Tally }
import ./counts
import ./outlook
import ./roles { Role }
import ./state { State, quartermaster_to }

// A waiting count, and what accepting it would do. `days` has the days left before and after.
pub data Pending { count: counts.Count, in_use: Tally?, would_be_used: Bool, days: (Int, Int)? }

// In the order that they were handed in.
export query queue(user: User, db: State) -> List<Pending> {
  claim if db.is_valid() { succeeds == (user.role >= Role.quartermaster.rank()) }
  claim if succeeds and db.is_valid() {
    every pending in result {
      is_forecast(db, outlook.overview(user, db).expedition, pending)
    }
  }

  claim if succeeds and db.is_valid() {
    every number: Int {
      if db.saved_count(number)?.status == :waiting {
        any pending in result { pending.count.number == number }
      }
    }
  }

  state.check_may_review(user)
  overview = outlook.overview(user, db)
  db.counts_that_are(user, :waiting).map(saved => forecast(user, db, saved, overview.expedition))
}

fn forecast(user: User, db: State, waiting: count.Count, expedition: Expedition?) -> Pending {
  proved require db.has_saved(waiting) and waiting.status is :waiting
  claim if succeeds and db.is_valid() { is_forecast(db, expedition, result) }

  Tally { camp_id, stock, .. } = waiting.tally
  would_be_used = is_used_if_accepted(user, db, waiting)
  Pending {
    count: counts.one(user, db, waiting.number),
    in_use: db.count_in_use(user, camp_id)?.tally,
    would_be_used,
    days: expedition.map(it => {
      now = it.days_left()
      (now, if would_be_used { it.with_recounted(camp_id, stock).days_left() } else { now })
    }),
  }
}

fn is_used_if_accepted(user: User, db: State, waiting: count.Count) -> Bool {
  proved require db.has_saved(waiting) and waiting.status is :waiting
  claim if db.is_valid() { result == db.has_none_newer(waiting) }

  as_accepted = count.Count { ..waiting, status: :accepted }
  at_camp = db.counts_at(user, waiting.tally.camp_id)

  // No accepted count can pass for this one by having its number.
  prove if db.is_valid() {
    every it in at_camp { it.status is not :accepted or it.number != waiting.number }
  }

  prove db.has_none_newer(waiting)
    == every it in at_camp { it.status is not :accepted or count.is_no_newer(it, waiting) }
  count.in_use(at_camp + [as_accepted])?.number == waiting.number
}

// promises.stet proves that such a forecast comes true.
pub spec fn is_forecast(db: State, expedition: Expedition?, pending: Pending) -> Bool {
  waiting = db.saved_count(pending.count.number) else return false
  Tally { camp_id, stock, .. } = waiting.tally
  are_days_right = if expedition is some(plan) {
    pending.days is some((now, then))
      and now == plan.days_left()
      and then
        == if pending.would_be_used { plan.with_recounted(camp_id, stock).days_left() } else { now }
  } else {
    pending.days is none
  }

  waiting.status is :waiting
    and pending.count.tally == waiting.tally
    and db.holds(camp_id, pending.in_use?.stock)
    and pending.would_be_used == db.has_none_newer(waiting)
    and are_days_right
}

export mutation accept(user: User, edit db: State, edit tx: Tx, number: Int) {
  claim succeeds == may_review(old db, tx.role, number, :waiting)
  claim if succeeds {
    (old db).has_same_plan(db) and db.has_just_accepted(old db, number)
  }

  quartermaster = quartermaster_to("accept a count", tx)
  check_status(user, db, number, :waiting)
  db.review_count(quartermaster, number, :accepted, Review {
    reviewer_id: quartermaster.id,
    at: tx.now,
  })
}

// A count that was accepted by mistake can be returned too, but only by someone who knows that it
// was accepted.
export mutation send_back(
  user: User,
  edit db: State,
  edit tx: Tx,
  number: Int,
  was_accepted: Bool,
  reason: Reason,
) {
  claim succeeds
    == may_review(old db, tx.role, number, if was_accepted { :accepted } else { :waiting })
  claim if succeeds {
    db.saved_count(number) is some(saved)
      and saved.status is :returned
      and saved.review?.reason == reason
  }

  quartermaster = quartermaster_to("return a count", tx)
  check_status(user, db, number, if was_accepted { :accepted } else { :waiting })
  db.review_count(quartermaster, number, :returned, Review {
    reviewer_id: quartermaster.id,
    at: tx.now,
    reason,
  })
}

spec fn may_review(db: State, rank: Int, number: Int, seen: Status) -> Bool {
  rank >= Role.quartermaster.rank() and db.saved_count(number)?.status == seen
}

fn check_status(user: User, db: State, number: Int, expected: Status) {
  status = db.count_numbered(user, number).status
  if status != expected { fail calls.invalid(news_of(status)) }
}

table news_of(status: Status) -> Str {
  :waiting   => "That count hasn't been accepted."
  :accepted  => "That count has already been accepted."
  :returned  => "That count has already been returned."
  :corrected => "Its author has since corrected that count. Review the new one instead."
  :withdrawn => "Its author has since withdrawn that count."
}
