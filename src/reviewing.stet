// The quartermaster's decisions on counts. Each comes with what their screen showed, since what it
// does depends on the camp's other counts, which someone else may be reviewing.
import calls { Seen }
import server/backend { Tx, User }
import ../share/expedition { Expedition }
import ../share/words { Reason }
import ./entry { Placed, Review, Status, Tally }
import ./counts
import ./outlook
import ./roles { Role }
import ./state { State, quartermaster_to }

// What accepting a count would do at its camp.
pub data Effect { in_use: Tally?, would_be_used: Bool }

// A waiting count. `days` has the days left before and after it's accepted. They're no part of the
// Effect, so that accepting one camp's count doesn't hold up another's.
pub data Pending { entry: counts.Entry, effect: Effect, days: (Int, Int)?, places: Places? }

// The numbers under which a waiting count and the one in use were first handed in.
pub data Places { waiting: Int, in_use: Int }

// In the order that they were handed in.
export query queue(user: User, db: State) -> List<Pending> {
  claim if db.is_valid() { succeeds == (user.role >= Role.quartermaster.rank()) }
  claim if succeeds and db.is_valid() {
    every pending in result {
      is_forecast(user, db, outlook.overview(user, db).expedition, pending)
    }
  }

  claim if succeeds and db.is_valid() {
    every number: Int {
      if db.saved_entry(number)?.status == :waiting {
        any pending in result { pending.entry.number == number }
      }
    }
  }

  state.check_may_review(user)
  overview = outlook.overview(user, db)
  db.entries_that_are(user, :waiting).map(saved => forecast(user, db, saved, overview.expedition))
}

fn forecast(user: User, db: State, waiting: entry.Entry, expedition: Expedition?) -> Pending {
  proved require db.has_saved(waiting) and waiting.status is :waiting
  claim if succeeds and db.is_valid() { is_forecast(user, db, expedition, result) }

  Tally { camp_id, stock, .. } = waiting.tally
  (effect, places) = weigh(user, db, waiting)
  Pending {
    entry: counts.one(user, db, waiting.number),
    days: expedition.map(it => {
      now = it.days_left()
      (now, if effect.would_be_used { it.with_recounted(camp_id, stock).days_left() } else { now })
    }),
    effect,
    places,
  }
}

// Sets a waiting count against the one that its camp uses.
fn weigh(user: User, db: State, waiting: entry.Entry) -> (Effect, Places?) {
  proved require db.has_saved(waiting) and waiting.status is :waiting
  claim if db.is_valid() { succeeds and result.0 == true_effect(user, db, waiting) }

  (camp_id, placed) = (waiting.tally.camp_id, db.placed(user, waiting))
  qualifies = db.camp(user, camp_id).may_use(placed)
  used = db.count_in_use(user, camp_id)
    else return (Effect { in_use: none, would_be_used: qualifies }, none)

  rival = db.placed(user, used)
  would_be_used = qualifies and rival.rank() <= placed.rank()
  (Effect { in_use: used.tally, would_be_used }, kept_places(placed, rival))
}

// Returns none unless two counts tie on their date, and one of them keeps another's place.
fn kept_places(waiting: Placed, used: Placed) -> Places? {
  if used.saved.tally.date != waiting.saved.tally.date { return none }
  if [waiting, used].all(it => it.first_number == it.saved.number) { return none }
  Places { waiting: waiting.first_number, in_use: used.first_number }
}

spec fn true_effect(user: User, db: State, waiting: entry.Entry) -> Effect {
  Effect {
    in_use: db.count_in_use(user, waiting.tally.camp_id)?.tally,
    would_be_used: db.would_use(waiting),
  }
}

// promises.stet proves that such a forecast comes true.
pub spec fn is_forecast(user: User, db: State, expedition: Expedition?, pending: Pending) -> Bool {
  waiting = db.saved_entry(pending.entry.number) else return false
  Tally { camp_id, stock, .. } = waiting.tally
  are_days_right = if expedition is some(plan) {
    pending.days is some((now, then))
      and now == plan.days_left()
      and then
        == if pending.effect.would_be_used {
          plan.with_recounted(camp_id, stock).days_left()
        } else {
          now
        }
  } else {
    pending.days is none
  }

  waiting.status is :waiting
    and pending.entry.tally == waiting.tally
    and db.holds(camp_id, pending.effect.in_use?.stock)
    and pending.effect == true_effect(user, db, waiting)
    and are_days_right
}

export mutation accept(user: User, edit db: State, edit tx: Tx, number: Int, seen: Seen<Effect>) {
  claim if (old db).is_valid() {
    succeeds == may_accept(user, old db, tx.role, number, seen.value)
  }

  claim if succeeds {
    (old db).has_same_plan(db) and db.has_just_accepted(old db, number)
  }

  quartermaster = quartermaster_to("accept a count or a load", tx)
  saved = db.entry_numbered(user, number)
  if saved.status is not :waiting {
    fail calls.invalid(news_of(saved.status, saved.tally.noun()))
  }

  seen.check_unchanged(
    weigh(user, db, saved).0,
    message: "That camp or its counts have changed. See what accepting this one would do, and try again.",
  )
  db.review_entry(quartermaster, number, :accepted, Review {
    reviewer_id: quartermaster.id,
    at: tx.now,
  })
}

spec fn may_accept(user: User, db: State, rank: Int, number: Int, seen: Effect) -> Bool {
  saved = db.saved_entry(number) else return false
  rank >= Role.quartermaster.rank()
    and saved.status is :waiting
    and seen == true_effect(user, db, saved)
}

// A count that was accepted by mistake can be returned too.
export mutation send_back(
  user: User,
  edit db: State,
  edit tx: Tx,
  seen: Seen<counts.Entry>,
  reason: Reason,
) {
  claim if (old db).is_valid() { succeeds == may_return(user, old db, tx.role, seen.value) }
  claim if succeeds {
    db.saved_entry(seen.value.number) is some(saved)
      and saved.status is :returned
      and saved.review?.reason == reason
  }

  quartermaster = quartermaster_to("return a count or a load", tx)
  shown = counts.one(user, db, seen.value.number)
  if shown.status != seen.value.status or shown.status is not :waiting | :accepted {
    fail calls.invalid(news_of(shown.status, shown.tally.noun()))
  }

  seen.check_unchanged(shown)
  db.review_entry(quartermaster, seen.value.number, :returned, Review {
    reviewer_id: quartermaster.id,
    at: tx.now,
    reason,
  })
}

spec fn may_return(user: User, db: State, rank: Int, seen: counts.Entry) -> Bool {
  rank >= Role.quartermaster.rank()
    and db.saved_entry(seen.number)?.status is some(:waiting | :accepted)
    and counts.one(user, db, seen.number) returns now
    and seen == now
}

fn news_of(status: Status, noun: Str) -> Text {
  match status {
    :waiting => "That {noun} hasn't been accepted."
    :accepted => "That {noun} has already been accepted."
    :returned => "That {noun} has already been returned."
    :corrected => "Its author has since corrected that {noun}. Review the new one instead."
    :withdrawn => "Its author has since withdrawn that {noun}."
  }
}
