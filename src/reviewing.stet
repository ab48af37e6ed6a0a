// The quartermaster's decisions on counts. What a count says never changes, so its status is all
// that can be out of date on their screen.
import calls
import server/backend { Tx, User }
import ../share/words { Reason }
import ./count { Review, Status }
import ./state { State, quartermaster_to }

export mutation accept(user: User, edit db: State, edit tx: Tx, number: Int) {
  quartermaster = quartermaster_to("accept a count", tx)
  check_status(user, db, number, :waiting)
  db.review_count(quartermaster, number, :accepted, Review {
    reviewer_id: quartermaster.id,
    at: tx.now,
  })
}

// A count that was accepted by mistake can be returned too, but only by someone who knows that it
// was accepted.
export mutation send_back(
  user: User,
  edit db: State,
  edit tx: Tx,
  number: Int,
  was_accepted: Bool,
  reason: Reason,
) {
  quartermaster = quartermaster_to("return a count", tx)
  check_status(user, db, number, if was_accepted { :accepted } else { :waiting })
  db.review_count(quartermaster, number, :returned, Review {
    reviewer_id: quartermaster.id,
    at: tx.now,
    reason,
  })
}

fn check_status(user: User, db: State, number: Int, expected: Status) {
  status = db.count_numbered(user, number).status
  if status != expected { fail calls.invalid(news_of(status)) }
}

table news_of(status: Status) -> Str {
  :waiting   => "That count hasn't been accepted."
  :accepted  => "That count has already been accepted."
  :returned  => "That count has already been returned."
  :corrected => "Its author has since corrected that count. Review the new one instead."
  :withdrawn => "Its author has since withdrawn that count."
}
