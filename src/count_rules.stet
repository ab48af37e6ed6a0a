// The rules about how a count may begin and change. Each is given a row as it was and as it is,
// which is none if it didn't exist, or no longer does.
part of state

fn is_honestly_handed_in(old_count: Count?, new_count: Count?, tx: Tx) -> Bool {
  if old_count is not none { return true }
  added = new_count else return true
  added.author_id == tx.user_id
    and added.status is :waiting
    and added.tally.counted_on <= date_in_patagonia(tx.now)
}

fn says_the_same(old_count: Count?, new_count: Count?) -> Bool {
  was = old_count else return true
  now = new_count else return false
  now == Count { ..was, status: now.status, review: now.review }
}

fn is_moved_by_right(old_count: Count?, new_count: Count?, tx: Tx) -> Bool {
  was = old_count else return true
  now = new_count else return true
  match (was.status, now.status) {
    (:waiting, :accepted) => is_signed_by_quartermaster(now, tx)
    (:waiting | :accepted, :returned) => {
      is_signed_by_quartermaster(now, tx)
        and now.review is some(review)
        and not review.reason.is_blank()
    }
    (:waiting | :returned, :corrected | :withdrawn) => {
      was.author_id == tx.user_id and now.review == was.review
    }
    else => now.status == was.status and now.review == was.review
  }
}

fn is_signed_by_quartermaster(reviewed: Count, tx: Tx) -> Bool {
  tx.role >= Role.quartermaster.rank() and reviewed.review?.reviewer_id == tx.user_id
}
