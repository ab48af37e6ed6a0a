// The rules about how a count or a load may begin and change. Most are given a row as it was and as
// it is, which is none if it didn't exist, or no longer does.
part of state

fn is_honestly_handed_in(old_entry: Entry?, new_entry: Entry?, tx: Tx) -> Bool {
  if old_entry is not none { return true }
  added = new_entry else return true
  added.author_id == tx.user_id
    and added.status is :waiting
    and added.review is none
    and added.handed_in_at == tx.now
    and added.tally.date <= date_in_patagonia(tx.now)
}

fn is_sound_load(tally: Tally, after: State) -> Bool {
  if tally.kind is :carried(to) and (to == tally.camp_id or not after.is_standing(to)) {
    return false
  }

  not tally.is_load() or tally.stock != Stock { meals: 0, fuel: 0 }
}

fn says_the_same(old_entry: Entry?, new_entry: Entry?) -> Bool {
  was = old_entry else return true
  now = new_entry else return false
  now == Entry { ..was, status: now.status, review: now.review }
}

fn is_moved_by_right(old_entry: Entry?, new_entry: Entry?, tx: Tx) -> Bool {
  was = old_entry else return true
  now = new_entry else return true
  match (was.status, now.status) {
    (:waiting, :accepted) => is_signed_by_quartermaster(now, tx)
    (:waiting | :accepted, :returned) => {
      is_signed_by_quartermaster(now, tx)
        and now.review is some(review)
        and not review.reason.is_blank()
    }
    (:waiting | :returned, :corrected | :withdrawn) => {
      was.author_id == tx.user_id and now.review == was.review
    }
    else => now.status == was.status and now.review == was.review
  }
}

fn is_signed_by_quartermaster(reviewed: Entry, tx: Tx) -> Bool {
  tx.role >= Role.quartermaster.rank() and reviewed.review?.reviewer_id == tx.user_id
}

fn corrects_own_entry(old_entry: Entry?, new_entry: Entry?, before: State, after: State) -> Bool {
  if old_entry is not none { return true }
  added = new_entry else return true
  earlier = added.corrects else return true
  before.log.get(earlier)?.author_id == added.author_id
    and before.log.get(earlier)?.tally.is_load() == added.tally.is_load()
    and is_newly_corrected(earlier, before, after)
}

// A corrected entry stays so, and by the rule above, no later change can give it another successor.
fn has_one_successor(number: Int, before: State, after: State) -> Bool {
  not is_newly_corrected(number, before, after)
    or after.log.total_change(before.log, it => Int(it.corrects == number)) == 1
}

fn is_newly_corrected(number: Int, before: State, after: State) -> Bool {
  before.log.get(number)?.status != :corrected and after.log.get(number)?.status == :corrected
}

// So a higher number means that an entry was handed in later, which is what settles a tie.
fn are_numbered(before: State, after: State) -> Bool {
  after.log.all_changes(before.log, (number, was, now) => {
    if was is not none { return now?.number == was?.number }
    now?.number == number and 1 <= number <= after.log.size()
  })
}

fn entries_have_camps(before: State, after: State) -> Bool {
  after.log.all_new_values(before.log, it => it.tally.camp_id, id => after.camps.has(id))
    and after.log.all_new_values(
      before.log,
      it => (it.tally.camp_id, it.tally.kind),
      ((from, kind)) => if kind is :carried(to) {
        to != from and after.camps.has(to)
      } else {
        true
      },
    )
    and after.camps.all_changes(before.camps, (_, _, camp) => camp is not none)
}
