// Return, and what its dialog says first. It comes with what the screen showed, as an Accept does.
import calls { Seen }
import server/backend { Tx, User }
import ../share/supplies { Balance }
import ../share/tallies { Tally }
import ../share/words { Reason }
import ./entry { Review }
import ./entry_log
import ./review_meaning { are_left_by_return, may_return }
import ./roles { Role }
import ./state { State, quartermaster_to }

// The id of each of an entry's camps, and what that would have once the entry was returned.
export query if_returned(user: User, db: State, number: Int) -> List<(Text, Balance)> {
  claim succeeds == (user.role >= Role.quartermaster.rank() and db.saved_entry(number) is not none)
  claim if succeeds and db.is_valid() { are_left_by_return(db, number, result) }

  state.check_may_review(user)
  balances_without(user, db, db.entry_numbered(user, number).tally, number)
}

fn balances_without(user: User, db: State, tally: Tally, number: Int) -> List<(Text, Balance)> {
  tally.ends().map(id => (id, db.balance_without(user, id, number)))
}

// An entry that was accepted by mistake can be returned too.
export mutation send_back(
  user: User,
  edit db: State,
  edit tx: Tx,
  seen: Seen<entry_log.Entry>,
  seen_balances: Seen<List<(Text, Balance)>>,
  reason: Reason,
) {
  claim if (old db).is_valid() {
    succeeds == may_return(user, old db, tx.role, seen.value, seen_balances.value)
  }

  claim if succeeds {
    db.saved_entry(seen.value.number) is some(saved)
      and saved.status is :returned
      and saved.review?.reason == reason
  }

  quartermaster = quartermaster_to("return a count or a load", tx)
  shown = entry_log.one(user, db, seen.value.number)
  if shown.status != seen.value.status or shown.status is not :waiting | :accepted {
    fail calls.invalid(entry.news_of(shown.status, shown.tally.noun()))
  }

  seen.check_unchanged(shown)
  seen_balances.check_unchanged(
    balances_without(user, db, shown.tally, seen.value.number),
    message: "A camp, or what it holds, has changed. See what returning this one would do, and try again.",
  )
  db.review_entry(quartermaster, seen.value.number, :returned, Review {
    reviewer_id: quartermaster.id,
    at: tx.now,
    reason,
  })
}
