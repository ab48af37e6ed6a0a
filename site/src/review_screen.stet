// The counts that are waiting for the quartermaster, each with what accepting it would do.
import calls { Seen }
import icons { Icon }
import widgets/toasts
import ../../src/reviewing { Effect, Pending }
import ./entry_card { EntryCard }
import ./layout { Shell }
import ./return_button { ReturnButton }
import ./wording

view ReviewScreen() at "/review" in Shell {
  live queue = await Server.reviewing.queue()

  <title>"Review"</title>
  <hgroup>
    <h1>"Review"</h1>
    <p>"Accept a count to put it to use, or return it to whoever handed it in."</p>
  </hgroup>
  if @queue.is_empty() { <p class="empty">"No counts are waiting."</p> }
  <div class="queue">
    for pending in @queue key pending.entry.number { <PendingCard pending={pending}/> }
  </div>
}

view PendingCard(pending: Pending) {
  live number = pending.entry.number
  live decision = calls.deciding_on(pending.effect)

  <EntryCard entry={pending.entry}>
    <div class="forecast" class.amber={not pending.effect.would_be_used}>
      <p>{effect(pending)}</p>
      if pending.days is some((now, then)) {
        <strong>
          if now == then {
            "Days left would stay at {now}."
          } else {
            "Days left would go from {now} to {then}."
          }
        </strong>
      }
    </div>
    <div class="row tight">
      <button
        class="primary"
        aria-label="Accept count {@number}"
        on.click={await accept(@number, @decision.seen)}
      >
        <Icon name={icons.check}/>"Accept"
      </button>
      <ReturnButton entry={pending.entry}/>
    </div>
  </EntryCard>
}

fn accept(number: Int, seen: Seen<Effect>) {
  await Server.reviewing.accept(number, seen)
  toasts.show("Count {number} is accepted.", kind: :success)
}

fn effect(pending: Pending) -> Text {
  current = match (pending.entry.period, pending.effect.in_use) {
    (some(:before_packing_up), _) =>
      return "It wouldn't be used, as the camp was packed up after this count."
    (some(:since_packing_up), none) =>
      return "It would be this camp's only accepted count from after it was packed up."
    (none, none) => return "It would be this camp's first accepted count."
    (_, some(tally)) => tally
  }

  is_tie = current.date == pending.entry.tally.date
  (day, stock) = (wording.day(current.date), wording.stock(current.stock))
  if pending.places is some(places) {
    verdict = if pending.effect.would_be_used {
      "It would replace a count from the same day ({stock}), as it was first handed in later."
    } else {
      "It wouldn't be used, as a count from the same day ({stock}) was first handed in later."
    }

    why = "this one began as no. {places.waiting}, and that one as no. {places.in_use}"
    return "{verdict} A correction keeps its count's place: {why}."
  }

  match (pending.effect.would_be_used, is_tie) {
    (true, false) => "It would replace the count of {day} ({stock})."
    (true, true) =>
      "It would replace a count from the same day ({stock}), as it was handed in later."
    (false, false) => "It wouldn't be used, as the count of {day} ({stock}) is newer."
    (false, true) =>
      "It wouldn't be used, as a count from the same day ({stock}) was handed in later."
  }
}
