// The counts that are waiting for the quartermaster, each with what accepting it would do.
import calls
import icons { Icon }
import widgets/toasts
import ../../src/reviewing { Effect, Pending }
import ./entry_card { EntryCard }
import ./layout { Shell }
import ./return_button { ReturnButton }
import ./wording

view ReviewScreen() at "/review" in Shell {
  live queue = await Server.reviewing.queue()

  // The camps of each entry that has been accepted on this screen.
  var settled: List<Text> = []

  <title>"Review"</title>
  <hgroup>
    <h1>"Review"</h1>
    <p>"Accept a count to put it to use, or return it to whoever handed it in."</p>
  </hgroup>
  if @queue.is_empty() { <p class="empty">"No counts are waiting."</p> }
  <div class="queue">
    for pending in @queue key pending.entry.number {
      <PendingCard pending={pending}>
        // A press is stopped once if its card has changed. The key starts that watch afresh when
        // it's this quartermaster's own Accept that changed it.
        <AcceptButton
          key={@settled.count(id => pending.entry.tally.ends().has(id))}
          pending={pending}
          on.accepted={@settled += value}
        />
      </PendingCard>
    }
  </div>
}

view PendingCard(pending: Pending, children: view()) {
  <EntryCard entry={pending.entry}>
    <div class="forecast" class.amber={pending.effects.any(it => not it.would_be_used)}>
      <p>{effect(pending)}</p>
      if pending.days is some((now, then)) {
        <strong>
          if now == then {
            "Days left would stay at {now}."
          } else {
            "Days left would go from {now} to {then}."
          }
        </strong>
      }
    </div>
    <div class="row tight">
      children()
      <ReturnButton entry={pending.entry}/>
    </div>
  </EntryCard>
}

view AcceptButton(pending: Pending, on.accepted: List<Text>) {
  live decision = calls.deciding_on(pending.effects)

  fn accept() {
    (number, ends) = (pending.entry.number, pending.entry.tally.ends())
    await Server.reviewing.accept(number, @decision.seen)
    toasts.show("Count {number} is accepted.", kind: :success)
    await on.accepted(ends)
  }

  <button
    class="primary"
    aria-label="Accept count {pending.entry.number}"
    on.click={await accept()}
  >
    <Icon name={icons.check}/>"Accept"
  </button>
}

fn effect(pending: Pending) -> Text {
  Effect { in_use, would_be_used, .. } = pending.effects[0]
  current = match (pending.entry.period, in_use) {
    (some(:before_packing_up), _) =>
      return "It wouldn't be used, as the camp was packed up after this count."
    (some(:since_packing_up), none) =>
      return "It would be this camp's only accepted count from after it was packed up."
    (none, none) => return "It would be this camp's first accepted count."
    (_, some(tally)) => tally
  }

  is_tie = current.date == pending.entry.tally.date
  (day, stock) = (wording.day(current.date), wording.stock(current.stock))
  if pending.places is some(places) {
    verdict = if would_be_used {
      "It would replace a count from the same day ({stock}), as it was first handed in later."
    } else {
      "It wouldn't be used, as a count from the same day ({stock}) was first handed in later."
    }

    why = "this one began as no. {places.waiting}, and that one as no. {places.in_use}"
    return "{verdict} A correction keeps its count's place: {why}."
  }

  match (would_be_used, is_tie) {
    (true, false) => "It would replace the count of {day} ({stock})."
    (true, true) =>
      "It would replace a count from the same day ({stock}), as it was handed in later."
    (false, false) => "It wouldn't be used, as the count of {day} ({stock}) is newer."
    (false, true) =>
      "It wouldn't be used, as a count from the same day ({stock}) was handed in later."
  }
}
