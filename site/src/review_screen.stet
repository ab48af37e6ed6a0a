// The counts and loads that are waiting, each with what accepting it would do.
import icons { Icon }
import widgets/toasts
import ../../share/supplies { Balance }
import ../../src/forecasts { CampForecast, Pending }
import ../../src/route_days { RouteDays }
import ./accept_all_button { AcceptAllButton }
import ./entry_card { EntryCard, WouldHold }
import ./layout { Shell }
import ./return_button { ReturnButton }
import ./review_stops { accepting_from, offers_accept_all }
import ./wording

view ReviewScreen() at "/review" in Shell {
  live queue = await Server.forecasts.queue()
  live stops = accepting_from(@queue)

  <title>"Review"</title>
  <header>
    <hgroup>
      <h1>"Review"</h1>
      <p>"Accept a count or a load to put it to use, or return it to whoever handed it in."</p>
    </hgroup>
    if offers_accept_all(@queue) { <AcceptAllButton queue={@queue} stops={@stops}/> }
  </header>
  if @queue.is_empty() { <p class="empty">"No counts or loads are waiting."</p> }
  <div class="queue">
    for pending in @queue key pending.entry.number {
      <PendingCard pending={pending}>
        <AcceptButton pending={pending} stops={@stops}/>
        <ReturnButton
          entry={pending.entry}
          on.returned={@stops.note_own_review(pending.entry.number)}
        />
      </PendingCard>
    }
  </div>
}

view PendingCard(pending: Pending, children: view()) {
  <EntryCard entry={pending.entry}>
    <div class="forecast" class.amber={pending.at_camps.any(has_warning)}>
      if pending.entry.tally.is_load() {
        for end in pending.at_camps if not end.would_be_used key end.camp_id {
          <p>{why_not(pending, end)}</p>
        }
      } else {
        <p>{effect(pending)}</p>
        for load in pending.at_camps[0].same_day_loads {
          <p>{wording.warning_of_same_day(pending.entry.camp, pending.entry.tally.date, load)}</p>
        }
      }
      <ul class="holdings">
        for end in pending.at_camps key end.camp_id {
          <WouldHold name={wording.end_name(pending.entry, end.camp_id)} balance={end.balance}/>
        }
      </ul>
      if pending.days is some((now, then)) {
        <strong>{wording.days_forecast(now, then)}</strong>
        <ul class="route-days">
          for i, line in route_lines(pending.routes) key i {
            <li>{line}</li>
          }
        </ul>
      }
    </div>
    <div class="row tight">children()</div>
  </EntryCard>
}

view AcceptButton(pending: Pending, stops: accepting_from) {
  fn accept() {
    title = wording.title(pending.entry.tally.kind, pending.entry.number)
    await stops.accept(pending)
    toasts.show("{title} is accepted.", kind: :success)
  }

  <button
    class="primary"
    aria-label="Accept {pending.entry.tally.noun()} {pending.entry.number}"
    on.click={await accept()}
  >
    <Icon name={icons.check}/>"Accept"
  </button>
}

fn has_warning(end: CampForecast) -> Bool {
  not end.would_be_used or end.balance.is_short() or not end.same_day_loads.is_empty()
}

// Routes with the same days before and after share a line, which stands where the first would.
fn route_lines(routes: [RouteDays]) -> List<Text> {
  var names_by_days = Map<(Int, Int), List<Text>>()
  for route in routes {
    names_by_days.get_or_insert((route.now, route.then), []).push(route.name)
  }

  names_by_days.map(
    ((now, then), names) => "Without {wording.one_of(names)}, they'd go from {now} to {then}."
  )
}

// Why a load wouldn't apply at one end.
fn why_not(pending: Pending, end: CampForecast) -> Text {
  name = wording.end_name(pending.entry, end.camp_id)
  if end.qualifies and end.in_use is some(count) {
    "{name}'s count of {wording.day(count.date)} already includes it."
  } else {
    "It wouldn't apply at {name}, as that camp was packed up after this load."
  }
}

fn effect(pending: Pending) -> Text {
  CampForecast { in_use, would_be_used, .. } = pending.at_camps[0]
  current = match (pending.entry.period, in_use) {
    (some(:before_packing_up), _) =>
      return "It wouldn't be used, as the camp was packed up after this count."
    (some(:since_packing_up), none) =>
      return "It would be this camp's only accepted count from after it was packed up."
    (none, none) => return "It would be this camp's first accepted count."
    (_, some(tally)) => tally
  }

  is_tie = current.date == pending.entry.tally.date
  (day, stock) = (wording.day(current.date), wording.stock(Balance.of(current.stock)))
  if pending.places is some(places) {
    verdict = if would_be_used {
      "It would replace a count from the same day ({stock}), as it was first handed in later."
    } else {
      "It wouldn't be used, as a count from the same day ({stock}) was first handed in later."
    }

    why = "this one began as no. {places.waiting}, and that one as no. {places.in_use}"
    return "{verdict} A correction keeps its count's place: {why}."
  }

  match (would_be_used, is_tie) {
    (true, false) => "It would replace the count of {day} ({stock})."
    (true, true) =>
      "It would replace a count from the same day ({stock}), as it was handed in later."
    (false, false) => "It wouldn't be used, as the count of {day} ({stock}) is newer."
    (false, true) =>
      "It wouldn't be used, as a count from the same day ({stock}) was handed in later."
  }
}
