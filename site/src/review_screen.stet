// The counts and loads that are waiting, each with what accepting it would do.
import icons { Icon }
import widgets/toasts
import ../../share/supplies { Balance }
import ../../share/tallies { Tally }
import ../../src/forecasts { CampForecast, Pending, Places }
import ../../src/route_days { RouteDays }
import ./accept_all_button { AcceptAllButton }
import ./entry_card { EntryCard, WouldHold }
import ./layout { Shell }
import ./return_button { ReturnButton }
import ./review_stops { accepting_from, offers_accept_all }
import ./wording

view ReviewScreen() at "/review" in Shell {
  live queue = await Server.forecasts.queue()
  live stops = accepting_from(@queue)

  <title>"Review"</title>
  <header>
    <hgroup>
      <h1>"Review"</h1>
      <p>"Accept a count or a load to put it to use, or return it to whoever handed it in."</p>
    </hgroup>
    if offers_accept_all(@queue) { <AcceptAllButton queue={@queue} stops={@stops}/> }
  </header>
  if @queue.is_empty() { <p class="empty">"No counts or loads are waiting."</p> }
  <div class="queue">
    for pending in @queue key pending.entry.number {
      <PendingCard pending={pending}>
        <AcceptButton pending={pending} stops={@stops}/>
        <ReturnButton
          entry={pending.entry}
          on.returned={@stops.note_own_review(pending.entry.number)}
        />
      </PendingCard>
    }
  </div>
}

view PendingCard(pending: Pending, children: view()) {
  <EntryCard entry={pending.entry}>
    <div class="forecast" class.amber={pending.at_camps.any(has_warning)}>
      if pending.entry.tally.is_load() {
        for end in pending.at_camps if not end.would_be_used key end.camp_id {
          <p>{why_not(pending, end)}</p>
        }
      } else {
        <p>{verdict_on_count(pending)}</p>
        for load in pending.at_camps[0].same_day_loads {
          <p>{wording.warning_of_same_day(pending.entry.camp, pending.entry.tally.date, load)}</p>
        }
      }
      <ul class="holdings">
        for end in pending.at_camps key end.camp_id {
          <WouldHold name={wording.end_name(pending.entry, end.camp_id)} balance={end.balance}/>
        }
      </ul>
      if pending.days is some((now, then)) {
        <strong>{wording.days_forecast(now, then)}</strong>
        <ul class="route-days">
          for i, line in route_lines(pending.routes) key i {
            <li>{line}</li>
          }
        </ul>
      }
    </div>
    <div class="row tight">children()</div>
  </EntryCard>
}

view AcceptButton(pending: Pending, stops: accepting_from) {
  fn accept() {
    title = wording.title(pending.entry.tally.kind, pending.entry.number)
    await stops.accept(pending)
    toasts.show("{title} is accepted.", kind: :success)
  }

  <button
    class="primary"
    aria-label="Accept {pending.entry.tally.noun()} {pending.entry.number}"
    on.click={await accept()}
  >
    <Icon name={icons.check}/>"Accept"
  </button>
}

fn has_warning(end: CampForecast) -> Bool {
  not end.would_be_used or end.balance.is_short() or not end.same_day_loads.is_empty()
}

// Routes with the same days before and after share a line, which stands where the first would.
fn route_lines(routes: [RouteDays]) -> List<Text> {
  var names_by_days = Map<(Int, Int), List<Text>>()
  for route in routes {
    names_by_days.get_or_insert((route.now, route.then), []).push(route.name)
  }

  names_by_days.map(
    ((now, then), names) => "Without {wording.one_of(names)}, they'd go from {now} to {then}."
  )
}

// Why a load wouldn't apply at one end.
fn why_not(pending: Pending, end: CampForecast) -> Text {
  name = wording.end_name(pending.entry, end.camp_id)
  if end.qualifies and end.in_use is some(count) {
    "{name}'s count of {wording.day(count.date)} already includes it."
  } else {
    "It wouldn't apply at {name}, as that camp was packed up after this load."
  }
}

// Whether a count would be used, and why.
fn verdict_on_count(pending: Pending) -> Text {
  CampForecast { in_use, would_be_used, .. } = pending.at_camps[0]
  match (pending.entry.period, in_use) {
    (some(:before_packing_up), _) =>
      "It wouldn't be used, as the camp was packed up after this count."
    (some(:since_packing_up), none) =>
      "It would be this camp's only accepted count from after it was packed up."
    (none, none) => "It would be this camp's first accepted count."
    (_, some(rival)) if rival.date == pending.entry.tally.date =>
      verdict_on_tie(rival, would_be_used, pending.places)
    (_, some(rival)) => verdict_by_date(rival, would_be_used)
  }
}

fn verdict_by_date(rival: Tally, wins: Bool) -> Text {
  other = "the count of {wording.day(rival.date)} ({stock_of(rival)})"
  if wins { "It would replace {other}." } else { "It wouldn't be used, as {other} is newer." }
}

// There are `places` if either count is a correction that keeps an earlier one's place.
fn verdict_on_tie(rival: Tally, wins: Bool, places: Places?) -> Text {
  other = "a count from the same day ({stock_of(rival)})"
  later = if places is none { "handed in later" } else { "first handed in later" }
  verdict = if wins {
    "It would replace {other}, as it was {later}."
  } else {
    "It wouldn't be used, as {other} was {later}."
  }

  Places { waiting, in_use } = places else return verdict
  "{verdict} A correction keeps its count's place: "
    + "this one began as no. {waiting}, and that one as no. {in_use}."
}

fn stock_of(count: Tally) -> Text { wording.brief_amounts(Balance.of(count.stock)) }
