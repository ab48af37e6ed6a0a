// One count or load in full, with room for whatever can be done about it.
import widgets/relative_time { RelativeTime }
import ../../share/supplies { Balance }
import ../../src/entry_log { Entry, Review }
import ./entry_table { StandingBadge, standing_of }
import ./wording

pub view EntryCard(entry: Entry, children: view()) {
  <article class="card stack entry">
    <div class="row">
      <h2><a href="/camps/{entry.tally.camp_id}">{wording.subject(entry)}</a></h2>
      <StandingBadge standing={standing_of(entry)}/>
    </div>
    <dl class="figures">
      <div><dt>"Meals"</dt><dd>{entry.tally.stock.meals.with_commas()}</dd></div>
      <div><dt>"Fuel"</dt><dd>{wording.liters(entry.tally.stock.fuel)}</dd></div>
      <div>
        <dt>
          if entry.tally.is_load() { "Date" } else { "Counted on" }
        </dt>
        <dd>{wording.day(entry.tally.date)}</dd>
      </div>
    </dl>
    if not entry.tally.note.is_blank() { <blockquote class="typed">{entry.tally.note}</blockquote> }
    <p class="muted">
      "{if entry.tally.is_load() { "Load no." } else { "No." }} {entry.number}, handed in by {entry.author} "
      <RelativeTime at={entry.handed_in_at} is_past={true}/>
      if entry.corrects is some(earlier) {
        " to correct " <a href="/counts/{earlier}">"no. {earlier}"</a>
      }
    </p>
    if entry.review is some(review) { <Verdict review={review}/> }
    children()
  </article>
}

// What a camp would hold after a decision.
pub view WouldHold(name: Str, balance: Balance) {
  <li>
    "{name} would hold {wording.amounts(balance.held())}."
    if balance.is_short() {
      " " <b class="danger">"It would be short by {wording.shortfall(balance)}."</b>
    }
  </li>
}

pub view Verdict(review: Review) {
  if review.reason.is_empty() {
    <p class="muted verdict">
      "Accepted by {review.reviewer} " <RelativeTime at={review.at} is_past={true}/>
    </p>
  } else {
    <p class="alert danger typed verdict">"Returned by {review.reviewer}: “{review.reason}”"</p>
  }
}
