// What a member should know before they trust the figures, and the entries that they have to redo.
import icons { Icon }
import ../../src/camps { Camp }
import ../../src/entry_log { Entry, Waiting }
import ./today
import ./wording

pub view ReturnedEntries(returned: [Entry]) {
  for entry in returned {
    <div class="alert danger returned">
      <Icon name={icons.undo_2}/>
      <p>
        if entry.tally.is_load() {
          "Your load that left {entry.camp} on {wording.day(entry.tally.date)} was returned. "
        } else {
          "Your count of {entry.camp} from {wording.day(entry.tally.date)} was returned. "
        }
        <a href="/counts/{entry.number}">"See why"</a>
      </p>
    </div>
  }
}

pub view Cautions(all_camps: [Camp], waiting: Waiting) {
  live uncounted = all_camps.filter(camp => camp.in_use is none)
  live empty = @uncounted.filter(camp => camp.balance.is_empty())
  live stocked = @uncounted.filter(camp => not camp.balance.is_empty())
  live stale = all_camps.filter(camp => camp.in_use is some(it) and today.is_long_ago(it.date))

  for camp in all_camps if camp.balance.is_short() {
    <div class="alert warning shortfall">
      <Icon name={icons.triangle_alert}/>
      <p>
        "{wording.warning_of_shortfall(camp)} "
        <a href="/camps/{camp.id}" aria-label="See the loads at {camp.details.name}">
          "See the loads"
        </a>
      </p>
    </div>
  }
  <ul class="cautions">
    if not @empty.is_empty() {
      <li>
        <Icon name={icons.circle_dashed}/>
        "Uncounted, and taken as empty: {wording.camp_names(@empty)}."
      </li>
    }
    if not @stocked.is_empty() {
      <li>
        <Icon name={icons.circle_dashed}/>
        "Uncounted, so going by loads alone: {wording.camp_names(@stocked)}."
      </li>
    }
    if not @stale.is_empty() {
      <li>
        <Icon name={icons.history}/>"Last counted over a week ago: {wording.camp_names(@stale)}."
      </li>
    }
    if waiting.counts + waiting.loads > 0 {
      verb = if waiting.counts + waiting.loads == 1 { "is" } else { "are" }
      <li>
        <Icon name={icons.inbox}/>
        "{wording.counts_and_loads(waiting.counts, waiting.loads)} {verb} waiting for review."
      </li>
    }
  </ul>
}
