// What a member should know before they trust the figures, and the counts that they have to redo.
import icons { Icon }
import ../../src/camps { Camp }
import ../../src/counts { Entry }
import ./today
import ./wording

pub view ReturnedCounts(returned: [Entry]) {
  for entry in returned {
    <div class="alert danger returned">
      <Icon name={icons.undo_2}/>
      <p>
        "Your count of {entry.camp} from {wording.day(entry.tally.date)} was returned. "
        <a href="/counts/{entry.number}">"See why"</a>
      </p>
    </div>
  }
}

pub view Cautions(all_camps: [Camp], waiting: Int) {
  live uncounted = all_camps.filter(camp => camp.tally is none)
  live stale = all_camps.filter(camp => camp.tally is some(it) and today.is_long_ago(it.date))

  <ul class="cautions">
    if not @uncounted.is_empty() {
      <li>
        <Icon name={icons.circle_dashed}/>
        "Taken as empty until a count is accepted: {wording.camp_names(@uncounted)}."
      </li>
    }
    if not @stale.is_empty() {
      <li>
        <Icon name={icons.history}/>"Last counted over a week ago: {wording.camp_names(@stale)}."
      </li>
    }
    if waiting > 0 {
      <li>
        <Icon name={icons.inbox}/>
        "{waiting.with_noun("count is", "counts are")} waiting for review."
      </li>
    }
  </ul>
}
