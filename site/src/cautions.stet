// What a member should know before they trust the figures, and the counts that they have to redo.
import icons { Icon }
import ../../src/camps { Camp }
import ../../src/counts { Count }
import ./today
import ./wording

pub view ReturnedCounts(returned: [Count]) {
  for count in returned {
    <div class="alert danger returned">
      <Icon name={icons.undo_2}/>
      <p>
        "Your count of {count.camp} from {wording.day(count.tally.counted_on)} was returned. "
        <a href="/counts/{count.number}">"See why"</a>
      </p>
    </div>
  }
}

pub view Cautions(all_camps: [Camp], waiting: Int) {
  live uncounted = all_camps.filter(camp => camp.tally is none)
  live stale = all_camps.filter(camp => camp.tally is some(it) and today.is_long_ago(it.counted_on))

  <ul class="cautions">
    if not @uncounted.is_empty() {
      <li>
        <Icon name={icons.circle_dashed}/>
        "Taken as empty until a count is accepted: {wording.camp_names(@uncounted)}."
      </li>
    }
    if not @stale.is_empty() {
      <li>
        <Icon name={icons.history}/>"Last counted over a week ago: {wording.camp_names(@stale)}."
      </li>
    }
    if waiting > 0 {
      <li>
        <Icon name={icons.inbox}/>
        "{waiting.with_noun("count is", "counts are")} waiting for review."
      </li>
    }
  </ul>
}
