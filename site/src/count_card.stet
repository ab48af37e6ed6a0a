// One count in full, with room for whatever can be done about it.
import widgets/relative_time { RelativeTime }
import ../../src/counts { Count, Review }
import ./count_table { StandingBadge, standing_of }
import ./wording

pub view CountCard(count: Count, children: view()) {
  <article class="card stack count">
    <div class="row">
      <h2><a href="/camps/{count.tally.camp_id}">{count.camp}</a></h2>
      <StandingBadge standing={standing_of(count)}/>
    </div>
    <dl class="figures">
      <div><dt>"Meals"</dt><dd>{count.tally.stock.meals.with_commas()}</dd></div>
      <div><dt>"Fuel"</dt><dd>{wording.liters(count.tally.stock.fuel)}</dd></div>
      <div><dt>"Counted on"</dt><dd>{wording.day(count.tally.counted_on)}</dd></div>
    </dl>
    if not count.tally.note.is_blank() { <blockquote class="typed">{count.tally.note}</blockquote> }
    <p class="muted">
      "No. {count.number}, handed in by {count.author} "
      <RelativeTime at={count.handed_in_at} is_past={true}/>
      if count.corrects is some(earlier) {
        " to correct " <a href="/counts/{earlier}">"no. {earlier}"</a>
      }
    </p>
    if count.review is some(review) { <Verdict review={review}/> }
    children()
  </article>
}

pub view Verdict(review: Review) {
  if review.reason.is_empty() {
    <p class="muted verdict">
      "Accepted by {review.reviewer} " <RelativeTime at={review.at} is_past={true}/>
    </p>
  } else {
    <p class="alert danger typed verdict">"Returned by {review.reviewer}: “{review.reason}”"</p>
  }
}
