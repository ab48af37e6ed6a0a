// The first screen, which says how long the party can last.
import ../../src/account
import ../../src/entry_log
import ../../src/outlook { Overview }
import ./cautions { Cautions, ReturnedEntries }
import ./cut_table { CutTable }
import ./days_left { DaysLeft }
import ./layout { Shell }
import ./needs_form { NeedsDialog }
import ./what_if { WhatIf }

view OutlookScreen() at "/" in Shell {
  live me = await Server.account.me()
  live overview = await Server.outlook.overview()
  live returned = await Server.entry_log.returned_to_me()
  live waiting = await Server.entry_log.how_many_wait()
  var is_setting_needs = false

  <title>"Days of Food Left"</title>
  <ReturnedEntries returned={@returned}/>
  if @overview.expedition is some(expedition) {
    <DaysLeft expedition={expedition} camp_count={@overview.camps.size}>
      <a class="button" href="/hand-in">"Hand in a count"</a>
      <a class="button" href="/hand-in/load">"Hand in a load"</a>
      if @me.is_quartermaster {
        <button on.click={@is_setting_needs = true}>"Change daily needs"</button>
      }
    </DaysLeft>
    <Cautions all_camps={@overview.camps} waiting={@waiting}/>
    <hgroup class="next-topic">
      <h2>"If a route were cut"</h2>
      <p>"The full days of supplies that could still be reached from base."</p>
    </hgroup>
    <CutTable expedition={expedition} routes={@overview.routes} all_camps={@overview.camps}/>
    <WhatIf expedition={expedition} routes={@overview.routes} all_camps={@overview.camps}/>
  } else if @me.is_quartermaster {
    <FirstSteps overview={@overview} on.needs={@is_setting_needs = true}/>
  } else {
    <h1>"Nothing to work out yet"</h1>
    <p class="empty">
      "The days left will show here once the quartermaster has recorded base camp and the daily needs."
    </p>
  }
  if @is_setting_needs {
    <NeedsDialog needs={@overview.needs} on.close={@is_setting_needs = false}/>
  }
}

view FirstSteps(overview: Overview, on.needs) {
  <div class="stack sheet">
    <hgroup>
      <h1>"Set up the expedition"</h1>
      <p>"The days left will show here after the first two steps."</p>
    </hgroup>
    <ol class="list">
      <li>
        <div>"Record the camps"<small>"Start with base."</small></div>
        if not overview.camps.is_empty() { <span class="badge success">"Done"</span> }
        <a class="button" href="/camps">"Add camps"</a>
      </li>
      <li>
        <div>
          "Say what the party uses in a day"<small>"Meals, and liters of stove fuel."</small>
        </div>
        if overview.needs is not none { <span class="badge success">"Done"</span> }
        <button on.click={on.needs()}>"Set daily needs"</button>
      </li>
      <li>
        <div>"Join the camps"<small>"Add each river crossing, pass and trail."</small></div>
        <a class="button" href="/routes">"Add routes"</a>
      </li>
      <li>
        <div>
          "Invite the party"
          <small>"They hand in counts and loads, and you accept or return them."</small>
        </div>
        <a class="button" href="/people">"Invite people"</a>
      </li>
    </ol>
  </div>
}
