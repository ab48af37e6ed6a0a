// One camp, with what it holds and all of its counts and loads.
import calls
import widgets/dialog
import ../../src/account
import ../../src/camps { Camp }
import ../../src/entry_log
import ./camp_forms { EditCampDialog }
import ./camp_holding { known_holding }
import ./camps_screen { CampBadge }
import ./entry_table { EntryTable }
import ./layout { Shell }
import ./reckoning_table { ReckoningTable }
import ./today
import ./wording

view CampScreen(id: Text) at "/camps/{id}" in Shell {
  live me = await Server.account.me()
  live camp = await Server.camps.one(id)
  live all_camps = await Server.camps.list()
  live reckoning = await Server.entry_log.reckoning(id)
  live history = await Server.entry_log.at_camp(id)

  <title>{@camp.details.name}</title>
  <header>
    <hgroup>
      <div class="row">
        <h1>{@camp.details.name}</h1>
        <CampBadge camp={@camp}/>
      </div>
      <p class="typed">{@camp.details.directions}</p>
    </hgroup>
    if @me.is_quartermaster {
      <div class="row tight"><CampButtons camp={@camp} all_camps={@all_camps}/></div>
    }
    if @camp.is_standing {
      <a class="button" href="/hand-in/load?camp={id}">"Hand in a load"</a>
      <a class="button primary" href="/hand-in?camp={id}">"Hand in a count"</a>
    }
  </header>
  if not @camp.is_standing {
    <p class="alert">
      "This camp adds nothing to the days left. If it's set up again, it will start empty."
    </p>
  }
  if @camp.balance.is_short() {
    <p class="alert warning">{wording.warning_of_shortfall(@camp)}</p>
  }
  if @reckoning.count is not none or not @reckoning.loads.is_empty() {
    held = @reckoning.balance.held()
    <dl class="stats">
      <div><dt>"Meals"</dt><dd>{held.meals.with_commas()}</dd></div>
      <div><dt>"Fuel"</dt><dd>{wording.liters(held.fuel)}</dd></div>
      if @reckoning.count is some(count) {
        <div><dt>"Counted"</dt><dd>{wording.age(today.days_since(count.tally.date))}</dd></div>
      }
    </dl>
    <ReckoningTable reckoning={@reckoning} camp_id={id}/>
  }
  <h2 class="next-topic">"Counts and loads"</h2>
  <EntryTable listed={@history} has_toolbar={false}/>
}

view CampButtons(camp: Camp, all_camps: [Camp]) {
  live decision = calls.deciding_on(camp)
  var is_editing = false

  fn make_base() {
    detail = "Days left will count the camps that can be reached from there."
    if await dialog.confirm(
      "Move base to {camp.details.name}?",
      detail: detail,
      accept: "Move base",
    ) {
      await Server.camps.make_base(@decision.seen)
    }
  }

  fn pack_up() {
    holding = if known_holding(camp) is some(held) {
      "It holds {wording.amounts(held)}."
    } else {
      "It's taken as empty."
    }

    short = if camp.balance.is_short() { " {wording.warning_of_shortfall(camp)}" } else { "" }
    detail = "{holding}{short} Packing up means that everything has left, so it would start empty if set up again."
    if await dialog.confirm(
      "Pack up {camp.details.name}?",
      detail: detail,
      accept: "Pack it up",
      is_destructive: true,
    ) {
      await Server.camps.pack_up(@decision.seen)
    }
  }

  <button on.click={@is_editing = true}>"Edit"</button>
  if not camp.is_standing {
    <button on.click={await Server.camps.set_up_again(@decision.seen)}>"Set up again"</button>
  } else if not camp.is_base {
    <button on.click={await make_base()}>"Make this base"</button>
    <button on.click={await pack_up()}>"Pack up"</button>
  }
  if @is_editing {
    <EditCampDialog camp={camp} all_camps={all_camps} on.close={@is_editing = false}/>
  }
}
