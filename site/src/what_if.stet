// Lets anyone try losing several routes at once. Nothing that's done here is saved.
import text_search
import widgets/combobox { MultiSelect, Option }
import ../../share/expedition { Expedition }
import ../../src/camp_routes { Route }
import ../../src/camps { Camp }
import ./route_map { RouteMap }
import ./wording

pub view WhatIf(expedition: Expedition, routes: [Route], all_camps: [Camp]) {
  var cut: List<Text> = []
  var search = ""
  live choices = routes
    .filter(route => route.is_open)
    .map(route => Option { value: route.id, label: route.details.name })
  live chosen = @choices.filter(option => @cut.has(option.value))
  live then = expedition.without(@cut)
  live lost = all_camps.filter(camp => not @then.reached.has(camp.id))

  fn toggle(id: Text) {
    if @cut.has(id) { @cut.retain(other => other != id) } else { @cut.push(id) }
  }

  <div class="what-if next-topic">
    <div class="stack">
      <hgroup>
        <h2>"If several went at once"</h2>
        <p>"Pick routes here or on the map. It's only a trial, and nobody else sees it."</p>
      </hgroup>
      <MultiSelect
        aria-label="Routes to cut"
        placeholder="Routes to cut"
        chosen={@chosen}
        options={@choices.filter(option => text_search.contains(option.label, @search))}
        on.search={@search = value}
        on.change={@cut = value.map(option => option.value)}
      />
      <div class="forecast" class.amber={not @chosen.is_empty()} role="status">
        <p>
          if @chosen.is_empty() { "As things stand" } else { "That would leave" }
        </p>
        <p class="answer">{wording.days(@then.supply.days)}</p>
        <p>"{wording.meals(@then.supply.meals)} and {wording.liters(@then.supply.fuel)} of fuel"</p>
        if not @lost.is_empty() { <p>"Out of reach: {wording.camp_names(@lost)}"</p> }
      </div>
    </div>
    <RouteMap
      routes={routes}
      all_camps={all_camps}
      cut={@cut}
      reached={@then.reached}
      on.toggle={toggle(value)}
    />
  </div>
}
