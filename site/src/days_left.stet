// The headline, with the days left over the routes that are open now.
import icons { Icon }
import ../../share/expedition { Expedition }
import ../../share/supplies { Supply }
import ./wording

pub view DaysLeft(expedition: Expedition, camp_count: Int, children: view()) {
  live now = expedition.without([])
  live supply = @now.supply
  live longest = max(@supply.food_days, @supply.fuel_days)

  <div class="skyline headline dark">
    <div>
      <h1>
        <strong>{@supply.days.with_commas()}</strong> if @supply.days == 1 {
          " full day left"
        } else {
          " full days left"
        }
      </h1>
      <p>"{shortage(@supply)} {reach(@now.reached.size, camp_count)}"</p>
    </div>
    <div class="gauges">
      <Gauge
        days={@supply.food_days}
        longest={@longest}
        detail="{wording.meals(@supply.meals)}, at {expedition.needs.meals.with_commas()} a day"
      >
        <Icon name={icons.soup}/>"Food"
      </Gauge>
      <Gauge
        days={@supply.fuel_days}
        longest={@longest}
        detail="{wording.liters(@supply.fuel)}, at {wording.liters(expedition.needs.fuel)} a day"
      >
        <Icon name={icons.flame}/>"Fuel"
      </Gauge>
      <div class="row">children()</div>
    </div>
  </div>
}

fn shortage(supply: Supply) -> Str {
  if supply.food_days < supply.fuel_days { return "Food runs out first." }
  if supply.fuel_days < supply.food_days { return "Fuel runs out first." }
  if supply.days == 0 {
    "The supplies don't make up a day."
  } else {
    "Food and fuel run out together."
  }
}

fn reach(reached: Int, camp_count: Int) -> Text {
  if reached == camp_count { return "Every camp is within reach." }
  if reached == 1 { return "Only base is within reach." }
  "{reached} of {camp_count} camps are within reach."
}

view Gauge(days: Int, longest: Int, detail: Str, children: view()) {
  <div class="gauge">
    <div class="row tight">
      children() <small>{detail}</small> <strong class="end">{wording.days(days)}</strong>
    </div>
    <DaysBar days={days} out_of={longest}/>
  </div>
}

// This only pictures a number that's written beside it.
pub view DaysBar(days: Int, out_of: Int) {
  <div class="bar" class.short={days < out_of} aria-hidden="true">
    <div style.width="{days * 100 / max(out_of, 1)}%"></div>
  </div>
}
