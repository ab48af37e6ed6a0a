// The sketch map of camps and routes, on which each open route is a button.
import icons { Icon }
import ../../share/sketch { Spot }
import ../../src/camp_routes { Route }
import ../../src/camps { Camp }
import ./camp_holding { known_holding }
import ./route_parts { TerrainIcon, ends_at }
import ./sketch_map { Ground, Pin }
import ./wording

data Line { route: Route, from: Spot, to: Spot, bow: F64 }

// How far apart the middles of routes between the same camps are, as a percentage of the map.
const spacing = 14.0

fn line_for(route: Route, routes: [Route], all_camps: [Camp]) -> Line? {
  [from, to] = all_camps.filter(camp => ends_at(route, camp)) else return none
  alongside = routes.filter(other => ends_at(other, from) and ends_at(other, to))
  place = F64(try alongside.find(route)) - F64(alongside.size - 1) / 2.0
  Line { route, from: from.details.spot, to: to.details.spot, bow: place * spacing }
}

// The point that's `distance` to one side of halfway between the two camps.
fn Line.beside_middle(self, distance: F64) -> (F64, F64) {
  (east, south) = (F64(@to.east - @from.east), F64(@to.south - @from.south))
  length = max((east * east + south * south).sqrt(), 1.0)
  (
    F64(@from.east) + east / 2.0 - south / length * distance,
    F64(@from.south) + south / 2.0 + east / length * distance,
  )
}

pub view RouteMap(
  routes: [Route],
  all_camps: [Camp],
  cut: [Text],
  reached: [Text],
  on.toggle: Text,
) {
  live lines = routes.filter_map(route => line_for(route, routes, all_camps))

  <Ground role="group" aria-label="Sketch map">
    <svg class="lines" viewBox="0 0 100 100" preserveAspectRatio="none" aria-hidden="true">
      for line in @lines key line.route.id { <Stroke line={line} is_cut={cut.has(line.route.id)}/> }
    </svg>
    for camp in all_camps { <CampPin camp={camp} is_reached={reached.has(camp.id)}/> }
    for line in @lines key line.route.id {
      <Marker line={line} is_cut={cut.has(line.route.id)} on.toggle={on.toggle(line.route.id)}/>
    }
  </Ground>
}

view Stroke(line: Line, is_cut: Bool) {
  // A quadratic curve gets halfway to its control point.
  live control = line.beside_middle(2.0 * line.bow)

  <path
    class={line.route.details.terrain.name}
    class.broken={is_cut or not line.route.is_open}
    d="M {line.from.east} {line.from.south} Q {@control.0} {@control.1} {line.to.east} {line.to.south}"
  />
}

view Marker(line: Line, is_cut: Bool, on.toggle) {
  live middle = line.beside_middle(line.bow)
  live details = line.route.details
  live is_broken = is_cut or not line.route.is_open

  <button
    class="plain marker {@details.terrain.name}"
    class.broken={@is_broken}
    style.left="{@middle.0}%"
    style.top="{@middle.1}%"
    aria-label={
      if line.route.is_open { "Cut {@details.name}" } else { "{@details.name} is closed" }
    }
    aria-pressed={@is_broken}
    disabled={not line.route.is_open}
    on.click={on.toggle()}
  >
    if @is_broken { <Icon name={icons.x}/> } else { <TerrainIcon terrain={@details.terrain}/> }
    <i class="wide-only">{@details.name}</i>
  </button>
}

view CampPin(camp: Camp, is_reached: Bool) {
  live name = if camp.is_base { "{camp.details.name} (base)" } else { camp.details.name }

  <Pin name={@name} spot={camp.details.spot} is_main={camp.is_base} is_faded={not is_reached}>
    <small class="wide-only">
      if known_holding(camp) is some(held) { {wording.brief_amounts(held)} } else { "No count" }
    </small>
  </Pin>
}
