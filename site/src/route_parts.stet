// How a route is named, wherever it's shown.
import icons { Icon }
import ../../share/terrain { Terrain }
import ../../src/camp_routes { Route }
import ../../src/camps { Camp }

pub fn ends_at(route: Route, camp: Camp) -> Bool {
  camp.id == route.details.from or camp.id == route.details.to
}

pub fn ends_of(route: Route, all_camps: [Camp]) -> Text {
  all_camps.filter(camp => ends_at(route, camp)).map(camp => camp.details.name).join(" – ")
}

pub view RouteTitle(name: Str, terrain: Terrain, ends: Str) {
  <div class="titled">
    <span
      class="terrain {terrain.name}"
      role="img"
      aria-label={terrain.label}
      data-tip={terrain.label}
    >
      <TerrainIcon terrain={terrain}/>
    </span>
    <div><strong>{name}</strong><small>{ends}</small></div>
  </div>
}

pub view TerrainIcon(terrain: Terrain) {
  match terrain {
    :river => <Icon name={icons.waves}/>
    :pass => <Icon name={icons.mountain}/>
    :trail => <Icon name={icons.footprints}/>
  }
}
