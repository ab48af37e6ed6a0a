// The pieces of the sketch map. Camps are HTML, placed by percentages, so that their names keep
// their size on a phone.
import icons { Icon }
import ../../share/sketch { Spot }

// The margin leaves room for the name of a camp that's at the very edge.
pub view Ground(children: view(), ...div) {
  <div class="margin"><div class="ground" ...>children()</div></div>
}

pub view Pin(name: Str, spot: Spot, is_main: Bool, is_faded: Bool, children: view()) {
  <div
    class="pin"
    class.main={is_main}
    class.faded={is_faded}
    style.left="{spot.east}%"
    style.top="{spot.south}%"
  >
    <Icon name={icons.tent}/>
    <span class="caption"><b>{name}</b> children()</span>
  </div>
}
