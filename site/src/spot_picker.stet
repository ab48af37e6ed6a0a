// Places a camp on the sketch map, by pointing or with two sliders.
import editing { Draft }
import ../../share/sketch { Spot, percent }
import ../../src/camps { Camp }
import ./sketch_map { Ground, Pin }

pub view SpotPicker(name: Str, edit spot: Draft<Spot>, others: [Camp]) {
  <div class="spot-picker">
    <p class="hint">"Point to roughly where it lies. This is only for the sketch map."</p>
    <Ground
      aria-hidden="true"
      on.pointerdown={@spot.set(Spot {
        east: percent(event.x / event.width),
        south: percent(event.y / event.height),
      })}
    >
      for other in others if other.is_standing {
        <Pin name={other.details.name} spot={other.details.spot} is_main={false} is_faded={true}/>
      }
      if @spot.value() is some(chosen) {
        <Pin name={name} spot={chosen} is_main={true} is_faded={false}/>
      }
    </Ground>
    <div class="field-pair">
      <label>"West to east" <input type="range" min="0" max="100" value={edit @spot.east}/></label>
      <label>
        "North to south" <input type="range" min="0" max="100" value={edit @spot.south}/>
      </label>
    </div>
  </div>
}
