// Where things are drawn on the sketch map. None of this affects the days left.
import math

pub type Percent = Int where 0 <= it <= 100, "Choose a place on the map."

// Measured from the map's northwest corner.
pub data Spot { east: Percent = 50, south: Percent = 50 }

// Suggests a place for a new camp, as far as it can be from the others. The places are on a ring,
// so that a route between two of them never runs through a third.
pub fn free_spot(taken: [Spot]) -> Spot {
  ring = List.filled_by(11, i => on_ring(F64(i) / 11.0))
  ring.max_by(spot => clearance(spot, taken)) else panic("the ring isn't empty")
}

fn on_ring(turns: F64) -> Spot {
  angle = turns * 2.0 * math.pi
  Spot { east: percent(0.5 + 0.45 * angle.cos()), south: percent(0.5 + 0.45 * angle.sin()) }
}

pub fn percent(share: F64) -> Percent { (100.0 * share).round().to_int_clamped(0, 100) }

// The square of the distance to the nearest of the others.
fn clearance(spot: Spot, others: [Spot]) -> Int {
  others.map(other => (spot.east - other.east).pow(2) + (spot.south - other.south).pow(2)).min()
    else 0
}

test "the first eleven camps are each offered a place of their own" {
  var taken = List<Spot>()
  for _ in 0..11 {
    spot = free_spot(taken)
    expect not taken.has(spot)
    taken.push(spot)
  }
}
