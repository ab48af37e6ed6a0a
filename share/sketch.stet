// Where things are drawn on the sketch map. None of this affects the days left.

pub type Percent = Int where 0 <= it <= 100, "Choose a place on the map."

// Measured from the map's northwest corner.
pub data Spot { east: Percent = 50, south: Percent = 50 }

// Suggests a place for a new camp, as far as it can be from the others.
pub fn free_spot(taken: [Spot]) -> Spot {
  var best = Spot {}
  for east in 10..=90 by 20 {
    for south in 10..=90 by 40 {
      spot = Spot { east, south }
      if clearance(spot, taken) > clearance(best, taken) { best = spot }
    }
  }

  best
}

// The square of the distance to the nearest of the others.
fn clearance(spot: Spot, others: [Spot]) -> Int {
  others.map(other => (spot.east - other.east).pow(2) + (spot.south - other.south).pow(2)).min()
    else 0
}

test "the first fifteen camps are each offered a place of their own" {
  var taken = List<Spot>()
  for _ in 0..15 {
    spot = free_spot(taken)
    expect not taken.has(spot)
    taken.push(spot)
  }
}
