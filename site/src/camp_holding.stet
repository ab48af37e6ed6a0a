// What the screens take a camp to hold.
import ../../share/supplies { Balance }
import ../../src/camps { Camp }

// Returns none for a camp that's uncounted and empty, since nobody has said what's there. The
// screens give no amounts for one.
pub fn known_holding(camp: Camp) -> Balance? {
  if camp.in_use is none and camp.balance.is_empty() { none } else { camp.balance.held() }
}
