// Everything that lasts for only one period. A handover replaces the whole record, so a field
// that's added here is wiped at each move without anyone having to remember it.
import ./comfort { Comfort, Controls }
import ./timeline { Holder }

pub data Household { comfort: Comfort }

// A resident starts with a warm home, and an empty one is only kept from freezing.
pub fn default_comfort(holder: Holder) -> Comfort {
  if holder is :resident(_) {
    return Comfort { controls: Controls { mode: :heat, target: 19.0 } }
  }

  Comfort { controls: Controls { mode: :off } }
}
