// Everything that lasts for only one period. A handover replaces the whole record, so a field
// that's added here is wiped at each move without anyone having to remember it.
import json { Json }
import ./comfort { Comfort, Controls, default_target }
import ./timeline { Holder }

pub data Household {
  comfort: Comfort,
  guests: List<Person> = [],
  integrations: List<Integration> = [],
  visit: Visit? = none,
  reset_at: Moment? = none,
  reconnected_at: Moment? = none,  // when the resident last showed that they were at the screen
  report_dismissed_at: Moment? = none,
}

// An installer who has been let in to service the equipment.
pub data Visit { installer: Person, until: Moment }
pub Visit is Json

pub data Person { id: Text, name: Text }
pub Person is Json

pub type Label = Text where 1 <= it.size <= 200

// Its id is that of its API key.
pub data Integration { id: Text, label: Label, may_control: Bool, may_read_usage: Bool }
pub Integration is Json

// A resident starts with a warm home, and an empty one is only kept from freezing.
pub fn default_comfort(holder: Holder) -> Comfort {
  if holder is :resident(_) {
    return Comfort { controls: Controls { mode: :heat, target: default_target } }
  }

  Comfort { controls: Controls { mode: :off } }
}
