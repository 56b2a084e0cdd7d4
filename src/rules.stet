// What no change to a thermostat may do, whichever route or job makes it. Each rule compares its
// row before and after. They're written without src/access.stet, so as not to share its mistakes.
import ./household { Household }
import ./thermostat { Thermostat }

pub fn is_handover(before: Thermostat, after: Thermostat) -> Bool {
  after.timeline.holder != before.timeline.holder
    or after.timeline.past.size != before.timeline.past.size
}

pub fn keeps_equipment(before: Thermostat, after: Thermostat, caller: Str) -> Bool {
  is_installer = (before.timeline.holder is :installer(id) and id == caller)
    or (before.household.visit is some(visit) and visit.installer.id == caller)
  before.equipment is none
    or after.equipment == before.equipment
    or (is_installer and after.equipment is not none and not is_handover(before, after))
}

pub fn wipes_household(before: Thermostat, after: Thermostat) -> Bool {
  fresh = Household { comfort: household.default_comfort(after.timeline.holder) }
  not is_handover(before, after) or (after.household == fresh and after.code is none)
}

pub fn limits_landlord(before: Thermostat, after: Thermostat, caller: Str) -> Bool {
  is_landlord = before.landlord is some(id) and id == caller
  if not is_landlord or before.timeline.holder is :landlord(_) { return true }

  // `protects_stay` says who may make a handover.
  is_handover(before, after)
    or (after.household.comfort == before.household.comfort and after.equipment == before.equipment)
}

pub fn protects_stay(
  before: Thermostat,
  after: Thermostat,
  caller: Str,
  is_operator: Bool,
) -> Bool {
  :resident(resident) = before.timeline.holder else return true
  not is_handover(before, after)
    or resident == caller
    or (is_operator and not before.timeline.disputes.is_empty())
}

// A period that has ended stays as it was, and a new one begins after every stored reading.
pub fn keeps_history(before: Thermostat, after: Thermostat, now: Moment) -> Bool {
  (earlier, later) = (before.timeline, after.timeline)
  if later.measured_until < earlier.measured_until { return false }
  if not is_handover(before, after) {
    return later.past == earlier.past and later.since == earlier.since
  }

  count = earlier.past.size
  if later.past.size != count + 1 or later.past[..count] != earlier.past[..] { return false }
  ended = later.past[count]
  ended.holder == earlier.holder
    and ended.span.from == earlier.since
    and ended.span.until <= max(earlier.since, now)
    and earlier.disputes.all(open => ended.span.until <= max(earlier.since, open.opened_at))
    and later.since >= max(now, earlier.measured_until)
}
