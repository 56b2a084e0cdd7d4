// Proves that a thermostat's view tells outsiders nothing about its household. Nothing calls this
// code. privacy.tests tries the other routes, and the readings.
import error
import ./access { Action, Actor, Role }
import ./household { Household }
import ./routes/views { View }
import ./state { State }
import ./thermostat { Thermostat }

type Outcome = shown(View) | refused(error.Error)

fn outcome_of(saved: State, actor: Actor, id: Str) -> Outcome fails nothing {
  // For a caller without the controls, it depends only on the thermostat's own row.
  claim if saved.thermostat(id) is some(unit) and not actor.is_allowed(unit, :set_temperature) {
    if actor.is_allowed(unit, :see) {
      identical(result, :shown(views.describe(unit, actor, id)))
    } else {
      identical(result, :refused(error.not_found()))
    }
  }

  :shown(views.of(saved, actor, id) catch refusal { return :refused(refusal) })
}

// This doesn't use the roles in access.stet, so as not to share their mistakes.
spec fn is_outsider(unit: Thermostat, caller: Str) -> Bool {
  Household { guests, integrations, .. } = unit.household
  is_invited = guests.any(guest => guest.id == caller)
    or integrations.any(integration => access.caller_of_key(integration.id) == caller)
  not unit.timeline.holder.is_account(caller) and (unit.landlord == some(caller) or not is_invited)
}

// A visiting installer is an outsider too, who knows of their own visit and no more.
spec fn visit_ends(unit: Thermostat, caller: Str) -> Moment? {
  visit = try unit.household.visit
  if visit.installer.id == caller { visit.until } else { none }
}

spec fn look_alike(first: Thermostat, second: Thermostat, caller: Str) -> Bool {
  first.differs_only_in_household(second)
    and is_outsider(first, caller)
    and is_outsider(second, caller)
    and visit_ends(first, caller) == visit_ends(second, caller)
}

// Two stores that differ in this household give an outsider the same view, or the same refusal.
// This isn't a lemma, since a view may read the disk and a claim can't.
pub fn household_is_hidden(
  one: State,
  other: State,
  actor: Actor,
  id: Str,
  first: Thermostat,
  second: Thermostat,
) -> ProofOnly<Bool> {
  proved require one.thermostat(id) == some(first), other.thermostat(id) == some(second)
  proved require look_alike(first, second, actor.id)
  claim result

  proof same_view(first, second, actor, id)
  (in_one, in_other) = (outcome_of(one, actor, id), outcome_of(other, actor, id))
  proof_only(identical(in_one, in_other))
}

proof fn same_rights(first: Thermostat, second: Thermostat, actor: Actor) {
  require look_alike(first, second, actor.id)
  claim every role: Role { actor.has_role(first, role) == actor.has_role(second, role) }
  claim every action: Action {
    actor.is_allowed(first, action) == actor.is_allowed(second, action)
  }

  claim not actor.is_allowed(first, :set_temperature)
    and not actor.is_allowed(first, :book_visit)
    and not actor.is_allowed(first, :share)
}

proof fn same_view(first: Thermostat, second: Thermostat, actor: Actor, id: Str) {
  require look_alike(first, second, actor.id)
  claim views.describe(first, actor, id) == views.describe(second, actor, id)

  same_rights(first, second, actor)
  filter_same(Role.all, role => actor.has_role(first, role), role => actor.has_role(second, role))
  filter_same(
    Action.all,
    action => actor.is_allowed(first, action),
    action => actor.is_allowed(second, action),
  )
  filter_same(
    first.timeline.disputes,
    open => open.account == actor.id or actor.has_role(first, :resident),
    open => open.account == actor.id or actor.has_role(second, :resident),
  )
}
