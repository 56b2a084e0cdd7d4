// Who may do what with a thermostat. Roles are worked out from its row on every request, so none
// can outlast the period that it came from.
import error
import server/http { SignedIn }
import server/saved_state { Tx }
import ./thermostat { Thermostat }
import ./household { Integration }
import ./timeline { Span }
import ./dispute { Dispute }
import ./rules

// An account's rank is what the server library calls its role. Ordinary accounts have rank 0.
pub const installer_rank = 1
pub const operator_rank = 2

// The id under which the server library signs in whoever has this API key.
pub fn caller_of_key(key_id: Str) -> Text { "key:{key_id}" }

// Who is asking, and when.
pub check Actor { pub readonly id: Text, pub readonly rank: Int, pub readonly now: Moment }

pub fn reader(caller: SignedIn<Text>) -> Actor {
  Actor { id: caller.id, rank: caller.role, now: Clock.now() }
}

pub fn writer(tx: Tx) -> Actor { Actor { id: tx.user_id, rank: tx.role, now: tx.now } }

fn Actor.is_approved_installer(self) -> Bool { @rank >= installer_rank }

pub type Role =
  | installer
  | visiting_installer
  | landlord
  | landlord_of_vacant_home
  | resident
  | guest
  | control_integration
  | usage_integration
  | disputant
  | former_holder

pub type Action =
  | see
  | see_status
  | read_history
  | set_temperature
  | set_schedule
  | set_equipment
  | sign_off
  | book_visit
  | name_landlord
  | share
  | move_out
  | report_vacancy
  | withdraw_dispute

table may(action: Action, role: Role) -> Bool {
  :see              | _                                     => true
  :see_status       | :installer or :visiting_installer     => true
  :see_status       | :landlord or :resident or :guest      => true
  :read_history     | :installer or :landlord or :resident  => true
  :read_history     | :former_holder or :usage_integration  => true
  :set_temperature  | :installer or :landlord_of_vacant_home or :resident => true
  :set_temperature  | :guest or :control_integration        => true
  :set_schedule     | :installer or :landlord_of_vacant_home or :resident => true
  :set_equipment    | :installer or :visiting_installer     => true
  :sign_off         | :installer                            => true
  :book_visit       | :landlord_of_vacant_home or :resident => true
  :name_landlord    | :installer or :landlord               => true
  :share            | :resident                             => true
  :move_out         | :resident                             => true
  :report_vacancy   | :landlord                             => true
  :withdraw_dispute | :disputant                            => true
  _                 | _                                     => false
}

// One person may have several roles, such as a former resident who is now a guest.
pub fn Actor.has_role(self, unit: Thermostat, role: Role) -> Bool {
  (holder, is_overdue) = (unit.timeline.holder, unit.timeline.is_overdue(@now))

  // A landlord has no other rights, even if they were a guest before they bought the home. Nor has
  // anyone once the period is due to end, since the job that ends it may be late.
  if (unit.is_landlord(@id) or is_overdue)
      and role is not (:landlord | :landlord_of_vacant_home | :disputant | :former_holder) {
    return false
  }

  match role {
    :installer => holder is :installer(id) and id == @id and @is_approved_installer()
    :visiting_installer => unit.household.visit is some(visit)
      and visit.installer.id == @id
      and @now < visit.until
      and @is_approved_installer()
    :landlord => unit.is_landlord(@id)
    :landlord_of_vacant_home => holder is :landlord(id) and id == @id
    :resident => holder is :resident(id) and id == @id
    :guest => unit.household.guests.any(guest => guest.id == @id)
    :control_integration => unit.household.integrations.any(key => key.may_control and @is_key(key))
    :usage_integration =>
      unit.household.integrations.any(key => key.may_read_usage and @is_key(key))
    :disputant => unit.timeline.disputes.any(open => open.account == @id)
    :former_holder => unit.timeline.past.any(period => period.holder.is_account(@id))
      or (is_overdue and holder.is_account(@id))
  }
}

fn Actor.is_key(self, integration: Integration) -> Bool {
  claim result == (@id.bytes == "key:".bytes + integration.id.bytes)

  @id.strip_prefix("key:") is some(key_id) and key_id == integration.id
}

// Every caller who may have a role, for the index that lists each one's thermostats.
pub fn parties(unit: Thermostat) -> Set<Text> {
  var ids = Set.of(unit.timeline.past.filter_map(period => period.holder.account()))
  if unit.timeline.holder.account() is some(id) { ids.add(id) }
  if unit.landlord is some(id) { ids.add(id) }
  if unit.household.visit is some(visit) { ids.add(visit.installer.id) }
  for open in unit.timeline.disputes { ids.add(open.account) }
  for guest in unit.household.guests { ids.add(guest.id) }
  for integration in unit.household.integrations { ids.add(caller_of_key(integration.id)) }
  ids
}

pub fn Actor.is_allowed(self, unit: Thermostat, action: Action) -> Bool {
  claim never panics
  claim if unit.landlord == some(@id) and action is (:set_temperature | :set_schedule) {
    result == (unit.status() is :vacant)
  }

  // The rules in rules.stet would all hold if everyone were refused.
  claim if unit.timeline.holder == :resident(@id)
      and (if unit.timeline.notice is some(given) { @now < given.at or action is :read_history })
      and action is (:read_history | :set_temperature | :set_schedule | :share | :move_out) {
    result
  }

  claim if action is :read_history
      and unit.timeline.past.any(period => period.holder.is_account(@id)) {
    result
  }

  // From the notice's time until the handover, nobody has the controls.
  claim if unit.timeline.notice is some(given)
      and given.at <= @now
      and action is (:set_temperature | :set_schedule | :set_equipment | :book_visit | :share
        | :move_out) {
    not result
  }

  Role.all.any(role => may(action, role) and @has_role(unit, role))
}

// The store's rules leave a correction no way to change who has the controls.
pub proof fn correction_keeps_controls(
  before: Thermostat,
  after: Thermostat,
  actor: Actor,
  now: Moment,
) {
  require rules.is_correction(before, after)
  require rules.limits_corrections(before, after), rules.keeps_history(before, after, now)
  claim every action: Action {
    if action is not (:see | :read_history) {
      actor.is_allowed(after, action) == actor.is_allowed(before, action)
    }
  }
}

// A stranger gets 404, as if the thermostat didn't exist.
pub fn Actor.permit(self, unit: Thermostat, action: Action) {
  claim succeeds == @is_allowed(unit, action)

  if @is_allowed(unit, action) { return }
  if not @is_allowed(unit, :see) { fail error.not_found() }
  fail error.forbidden("You may not do that with this thermostat now.", code: "not_allowed")
}

// An installer has no role in a thermostat until they've commissioned it.
pub fn Actor.permit_commissioning(self) {
  if not @is_approved_installer() { fail error.forbidden() }
}

// The resident sees every dispute of their stay, and anyone else sees only their own.
pub fn Actor.visible_disputes(self, unit: Thermostat) -> List<Dispute> {
  unit.timeline.disputes.filter(open => open.account == @id or @has_role(unit, :resident))
}

pub fn Actor.visible_notice(self, unit: Thermostat) -> Moment? {
  claim result is none or unit.timeline.holder == :resident(@id) or unit.landlord == some(@id)

  if not (@has_role(unit, :resident) or @has_role(unit, :landlord)) { return none }
  unit.timeline.notice?.at
}

// Whether the period at this position is the actor's own.
pub fn Actor.holds(self, unit: Thermostat, position: Int) -> Bool {
  unit.timeline.period_at(position).holder.is_account(@id)
}

// Someone else's period gets 404, as if it didn't exist.
pub fn Actor.permit_correcting(self, unit: Thermostat, position: Int) {
  claim succeeds == (unit.timeline.period_at(position).holder == :resident(@id))

  if not @holds(unit, position) { fail error.not_found() }
  if unit.timeline.period_at(position).holder is not :resident(_) {
    fail error.forbidden("Only a stay's dates can be corrected.", code: "not_allowed")
  }
}

// Whether all of `span` is in one of the actor's own periods. An integration has only the current
// one, until a notice ends it, and not its resident's earlier ones.
pub spec fn Actor.owns(self, unit: Thermostat, span: Span) -> Bool {
  is_connected = any integration in unit.household.integrations {
    integration.may_read_usage and @is_key(integration)
  }

  if is_connected and unit.landlord != some(@id) and not unit.timeline.is_overdue(@now) {
    return unit.timeline.is_current(span)
  }

  unit.timeline.belongs_to(@id, span)
}

// The times whose readings the actor may see, oldest first.
pub fn Actor.own_spans(self, unit: Thermostat) -> List<Span> {
  claim every span in result { @owns(unit, span) }
  claim timeline.are_in_order(result)
  claim every span: Span {
    if @owns(unit, span) and span.until <= unit.timeline.measured_until {
      any own in result { own.covers(span) }
    }
  }

  if @has_role(unit, :usage_integration) { return [unit.timeline.current_span()] }
  unit.timeline.spans_of(@id)
}

// Whoever has the controls shares the present period, but nobody else's earlier ones.
pub spec fn Actor.shares(self, unit: Thermostat, span: Span) -> Bool {
  unit.timeline.is_current(span) or unit.timeline.belongs_to(@id, span)
}

// The times whose readings count toward the actor's `indoor`, oldest first.
pub fn Actor.indoor_spans(self, unit: Thermostat) -> List<Span> {
  claim every span in result { @shares(unit, span) }
  claim timeline.are_in_order(result)
  claim every span: Span {
    if @shares(unit, span) and span.until <= unit.timeline.measured_until {
      any own in result { own.covers(span) }
    }
  }

  var spans = unit.timeline.spans_of(@id)
  if not unit.timeline.holder.is_account(@id) { spans.push(unit.timeline.current_span()) }
  spans
}
