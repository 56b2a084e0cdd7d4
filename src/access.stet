// Who may do what with a thermostat. Roles are worked out from its row on every request, so none
// can outlast the period that it came from.
import error
import server/http { SignedIn }
import server/saved_state { Tx }
import ./thermostat { Thermostat }

// An account's rank is what the server library calls its role. Ordinary accounts have rank 0.
pub const installer_rank = 1
pub const operator_rank = 2

// The id under which the server library signs in whoever has this API key.
pub fn caller_of_key(key_id: Str) -> Text { "key:{key_id}" }

// Who is asking, and when.
pub check Actor { pub readonly id: Text, pub readonly rank: Int, pub readonly now: Moment }

pub fn reader(caller: SignedIn<Text>) -> Actor {
  Actor { id: caller.id, rank: caller.role, now: Clock.now() }
}

pub fn writer(tx: Tx) -> Actor { Actor { id: tx.user_id, rank: tx.role, now: tx.now } }

fn Actor.is_installer(self) -> Bool { @rank >= installer_rank }

pub type Role = installer | resident | former_holder

pub type Action =
  | see
  | see_status
  | set_temperature
  | set_schedule
  | set_equipment
  | sign_off
  | move_out

table may(role: Role, action: Action) -> Bool {
  _                       | :see                              => true
  :installer              | :see_status or :set_equipment or :sign_off => true
  :installer or :resident | :set_temperature or :set_schedule => true
  :resident               | :see_status or :move_out          => true
  _                       | _                                 => false
}

// One person may have several roles, such as a former resident who is now a guest.
pub fn Actor.has_role(self, unit: Thermostat, role: Role) -> Bool {
  holder = unit.timeline.holder
  match role {
    :installer => holder is :installer(id) and id == @id and @is_installer()
    :resident => holder is :resident(id) and id == @id
    :former_holder => unit.timeline.past.any(period => period.holder.is_account(@id))
  }
}

pub fn Actor.is_allowed(self, unit: Thermostat, action: Action) -> Bool {
  Role.all.any(role => may(role, action) and @has_role(unit, role))
}

// A stranger gets 404, as if the thermostat didn't exist.
pub fn Actor.permit(self, unit: Thermostat, action: Action) {
  claim succeeds == @is_allowed(unit, action)

  if @is_allowed(unit, action) { return }
  if not @is_allowed(unit, :see) { fail error.not_found() }
  fail error.forbidden("You may not do that with this thermostat now.", code: "not_allowed")
}
