// A thermostat as each caller may see it.
import json { Json }
import server/http { Request, SignedIn }
import server/verbs { Verbs }
import /src/access { Action, Actor, Role }
import /src/equipment { Equipment }
import /src/state { State, database }
import /src/thermostat { Status, Thermostat }
import /src/comfort { Comfort }
import /src/household { Integration, Person, Visit }
import /src/dispute { Dispute }
import /src/usage { Indoor }

pub fn add_routes(edit router: http.Router<Text>) {
  router.read("GET /thermostats", list)
  router.read("GET /thermostats/:id", show)
}

pub data View {
  id: Text,
  serial: Text,
  roles: List<Role>,
  may: List<Action>,
  disputes: List<Dispute>,
  notice_at: Moment?,
  status: Status? = none,
  time_zone: Text? = none,
  equipment: Equipment? = none,
  comfort: Comfort? = none,
  indoor: Indoor? = none,
  reset_at: Moment? = none,
  visit: Visit? = none,
  guests: List<Person>? = none,
  integrations: List<Integration>? = none,
}

pub View is Json

pub fn of(saved: State, actor: Actor, id: Str) -> View {
  claim if succeeds { result.comfort is not none or result.indoor is none }
  claim if succeeds and saved.is_valid() and result.comfort is not none {
    saved.is_indoor(actor, id, result.indoor)
  }

  var view = describe(saved.find(actor, id, :see), actor, id)
  if view.comfort is not none { view.indoor = saved.indoor_for(actor, id) }
  view
}

pub fn describe(unit: Thermostat, actor: Actor, id: Str) -> View {
  var view = View {
    id,
    serial: unit.serial,
    roles: Role.all.filter(role => actor.has_role(unit, role)),
    may: Action.all.filter(action => actor.is_allowed(unit, action)),
    disputes: actor.visible_disputes(unit),
    notice_at: actor.visible_notice(unit),
  }

  if actor.is_allowed(unit, :see_status) {
    view.status = unit.status()
    view.time_zone = unit.time_zone
    view.equipment = unit.equipment
  }

  if actor.is_allowed(unit, :set_temperature) {
    view.comfort = unit.household.comfort
    view.reset_at = unit.household.reset_at
  }

  if actor.is_allowed(unit, :book_visit) { view.visit = unit.household.visit }
  if actor.is_allowed(unit, :share) {
    view.guests = unit.household.guests
    view.integrations = unit.household.integrations
  }

  view
}

fn show(caller: SignedIn<Text>, request: Request, id: Str) -> View {
  actor = access.reader(caller)
  database.read(request, state => of(state, actor, id))
}

type PageSize = Int where 1 <= it <= 200
data Wanted is http.Query { cursor: Text = "", limit: PageSize = 50 }
data Listed is Json { thermostats: List<View>, next: Text? }

fn list(caller: SignedIn<Text>, request: Request, wanted: Wanted) -> Listed {
  actor = access.reader(caller)
  database.read(request, state => {
    page = state.list(actor, wanted.cursor, wanted.limit)
    Listed { thermostats: page.items.map(id => of(state, actor, id)), next: page.next }
  })
}
