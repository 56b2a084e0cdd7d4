// A resident's guests and integrations, which all end with the stay.
import json { Json }
import server/account
import server/api_keys
import server/http { Request, Response, SignedIn }
import server/members
import server/verbs { Verbs }
import /src/access
import /src/household { Integration, Label }
import /src/people
import /src/state { database, integration_team }
import /src/thermostat

pub fn add_routes(edit router: http.Router<Text>) {
  router.write("POST /thermostats/:id/guests", add_guest)
  router.write("DELETE /thermostats/:id/guests/:guest", remove_guest)
  router.with(members.slow, group => group.write("POST /thermostats/:id/integrations", connect))
  router.write("DELETE /thermostats/:id/integrations/:integration", disconnect)
}

data NewGuest is Json { name: Text }

fn add_guest(caller: SignedIn<Text>, request: Request, id: Str, new: NewGuest) -> Response {
  database.write(request, caller, (state, tx) => {
    _ = state.find(access.writer(tx), id, :share)  // Refuse the caller before the name.
    guest = people.person(people.named(tx, new.name))
    state.change(tx, id, :share, unit => unit.add_guest(guest))
    http.json_of(201, guest)
  })
}

fn remove_guest(caller: SignedIn<Text>, request: Request, id: Str, guest: Str) -> Response {
  database.write(request, caller, (state, tx) => {
    state.change(tx, id, :share, unit => unit.remove_guest(guest))
    http.empty(204)
  })
}

data NewIntegration is Json {
  label: Label,
  may_control: Bool = false,
  may_read_usage: Bool = false,
  password: account.Password? = none,
} where may_control or may_read_usage, "needs may_control or may_read_usage"

// A key outlasts the session that made it, so an old session has to send the password.
fn connect(caller: SignedIn<Text>, request: Request, id: Str, new: NewIntegration) -> Response {
  NewIntegration { label, may_control, may_read_usage, password } = new
  team = integration_team(id)
  api_keys.create(
    request,
    caller,
    password,
    "integration",
    database,
    password_grace: 10m,
    respond: (state, tx, key) => {
      integration = Integration { id: key.id, label, may_control, may_read_usage }
      state.change(tx, id, :share, unit => unit.connect(integration))
      http.json_of(201, integration)
    },
    rights: :team(team),
    // The library tests its limit before `respond` asks who the caller is, so it must never be
    // reached, or its refusal would tell anyone that the household is at the limit.
    max_keys: thermostat.max_integrations + 1,
  )
}

fn disconnect(caller: SignedIn<Text>, request: Request, id: Str, integration: Str) -> Response {
  database.write(request, caller, (state, tx) => {
    state.change(tx, id, :share, unit => unit.disconnect(integration))
    api_keys.revoke(edit tx, :team(integration_team(id)), integration)
    http.empty(204)
  })
}
