// The operator registers each thermostat before it ships, and loads it with its key. No installer
// ever sees that key, which could fetch screen codes long after they had left.
import codec
import json { Json }
import client/new_token { NewToken }
import server/api_keys
import server/auth
import server/http { Request, Response, Staff }
import server/saved_state { Tx }
import server/verbs { Verbs }
import /src/state { database }
import /src/thermostat { Serial, Thermostat }
import /src/access

pub fn add_routes(edit router: http.Router<Text>) {
  router.write("POST /operator/thermostats", register)
  router.write("POST /operator/thermostats/:id/key", replace_key)
}

data NewThermostat is Json { serial: Serial }
data Registered is Json { id: Text }

fn register(operator: Staff<Text>, request: Request, new: NewThermostat) -> Response {
  id = codec.hex(Random.bytes(16))
  key = auth.new_prefixed_token("device_")
  database.write(request, operator, (state, tx) => {
    device = issue_key(edit tx, operator, id, key)
    state.register(operator, id, Thermostat(new.serial, device, tx.now))
    http.json_of(201, Registered { id }).with_token("key", key)
  })
}

fn replace_key(operator: Staff<Text>, request: Request, id: Str) -> Response {
  key = auth.new_prefixed_token("device_")
  database.write(request, operator, (state, tx) => {
    device = issue_key(edit tx, operator, id, key)
    state.change_as_operator(tx, id, unit => unit.replace_key(device))
    http.json_of(201, Registered { id }).with_token("key", key)
  })
}

// Makes `key` the thermostat's only key, and returns the caller id that it signs in under.
fn issue_key(edit tx: Tx, operator: Staff<Text>, id: Str, key: NewToken) -> Text {
  team = "device:{id}"
  api_keys.revoke_team_keys(edit tx, team)
  saved = api_keys.add(edit tx, http.caller_of_staff(operator), "device", key, rights: :team(team))
  access.caller_of_key(saved.id)
}
