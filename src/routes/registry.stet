// The operator registers each thermostat before it ships, and loads it with its key. No installer
// ever sees that key, which could fetch screen codes long after they had left.
import codec
import json { Json }
import server/api_keys
import server/auth
import server/http { Request, Response, Staff }
import server/verbs { Verbs }
import /src/state { database }
import /src/thermostat { Serial }

pub fn add_routes(edit router: http.Router<Text>) {
  router.write("POST /operator/thermostats", register)
}

data NewThermostat is Json { serial: Serial }
data Registered is Json { id: Text }

fn register(operator: Staff<Text>, request: Request, new: NewThermostat) -> Response {
  id = codec.hex(Random.bytes(16))
  key = auth.new_prefixed_token("device_")
  caller = http.caller_of_staff(operator)
  database.write(request, caller, (state, tx) => {
    state.register(id, new.serial)
    _ = api_keys.add(edit tx, caller, "device", key, rights: :team("device:{id}"))
    http.json_of(201, Registered { id }).with_token("key", key)
  })
}
