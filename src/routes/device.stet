// What the thermostat itself calls, with its own key.
import json { Json }
import server/http { Request, Response, SignedIn }
import server/verbs { Verbs }
import /src/codes { ScreenCode }
import /src/state { database }
import /src/comfort { Setpoints }
import /src/equipment { Equipment }
import /src/thermostat
import /src/usage { Reading }

pub fn add_routes(edit router: http.Router<Text>) {
  router.with(http.Options { caller_kinds: ["team_key"] }, group => {
    group.write("POST /device/code", show_code)
    group.read("GET /device/settings", send_settings)
    group.write("POST /device/reset", report_reset)

    // allow(mass-assignment): The thermostat measures every field of a Reading.
    group.write("POST /device/readings", upload)
  })
}

data ShownCode is Json { code: Text, expires_at: Moment }

fn show_code(device: SignedIn<Text>, request: Request) -> Response {
  code = codes.generate()
  database.write(request, device, (state, tx) => {
    expires_at = tx.now + codes.lifetime
    state.change_as_device(tx, unit => unit.show(ScreenCode { hash: codes.hash(code), expires_at }))
    tx.mark_response_secret()
    http.json_of(201, ShownCode { code, expires_at })
  })
}

// `period` goes up at each handover, which tells the thermostat to erase what it has kept locally.
data Settings is Json { period: Int, equipment: Equipment, setpoints: Setpoints }

fn settings_at(unit: thermostat.Thermostat, now: Moment) -> Settings {
  claim if unit.equipment is some(installed) {
    succeeds
      and result.equipment == installed
      and result.setpoints.heat_to >= installed.frost_protection
      and unit.household.comfort.is_met_by(
        result.setpoints.heat_to,
        installed,
        unit.local_zone().to_local(now).time,
      )
  }

  fitted = unit.equipment else fail thermostat.not_commissioned()
  setpoints = unit.household.comfort.setpoints(fitted, unit.local_zone().to_local(now).time)
  Settings { period: unit.timeline.past.size, equipment: fitted, setpoints }
}

fn send_settings(device: SignedIn<Text>, request: Request) -> Settings {
  now = Clock.now()
  database.read(request, state => settings_at(state.find_as_device(device), now))
}

type Readings = List<Reading> where 1 <= it.size <= 300
data Batch is Json { readings: Readings }

fn upload(device: SignedIn<Text>, request: Request, batch: Batch) -> Response {
  database.write(request, device, (state, tx) => {
    state.record(tx, batch.readings)
    http.empty(204)
  })
}

fn report_reset(device: SignedIn<Text>, request: Request) -> Response {
  database.write(request, device, (state, tx) => {
    state.change_as_device(tx, unit => unit.reset(tx.now))
    http.empty(204)
  })
}
