// Setting the temperature.
import json { Json }
import server/http { Request, Response, SignedIn }
import server/verbs { Verbs }
import /src/comfort { Controls, Schedule }
import /src/state { database }

pub fn add_routes(edit router: http.Router<Text>) {
  router.write("PUT /thermostats/:id/controls", set_controls)
  router.write("PUT /thermostats/:id/schedule", set_schedule)
}

fn set_controls(caller: SignedIn<Text>, request: Request, id: Str, controls: Controls) -> Response {
  database.write(request, caller, (state, tx) => {
    state.change(tx, id, :set_temperature, unit => unit.set_controls(controls))
    http.empty(204)
  })
}

data NewSchedule is Json { steps: Schedule }

fn set_schedule(caller: SignedIn<Text>, request: Request, id: Str, new: NewSchedule) -> Response {
  database.write(request, caller, (state, tx) => {
    state.change(tx, id, :set_schedule, unit => unit.set_schedule(new.steps))
    http.empty(204)
  })
}
