// Correcting the dates of one's own stay.
import error
import json { Json }
import server/http { Request, Response, SignedIn }
import server/verbs { Verbs }
import /src/access
import /src/correction { Correction }
import /src/own_period { OwnPeriod, OwnRequest }
import /src/period_ids
import /src/state { database }
import /src/thermostat { Thermostat }

pub fn add_routes(edit router: http.Router<Text>) {
  router.write("POST /thermostats/:id/periods/:period_id/corrections", correct)
  router.write("DELETE /thermostats/:id/corrections/:request_id", withdraw)
}

data NewDate is Json { from: Moment?, until: Moment? }
  where (from is none) != (until is none), "needs either from or until"

fn NewDate.correction(self, position: Int) -> Correction {
  if @from is some(date) { return Correction { position, end: :from, date } }
  Correction { position, end: :until, date: @until else panic("it has one of the two") }
}

fn correct(
  caller: SignedIn<Text>,
  request: Request,
  id: Str,
  period_id: Str,
  new: NewDate,
) -> Response {
  claim before Thermostat.correct(_, wanted, _, _) {
    some(wanted.date) == if wanted.end is :from { new.from } else { new.until }
  }

  database.write(request, caller, (state, tx) => {
    actor = access.writer(tx)
    position = error.found(period_ids.all(state.find(actor, id, :read_history)).find(period_id))
    request_id = tx.new_id()
    state.change(tx, id, :read_history, unit => {
      actor.permit_correcting(unit, position)
      unit.correct(new.correction(position), request_id, tx.now)
    })

    held = state.find(actor, id, :read_history).timeline
    if held.requests.last() is some(opened) and opened.id == request_id {
      return http.json_of(201, OwnRequest(opened))
    }

    http.json_of(200, OwnPeriod(held, position, period_id))
  })
}

fn withdraw(caller: SignedIn<Text>, request: Request, id: Str, request_id: Str) -> Response {
  database.write(request, caller, (state, tx) => {
    state.change(tx, id, :read_history, unit => {
      open = unit.find_request(request_id)
      access.writer(tx).permit_correcting(unit, open.wanted.position)
      unit.close_request(open)
    })

    http.empty(204)
  })
}
