// Correcting the dates of one's own stay.
import error
import json { Json }
import server/http { Request, Response, SignedIn }
import server/verbs { Verbs }
import /src/access
import /src/correction { Correction }
import /src/period_ids
import /src/state { database }
import ./history

pub fn add_routes(edit router: http.Router<Text>) {
  router.write("POST /thermostats/:id/periods/:period_id/corrections", correct)
}

data NewDate is Json { from: Moment?, until: Moment? }
  where (from is none) != (until is none), "needs either from or until"

fn NewDate.correction(self, position: Int) -> Correction {
  if @from is some(date) { return Correction { position, end: :from, date } }
  Correction { position, end: :until, date: @until else panic("it has one of the two") }
}

fn correct(
  caller: SignedIn<Text>,
  request: Request,
  id: Str,
  period_id: Str,
  new: NewDate,
) -> Response {
  database.write(request, caller, (state, tx) => {
    actor = access.writer(tx)
    position = error.found(period_ids.all(state.find(actor, id, :read_history)).find(period_id))
    state.change(tx, id, :read_history, unit => {
      actor.permit_correcting(unit, position)
      unit.correct(new.correction(position), tx.now)
    })

    held = state.find(actor, id, :read_history).timeline
    http.json_of(200, history.describe(held, position, period_id))
  })
}
