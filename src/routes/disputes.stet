// Disputes over whether the recorded resident still lives in the home.
import server/http { Request, Response, SignedIn }
import server/verbs { Verbs }
import /src/dispute { Dispute }
import /src/people
import /src/state { database }
import /src/access
import ./views

pub fn add_routes(edit router: http.Router<Text>) {
  router.write("POST /thermostats/:id/vacancy-reports", report_vacancy)
  router.write("DELETE /thermostats/:id/disputes/:dispute_id", withdraw)
  router.write("POST /thermostats/:id/disputes/:dispute_id/concession", concede)
}

fn report_vacancy(caller: SignedIn<Text>, request: Request, id: Str) -> Response {
  database.write(request, caller, (state, tx) => {
    state.change(tx, id, :report_vacancy, unit => {
      unit.open_dispute(Dispute(dispute.new_id(), :vacancy_report, people.caller(tx), tx.now))
    })

    http.json_of(201, views.of(state, access.writer(tx), id))
  })
}

fn withdraw(caller: SignedIn<Text>, request: Request, id: Str, dispute_id: Str) -> Response {
  database.write(request, caller, (state, tx) => {
    state.change(tx, id, :withdraw_dispute, unit => unit.withdraw(dispute_id, tx.user_id))
    http.empty(204)
  })
}

fn concede(caller: SignedIn<Text>, request: Request, id: Str, dispute_id: Str) -> Response {
  database.write(request, caller, (state, tx) => {
    state.change(tx, id, :move_out, unit => unit.concede(dispute_id, tx.now))
    http.empty(204)
  })
}
