// Disputes over whether the recorded resident still lives in the home.
import codec
import server/http { Request, Response, SignedIn }
import server/saved_state { Tx }
import server/verbs { Verbs }
import /src/dispute { Dispute, Kind }
import /src/state { database }
import /src/access
import ./views

pub fn add_routes(edit router: http.Router<Text>) {
  router.write("POST /thermostats/:id/vacancy-reports", report_vacancy)
  router.write("DELETE /thermostats/:id/disputes/:dispute_id", withdraw)
  router.write("POST /thermostats/:id/disputes/:dispute_id/concession", concede)
}

// The dispute that the caller would open now.
pub fn draft(tx: Tx, kind: Kind) -> Dispute {
  claim result.kind == kind and result.account == tx.user_id and result.opened_at == tx.now

  member = tx.members.get(tx.user_id) else panic("only a member's session reaches these routes")
  Dispute {
    id: codec.hex(Random.bytes(16)),
    kind,
    account: tx.user_id,
    name: member.name,
    opened_at: tx.now,
  }
}

fn report_vacancy(caller: SignedIn<Text>, request: Request, id: Str) -> Response {
  database.write(request, caller, (state, tx) => {
    state.change(tx, id, :report_vacancy, unit => unit.open_dispute(draft(tx, :vacancy_report)))
    http.json_of(201, views.of(state, access.writer(tx), id))
  })
}

fn withdraw(caller: SignedIn<Text>, request: Request, id: Str, dispute_id: Str) -> Response {
  database.write(request, caller, (state, tx) => {
    state.change(tx, id, :withdraw_dispute, unit => unit.withdraw(dispute_id, tx.user_id))
    http.empty(204)
  })
}

fn concede(caller: SignedIn<Text>, request: Request, id: Str, dispute_id: Str) -> Response {
  database.write(request, caller, (state, tx) => {
    state.change(tx, id, :move_out, unit => unit.concede(dispute_id, tx.now))
    http.empty(204)
  })
}
