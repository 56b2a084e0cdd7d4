// Claiming a thermostat with the code on its screen, and leaving it.
import json { Json }
import server/http { Request, Response, SignedIn }
import server/verbs { Verbs }
import /src/access
import /src/dispute
import /src/guesses
import /src/people
import /src/state { State, database }
import /src/thermostat { ClaimOutcome }
import ./views { View }

pub fn add_routes(edit router: http.Router<Text>) {
  router.write("POST /claims", make_claim)
  router.write("POST /thermostats/:id/move-out", move_out)
}

data Claim is Json { code: Text }
data Claimed is Json { outcome: ClaimOutcome, thermostat: View }

fn make_claim(caller: SignedIn<Text>, request: Request, form: Claim) -> Response {
  claim before State.change_by_code(typed: entered) { entered == form.code }

  guesses.limit(caller, () => {
    database.write(request, caller, (state, tx) => {
      (id, outcome) = state.change_by_code(tx, form.code, unit => {
        unit.take_claim(people.caller(tx), dispute.new_id(), tx.now)
      })

      http.json_of(200, Claimed { outcome, thermostat: views.of(state, access.writer(tx), id) })
    })
  })
}

fn move_out(caller: SignedIn<Text>, request: Request, id: Str) -> Response {
  database.write(request, caller, (state, tx) => {
    state.change(tx, id, :move_out, unit => unit.move_out(tx.now))
    http.empty(204)
  })
}
