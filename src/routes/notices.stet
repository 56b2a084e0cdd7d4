// A resident's notice that they will move out. It takes the same right as moving out does.
import json { Json }
import server/http { Request, Response, SignedIn }
import server/verbs { Verbs }
import /src/state { database }
import /src/thermostat { Thermostat }

pub fn add_routes(edit router: http.Router<Text>) {
  router.write("PUT /thermostats/:id/notice", give)
  router.write("DELETE /thermostats/:id/notice", cancel)
}

data NewNotice is Json { at: Moment }

fn give(caller: SignedIn<Text>, request: Request, id: Str, new: NewNotice) -> Response {
  claim before Thermostat.give_notice(_, given, _) { given == new.at }

  database.write(request, caller, (state, tx) => {
    state.change(tx, id, :move_out, unit => unit.give_notice(new.at, tx.now))
    http.empty(204)
  })
}

fn cancel(caller: SignedIn<Text>, request: Request, id: Str) -> Response {
  database.write(request, caller, (state, tx) => {
    state.change(tx, id, :move_out, unit => unit.cancel_notice())
    http.empty(204)
  })
}
