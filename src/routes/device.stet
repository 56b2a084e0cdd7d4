// What the thermostat itself calls, with its own key.
import json { Json }
import server/http { Request, Response, SignedIn }
import server/verbs { Verbs }
import /src/codes { ScreenCode }
import /src/state { database }

pub fn add_routes(edit router: http.Router<Text>) {
  router.with(http.Options { caller_kinds: ["team_key"] }, group => {
    group.write("POST /device/code", show_code)
  })
}

data ShownCode is Json { code: Text, expires_at: Moment }

fn show_code(device: SignedIn<Text>, request: Request) -> Response {
  code = codes.generate()
  database.write(request, device, (state, tx) => {
    expires_at = tx.now + codes.lifetime
    state.change_as_device(tx, unit => unit.show(ScreenCode { hash: codes.hash(code), expires_at }))
    tx.mark_response_secret()
    http.json_of(201, ShownCode { code, expires_at })
  })
}
