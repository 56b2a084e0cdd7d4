// Takes the built server through a handover, its largest requests and a kill, on real sockets and
// files. The program's path is in PROGRAM, and its address is in URL.
import exec
import json
import settings
import web

fn start() -> exec.Child {
  program = settings.program("PROGRAM") else panic("PROGRAM isn't set")
  options = exec.Start {
    output: :pipe,
    error: :inherit,
    env: [
      exec.Variable { name: "OPERATOR_NAME", value: "operator" },
      exec.Variable { name: "OPERATOR_PASSWORD", value: "a long password" },
    ],
    overrides: exec.any_environment(),
  }

  :started(server) = exec.start(program, options) else panic("the server didn't start")
  if Exec.stream(server, :output)?.next() is none { panic("the server didn't start") }
  server
}

// Panics unless the reply has this status.
fn call(token: Str, method: Str, path: Url, body: Str, status: Int) -> web.Response {
  url = settings.url("URL") else panic("URL isn't set")
  var api = web.Client { site: web.site(url) }
  if token != "" { api.auth = web.bearer_from_secret(copy token, url) }
  request = web.Request {
    method,
    body: if body == "" { :empty } else { :bytes("application/json", body) },
  }

  :response(reply) = api.send(path, request) else panic("the server didn't answer")
  if reply.status != status { panic("expected {status}, but got {reply.status}") }
  reply
}

fn field(reply: web.Response, name: Str) -> Text { reply.json().at(name).text() }

fn session(path: Url, name: Str) -> Text {
  login = json.object().put("name", name).put("password", "a long password").finish()
  field(call("", "POST", path, login, 200), "token")
}

fn code_member(device: Str) -> Text {
  `"code":` + json.quote(field(call(device, "POST", "/device/code", "", 201), "code"))
}

fn longest_schedule() -> Text {
  steps = List.filled_by(48, i => `{"target":21.5,"at":"07:` + i.zero_pad(2) + `"}`)
  `{"steps":[` + steps.join(",") + "]}"
}

fn largest_batch() -> Text {
  reading = `{"from":"2020-01-01T10:00:00.000000+01:00","until":"2020-01-01T11:00:00.000000+01:00",`
    + `"temperature":-10.5,"heating_seconds":1800,"cooling_seconds":1800}`
  `{"readings":[` + List.filled(300, reading).join(",") + "]}"
}

fn main() {
  var server = start()
  operator = session("/login", "operator")
  (ivy, ann, bo) = (session("/join", "ivy"), session("/join", "ann"), session("/join", "bo"))
  registered = call(operator, "POST", "/operator/thermostats", `{"serial":"T-1"}`, 201)
  (id, device) = (field(registered, "id"), field(registered, "key"))

  _ = call(operator, "PUT", "/operator/installers/ivy", `{"approved":true}`, 204)
  equipment =
    `"equipment":{"wiring":{"system":"conventional","terminals":["w"]},"frost_protection":7.0}`
  installation = `{"time_zone":"UTC",` + "{code_member(device)},{equipment}}"
  _ = call(ivy, "POST", "/installations", installation, 201)
  _ = call(ann, "POST", "/claims", "\{{code_member(device)}}", 200)
  _ = call(ann, "PUT", "/thermostats/{id}/schedule", longest_schedule(), 204)

  // A new thermostat has no time to report on yet. This shows that a full batch is read whole.
  _ = call(device, "POST", "/device/readings", largest_batch(), 409)

  _ = call(ann, "POST", "/thermostats/{id}/move-out", "", 204)
  _ = call(bo, "POST", "/claims", "\{{code_member(device)}}", 200)
  _ = exec.stop(server, :kill, 0s)
  server = start()

  _ = call(ann, "PUT", "/thermostats/{id}/controls", `{"mode":"off"}`, 403)
  view = call(bo, "GET", "/thermostats/{id}", "", 200).lossy_text()
  if not view.contains(equipment) { panic("the equipment settings are lost") }
  if not view.contains(`"schedule":[]`) { panic("Ann's schedule wasn't wiped") }
  if exec.stop(server, :term, 10s) is not :exited(0) { panic("the server didn't stop cleanly") }
}
