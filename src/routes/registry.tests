import server/scenarios { kill, start }
import /src/scenes {
  Home, enter_code, is_refused, log_in, occupied, registered, sign_up, with_key, with_server,
}

with scenarios

test "only the operator registers a thermostat, and each serial number only once" {
  with_server(() => {
    operator = log_in("operator")
    expect sign_up("ann").post("/operator/thermostats", `{"serial":"T-1"}`).status() == 403
    expect operator.post("/operator/thermostats", `{"serial":"T 1"}`).status() == 400
    expect operator.post("/operator/thermostats", `{"serial":"T-1"}`).status() == 201

    kill()
    start([])
    again = operator.post("/operator/thermostats", `{"serial":"t-1"}`)
    expect again.text_at("error") == "serial_taken"
  })
}

test "a thermostat's new key ends its old one" {
  with_server(() => {
    home = registered("T-1")
    device = with_key("T-1", home.operator.post("/operator{home.path}/key", ""))
    expect device.post("/device/code", "").status() == 201
    expect home.device.post("/device/code", "").status() == 401
    expect home.operator.post("/operator/thermostats/unknown/key", "").status() == 404
  })
}

test "a reset or a new key ends the code on the screen, and a repeat doesn't show the key again" {
  with_server(() => {
    (home, _, _) = occupied()
    (bo, first) = (sign_up("bo"), home.code())
    expect home.device.post("/device/reset", "").status() == 204
    expect is_refused(enter_code(bo, first), 403, "wrong_code")

    second = home.code()
    replacement = home.operator.with_header("idempotency-key", "k")
      .new_request("POST", "/operator{home.path}/key", "")
    (replaced, repeated) = (replacement.send(), replacement.send())
    expect replaced.status() == 201 and is_refused(repeated, 409, "already_done")
    expect not repeated.contains(replaced.text_at("key")) and not repeated.contains(`"key"`)
    expect is_refused(enter_code(bo, second), 403, "wrong_code")

    third = Home { ..home, device: with_key("T-1", replaced) }.code()
    expect enter_code(bo, third.lower_ascii().replace("-", " ")).text_at("outcome") == "disputed"
  })
}
