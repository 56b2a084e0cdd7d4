import server/scenarios { kill, start }
import /src/scenes { log_in, registered, sign_up, with_key, with_server }

with scenarios

test "only the operator registers a thermostat, and each serial number only once" {
  with_server(() => {
    operator = log_in("operator")
    expect sign_up("ann").post("/operator/thermostats", `{"serial":"T-1"}`).status() == 403
    expect operator.post("/operator/thermostats", `{"serial":"T 1"}`).status() == 400
    expect operator.post("/operator/thermostats", `{"serial":"T-1"}`).status() == 201

    kill()
    start([])
    again = operator.post("/operator/thermostats", `{"serial":"t-1"}`)
    expect again.text_at("error") == "serial_taken"
  })
}

test "a thermostat's new key ends its old one" {
  with_server(() => {
    home = registered("T-1")
    device = with_key("T-1", home.operator.post("/operator{home.path}/key", ""))
    expect device.post("/device/code", "").status() == 201
    expect home.device.post("/device/code", "").status() == 401
    expect home.operator.post("/operator/thermostats/unknown/key", "").status() == 404
  })
}
