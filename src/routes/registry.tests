import server/scenarios { kill, start }
import /src/scenes { log_in, sign_up, with_server }

with scenarios

test "only the operator registers a thermostat, and each serial number only once" {
  with_server(() => {
    operator = log_in("operator")
    expect sign_up("ann").post("/operator/thermostats", `{"serial":"T-1"}`).status() == 403
    expect operator.post("/operator/thermostats", `{"serial":"T 1"}`).status() == 400
    expect operator.post("/operator/thermostats", `{"serial":"T-1"}`).status() == 201

    kill()
    start([])
    again = operator.post("/operator/thermostats", `{"serial":"t-1"}`)
    expect again.text_at("error") == "serial_taken"
  })
}
