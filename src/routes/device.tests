import server/scenarios { count_files_containing }
import /src/scenes { log_in, registered, with_server }

with scenarios

test "only a thermostat gets a code, which is new each time and is never saved" {
  with_server(() => {
    home = registered("T-1")
    expect log_in("operator").post("/device/code", "").status() == 401

    shown = home.device.with_header("idempotency-key", "k").post("/device/code", "")
    expect shown.is_time_near("expires_at", 10m)
    expect count_files_containing(shown.text_at("code")) == 0
    expect home.code() != shown.text_at("code")
  })
}
