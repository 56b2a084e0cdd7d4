import server/scenarios { wait }
import /src/scenes { registered, with_server }

with scenarios

const schedule = `{"steps":[{"at":"09:30","target":22},{"at":"12:00","target":17}]}`

test "the thermostat follows its resident's controls, and their schedule in local time" {
  with_server(() => {
    home = registered("T-1")
    expect home.device.get("/device/settings").text_at("error") == "uncommissioned"
    _ = home.commission()
    ann = home.move_in("ann")
    expect home.turn_up(ann) == 204
    expect home.heats_to() == "23.5"

    expect ann.put("{home.path}/schedule", schedule).status() == 204
    expect ann.put("{home.path}/controls", `{"mode":"heat"}`).status() == 204
    expect home.heats_to() == "22.0"  // A scene starts at 10:00 in Berlin.
    wait(2h)
    expect home.heats_to() == "17.0"

    expect ann.put("{home.path}/controls", `{"mode":"off"}`).status() == 204
    expect home.heats_to() == "7.0"
  })
}

test "settings that can't work are refused" {
  with_server(() => {
    home = registered("T-1")
    ivy = home.commission()
    expect ivy.put("{home.path}/controls", `{"mode":"cool"}`).text_at("error") == "cannot_cool"
    expect ivy.put("{home.path}/controls", `{"mode":"heat","target":35.1}`).status() == 400
    expect ivy.put("{home.path}/schedule", schedule.replace("12:00", "09:30")).status() == 400
  })
}

test "a move wipes the household's settings, and ends their control" {
  with_server(() => {
    home = registered("T-1")
    ivy = home.commission()
    ann = home.move_in("ann")
    expect home.turn_up(ann) == 204
    expect ann.put("{home.path}/schedule", schedule).status() == 204
    period = home.device.get("/device/settings").int_at("period")

    expect ann.post("{home.path}/move-out", "").status() == 204
    expect home.heats_to() == "7.0"
    expect home.device.get("/device/settings").int_at("period") == period + 1

    bo = home.move_in("bo")
    expect bo.get(home.path).json_at("comfort")
      == `{"controls":{"mode":"heat","target":19.0},"schedule":[]}`
    for former in [ivy, ann] {
      expect home.turn_up(former) == 403
      expect not former.get(home.path).contains("comfort")
    }
  })
}
