import server/scenarios { wait }
import /src/scenes {
  Home, boiler, march, named, occupied, registered, rental, set_clock, with_server,
}

with scenarios

const schedule = `{"steps":[{"at":"09:30","target":22},{"at":"12:00","target":17}]}`

test "the thermostat follows its resident's controls, and their schedule in local time" {
  with_server(() => {
    home = registered("T-1")
    expect home.device.get("/device/settings").text_at("error") == "uncommissioned"
    _ = home.commission()
    ann = home.move_in("ann")
    expect home.turn_up(ann) == 204
    expect home.heats_to() == "23.5"

    expect ann.put("{home.path}/schedule", schedule).status() == 204
    expect ann.put("{home.path}/controls", `{"mode":"heat"}`).status() == 204
    expect home.heats_to() == "22.0"  // A scene starts at 10:00 in Berlin.
    wait(2h)
    expect home.heats_to() == "17.0"

    expect ann.put("{home.path}/controls", `{"mode":"off"}`).status() == 204
    expect home.heats_to() == "7.0"
  })
}

test "settings that can't work are refused" {
  with_server(() => {
    home = registered("T-1")
    ivy = home.commission()
    expect ivy.put("{home.path}/controls", `{"mode":"cool"}`).text_at("error") == "cannot_cool"
    expect ivy.put("{home.path}/controls", `{"mode":"heat","target":35.1}`).status() == 400
    expect ivy.put("{home.path}/schedule", schedule.replace("12:00", "09:30")).status() == 400
  })
}

test "a move wipes the household's settings, and ends their control" {
  with_server(() => {
    home = registered("T-1")
    ivy = home.commission()
    ann = home.move_in("ann")
    expect home.turn_up(ann) == 204
    expect ann.put("{home.path}/schedule", schedule).status() == 204
    period = home.device.get("/device/settings").int_at("period")

    home.move_out(ann)
    expect home.heats_to() == "7.0"
    expect home.device.get("/device/settings").int_at("period") == period + 1

    bo = home.move_in("bo")
    expect bo.get(home.path).json_at("comfort")
      == `{"controls":{"mode":"heat","target":19.0},"schedule":[]}`
    for former in [ivy, ann] {
      expect home.turn_up(former) == 403
      expect not former.get(home.path).contains("comfort")
    }
  })
}

test "a saved schedule takes over from the target, until a new target is set" {
  with_server(() => {
    (home, _) = rental("T-1")
    (ann, path) = (home.move_in("ann"), "{home.path}/schedule")
    day_and_night = `{"steps":[{"at":"07:00","target":22},{"at":"22:00","target":16}]}`
    expect ann.put(path, day_and_night).status() == 204
    set_clock(march(1, "11:00"))  // Berlin is an hour ahead.
    expect home.heats_to() == "22.0"
    set_clock(march(1, "22:00"))
    expect home.heats_to() == "16.0"

    expect ann.put("{home.path}/controls", `{"mode":"heat","target":17}`).status() == 204
    expect home.heats_to() == "17.0"
    expect ann.put(path, `{"steps":[{"at":"07:00","target":40}]}`).status() == 400
    expect home.heats_to() == "17.0"
    expect ann.put(path, `{"steps":[]}`).status() == 204
    expect home.heats_to() == "17.0"

    expect ann.put(path, `{"steps":[{"at":"00:00","target":21}]}`).status() == 204
    expect home.heats_to() == "21.0"
    expect ann.put(path, `{"steps":[]}`).status() == 204
    expect home.heats_to() == "19.0"
  })
}

test "a schedule leaves the mode alone, and anyone's heating is 19 degrees by default" {
  with_server(() => {
    (home, lee) = rental("T-1")
    (ann, path) = (home.move_in("ann"), "{home.path}/controls")
    expect ann.put(path, `{"mode":"off"}`).status() == 204
    expect ann.put("{home.path}/schedule", `{"steps":[{"at":"00:00","target":22}]}`).status() == 204
    expect home.heats_to() == "7.0"
    expect ann.put(path, `{"mode":"heat"}`).status() == 204
    expect home.heats_to() == "22.0"

    home.move_out(ann)
    expect home.heats_to() == "7.0"
    expect lee.put(path, `{"mode":"heat"}`).status() == 204
    expect home.heats_to() == "19.0"
  })
}

fn Home.setpoints(self) -> Text { @device.get("/device/settings").json_at("setpoints") }

test "cooling follows the target or the schedule, stops above frost, and needs its wire" {
  with_server(() => {
    (home, _, ann) = occupied()
    vic = home.installer("vic")
    expect ann.put("{home.path}/visit", named("vic")).status() == 200
    expect vic.put("{home.path}/equipment", boiler.replace(`"w"`, `"w","y"`)).status() == 204

    expect ann.put("{home.path}/controls", `{"mode":"cool"}`).status() == 204
    expect home.setpoints() == `{"heat_to":7.0}`
    expect ann.put("{home.path}/schedule", `{"steps":[{"at":"00:00","target":24}]}`).status() == 204
    expect home.setpoints() == `{"heat_to":7.0,"cool_to":24.0}`
    expect ann.put("{home.path}/controls", `{"mode":"cool","target":5}`).status() == 204
    expect home.setpoints() == `{"heat_to":7.0,"cool_to":9.0}`

    expect vic.put("{home.path}/equipment", boiler).status() == 204
    expect home.setpoints() == `{"heat_to":7.0}`
    expect ann.get(home.path).json_at("comfort.controls") == `{"mode":"cool","target":5.0}`
  })
}
