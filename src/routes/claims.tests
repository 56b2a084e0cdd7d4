import tasks
import server/scenarios { wait }
import /src/scenes { boiler, enter_code, registered, sign_up, with_server }

with scenarios

test "residents follow each other, and the wiring and frost protection stay" {
  with_server(() => {
    home = registered("T-1")
    ivy = home.commission()
    ann = home.move_in("ann")
    expect ivy.put("{home.path}/equipment", boiler).status() == 403
    expect ann.put("{home.path}/equipment", boiler).status() == 403
    expect ann.post("{home.path}/move-out", "").status() == 204

    bo = home.move_in("bo")
    expect bo.get(home.path).json_at("equipment") == boiler
    expect bo.get("/thermostats").text_at("thermostats.0.status") == "occupied"
    expect ann.get("/thermostats").json_at("thermostats.0.roles") == `["former_holder"]`
    expect ann.post("{home.path}/move-out", "").status() == 403
  })
}

test "a thermostat can't be claimed until it's commissioned" {
  with_server(() => {
    home = registered("T-1")
    expect enter_code(sign_up("ann"), home.code()).text_at("error") == "uncommissioned"
  })
}

test "a code works once, and can't be carried past a move" {
  with_server(() => {
    home = registered("T-1")
    _ = home.commission()
    ann = home.move_in("ann")
    used = home.code()
    expect enter_code(ann, used).text_at("outcome") == "reconnected"
    expect enter_code(ann, used).text_at("error") == "wrong_code"

    carried = home.code()
    expect ann.post("{home.path}/move-out", "").status() == 204
    expect enter_code(ann, carried).text_at("error") == "wrong_code"
  })
}

test "someone who keeps guessing has to wait" {
  with_server(() => {
    home = registered("T-1")
    _ = home.commission()
    eve = sign_up("eve")
    for guess in 0..20 { expect enter_code(eve, "{guess}").status() == 403 }
    expect enter_code(eve, home.code()).status() == 429

    wait(1h)
    expect enter_code(eve, home.code()).status() == 200
  })
}

test "when two people enter one code at once, only one moves in" {
  with_server(() => {
    home = registered("T-1")
    _ = home.commission()
    (people, code) = ([sign_up("ann"), sign_up("bo")], home.code())
    statuses =
      simulate(only: [], () => tasks.map(people, person => enter_code(person, code).status()))
    expect statuses.sorted() == [200, 403]
  })
}
