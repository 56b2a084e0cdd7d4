import tasks
import server/scenarios { wait }
import /src/scenes {
  boiler, enter_code, march, minute_at, named, reading, registered, rental, set_clock, sign_up,
  with_server,
}

with scenarios

test "residents follow each other, and the wiring and frost protection stay" {
  with_server(() => {
    home = registered("T-1")
    ivy = home.commission()
    ann = home.move_in("ann")
    expect ivy.put("{home.path}/equipment", boiler).status() == 403
    expect ann.put("{home.path}/equipment", boiler).status() == 403
    expect ann.post("{home.path}/move-out", "").status() == 204

    bo = home.move_in("bo")
    expect bo.get(home.path).json_at("equipment") == boiler
    expect bo.get("/thermostats").text_at("thermostats.0.status") == "occupied"
    expect ann.get("/thermostats").json_at("thermostats.0.roles") == `["former_holder"]`
    expect ann.post("{home.path}/move-out", "").status() == 403
  })
}

test "a thermostat can't be claimed until it's commissioned" {
  with_server(() => {
    home = registered("T-1")
    expect enter_code(sign_up("ann"), home.code()).text_at("error") == "uncommissioned"
  })
}

test "a code works once, and can't be carried past a move" {
  with_server(() => {
    home = registered("T-1")
    _ = home.commission()
    ann = home.move_in("ann")
    used = home.code()
    expect enter_code(ann, used).text_at("outcome") == "reconnected"
    expect enter_code(ann, used).text_at("error") == "wrong_code"

    carried = home.code()
    expect ann.post("{home.path}/move-out", "").status() == 204
    expect enter_code(ann, carried).text_at("error") == "wrong_code"
  })
}

test "someone who keeps guessing has to wait" {
  with_server(() => {
    home = registered("T-1")
    _ = home.commission()
    eve = sign_up("eve")
    for guess in 0..20 { expect enter_code(eve, "{guess}").status() == 403 }
    expect enter_code(eve, home.code()).status() == 429

    wait(1h)
    expect enter_code(eve, home.code()).status() == 200
  })
}

test "after 1,000 periods, moves slow to one an hour, but anyone can still leave or move in" {
  set_time_limit(5m)
  with_server(() => {
    (home, lee) = rental("T-1")
    (ann, bo) = (sign_up("ann"), sign_up("bo"))
    for _ in 0..499 {
      expect enter_code(ann, home.code()).status() == 200
      expect ann.post("{home.path}/move-out", "").status() == 204
    }

    expect enter_code(ann, home.code()).status() == 409
    expect lee.put("{home.path}/landlord", `{"name":null}`).text_at("error") == "too_many_periods"
    wait(1h)
    expect enter_code(ann, home.code()).text_at("outcome") == "moved_in"
    concession = "{home.contest(bo)}/concession"
    expect ann.post(concession, "").text_at("error") == "too_many_periods"
    wait(1h)
    expect ann.post(concession, "").status() == 204
    expect bo.post("{home.path}/move-out", "").status() == 204
  })
}

test "when two people enter one code at once, only one moves in" {
  with_server(() => {
    home = registered("T-1")
    _ = home.commission()
    (people, code) = ([sign_up("ann"), sign_up("bo")], home.code())
    statuses =
      simulate(only: [], () => tasks.map(people, person => enter_code(person, code).status()))
    expect statuses.sorted() == [200, 403]
  })
}

test "a reset clears the comfort settings, but isn't a move" {
  with_server(() => {
    (home, lee) = rental("T-1")
    ann = home.move_in("ann")
    (gus, speaker) = (home.invite(ann, "gus"), home.connect(ann, "may_control"))
    expect home.turn_up(ann) == 204
    home.heat_for(1)

    expect home.device.post("/device/reset", "").status() == 204
    expect home.heats_to() == "19.0"
    expect ann.get(home.path).is_time_near("reset_at", 0s)
    expect home.device.get("/device/settings").json_at("equipment") == boiler
    expect [ann, gus, speaker, lee].map(person => home.turn_up(person)) == [204, 204, 204, 403]

    expect enter_code(ann, home.code()).text_at("outcome") == "reconnected"
    home.heat_for(2)
    expect home.heating_seen_by(ann) == 3
    expect ann.get("{home.path}/periods").int_at("periods.size") == 1
  })
}

test "moving out with one claim open concedes it, even if a vacancy report is open too" {
  with_server(() => {
    (home, lee) = rental("T-1")
    (ann, bob) = (home.move_in("ann"), sign_up("bob"))
    gus = home.invite(ann, "gus")
    expect ann.put("{home.path}/controls", `{"mode":"heat","target":23}`).status() == 204
    set_clock(march(2, "10:00"))
    _ = home.contest(bob)
    set_clock(march(2, "10:30"))
    expect lee.post("{home.path}/vacancy-reports", "").status() == 201
    set_clock(march(2, "11:00"))
    expect ann.post("{home.path}/move-out", "").status() == 204

    view = bob.get(home.path)
    expect view.status() == 200 and view.json_at("roles") == `["resident"]`
    expect view.int_at("guests.size") == 0 and view.int_at("disputes.size") == 0
    expect home.heats_to() == "19.0"
    periods = ann.get("{home.path}/periods")
    expect minute_at(periods, "periods.0.until") == march(2, "10:00")
    expect periods.text_at("periods.0.ending") == "conceded"
    expect home.turn_up(lee) == 403 and home.turn_up(gus) == 404

    set_clock(march(2, "12:00"))
    upload = home.upload([
      reading(march(2, "09:00"), 30m, 1),
      reading(march(2, "10:10"), 10m, 2),
      reading(march(2, "11:10"), 10m, 4),
    ])

    expect upload.status() == 204
    expect [ann, lee, bob].map(person => home.heating_seen_by(person)) == [1, 0, 4]
  })
}

test "moving out with two claims open leaves the home vacant" {
  with_server(() => {
    (home, lee) = rental("T-1")
    ann = home.move_in("ann")
    for name in ["bob", "cat"] { _ = home.contest(sign_up(name)) }
    expect ann.post("{home.path}/move-out", "").status() == 204
    expect lee.get(home.path).text_at("status") == "vacant"
    expect ann.get("{home.path}/periods").text_at("periods.0.ending") == "moved_out"
  })
}

test "moving out leaves the home vacant if its one claimant has become the landlord" {
  with_server(() => {
    (home, lee) = rental("T-1")
    (ann, bob) = (home.move_in("ann"), sign_up("bob"))
    _ = home.contest(bob)
    expect lee.put("{home.path}/landlord", named("bob")).status() == 204
    expect ann.post("{home.path}/move-out", "").status() == 204
    expect bob.get(home.path).json_at("roles") == `["landlord","landlord_of_vacant_home"]`
  })
}

test "moving out leaves the home vacant if a concession would have to wait" {
  set_time_limit(5m)
  with_server(() => {
    (home, lee) = rental("T-1")
    (ann, bob) = (sign_up("ann"), sign_up("bob"))
    mia = sign_up("mia")
    expect lee.put("{home.path}/landlord", named("mia")).status() == 204
    for _ in 0..498 {
      expect mia.put("{home.path}/landlord", named("T-1-landlord")).status() == 204
      expect lee.put("{home.path}/landlord", named("mia")).status() == 204
    }

    expect enter_code(ann, home.code()).text_at("outcome") == "moved_in"
    expect home.device.get("/device/settings").int_at("period") == 1_000
    wait(10m)
    _ = home.contest(bob)
    expect ann.post("{home.path}/move-out", "").status() == 204
    expect mia.get(home.path).text_at("status") == "vacant"
  })
}

test "when a claim races a move-out, the newcomer gets the home unless their code is refused" {
  with_server(() => {
    (home, lee) = rental("T-1")
    (ann, bob) = (home.move_in("ann"), sign_up("bob"))
    code = home.code()
    statuses = simulate(only: [], () => {
      tasks.map_index(2, i => if i == 0 {
        enter_code(bob, code).status()
      } else {
        ann.post("{home.path}/move-out", "").status()
      })
    })

    expect statuses == [200, 204] or statuses == [403, 204]
    expect [bob, lee].map(person => home.turn_up(person))
      == if statuses[0] == 200 { [204, 403] } else { [404, 204] }
  })
}
