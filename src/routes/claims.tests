import server/scenarios { wait }
import /src/scenes {
  Home, boiler, enter_code, march, measured, minute_at, monday, named, occupied, race, reading,
  registered, rental, set_clock, sign_up, vacant, with_server,
}

with scenarios

test "residents follow each other, and the wiring and frost protection stay" {
  with_server(() => {
    home = registered("T-1")
    ivy = home.commission()
    ann = home.move_in("ann")
    expect ivy.put("{home.path}/equipment", boiler).status() == 403
    expect ann.put("{home.path}/equipment", boiler).status() == 403
    home.move_out(ann)

    bo = home.move_in("bo")
    expect bo.get(home.path).json_at("equipment") == boiler
    expect bo.get("/thermostats").text_at("thermostats.0.status") == "occupied"
    expect ann.get("/thermostats").json_at("thermostats.0.roles") == `["former_holder"]`
    expect home.try_moving_out(ann) == 403
  })
}

test "a thermostat can't be claimed until it's commissioned" {
  with_server(() => {
    home = registered("T-1")
    expect enter_code(sign_up("ann"), home.code()).text_at("error") == "uncommissioned"
  })
}

test "a code works once, and can't be carried past a move" {
  with_server(() => {
    home = registered("T-1")
    _ = home.commission()
    ann = home.move_in("ann")
    used = home.code()
    expect enter_code(ann, used).text_at("outcome") == "reconnected"
    expect enter_code(ann, used).text_at("error") == "wrong_code"

    carried = home.code()
    home.move_out(ann)
    expect enter_code(ann, carried).text_at("error") == "wrong_code"
  })
}

test "someone who keeps guessing has to wait" {
  with_server(() => {
    home = registered("T-1")
    _ = home.commission()
    eve = sign_up("eve")
    for guess in 0..20 { expect enter_code(eve, "{guess}").status() == 403 }
    expect enter_code(eve, home.code()).status() == 429

    wait(1h)
    expect enter_code(eve, home.code()).status() == 200
  })
}

test "a guesser gets one more try every three minutes, and 20 after a restart" {
  with_server(() => {
    eve = sign_up("eve")
    for _ in 0..2 {
      for guess in 0..20 { expect enter_code(eve, "{guess}").status() == 403 }
      wait(170s)
      expect enter_code(eve, "early").status() == 429
      wait(15s)
      expect ["one", "two"].map(guess => enter_code(eve, guess).status()) == [403, 429]
      scenarios.start([])
    }
  })
}

test "after 1,000 periods, moves slow to one an hour, but anyone can still leave or move in" {
  set_time_limit(5m)
  with_server(() => {
    (home, lee) = rental("T-1")
    (ann, bo) = (sign_up("ann"), sign_up("bo"))
    for _ in 0..499 {
      expect enter_code(ann, home.code()).status() == 200
      home.move_out(ann)
    }

    expect enter_code(ann, home.code()).status() == 409
    expect lee.put("{home.path}/landlord", `{"name":null}`).text_at("error") == "too_many_periods"
    wait(1h)
    expect enter_code(ann, home.code()).text_at("outcome") == "moved_in"
    concession = "{home.contest(bo)}/concession"
    expect ann.post(concession, "").text_at("error") == "too_many_periods"
    wait(1h)
    expect ann.post(concession, "").status() == 204
    home.move_out(bo)
  })
}

test "when two people enter one code at once, only one moves in" {
  with_server(() => {
    home = registered("T-1")
    _ = home.commission()
    (ann, bo, code) = (sign_up("ann"), sign_up("bo"), home.code())
    statuses = race(() => enter_code(ann, code).status(), () => enter_code(bo, code).status())
    expect statuses.sorted() == [200, 403]
  })
}

test "a reset clears the comfort settings, but isn't a move" {
  with_server(() => {
    (home, lee) = rental("T-1")
    ann = home.move_in("ann")
    (gus, speaker) = (home.invite(ann, "gus"), home.connect(ann, "may_control"))
    expect home.turn_up(ann) == 204
    home.heat_for(1)

    expect home.device.post("/device/reset", "").status() == 204
    expect home.heats_to() == "19.0"
    expect ann.get(home.path).is_time_near("reset_at", 0s)
    expect home.device.get("/device/settings").json_at("equipment") == boiler
    expect [ann, gus, speaker, lee].map(person => home.turn_up(person)) == [204, 204, 204, 403]

    expect enter_code(ann, home.code()).text_at("outcome") == "reconnected"
    home.heat_for(2)
    expect home.heating_seen_by(ann) == 3
    expect home.periods(ann).int_at("periods.size") == 1
  })
}

test "moving out with one claim open concedes it, even if a vacancy report is open too" {
  with_server(() => {
    (home, lee) = rental("T-1")
    (ann, bob) = (home.move_in("ann"), sign_up("bob"))
    gus = home.invite(ann, "gus")
    expect ann.put("{home.path}/controls", `{"mode":"heat","target":23}`).status() == 204
    set_clock(march(2, "10:00"))
    _ = home.contest(bob)
    set_clock(march(2, "10:30"))
    expect home.report_vacant(lee).status() == 201
    set_clock(march(2, "11:00"))
    home.move_out(ann)

    view = bob.get(home.path)
    expect view.status() == 200 and view.json_at("roles") == `["resident"]`
    expect view.int_at("guests.size") == 0 and view.int_at("disputes.size") == 0
    expect home.heats_to() == "19.0"
    periods = home.periods(ann)
    expect minute_at(periods, "periods.0.until") == march(2, "10:00")
    expect periods.text_at("periods.0.ending") == "conceded"
    expect home.turn_up(lee) == 403 and home.turn_up(gus) == 404

    set_clock(march(2, "12:00"))
    upload = home.upload([
      reading(march(2, "09:00"), 30m, 1),
      reading(march(2, "10:10"), 10m, 2),
      reading(march(2, "11:10"), 10m, 4),
    ])

    expect upload.status() == 204
    expect [ann, lee, bob].map(person => home.heating_seen_by(person)) == [1, 0, 4]
  })
}

test "moving out with two claims open leaves the home vacant" {
  with_server(() => {
    (home, lee) = rental("T-1")
    ann = home.move_in("ann")
    for name in ["bob", "cat"] { _ = home.contest(sign_up(name)) }
    home.move_out(ann)
    expect lee.get(home.path).text_at("status") == "vacant"
    expect home.periods(ann).text_at("periods.0.ending") == "moved_out"
  })
}

test "moving out leaves the home vacant if its one claimant has become the landlord" {
  with_server(() => {
    (home, lee) = rental("T-1")
    (ann, bob) = (home.move_in("ann"), sign_up("bob"))
    _ = home.contest(bob)
    expect lee.put("{home.path}/landlord", named("bob")).status() == 204
    home.move_out(ann)
    expect bob.get(home.path).json_at("roles") == `["landlord","landlord_of_vacant_home"]`
  })
}

test "moving out leaves the home vacant if a concession would have to wait" {
  set_time_limit(5m)
  with_server(() => {
    (home, lee) = rental("T-1")
    (ann, bob) = (sign_up("ann"), sign_up("bob"))
    mia = sign_up("mia")
    expect lee.put("{home.path}/landlord", named("mia")).status() == 204
    for _ in 0..498 {
      expect mia.put("{home.path}/landlord", named("T-1-landlord")).status() == 204
      expect lee.put("{home.path}/landlord", named("mia")).status() == 204
    }

    expect enter_code(ann, home.code()).text_at("outcome") == "moved_in"
    expect home.device.get("/device/settings").int_at("period") == 1_000
    wait(10m)
    _ = home.contest(bob)
    home.move_out(ann)
    expect mia.get(home.path).text_at("status") == "vacant"
  })
}

test "when a claim races a move-out, the newcomer gets the home unless their code is refused" {
  with_server(() => {
    (home, lee) = rental("T-1")
    (ann, bob) = (home.move_in("ann"), sign_up("bob"))
    code = home.code()
    statuses = race(() => enter_code(bob, code).status(), () => home.try_moving_out(ann))

    expect statuses == [200, 204] or statuses == [403, 204]
    expect [bob, lee].map(person => home.turn_up(person))
      == if statuses[0] == 200 { [204, 403] } else { [404, 204] }
  })
}

// ## A clock that has been wrong
// A reading that follows a move begins a minute late, since the move takes a moment to arrive.

data Dates is Json { holder: Text?, from: Moment, until: Moment?, corrected_at: Moment? }

fn held(holder: Str, from: Str, until: Str?, corrected_at: Str? = none) -> Dates {
  Dates {
    holder,
    from: monday(from),
    until: until.map(monday),
    corrected_at: corrected_at.map(monday),
  }
}

// The periods since the installation, to the minute.
fn Home.dates(self) -> List<Dates> {
  json.decode<List<Dates>>(@record().json_at("periods"))[2..].map(period => Dates {
    holder: period.holder,
    from: period.from.round_down(1m),
    until: period.until.map(at => at.round_down(1m)),
    corrected_at: period.corrected_at.map(at => at.round_down(1m)),
  })
}

test "moves count from now, though a notice was carried out with the clock ahead" {
  with_server(() => {
    (home, lee, ann) = occupied()
    expect home.give_notice(ann, march(10, "00:00")).status() == 204
    set_clock(march(15, "09:00"))
    wait(3s)
    expect home.record().text_at("status") == "vacant"

    set_clock(monday("10:00"))
    bo = home.move_in("bo")
    home.upload_at("11:00", [measured(23.0, "10:01", "11:00")])
    set_clock(monday("12:00"))
    home.move_out(bo)
    set_clock(monday("13:00"))
    cat = home.move_in("cat")
    home.upload_at("14:00", [measured(24.0, "13:01", "14:00")])

    for is_restarted in [false, true] {
      if is_restarted { scenarios.start([]) }
      expect home.temperatures_seen_by(bo) == [23.0] and home.temperatures_seen_by(cat) == [24.0]
      for other in [ann, lee] { expect home.temperatures_seen_by(other).is_empty() }
      expect home.periods(ann).text_at("periods.0.ending") == "moved_out"
      expect home.dates() == [
        held("lee", "07:00", "08:00"),
        held("ann", "08:00", "10:00", corrected_at: "10:00"),
        held("lee", "10:00", "10:00", corrected_at: "10:00"),
        held("bo", "10:00", "12:00"),
        held("lee", "12:00", "13:00"),
        held("cat", "13:00", none),
      ]
    }
  })
}

test "a stay that began with the clock ahead is brought back when it ends, and can be corrected" {
  with_server(() => {
    (home, lee) = vacant()
    set_clock(march(15, "08:00"))
    ann = home.move_in("ann")
    home.upload_at("10:00", [measured(18.0, "09:00", "10:00")])
    set_clock(monday("11:00"))
    home.move_out(ann)
    set_clock(monday("12:00"))
    bo = home.move_in("bo")
    home.upload_at("13:00", [measured(21.0, "12:01", "13:00")])

    expect home.temperatures_seen_by(lee) == [18.0] and home.temperatures_seen_by(bo) == [21.0]
    expect home.temperatures_seen_by(ann).is_empty()
    expect home.dates() == [
      held("lee", "07:00", "11:00", corrected_at: "11:00"),
      held("ann", "11:00", "11:00", corrected_at: "11:00"),
      held("lee", "11:00", "12:00"),
      held("bo", "12:00", none),
    ]

    expect home.rule_on(home.ask(ann, "from", monday("08:00")), true).status() == 204
    expect home.temperatures_seen_by(ann) == [18.0] and home.temperatures_seen_by(bo) == [21.0]
    expect home.temperatures_seen_by(lee).is_empty()
  })
}

test "with the clock behind, moves count from the latest reading and correct nothing" {
  with_server(() => {
    (home, lee, ann) = occupied()
    home.upload_at("10:00", [measured(20.0, "09:00", "10:00")])
    set_clock(monday("09:30"))
    home.move_out(ann)
    bo = home.move_in("bo")

    expect home.temperatures_seen_by(ann) == [20.0]
    for other in [bo, lee] { expect home.temperatures_seen_by(other).is_empty() }
    expect home.dates() == [
      held("lee", "07:00", "08:00"),
      held("ann", "08:00", "10:00"),
      held("lee", "10:00", "10:00"),
      held("bo", "10:00", none),
    ]
  })
}
