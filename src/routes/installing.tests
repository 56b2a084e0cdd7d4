import server/scenarios { kill, move_clock, start, wait }
import /src/scenes {
  Home, boiler, enter_code, heat_pump, installation, installed, measured, minute_at, monday, named,
  occupied, race, reading, registered, rental, set_clock, sign_up, with_server,
}

with scenarios

test "an installer sets a thermostat up, and has no say after signing off" {
  with_server(() => {
    home = registered("T-1")
    ivy = home.commission()
    expect ivy.get(home.path).json_at("equipment") == boiler
    expect ivy.put("{home.path}/equipment", heat_pump).status() == 204
    expect ivy.get(home.path).json_at("equipment") == heat_pump
    expect sign_up("bo").get(home.path).status() == 404

    expect ivy.post("{home.path}/sign-off", "").status() == 204
    expect ivy.put("{home.path}/equipment", boiler).status() == 403
    expect not ivy.get(home.path).contains("status")
    expect ivy.post("/installations", installation(home.code())).text_at("error") == "commissioned"
  })
}

test "commissioning takes approval, the latest code and sound settings" {
  with_server(() => {
    home = registered("T-1")
    ivy = home.installer("ivy")
    (replaced, latest) = (installation(home.code()), installation(home.code()))
    expect sign_up("bo").post("/installations", latest).status() == 403
    expect ivy.post("/installations", replaced).text_at("error") == "wrong_code"
    expect ivy.post("/installations", latest.replace("Berlin", "Atlantis")).status() == 400
    expect ivy.post("/installations", latest.replace("7.0", "3.9")).status() == 400

    wait(10m)
    expect ivy.post("/installations", latest).text_at("error") == "wrong_code"
  })
}

test "an installer who loses approval loses the work in hand" {
  with_server(() => {
    home = registered("T-1")
    ivy = home.commission()
    withdrawn = `{"approved":false}`
    expect home.operator.put("/operator/installers/{home.serial}-installer", withdrawn).status()
      == 204
    expect ivy.put("{home.path}/equipment", heat_pump).status() == 403
    expect home.operator.put("/operator/installers/operator", withdrawn).status() == 409
  })
}

fn Home.set_approval(self, name: Str, approved: Bool) -> Int {
  @operator.put("/operator/installers/{name}", json.encode(Approval { approved })).status()
}

test "losing approval ends each installation under way, for good, and nothing else" {
  with_server(() => {
    (home, ivy, lee) = installed()
    (unlet, hers, others) = (registered("T-2"), rental("T-3").0, registered("T-4"))
    expect ivy.post("/installations", installation(unlet.code())).status() == 201
    expect enter_code(ivy, hers.code()).text_at("outcome") == "moved_in"
    expect others.turn_up(others.commission()) == 204
    for held in [home, unlet, hers] {
      expect ivy.put("{held.path}/controls", `{"mode":"heat","target":35}`).status() == 204
    }

    home.upload_at("06:20", [measured(20.0, "06:10", "06:20")])
    expect home.set_approval("ivy", true) == 204 and home.heats_to() == "35.0"
    records = [hers.record().body, others.record().body]
    set_clock(monday("06:30"))
    expect home.set_approval("ivy", false) == 204
    for ended in [home, unlet] {
      record = ended.record()
      expect record.text_at("status") == "vacant" and ended.heats_to() == "7.0"
      expect minute_at(record, "periods.1.until") == monday("06:30")
      expect record.text_at("periods.1.ending") == "signed_off"
    }

    expect home.turn_up(lee) == 204
    expect [hers.record().body, others.record().body] == records
    expect hers.heats_to() == "35.0" and others.heats_to() == "23.5"

    home.upload_at("06:50", [measured(21.0, "06:40", "06:50")])
    for (approved, pause) in [(false, 0h), (true, 0h), (true, 48h)] {
      expect home.set_approval("ivy", approved) == 204
      move_clock(pause)
      wait(3s)
      expect home.temperatures_seen_by(ivy) == [20.0] and home.temperatures_seen_by(lee) == [21.0]
      expect home.turn_up(ivy) == 403
    }
  })
}

test "commissioning that races the loss of approval leaves no installation under way" {
  with_server(() => {
    home = registered("T-1")
    (ivy, form) = (home.installer("ivy"), installation(home.code()))
    statuses =
      race(() => ivy.post("/installations", form).status(), () => home.set_approval("ivy", false))

    expect statuses == [201, 204] or statuses == [403, 204]
    expect home.record().text_at("status")
      == if statuses[0] == 201 { "vacant" } else { "uncommissioned" }
  })
}

test "an installation that's never signed off ends after a day" {
  with_server(() => {
    home = registered("T-1")
    ivy = home.commission()
    wait(23h)
    expect home.turn_up(ivy) == 204
    wait(62m)
    expect home.turn_up(ivy) == 403
    expect home.heats_to() == "7.0"
  })
}

test "an installer gets no readings from after their day, even if the server was down at its end" {
  with_server(() => {
    home = registered("T-1")
    ivy = home.commission()
    begun = Clock.now()
    kill()
    wait(72h)
    start([])
    expect home.upload([reading(begun + 23h, 30m, 1), reading(begun + 48h, 30m, 2)]).status() == 204
    expect home.heating_seen_by(ivy) == 1
  })
}

test "an installer has nothing more after their day, even before the job has signed them off" {
  // The job runs within milliseconds, so each request needs a scene of its own to come first.
  (route, body) =
    each(("landlord", `{"name":"lee"}`), ("equipment", heat_pump), ("controls", `{"mode":"heat"}`))
  with_server(() => {
    home = registered("T-1")
    (ivy, _) = (home.commission(), sign_up("lee"))
    move_clock(25h)
    expect ivy.put("{home.path}/{route}", body).status() == 403
    expect home.record().text_at("status") == "installing"
    expect home.upload([reading(Clock.now() - 40m, 30m, 1)]).status() == 204
    expect home.heating_seen_by(ivy) == 0
  })
}

test "a visiting installer can change the equipment until the visit ends" {
  ending = each("canceled", "expired", "moved out")
  with_server(() => {
    (home, lee) = rental("T-1")
    (ann, vic) = (home.move_in("ann"), home.installer("vic"))
    expect lee.put("{home.path}/visit", named("vic")).status() == 403
    expect ann.put("{home.path}/visit", named("ann")).text_at("error") == "not_an_installer"
    expect lee.put("{home.path}/visit", named("ann")).status() == 403
    expect vic.put("{home.path}/visit", named("ann")).status() == 404
    expect ann.put("{home.path}/visit", named("vic")).status() == 200
    expect vic.get("/thermostats").int_at("thermostats.size") == 1
    expect vic.put("{home.path}/equipment", heat_pump).status() == 204
    expect home.turn_up(vic) == 403

    match ending {
      "canceled" => expect ann.delete("{home.path}/visit").status() == 204
      "expired" => wait(24h)
      else => home.move_out(ann)
    }

    expect vic.put("{home.path}/equipment", boiler).status() == 404
    expect vic.get("/thermostats").int_at("thermostats.size") == 0
    expect lee.get(home.path).json_at("equipment") == heat_pump
  })
}

test "a visit stays booked, but gives nothing, while its installer isn't approved" {
  with_server(() => {
    (home, _, ann) = occupied()
    vic = home.installer("vic")
    visit = ann.put("{home.path}/visit", named("vic")).body
    expect ann.get(home.path).json_at("visit") == visit

    expect home.set_approval("vic", false) == 204
    expect vic.put("{home.path}/equipment", heat_pump).status() == 404
    expect vic.get("/thermostats").int_at("thermostats.size") == 0
    expect ann.get(home.path).json_at("visit") == visit

    expect home.set_approval("vic", true) == 204
    expect vic.put("{home.path}/equipment", heat_pump).status() == 204
    expect ann.get(home.path).json_at("visit") == visit
  })
}
