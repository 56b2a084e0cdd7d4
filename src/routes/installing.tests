import server/scenarios { kill, move_clock, start, wait }
import /src/scenes {
  boiler, heat_pump, installation, named, reading, registered, rental, sign_up, with_server,
}

with scenarios

test "an installer sets a thermostat up, and has no say after signing off" {
  with_server(() => {
    home = registered("T-1")
    ivy = home.commission()
    expect ivy.get(home.path).json_at("equipment") == boiler
    expect ivy.put("{home.path}/equipment", heat_pump).status() == 204
    expect ivy.get(home.path).json_at("equipment") == heat_pump
    expect sign_up("bo").get(home.path).status() == 404

    expect ivy.post("{home.path}/sign-off", "").status() == 204
    expect ivy.put("{home.path}/equipment", boiler).status() == 403
    expect not ivy.get(home.path).contains("status")
    expect ivy.post("/installations", installation(home.code())).text_at("error") == "commissioned"
  })
}

test "commissioning takes approval, the latest code and sound settings" {
  with_server(() => {
    home = registered("T-1")
    ivy = home.installer("ivy")
    (replaced, latest) = (installation(home.code()), installation(home.code()))
    expect sign_up("bo").post("/installations", latest).status() == 403
    expect ivy.post("/installations", replaced).text_at("error") == "wrong_code"
    expect ivy.post("/installations", latest.replace("Berlin", "Atlantis")).status() == 400
    expect ivy.post("/installations", latest.replace("7.0", "3.9")).status() == 400

    wait(10m)
    expect ivy.post("/installations", latest).text_at("error") == "wrong_code"
  })
}

test "an installer who loses approval loses the work in hand" {
  with_server(() => {
    home = registered("T-1")
    ivy = home.commission()
    withdrawn = `{"approved":false}`
    expect home.operator.put("/operator/installers/{home.serial}-installer", withdrawn).status()
      == 204
    expect ivy.put("{home.path}/equipment", heat_pump).status() == 404
    expect home.operator.put("/operator/installers/operator", withdrawn).status() == 409
  })
}

test "an installation that's never signed off ends after a day" {
  with_server(() => {
    home = registered("T-1")
    ivy = home.commission()
    wait(23h)
    expect home.turn_up(ivy) == 204
    wait(62m)
    expect home.turn_up(ivy) == 403
    expect home.heats_to() == "7.0"
  })
}

test "an installer gets no readings from after their day, even if the server was down at its end" {
  with_server(() => {
    home = registered("T-1")
    ivy = home.commission()
    begun = Clock.now()
    kill()
    wait(72h)
    start([])
    expect home.upload([reading(begun + 23h, 30m, 1), reading(begun + 48h, 30m, 2)]).status() == 204
    expect home.heating_seen_by(ivy) == 1
  })
}

test "an installer has nothing more after their day, even before the job has signed them off" {
  // The job runs within milliseconds, so each request needs a scene of its own to come first.
  (route, body) =
    each(("landlord", `{"name":"lee"}`), ("equipment", heat_pump), ("controls", `{"mode":"heat"}`))
  with_server(() => {
    home = registered("T-1")
    (ivy, _) = (home.commission(), sign_up("lee"))
    move_clock(25h)
    expect ivy.put("{home.path}/{route}", body).status() == 403
    expect home.operator.get("/operator/serials/T-1").text_at("status") == "installing"
    expect home.upload([reading(Clock.now() - 40m, 30m, 1)]).status() == 204
    expect home.heating_seen_by(ivy) == 0
  })
}

test "a visiting installer can change the equipment until the visit ends" {
  ending = each("canceled", "expired", "moved out")
  with_server(() => {
    (home, lee) = rental("T-1")
    (ann, vic) = (home.move_in("ann"), home.installer("vic"))
    expect lee.put("{home.path}/visit", named("vic")).status() == 403
    expect ann.put("{home.path}/visit", named("ann")).text_at("error") == "not_an_installer"
    expect lee.put("{home.path}/visit", named("ann")).status() == 403
    expect vic.put("{home.path}/visit", named("ann")).status() == 404
    expect ann.put("{home.path}/visit", named("vic")).status() == 200
    expect vic.get("/thermostats").int_at("thermostats.size") == 1
    expect vic.put("{home.path}/equipment", heat_pump).status() == 204
    expect home.turn_up(vic) == 403

    match ending {
      "canceled" => expect ann.delete("{home.path}/visit").status() == 204
      "expired" => wait(24h)
      else => expect ann.post("{home.path}/move-out", "").status() == 204
    }

    expect vic.put("{home.path}/equipment", boiler).status() == 404
    expect vic.get("/thermostats").int_at("thermostats.size") == 0
    expect lee.get(home.path).json_at("equipment") == heat_pump
  })
}
