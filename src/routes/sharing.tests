import server/scenarios { wait }
import /src/scenes { enter_code, named, rental, sign_up, with_key, with_server }

with scenarios

test "a guest sets the temperature and nothing else, until they're removed" {
  with_server(() => {
    (home, _) = rental("T-1")
    (ann, gus) = (home.move_in("ann"), sign_up("gus"))
    id = ann.post("{home.path}/guests", named("gus")).text_at("id")
    expect ann.post("{home.path}/guests", named("GUS")).status() == 201
    expect ann.get(home.path).int_at("guests.size") == 1
    expect home.turn_up(gus) == 204
    expect gus.put("{home.path}/schedule", `{"steps":[]}`).status() == 403
    expect gus.post("{home.path}/guests", named("gus")).status() == 403
    expect gus.post("{home.path}/guests", named("nobody")).status() == 403
    expect gus.post("{home.path}/integrations", `{"label":"mine","may_control":true}`).status()
      == 403
    expect not gus.get(home.path).contains("guests")

    expect ann.delete("{home.path}/guests/{id}").status() == 204
    expect ann.delete("{home.path}/guests/{id}").status() == 404
    expect home.turn_up(gus) == 404
  })
}

test "an integration does only what it was allowed, until it's removed" {
  with_server(() => {
    (home, _) = rental("T-1")
    ann = home.move_in("ann")
    made = ann.post("{home.path}/integrations", `{"label":"speaker","may_control":true}`)
    speaker = with_key("speaker", made)
    expect home.turn_up(speaker) == 204
    expect home.turn_up(home.connect(ann, "may_read_usage")) == 403
    expect speaker.post("/device/code", "").text_at("error") == "not_a_device"
    expect enter_code(speaker, home.code()).status() == 401

    expect ann.delete("{home.path}/integrations/{made.text_at("id")}").status() == 204
    expect home.turn_up(speaker) == 401
  })
}

test "only the resident is told that the household has its 50 integrations" {
  with_server(() => {
    (home, lee) = rental("T-1")
    (ann, zed) = (home.move_in("ann"), sign_up("zed"))
    (path, form) = ("{home.path}/integrations", `{"label":"hub","may_control":true}`)
    ids = List.filled_by(50, _ => ann.post(path, form).text_at("id"))
    expect [ann, lee, zed].map(person => person.post(path, form).status()) == [409, 403, 404]

    for id in ids[..2] {
      expect ann.delete("{path}/{id}").status() == 204
      expect ann.post(path, form).status() == 201
      expect ann.post(path, form).text_at("error") == "too_many_keys"
    }
  })
}

test "an old session needs the password to add an integration" {
  with_server(() => {
    (home, _) = rental("T-1")
    ann = home.move_in("ann")
    wait(1h)
    path = "{home.path}/integrations"
    expect ann.post(path, `{"label":"hub","may_control":true}`).status() == 403
    expect ann.post(path, `{"label":"hub","may_control":true,"password":"ann password"}`).status()
      == 201
  })
}

test "a move ends guests and integrations for good, even if the same resident comes back" {
  with_server(() => {
    (home, _) = rental("T-1")
    ann = home.move_in("ann")
    (gus, speaker) = (home.invite(ann, "gus"), home.connect(ann, "may_control"))
    expect gus.get("/thermostats").int_at("thermostats.size") == 1
    expect speaker.get("/thermostats").int_at("thermostats.size") == 1
    home.move_out(ann)

    back = enter_code(ann, home.code())
    expect back.int_at("thermostat.guests.size") == 0
    expect back.int_at("thermostat.integrations.size") == 0
    expect home.turn_up(gus) == 404
    expect home.turn_up(speaker) == 401
  })
}

test "a landlord gets no control by being a guest" {
  with_server(() => {
    (home, lee) = rental("T-1")
    ann = home.move_in("ann")
    expect ann.post("{home.path}/guests", named("T-1-landlord")).text_at("error") == "is_landlord"

    gus = home.invite(ann, "gus")
    expect lee.put("{home.path}/landlord", named("gus")).status() == 204
    expect home.turn_up(gus) == 403
  })
}
