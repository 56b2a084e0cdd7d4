// Each scene is played twice, with a different secret, and outsiders have to get the same replies.
import server/scenarios { TestClient, anonymous, wait }
import server/two_worlds { Worlds }
import ./scenes {
  Home, boiler, march, monday, named, occupied, reading, registered, rental, sign_up, with_server,
}

with scenarios

// two_worlds tries the other routes by itself, but can't make up a body for these.
fn try_writes(home: Home, outsiders: [TestClient]) {
  for person in outsiders {
    _ = person.put("{home.path}/equipment", boiler)
    _ = person.put("{home.path}/schedule", `{"steps":[]}`)
    _ = person.put("{home.path}/visit", named("T-1-installer"))
    _ = person.post("{home.path}/integrations", `{"label":"probe","may_control":true}`)
  }
}

// Nor would it try these queries.
fn compare_history(edit worlds: Worlds, home: Home) {
  usage = "{home.path}/usage?from=2027-03-01&through=2027-03-31"
  worlds.also_get([copy usage, "{usage}&per=month", "{home.path}/readings?limit=1"])
}

// The secret is a reading that began at `start`. In the second world there is none at that time.
fn hide_reading(
  edit worlds: Worlds,
  home: Home,
  start: Moment,
  owner: TestClient,
  outsiders: [TestClient],
) {
  upload = worlds.secretly(owner, outsiders, () => home.upload([reading(start, 5m, 100)]))
  expect upload.status() == 204
  try_writes(home, outsiders)
  compare_history(edit worlds, home)
}

test "nobody else can tell how much heating Ann used" {
  set_time_limit(5m)
  two_worlds.run(with_server, worlds => {
    (home, lee) = rental("T-1")
    ann = home.move_in("ann")
    start = Clock.now() + 1m
    wait(10m)
    home.move_out(ann)
    bo = home.move_in("bo")
    meter = home.connect(bo, "may_read_usage")
    home.heat_for(30)
    _ = worlds.secretly_either(
      owner: ann,
      outsiders: [bo, lee, meter, home.operator, anonymous()],
      () => home.upload([reading(start, 5m, 100)]),
      () => home.upload([reading(start, 6m, 200)]),
    )

    compare_history(edit worlds, home)
  })
}

test "a former resident, the installer and the landlord can't tell that Bo has a reading" {
  set_time_limit(10m)
  is_ann_a_guest = each(false, true)
  two_worlds.run(with_server, worlds => {
    home = registered("T-1")
    (ivy, lee) = (home.commission(), sign_up("lee"))
    expect ivy.put("{home.path}/landlord", named("lee")).status() == 204
    home.heat_for(1)
    ann = home.move_in("ann")
    home.heat_for(2)
    home.move_out(ann)
    home.heat_for(4)

    // Being let back in gives them no more history.
    bo = home.move_in("bo")
    expect bo.put("{home.path}/visit", named("T-1-installer")).status() == 200
    start = Clock.now() + 1m
    wait(10m)
    if is_ann_a_guest {
      expect bo.post("{home.path}/guests", named("ann")).status() == 201
      home.heat_for(8)  // A guest is shown the latest reading, so that one isn't the secret.
    }

    hide_reading(edit worlds, home, start, bo, [ann, ivy, lee])
  })
}

test "neither side of a dispute can tell what was measured during it" {
  set_time_limit(5m)
  is_conceded = each(false, true)
  two_worlds.run(with_server, worlds => {
    (home, lee) = rental("T-1")

    // Bo has lived here before, so he may read history.
    bo = home.move_in("bo")
    home.heat_for(1)
    home.move_out(bo)
    ann = home.move_in("ann")
    meter = home.connect(ann, "may_read_usage")
    home.heat_for(2)
    dispute = home.contest(bo)
    start = Clock.now() + 1m
    wait(10m)
    hide_reading(edit worlds, home, start, home.device, [ann, bo, lee, meter])
    if is_conceded { expect ann.post("{dispute}/concession", "").status() == 204 }

    // Only the thermostat can tell, since this overlaps the secret.
    _ = home.upload([reading(start, 5m, 200), reading(start + 1h, 5m, 0)])
  })
}

test "the landlord can't tell a household's settings, guests or integrations" {
  set_time_limit(5m)
  two_worlds.run(with_server, worlds => {
    (home, lee) = rental("T-1")
    fay = home.move_in("fay")
    home.move_out(fay)
    (ann, _, _) = (home.move_in("ann"), sign_up("gus"), home.installer("vic"))
    outsiders = [lee, fay, home.operator]
    _ = worlds.secretly(ann, outsiders, () => {
      expect home.turn_up(ann) == 204
      expect ann.put("{home.path}/schedule", `{"steps":[{"at":"07:00","target":21}]}`).status()
        == 204
      expect ann.put("{home.path}/visit", named("vic")).status() == 200
      for permission in ["may_control", "may_read_usage"] { _ = home.connect(ann, permission) }
      ann.post("{home.path}/guests", named("gus"))
    })

    try_writes(home, outsiders)
  })
}

test "a former resident who's now a guest can't tell of Bo's notice or corrections" {
  set_time_limit(5m)
  two_worlds.run(with_server, worlds => {
    (home, _, ann) = occupied()
    home.run_until("10:00")
    home.move_out(ann)
    bo = home.move_in("bo")
    expect bo.post("{home.path}/guests", named("ann")).status() == 201
    home.run_until("15:00")
    _ = worlds.secretly(bo, [ann], () => {
      expect home.give_notice(bo, march(30, "12:00")).status() == 204
      expect home.correct(bo, "from", monday("13:00")).status() == 200
      home.correct(bo, "from", monday("11:00"))
    })

    expect home.correct(ann, "until", monday("12:00")).status() == 201
  })
}
