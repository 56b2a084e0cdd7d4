// Tests of the whole server, most of which find each route by themselves.
import server/access_test { Customer }
import server/request_search
import server/scenarios { TestClient }
import ./scenes { Home, boiler, log_in, named, registered, rental, sign_up, time_at, with_server }

with scenarios

// Returns the request's path.
fn ask_for_earlier_start(home: Home, person: TestClient) -> Text {
  from = time_at(home.periods(person), "periods.0.from")
  home.request_path(home.correct(person, "from", from - 1ms))
}

// A customer is one home, with everyone who has a part in it. The set-up passes through each kind
// of handover, so that the search can reach them too.
fn set_up_customer(name: Str) -> Customer {
  home = registered(name)
  (installer, landlord) = (home.commission(), sign_up("{name}-landlord"))
  _ = installer.put("{home.path}/landlord", named("{name}-landlord"))
  _ = installer.post("{home.path}/sign-off", "")

  (former, resident) = (home.move_in("{name}-former"), sign_up(name))
  _ = former.post("{home.contest(resident)}/concession", "")
  _ = former.delete(home.contest(former))
  _ = home.rule_on(home.contest(former), false)
  _ = home.device.post("/device/reset", "")
  _ = resident.put("{home.path}/schedule", `{"steps":[{"at":"07:00","target":21}]}`)
  _ = resident.put("{home.path}/visit", named("{name}-installer"))
  _ = installer.put("{home.path}/equipment", boiler)
  (guest, meter) = (home.invite(resident, "{name}-guest"), home.connect(resident, "may_read_usage"))
  home.heat_for(30)
  _ = home.contest(former)
  _ = home.give_notice(resident, Clock.now() + 48h)
  _ = home.correct(resident, "from", Clock.now() - 100s)
  _ = resident.delete(ask_for_earlier_start(home, resident))
  _ = home.rule_on(ask_for_earlier_start(home, resident), true)
  for person in [former, resident] { _ = ask_for_earlier_start(home, person) }

  // The search may have the resident move out, so guests who leave are tested in sharing.tests.
  spare = log_in(name)
  Customer {
    people: [resident, landlord, installer, guest, former, meter, home.device],
    staff: [home.operator],
    staff_only: ["/operator/*"],
    refused: [
      (
        landlord,
        "POST PUT DELETE /thermostats/* except /thermostats/:id/landlord /thermostats/:id/vacancy-reports /thermostats/:id/disputes/:dispute_id",
      ),
      (guest, "POST PUT DELETE /thermostats/* except /thermostats/:id/controls"),
      (meter, "POST PUT DELETE /* except /join /login"),
    ],
    leavers: [(spare, spare.new_request("POST", "/logout", ""))],
  }
}

test "each route keeps homes apart" {
  set_time_limit(10m)

  // A screen code is meant to work for whoever has read it, and any account can be named.
  exceptions: List<access_test.Exception> = [
    :shared_input("POST /installations", "code"),
    :shared_input("POST /claims", "code"),
    :shared_input("POST /thermostats/:id/guests", "name"),
    :shared_input("PUT /thermostats/:id/landlord", "name"),
    :shared_input("PUT /thermostats/:id/visit", "name"),
  ]
  access_test.run(with_server, set_up_customer, exceptions)
}

test "no sequence of requests breaks a rule or gets a 500" (seed: request_search.Seed) {
  set_time_limit(10m)
  request_search.run(with_server, seed, set_up_customer)
}

// This runs many times, with a crash, a power loss or a disk fault at each write and sync in turn.
test "whatever fails, a handover happens whole or not at all, and a retry finishes it" {
  set_time_limit(5m)
  with_server(() => {
    (home, _) = rental("T-1")
    (ann, bo) = (home.move_in("ann"), sign_up("bo"))
    (gus, speaker) = (home.invite(ann, "gus"), home.connect(ann, "may_control"))
    home.heat_for(1)
    concession = ann.with_header("idempotency-key", "k")
      .new_request("POST", "{home.contest(bo)}/concession", "")
    reply = simulate(() => concession.send())

    (stayed, moved) = ([204, 204, 204, 403], [403, 404, 401, 204])
    statuses = [ann, gus, speaker, bo].map(person => home.turn_up(person))
    expect statuses == moved or (statuses == stayed and reply.end is not :status(204))

    expect concession.send().status() == 204
    expect [ann, gus, speaker, bo].map(person => home.turn_up(person)) == moved
    expect bo.get(home.path).json_at("equipment") == boiler
    expect home.heating_seen_by(ann) == 1 and home.heating_seen_by(bo) == 0
  })
}
