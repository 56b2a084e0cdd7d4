import server/scenarios { Reply, TestClient }
import /src/scenes {
  Home, dated, enter_code, is_refused, log_in, march, minute_at, monday, occupied, race, rental,
  set_clock, sign_up, time_at, vacant, with_server,
}

with scenarios

fn is_bad_date(reply: Reply) -> Bool { is_refused(reply, 409, "bad_date") }

fn ids_in(reply: Reply, list: Str) -> List<Text> {
  List.filled_by(reply.int_at("{list}.size"), i => reply.text_at("{list}.{i}.id"))
}

// The paths of the requests in a list that's all from this home.
fn Home.requests_in(self, reply: Reply, list: Str) -> List<Text> {
  ids_in(reply, list).map(id => "{@path}/corrections/{id}")
}

fn Home.requests_of(self, person: TestClient) -> List<Text> {
  @requests_in(@periods(person), "periods.0.requests")
}

fn Home.queued(self) -> List<Text> {
  @requests_in(@operator.get("/operator/corrections"), "corrections")
}

// Bob enters the code at 12:00, and Ann concedes at 13:00.
fn concede_to_bob(home: Home, ann: TestClient) -> TestClient {
  home.run_until("12:00")
  dispute = home.contest(sign_up("bob"))
  home.run_until("13:00")
  expect ann.post("{dispute}/concession", "").status() == 204
  log_in("bob")
}

test "a former resident shortens their own stay at once, and nobody else can" {
  with_server(() => {
    (home, lee, ann) = occupied()
    ivy = log_in("ivy")
    bob = concede_to_bob(home, ann)
    home.run_until("15:00")
    shortened = home.correct(ann, "until", monday("10:00"))
    expect shortened.status() == 200 and shortened.body == home.periods(ann).json_at("periods.0")
    expect minute_at(shortened, "corrected_at") == monday("15:00")
    expect [ann, bob, lee].map(person => home.heating_seen_by(person)) == [1_200, 1_200, 600]

    asked = home.correct(ann, "until", monday("11:00"))
    expect asked.status() == 201 and minute_at(asked, "until") == monday("11:00")
    expect home.heating_seen_by(ann) == 1_200
    for clock in ["08:00", "16:00"] {
      expect is_bad_date(home.correct(ann, "until", monday(clock)))
    }

    expect home.periods(ann).json_at("periods.0.requests") == "[{asked.body}]"

    hers = home.corrections_path(ann)
    both = json.object().put("from", monday("09:00")).put("until", monday("09:30"))
    expect ann.post(hers, both.finish()).status() == 400 and ann.post(hers, `{}`).status() == 400
    expect is_bad_date(home.correct(bob, "until", monday("14:00")))
    others = [bob, lee, sign_up("zed"), home.invite(bob, "gus")]
    expect others.map(person => person.post(hers, dated("until", monday("09:00"))).status())
      == [404, 404, 404, 403]
    for person in [lee, ivy] {
      expect home.correct(person, "from", monday("06:30")).status() == 403
    }
  })
}

test "an unfinished stay can be shortened up to its first dispute, and stays so once it ends" {
  with_server(() => {
    (home, lee, ann) = occupied()
    meter = home.connect(ann, "may_read_usage")
    home.run_until("12:00")
    dispute = home.contest(sign_up("bob"))
    home.run_until("15:00")
    expect is_bad_date(home.correct(ann, "from", monday("12:01")))
    expect home.correct(ann, "from", monday("11:00")).status() == 200
    expect [ann, meter, lee].map(person => home.heating_seen_by(person)) == [600, 600, 600]

    expect ann.post("{dispute}/concession", "").status() == 204
    expect home.heating_seen_by(ann) == 600
    expect minute_at(home.record(), "periods.3.corrected_at") == monday("15:00")
    expect not home.record().json_at("periods.4").contains("corrected_at")
  })
}

test "sending the date that a stay already has corrects nothing" {
  with_server(() => {
    (home, _, ann) = occupied()
    home.run_until("09:00")
    period = home.periods(ann).json_at("periods.0")
    from = time_at(home.periods(ann), "periods.0.from")
    reply = home.correct(ann, "from", from)
    expect reply.status() == 200 and reply.body == period
  })
}

test "sending the date that a stay already has closes the request for that end" {
  with_server(() => {
    (home, _, ann) = occupied()
    asked = home.ask(ann, "from", monday("07:30"))

    from = time_at(home.periods(ann), "periods.0.from")
    reply = home.correct(ann, "from", from)
    expect reply.status() == 200 and ids_in(reply, "requests").is_empty()
    expect not reply.contains("corrected_at") and home.queued().is_empty()
    expect home.rule_on(asked, true).status() == 404
  })
}

test "a date before 1970 is refused, and replaces no request" {
  with_server(() => {
    (home, _, ann) = occupied()
    home.run_until("09:00")
    (first, path) = (home.ask(ann, "from", monday("07:30")), home.corrections_path(ann))
    for date in [
      "0000-01-01T00:00:00+23:59",
      "1969-12-31T23:59:59Z",
      "1969-12-31T23:59:59.9999999Z",
      "1970-01-01T00:00:00+01:00",
    ] {
      expect is_bad_date(ann.post(path, json.object().put("from", date).finish()))
      expect home.queued() == [first]
    }

    earliest = ann.post(path, `{"from":"1970-01-01T00:00:00Z"}`)
    expect earliest.status() == 201 and home.queued() == [home.request_path(earliest)]
    expect is_bad_date(home.rule_on(home.request_path(earliest), true))
  })
}

test "each end of a stay has one request at most, which only its resident withdraws" {
  with_server(() => {
    (home, lee, ann) = occupied()
    from = home.ask(ann, "from", monday("07:30"))
    bob = concede_to_bob(home, ann)
    (first, second) =
      (home.ask(ann, "until", monday("12:30")), home.ask(ann, "until", monday("12:30")))
    expect first != second and home.requests_of(ann) == [from, second]
    expect home.requests_of(bob).is_empty()
    expect home.requests_in(home.correct(ann, "until", monday("11:00")), "requests") == [from]

    expect [bob, lee, ann, ann].map(person => person.delete(from).status()) == [404, 404, 204, 404]
    expect home.requests_of(ann).is_empty()
  })
}

test "an upheld start moves the readings in between, and nothing else" {
  (clock, bobs_total) = each(("10:00", 3_000), ("10:30", 2_400))
  with_server(() => {
    (home, _, ann) = occupied()
    bob = concede_to_bob(home, ann)
    expect bob.put("{home.path}/controls", `{"mode":"heat","target":23}`).status() == 204
    (gus, meter) = (home.invite(bob, "gus"), home.connect(bob, "may_read_usage"))
    home.run_until("15:00")
    (view, settings) = (bob.get(home.path).body, home.device.get("/device/settings").body)
    asked = home.ask(bob, "from", monday(clock))
    expect [ann, bob].map(person => home.heating_seen_by(person)) == [2_400, 1_200]

    expect home.rule_on(asked, true).status() == 204
    expect [ann, bob, meter].map(person => home.heating_seen_by(person))
      == [1_200, bobs_total, bobs_total]
    for person in [ann, bob] {
      expect minute_at(home.periods(person), "periods.0.corrected_at") == monday("15:00")
    }

    expect time_at(home.periods(ann), "periods.0.until") == monday(clock)
    expect home.periods(ann).text_at("periods.0.ending") == "conceded"
    expect bob.get(home.path).body == view and home.device.get("/device/settings").body == settings
    expect home.turn_up(gus) == 204 and home.rule_on(asked, true).status() == 404
  })
}

// Ann moves out at 10:00, and Bob moves in at this time.
fn leave_for_bob(home: Home, ann: TestClient, clock: Str) -> TestClient {
  home.run_until("10:00")
  home.move_out(ann)
  home.run_until(clock)
  home.move_in("bob")
}

fn is_empty_at(periods: Reply, path: Str, clock: Str) -> Bool {
  ["from", "until"].all(end => time_at(periods, "{path}.{end}") == monday(clock))
}

test "an earlier start may cover a vacancy, but not a stay or the time before commissioning" {
  with_server(() => {
    (home, lee, ann) = occupied()
    ivy = log_in("ivy")
    bob = leave_for_bob(home, ann, "12:00")
    home.run_until("15:00")
    first = home.ask(bob, "from", monday("08:00"))
    expect is_bad_date(home.rule_on(first, true))
    expect home.requests_of(bob) == [first] and home.queued() == [first]

    second = home.ask(bob, "from", monday("09:00"))
    expect [first, second].map(path => home.rule_on(path, true).status()) == [404, 204]
    expect is_empty_at(home.periods(lee), "periods.1", "09:00")
    expect [ann, lee, bob].map(person => home.heating_seen_by(person)) == [600, 600, 3_600]

    expect is_bad_date(home.rule_on(home.ask(ann, "from", monday("05:30")), true))
    expect home.rule_on(home.ask(ann, "from", monday("06:30")), true).status() == 204
    expect time_at(home.periods(ivy), "periods.0.until") == monday("06:30")
    expect [ivy, lee, ann].map(person => home.heating_seen_by(person)) == [0, 0, 1_200]
  })
}

test "a request for time that a report held back outlasts a handover and a restart" {
  answer = each("upheld", "turned down", "withdrawn")
  with_server(() => {
    (home, lee, ann) = occupied()
    home.run_until("10:00")
    expect home.report_vacant(lee).status() == 201
    home.run_until("12:00")
    home.move_out(ann)
    home.run_until("13:00")
    asked = home.ask(ann, "until", monday("12:00"))
    home.run_until("14:00")
    _ = home.move_in("bob")
    scenarios.start([])
    expect home.queued() == [asked]

    home.run_until("15:00")
    reply = if answer == "withdrawn" {
      ann.delete(asked)
    } else {
      home.rule_on(asked, answer == "upheld")
    }

    expect reply.status() == 204 and home.requests_of(ann).is_empty()
    expect home.queued().is_empty()
    expect home.heating_seen_by(ann) == if answer == "upheld" { 2_400 } else { 1_200 }
    expect home.heating_seen_by(lee) == 1_800 and not home.periods(lee).contains("corrected_at")
  })
}

test "a later end cuts into the present stay, but leaves its controls and its dispute" {
  with_server(() => {
    (home, lee, ann) = occupied()
    bob = leave_for_bob(home, ann, "11:00")
    home.run_until("13:00")
    _ = home.contest(sign_up("cat"))
    home.run_until("15:00")
    claimed_at = time_at(bob.get(home.path), "disputes.0.opened_at")
    asked = home.ask(ann, "until", claimed_at)
    expect is_bad_date(home.rule_on(asked, true))

    expect home.rule_on(home.ask(ann, "until", monday("12:00")), true).status() == 204
    expect [ann, bob].map(person => home.heating_seen_by(person)) == [2_400, 600]
    expect [ann, bob].map(person => home.turn_up(person)) == [403, 204]
    expect is_empty_at(home.periods(lee), "periods.1", "12:00")
    expect time_at(home.periods(bob), "periods.0.from") == monday("12:00")
    expect time_at(home.record(), "held_since") == monday("12:00")
    expect time_at(bob.get(home.path), "disputes.0.opened_at") == claimed_at
  })
}

test "a start that was requested with the clock ahead can't be upheld past the stay's end" {
  with_server(() => {
    (home, _) = vacant()
    set_clock(march(15, "08:00"))
    ann = home.move_in("ann")
    asked = home.ask(ann, "from", march(14, "08:00"))
    set_clock(monday("11:00"))
    home.move_out(ann)

    record = home.record().body
    expect is_bad_date(home.rule_on(asked, true)) and home.record().body == record
    expect home.queued() == [asked] and home.rule_on(asked, false).status() == 204
  })
}

test "when a ruling races a replacement, only the date that the operator saw can be upheld" {
  with_server(() => {
    (home, _, ann) = occupied()
    bob = leave_for_bob(home, ann, "12:00")
    (asked, path) = (home.ask(bob, "from", monday("11:00")), home.corrections_path(bob))
    statuses = race(
      () => home.rule_on(asked, true).status(),
      () => bob.post(path, dated("from", monday("09:00"))).status(),
    )

    expect statuses == [204, 201] or statuses == [404, 201]
    expect minute_at(home.periods(bob), "periods.0.from")
      == monday(if statuses[0] == 204 { "11:00" } else { "12:00" })
    expect home.heating_seen_by(ann) == 1_200
  })
}

test "the operator's list has each request once, oldest first and 50 to a page" {
  with_server(() => {
    (home, _, ann) = occupied()
    homes = [copy home, rental("T-2").0]
    var asked: List<Text> = [home.correct(ann, "from", monday("07:30")).text_at("id")]
    home.move_out(ann)
    for turn in 0..52 {
      next = homes[turn % 2]
      expect enter_code(ann, next.code()).status() == 200
      path = "{next.path}/periods/{ids_in(next.periods(ann), "periods").reversed()[0]}/corrections"
      asked.push(ann.post(path, dated("from", monday("07:00"))).text_at("id"))
      next.move_out(ann)
    }

    first = home.operator.get("/operator/corrections")
    expect ids_in(first, "corrections") == asked[..50]
    second = home.operator.get("/operator/corrections?cursor={first.text_at("next")}")
    expect ids_in(second, "corrections") == asked[50..] and not second.contains("next")
    expect home.operator.get("/operator/corrections?cursor=zzz").body == first.body
    expect ann.get("/operator/corrections").status() == 403

    expect "/thermostats/{first.text_at("corrections.1.thermostat")}" == home.path
    expect first.text_at("corrections.1.resident") == "ann"
    expect first.text_at("corrections.1.period") == home.periods(ann).text_at("periods.1.id")
    expect time_at(first, "corrections.1.from") == monday("07:00")
  })
}
