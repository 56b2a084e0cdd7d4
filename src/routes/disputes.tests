import json
import tasks
import server/scenarios { Reply, TestClient, day, kill, move_clock, start, wait }
import /src/scenes {
  Home, boiler, enter_code, is_refused, log_in, march, minute_at, named, occupied_street, race,
  reading, rental, ruling, serials_by_page, set_clock, sign_up, with_server,
}

with scenarios

test "a claim on an occupied home gains nothing, even after a reset and a long silence" {
  with_server(() => {
    (home, lee) = rental("T-1")
    (ann, bo) = (home.move_in("ann"), sign_up("bo"))
    expect home.device.post("/device/reset", "").status() == 204
    expect home.contest(bo) == home.contest(bo)
    expect ann.get(home.path).text_at("disputes.0.name") == "bo"
    expect lee.get(home.path).int_at("disputes.size") == 0
    expect bo.get("/thermostats").json_at("thermostats.0.may") == `["see","withdraw_dispute"]`

    move_clock(90 * day)
    expect home.turn_up(log_in("bo")) == 403 and home.turn_up(log_in("ann")) == 204
  })
}

test "readings are held back during a dispute, and released when it's withdrawn" {
  with_server(() => {
    (home, _) = rental("T-1")
    (ann, bo, cy) = (home.move_in("ann"), sign_up("bo"), sign_up("cy"))
    meter = home.connect(ann, "may_read_usage")
    home.heat_for(1)
    first = home.contest(bo)
    home.heat_for(2)
    second = home.contest(cy)
    home.heat_for(4)
    expect home.heating_seen_by(ann) == 1 and home.heating_seen_by(meter) == 1
    expect ann.delete(first).status() == 403 and cy.delete(first).status() == 404

    expect bo.delete(first).status() == 204
    expect home.heating_seen_by(ann) == 3
    expect cy.delete(second).status() == 204
    expect home.heating_seen_by(ann) == 7
  })
}

test "a landlord's report doesn't make a home vacant, and the resident's code answers it" {
  with_server(() => {
    (home, lee) = rental("T-1")
    expect home.report_vacant(lee).text_at("error") == "not_occupied"
    ann = home.move_in("ann")
    expect home.report_vacant(lee).text_at("disputes.0.kind") == "vacancy_report"
    expect home.turn_up(lee) == 403

    // Both of them can reach the screen, so Ann's code doesn't answer Bo's.
    _ = home.contest(sign_up("bo"))
    left = enter_code(ann, home.code())
    expect left.int_at("thermostat.disputes.size") == 1
    expect left.text_at("thermostat.disputes.0.kind") == "rival_claim"
  })
}

test "a claim that wins is a move, and neither household gets the disputed readings" {
  ending = each("conceded", "overruled")
  with_server(() => {
    (home, lee) = rental("T-1")
    (ann, bo) = (home.move_in("ann"), sign_up("bo"))
    (gus, speaker) = (home.invite(ann, "gus"), home.connect(ann, "may_control"))
    home.heat_for(1)
    path = home.contest(bo)
    home.heat_for(2)
    for other in [bo, lee, gus] {
      expect other.post("{path}/concession", "").status() == 403
      expect ruling(other, path, true).send().status() == 403
    }

    status = if ending == "conceded" {
      ann.post("{path}/concession", "").status()
    } else {
      home.rule_on(path, true).status()
    }

    expect status == 204
    home.heat_for(4)
    expect [ann, lee, bo].map(person => home.heating_seen_by(person)) == [1, 0, 4]
    expect [ann, gus, speaker, bo].map(person => home.turn_up(person)) == [403, 404, 401, 204]
    expect home.periods(ann).text_at("periods.0.ending") == ending
    expect bo.get(home.path).json_at("equipment") == boiler
  })
}

test "a disputed reading that arrives after the ruling goes to nobody" {
  with_server(() => {
    (home, _) = rental("T-1")
    (ann, bo) = (home.move_in("ann"), sign_up("bo"))
    path = home.contest(bo)
    late = reading(Clock.now() + 1m, 5m, 1)
    wait(10m)
    expect home.rule_on(path, true).status() == 204
    expect home.upload([late]).status() == 204
    expect home.heating_seen_by(ann) == 0 and home.heating_seen_by(bo) == 0
  })
}

test "the operator sees the evidence, and decides between claims" {
  with_server(() => {
    (home, _) = rental("T-1")
    (ann, bo, cy) = (home.move_in("ann"), sign_up("bo"), sign_up("cy"))
    expect home.device.post("/device/reset", "").status() == 204
    (first, second) = (home.contest(bo), home.contest(cy))
    home.heat_for(1)
    expect enter_code(ann, home.code()).status() == 200
    expect ann.post("{first}/concession", "").text_at("error") == "several_claims"

    queue = home.operator.get("/operator/disputes")
    expect queue.text_at("thermostats.0.holder") == "ann"
    expect queue.contains("reset_at") and queue.contains("reconnected_at")
    in_lower_case = home.operator.get("/operator/serials/t-1")
    expect queue.json_at("thermostats.0") == without_periods(in_lower_case)

    for path in [first, second] { expect home.rule_on(path, false).status() == 204 }
    expect home.rule_on(first, true).status() == 404
    expect home.heating_seen_by(ann) == 1 and home.turn_up(bo) == 404
    expect home.operator.get("/operator/disputes").int_at("thermostats.size") == 0
  })
}

fn without_periods(record: Reply) -> Text {
  var fields = json.decode<json.Tree>(record.body)
  expect fields.remove("periods") is not none
  fields.json()
}

// The operator's record of the only disputed home. The list has all of it but the periods.
fn disputed_record(home: Home) -> Reply {
  record = home.record()
  expect home.operator.get("/operator/disputes").json_at("thermostats.0") == without_periods(record)
  record
}

test "the operator's list has each disputed home once, longest waiting first and 50 to a page" {
  set_time_limit(5m)
  with_server(() => {
    (homes, lee) = occupied_street()
    reported = homes.reversed()
    for home in reported { _ = open_report(home, lee) }
    _ = reported[0].contest(sign_up("bo"))

    serials = reported.map(home => home.serial)
    pages = serials_by_page(log_in("operator"), "/operator/disputes?")
    expect pages == [copy serials[..50], copy serials[50..]]
  })
}

fn has_no_evidence(record: Reply) -> Bool {
  record.status() == 200
    and not record.contains("reset_at")
    and not record.contains("reconnected_at")
}

test "the operator sees this period's last reset, and when the resident last entered the code" {
  with_server(() => {
    (home, _) = rental("T-1")
    (ann, bob) = (home.move_in("ann"), sign_up("bob"))
    set_clock(march(1, "10:00"))
    path = home.contest(bob)
    expect has_no_evidence(disputed_record(home))

    for date in [1, 2] {
      set_clock(march(date, "11:00"))
      expect home.device.post("/device/reset", "").status() == 204
      set_clock(march(date, "12:00"))
      expect enter_code(ann, home.code()).text_at("outcome") == "reconnected"
      set_clock(march(date, "13:00"))
      expect home.contest(bob) == path

      record = disputed_record(home)
      expect minute_at(record, "reset_at") == march(date, "11:00")
      expect minute_at(record, "reconnected_at") == march(date, "12:00")
    }

    expect ann.post("{path}/concession", "").status() == 204
    expect has_no_evidence(home.record())
  })
}

test "an upheld report makes the home vacant, and ends the other disputes" {
  with_server(() => {
    (home, lee) = rental("T-1")
    (ann, bo) = (home.move_in("ann"), sign_up("bo"))
    rival = home.contest(bo)
    home.heat_for(1)
    report = home.report_vacant(lee).text_at("disputes.0.id")
    expect home.rule_on("{home.path}/disputes/{report}", true).status() == 204
    expect home.turn_up(lee) == 204 and home.rule_on(rival, true).status() == 404
    expect home.heating_seen_by(ann) == 0 and home.heating_seen_by(lee) == 0
  })
}

test "a claimant who has become the landlord can't win" {
  with_server(() => {
    (home, lee) = rental("T-1")
    _ = home.move_in("ann")
    path = home.contest(sign_up("bo"))
    expect lee.put("{home.path}/landlord", named("bo")).status() == 204
    expect home.rule_on(path, true).status() == 409
  })
}

test "when a dispute is conceded, withdrawn and dismissed at once, only one of those happens" {
  with_server(() => {
    (home, _) = rental("T-1")
    (ann, bo) = (home.move_in("ann"), sign_up("bo"))
    path = home.contest(bo)
    calls = [
      ann.new_request("POST", "{path}/concession", ""),
      bo.new_request("DELETE", path, ""),
      ruling(home.operator, path, false),
    ]

    statuses = simulate(only: [], () => tasks.map(calls, call => call.send().status()))
    expect statuses.count(status => status == 204) == 1
    expect [ann, bo].map(person => home.turn_up(person))
      == if statuses[0] == 204 { [403, 204] } else { [204, 404] }
  })
}

test "someone who leaves 20 claims behind can't shut the newcomer out and get their readings" {
  with_server(() => {
    (home, lee) = rental("T-1")
    (ann, bo) = (home.move_in("ann"), sign_up("bo"))
    aliases = List.filled_by(20, i => sign_up("ann{i}"))
    paths = aliases.map(alias => home.contest(alias))
    expect enter_code(bo, home.code()).text_at("error") == "too_many_disputes"
    report = home.report_vacant(lee)
    expect report.status() == 201
    expect lee.delete("{home.path}/disputes/{report.text_at("disputes.0.id")}").status() == 204

    wait(1h)
    _ = home.contest(bo)
    expect enter_code(sign_up("cy"), home.code()).text_at("error") == "too_many_disputes"
    home.heat_for(7)
    for i, alias in aliases { expect alias.delete(paths[i]).status() == 204 }
    expect home.heating_seen_by(ann) == 0
  })
}

test "a landlord can't shut the newcomer out with reports from 20 accounts" {
  with_server(() => {
    (home, lee) = rental("T-1")
    _ = home.move_in("ann")
    var landlord = lee
    for i in 0..20 {
      alias = sign_up("lee{i}")
      expect home.report_vacant(landlord).status() == 201
      expect landlord.put("{home.path}/landlord", named("lee{i}")).status() == 204
      landlord = alias
    }

    expect enter_code(sign_up("bo"), home.code()).status() == 200
    wait(2h)
    expect home.report_vacant(landlord).text_at("error") == "too_many_disputes"
  })
}

test "a dispute after the clock was set back takes no stored reading from the resident" {
  is_report = each(false, true)
  with_server(() => {
    (home, lee) = rental("T-1")
    (ann, bo) = (home.move_in("ann"), sign_up("bo"))
    wait(1h)
    home.heat_for(1)
    move_clock(-30m)
    if is_report { expect home.report_vacant(lee).status() == 201 } else { _ = home.contest(bo) }

    wait(1h)
    home.heat_for(2)
    home.move_out(ann)
    expect home.heating_seen_by(ann) == 1
  })
}

// Returns the path of the landlord's report.
fn open_report(home: Home, landlord: TestClient) -> Text {
  reply = home.report_vacant(landlord)
  expect reply.status() == 201
  "{home.path}/disputes/{reply.text_at("disputes.0.id")}"
}

fn has_to_wait(home: Home, landlord: TestClient) -> Bool {
  is_refused(home.report_vacant(landlord), 409, "report_answered")
}

test "once a report is answered, the next waits a week, through a reset, a restart and a sale" {
  with_server(() => {
    (home, lee) = rental("T-1")
    (ann, mia) = (home.move_in("ann"), sign_up("mia"))
    _ = open_report(home, lee)
    set_clock(march(8, "08:59"))
    code = home.code()
    set_clock(march(8, "09:00"))
    expect enter_code(ann, code).text_at("outcome") == "reconnected"
    expect has_to_wait(home, lee)
    home.heat_for(1)
    expect home.heating_seen_by(ann) == 1

    set_clock(march(9, "09:00"))
    expect home.device.post("/device/reset", "").status() == 204
    expect enter_code(ann, home.code()).text_at("outcome") == "reconnected"
    kill()
    start([])
    expect lee.put("{home.path}/landlord", named("mia")).status() == 204

    set_clock(march(15, "08:59"))
    expect has_to_wait(home, mia)
    set_clock(march(15, "09:00"))
    expect home.report_vacant(mia).status() == 201
  })
}

test "only a dismissed report starts the wait, which a claim skips and a handover ends" {
  with_server(() => {
    (home, lee) = rental("T-1")
    (ann, bob) = (home.move_in("ann"), sign_up("bob"))
    expect home.rule_on(home.contest(bob), false).status() == 204
    expect enter_code(ann, home.code()).text_at("outcome") == "reconnected"
    expect lee.delete(open_report(home, lee)).status() == 204
    expect home.rule_on(open_report(home, lee), false).status() == 204
    expect has_to_wait(home, lee)

    expect ann.post("{home.contest(bob)}/concession", "").status() == 204
    expect home.report_vacant(lee).status() == 201
  })
}

test "a report that's already open stands during the wait, and can be repeated but not reopened" {
  with_server(() => {
    (home, lee) = rental("T-1")
    (_, mia) = (home.move_in("ann"), sign_up("mia"))
    first = open_report(home, lee)
    expect lee.put("{home.path}/landlord", named("mia")).status() == 204
    second = open_report(home, mia)
    expect home.rule_on(first, false).status() == 204
    expect open_report(home, mia) == second
    expect mia.delete(second).status() == 204
    expect has_to_wait(home, mia)
  })
}

test "a report that races the resident's answer doesn't stay open" {
  with_server(() => {
    (home, lee) = rental("T-1")
    ann = home.move_in("ann")
    _ = open_report(home, lee)
    code = home.code()
    statuses = race(() => enter_code(ann, code).status(), () => home.report_vacant(lee).status())

    expect statuses == [200, 201] or statuses == [200, 409]
    expect ann.get(home.path).int_at("disputes.size") == 0
  })
}
