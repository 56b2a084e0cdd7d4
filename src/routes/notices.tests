import server/scenarios { kill, start, wait }
import /src/scenes {
  boiler, enter_code, is_refused, log_in, minute_at, monday, named, occupied, race, set_clock,
  sign_up, time_at, with_server,
}

with scenarios

test "a stay ends at the time of its latest notice" {
  with_server(() => {
    (home, lee, ann) = occupied()
    (gus, speaker) = (home.invite(ann, "gus"), home.connect(ann, "may_control"))
    home.run_until("09:00")
    for clock in ["12:00", "13:00"] { expect home.give_notice(ann, monday(clock)).status() == 204 }

    for wrong in [monday("08:30"), monday("09:00") + 24h * 367] {
      expect is_refused(home.give_notice(ann, wrong), 409, "bad_date")
    }

    for person in [lee, gus] {
      expect home.give_notice(person, monday("14:00")).status() == 403
      expect person.delete("{home.path}/notice").status() == 403
    }

    for view in [ann.get(home.path), lee.get(home.path), home.record()] {
      expect minute_at(view, "notice_at") == monday("13:00")
    }

    for person in [gus, speaker] {
      view = person.get(home.path)
      expect view.status() == 200 and not view.contains("notice")
    }

    home.run_until("10:00")
    expect home.device.post("/device/reset", "").status() == 204
    home.run_until("12:59")
    expect home.turn_up(ann) == 204
    home.run_until("13:00")
    expect home.turn_up(ann) == 403 and ann.delete("{home.path}/notice").status() == 403

    wait(2m)
    view = lee.get(home.path)
    expect view.text_at("status") == "vacant" and not view.contains("notice_at")
    expect home.heats_to() == "7.0" and home.turn_up(speaker) == 401
    periods = home.periods(ann)
    expect periods.json_at("periods.0.until") == json.encode(monday("13:00"))
    expect periods.text_at("periods.0.ending") == "moved_out"
    home.run_until("15:00")
    expect home.heating_seen_by(ann) == 3_000
  })
}

test "a notice that falls due while the service is stopped gives the time since to nobody" {
  is_claimed = each(false, true)
  with_server(() => {
    (home, lee, ann) = occupied()
    bob = sign_up("bob")
    expect home.give_notice(ann, monday("12:00")).status() == 204
    home.run_until("11:00")
    if is_claimed { _ = home.contest(bob) }
    home.run_until("11:30")
    kill()
    wait(3h)
    start([])
    home.upload_hours()
    (total, until, ending) = if is_claimed {
      (1_800, "11:00", "conceded")
    } else {
      (2_400, "12:00", "moved_out")
    }

    expect home.heating_seen_by(ann) == total

    wait(2m)
    expect home.turn_up(if is_claimed { bob } else { lee }) == 204
    periods = home.periods(ann)
    expect minute_at(periods, "periods.0.until") == monday(until)
    expect periods.text_at("periods.0.ending") == ending

    home.run_until("15:00")
    expect home.heating_seen_by(ann) == total and home.heating_seen_by(lee) == 600
    if is_claimed { expect home.heating_seen_by(bob) == 0 }
  })
}

test "a notice that's canceled does nothing" {
  with_server(() => {
    (home, _, ann) = occupied()
    expect home.give_notice(ann, monday("12:00")).status() == 204
    home.run_until("10:00")
    for _ in 0..2 { expect ann.delete("{home.path}/notice").status() == 204 }
    home.run_until("15:00")
    wait(2m)
    expect home.turn_up(ann) == 204 and home.heating_seen_by(ann) == 4_200
  })
}

test "a notice doesn't end the next resident's stay" {
  with_server(() => {
    (home, _, ann) = occupied()
    expect home.give_notice(ann, monday("12:00")).status() == 204
    home.run_until("10:00")
    home.move_out(ann)
    home.run_until("11:00")
    bob = home.move_in("bob")
    home.run_until("15:00")
    wait(2m)
    expect home.turn_up(bob) == 204 and home.heating_seen_by(bob) == 2_400
  })
}

test "the household has nothing after the notice's time, even before the job has run" {
  // The job runs within milliseconds, so each request needs a scene of its own to come first.
  attempt = each(0..6)
  with_server(() => {
    (home, _, ann) = occupied()
    ivy = log_in("ivy")
    (gus, speaker) = (home.invite(ann, "gus"), home.connect(ann, "may_control"))
    expect ann.put("{home.path}/visit", named("ivy")).status() == 200
    expect home.give_notice(ann, monday("10:00")).status() == 204
    home.run_until("09:57")
    code = home.code()
    set_clock(monday("10:00"))
    match attempt {
      0 => expect home.turn_up(ann) == 403
      1 => expect ann.delete("{home.path}/notice").status() == 403
      2 => expect enter_code(ann, code).text_at("error") == "not_allowed"
      3 => expect home.turn_up(gus) == 404
      4 => expect home.turn_up(speaker) == 404
      else => expect ivy.put("{home.path}/equipment", boiler).status() == 403
    }

    expect home.record().text_at("status") == "occupied"
  })
}

// Only one request can get in ahead of the job, so thermostat.tests has the case of two claims.
test "a claim between a notice's time and its handover wins the home" {
  with_server(() => {
    (home, _, ann) = occupied()
    bo = sign_up("bo")
    expect home.give_notice(ann, monday("10:00")).status() == 204
    set_clock(monday("09:57"))
    code = home.code()
    set_clock(monday("10:00"))
    expect enter_code(bo, code).text_at("outcome") == "disputed"

    wait(2m)
    expect bo.get(home.path).json_at("roles") == `["resident"]`
    expect time_at(home.periods(ann), "periods.0.until") == monday("10:00")
    expect home.periods(ann).text_at("periods.0.ending") == "conceded"
  })
}

test "a notice answers no dispute" {
  with_server(() => {
    (home, lee, ann) = occupied()
    home.run_until("09:00")
    expect home.report_vacant(lee).status() == 201
    expect home.give_notice(ann, monday("12:00")).status() == 204
    expect lee.get(home.path).int_at("disputes.size") == 1
    home.run_until("15:00")
    wait(2m)
    expect home.heating_seen_by(ann) == 600
  })
}

test "when canceling races the notice's time, the stay goes on only if that succeeded" {
  lead = each(0ms, 1ms, 5ms)
  with_server(() => {
    (home, lee, ann) = occupied()
    (at, path) = (Clock.now() + 1s, "{home.path}/notice")
    expect home.give_notice(ann, at).status() == 204
    wait(at - Clock.now() - lead)
    statuses = race(() => ann.delete(path).status(), () => ann.delete(path).status())

    wait(1m)
    expect statuses.all(status => status is (204 | 403))
    expect [ann, lee].map(person => home.turn_up(person))
      == if statuses.has(204) { [204, 403] } else { [403, 204] }
  })
}
