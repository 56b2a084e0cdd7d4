import server/scenarios { day, move_clock, wait }
import /src/scenes {
  enter_code, log_in, march, minute_at, monday, named, occupied, reading, registered, rental,
  set_clock, sign_up, with_server,
}

with scenarios

test "a day and a month with a move in them are divided among their holders" {
  with_server(() => {
    home = registered("T-1")
    (ivy, lee) = (home.commission(), sign_up("lee"))
    expect ivy.put("{home.path}/landlord", named("lee")).status() == 204
    home.heat_for(1)
    expect ivy.post("{home.path}/sign-off", "").status() == 204
    home.heat_for(2)
    ann = home.move_in("ann")
    home.heat_for(4)
    home.move_out(ann)
    home.heat_for(8)
    bo = home.move_in("bo")
    home.heat_for(16)

    expect [ivy, lee, ann, bo].map(person => home.heating_seen_by(person)) == [1, 10, 4, 16]
    expect home.periods(lee).int_at("periods.size") == 2
    expect home.periods(ann).text_at("periods.0.ending") == "moved_out"
    expect home.invite(bo, "gus").get("{home.path}/readings").status() == 403
    expect home.operator.get("{home.path}/readings").status() == 404

    expect bo.post("{home.path}/guests", named("ann")).status() == 201
    expect home.heating_seen_by(ann) == 4
  })
}

test "a late reading goes to whoever lived there then, and one that spans a move goes to nobody" {
  with_server(() => {
    (home, lee) = rental("T-1")
    ann = home.move_in("ann")
    start = Clock.now()
    wait(15m)
    home.move_out(ann)
    bo = home.move_in("bo")
    wait(16m)
    late = [reading(start, 10m, 1), reading(start + 10m, 10m, 2), reading(start + 20m, 10m, 4)]
    expect home.upload(copy late[..]).status() == 204
    expect [ann, lee, bo].map(person => home.heating_seen_by(person)) == [1, 0, 4]
  })
}

test "an integration reads only the stay in which it was connected" {
  with_server(() => {
    (home, _) = rental("T-1")
    ann = home.move_in("ann")
    home.heat_for(1)
    home.move_out(ann)
    expect enter_code(ann, home.code()).text_at("outcome") == "moved_in"
    (meter, speaker) = (home.connect(ann, "may_read_usage"), home.connect(ann, "may_control"))
    home.heat_for(2)
    expect home.heating_seen_by(ann) == 3 and home.heating_seen_by(meter) == 2
    expect speaker.get("{home.path}/readings").status() == 403
  })
}

test "totals follow the home's calendar through a clock change, and readings come in pages" {
  with_server(() => {
    (home, _) = rental("T-1")
    _ = home.move_in("ann")
    move_clock(32 * day)
    ann = log_in("ann")
    start = time.parse("2027-03-28T00:00:00+01:00") else panic("that's a time")
    expect home.upload(List.filled_by(100, hour => reading(start + 1h * hour, 1h, 1))).status()
      == 204

    range = "from=2027-03-01&through=2027-04-30"
    days = ann.get("{home.path}/usage?{range}")
    expect days.text_at("totals.0.from") == "2027-03-28"
    expect List.filled_by(5, i => days.int_at("totals.{i}.heating_seconds")) == [23, 24, 24, 24, 5]
    months = ann.get("{home.path}/usage?per=month&{range}")
    expect List.filled_by(2, i => months.int_at("totals.{i}.heating_seconds")) == [95, 5]
    expect ann.get("{home.path}/usage").json_at("totals") == "[{days.json_at("totals.4")}]"

    first = ann.get("{home.path}/readings?limit=50")
    second = ann.get("{home.path}/readings?limit=50&from={first.text_at("next")}")
    expect second.text_at("readings.0.from") == first.text_at("readings.49.until")
    expect second.int_at("readings.size") == 50 and not second.contains("next")
  })
}

test "a reading counts toward the day and the month in which it begins" {
  with_server(() => {
    (home, _, _) = occupied()
    start = march(31, "23:30")
    set_clock(start + 2h)
    cooled = Reading { ..reading(start + 1h, 30m, 0), cooling_seconds: 120 }
    expect home.upload([reading(start, 1h, 600), cooled]).status() == 204

    ann = log_in("ann")
    first =
      `{"from":"2027-03-31","measured_seconds":3600,"heating_seconds":600,"cooling_seconds":0}`
    second =
      `{"from":"2027-04-01","measured_seconds":1800,"heating_seconds":0,"cooling_seconds":120}`
    path = "{home.path}/usage?through=2027-04-01"
    expect ann.get("{path}&per=day&from=2027-03-15").json_at("totals") == "[{first},{second}]"
    expect ann.get("{path}&per=month&from=2027-03-15").json_at("totals")
      == "[{first.replace("03-31", "03-15")},{second}]"
    for per in ["day", "month"] {
      expect ann.get("{path}&per={per}&from=2027-04-01").json_at("totals") == "[{second}]"
    }
  })
}

test "measured_seconds is rounded down once, for the whole day or month" {
  with_server(() => {
    (home, _, ann) = occupied()
    set_clock(march(10, "11:00"))
    expect home.upload([
      reading(monday("10:00"), 5m + 500ms, 0),
      reading(monday("10:05") + 500ms, 5m - 500ms, 0),
      reading(march(9, "10:00"), 1m + 900ms, 0),
      reading(march(10, "10:00"), 1m + 900ms, 0),
    ]).status() == 204

    days = ann.get("{home.path}/usage")
    expect List.filled_by(3, i => days.int_at("totals.{i}.measured_seconds")) == [600, 60, 60]
    expect ann.get("{home.path}/usage?per=month").int_at("totals.0.measured_seconds") == 721
  })
}

test "a range has to be in order, and a year at most" {
  with_server(() => {
    (home, lee) = rental("T-1")
    for (from, through, status) in [
      ("2027-03-02", "2027-03-01", 400),
      ("2027-01-01", "2028-01-02", 400),
      ("2027-01-01", "2028-01-01", 200),
      ("0000-01-01", "0000-01-01", 200),
      ("9999-12-01", "9999-12-30", 200),
      ("9999-12-01", "9999-12-31", 400),
    ] {
      expect lee.get("{home.path}/usage?per=month&from={from}&through={through}").status() == status
    }
  })
}

test "a page still has the latest readings after the clock was set back" {
  with_server(() => {
    (home, _) = rental("T-1")
    ann = home.move_in("ann")
    wait(1h)
    home.heat_for(1)
    move_clock(-30m)
    expect home.heating_seen_by(ann) == 1
  })
}

test "each period keeps its id, and the operator sees them all with their holders" {
  with_server(() => {
    (home, lee, ann) = occupied()
    id = home.periods(ann).text_at("periods.0.id")
    home.run_until("10:00")
    home.move_out(ann)
    expect enter_code(ann, home.code()).status() == 200
    scenarios.start([])

    record = home.record()
    ids = List.filled_by(record.int_at("periods.size"), i => record.text_at("periods.{i}.id"))
    expect ids.size == 6 and Set.of(ids).size == 6 and ids[3] == id
    expect List.filled_by(5, i => record.text_at("periods.{i + 1}.holder"))
      == ["ivy", "lee", "ann", "lee", "ann"]
    expect minute_at(record, "periods.3.from") == monday("08:00")
    expect minute_at(record, "periods.3.until") == monday("10:00")
    for i in 0..2 {
      expect home.periods(lee).text_at("periods.{i}.id") == ids[2 + 2 * i]
      expect home.periods(ann).text_at("periods.{i}.id") == ids[3 + 2 * i]
    }
  })
}
