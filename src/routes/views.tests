import json
import server/scenarios { TestClient, move_clock }
import /src/scenes {
  Home, enter_code, installed, log_in, march, measured, monday, named, occupied, occupied_street,
  registered, serials_by_page, set_clock, sign_up, vacant, with_server,
}
import /src/usage { Reading, RoomTemperature }

with scenarios

fn showing(temperature: RoomTemperature, clock: Str, lowest: RoomTemperature?) -> Indoor? {
  Indoor { temperature, measured_at: monday(clock), lowest }
}

fn Home.indoor(self, person: TestClient) -> Indoor? {
  json.decode<View>(person.get(@path).body).indoor
}

fn Home.upload_morning(self) {
  @upload_at("12:05", [
    measured(17.5, "09:00", "10:00"),
    measured(16.0, "10:00", "11:00"),
    measured(20.5, "11:00", "12:00"),
  ])
}

test "a landlord's list has each home once, in pages of 50 or of the size that they ask for" {
  set_time_limit(5m)
  with_server(() => {
    (homes, lee) = occupied_street()
    serials = homes.map(home => home.serial).sorted()
    usual_pages = serials_by_page(lee, "/thermostats?")
    small_pages = serials_by_page(lee, "/thermostats?limit=20&")
    large_pages = serials_by_page(lee, "/thermostats?limit=200&")
    expect usual_pages.map(page => page.size) == [50, 1]
    expect small_pages.map(page => page.size) == [20, 20, 11]
    expect large_pages.map(page => page.size) == [51]
    for pages in [usual_pages, small_pages, large_pages] {
      expect pages.flat_map(page => copy page).sorted() == serials
    }

    for limit in [0, 201] { expect lee.get("/thermostats?limit={limit}").status() == 400 }
  })
}

test "indoor is the same in the view, the list and the reply to a code" {
  with_server(() => {
    (home, _, ann) = occupied()
    set_clock(monday("08:30"))
    expect not ann.get(home.path).contains("indoor")

    home.upload_morning()
    expected = `{"temperature":20.5,"measured_at":"2027-03-08T12:00:00.000Z","lowest":16.0}`
    expect ann.get(home.path).json_at("indoor") == expected
    expect ann.get("/thermostats").json_at("thermostats.0.indoor") == expected
    expect home.device.post("/device/reset", "").status() == 204
    expect enter_code(ann, home.code()).json_at("thermostat.indoor") == expected
  })
}

test "indoor goes to just those who have the controls, and opens no history" {
  with_server(() => {
    (home, lee, ann) = occupied()
    (gus, vic) = (home.invite(ann, "gus"), home.installer("vic"))
    (speaker, meter) = (home.connect(ann, "may_control"), home.connect(ann, "may_read_usage"))
    expect ann.put("{home.path}/visit", named("vic")).status() == 200
    (record, settings) = (home.record(), home.device.get("/device/settings"))
    home.upload_morning()

    for person in [gus, speaker] {
      expect home.indoor(person) == showing(20.5, "12:00", 16.0)
      for route in ["readings", "usage"] {
        expect person.get("{home.path}/{route}").status() == 403
      }
    }

    for person in [meter, vic, lee] { expect home.indoor(person) is none }
    expect home.record().body == record.body
    expect home.device.get("/device/settings").body == settings.body
  })
}

test "indoor goes by a reading's own time, and ignores a refused batch" {
  with_server(() => {
    (home, _, ann) = occupied()
    home.upload_at("12:05", [measured(20.5, "11:00", "12:00")])
    expect home.indoor(ann) == showing(20.5, "12:00", 20.5)
    home.upload_at("12:10", [measured(15.0, "09:00", "10:00")])
    expect home.indoor(ann) == showing(20.5, "12:00", 15.0)

    set_clock(monday("13:05"))
    refused = home.upload([measured(10.0, "12:00", "13:00"), measured(18.0, "09:30", "10:30")])
    expect refused.text_at("error") == "overlap"
    expect home.indoor(ann) == showing(20.5, "12:00", 15.0)
  })
}

test "indoor keeps the last reading of a thermostat that has gone quiet" {
  with_server(() => {
    (home, _, ann) = occupied()
    home.upload_morning()
    set_clock(march(9, "10:59"))
    expect home.indoor(ann) == showing(20.5, "12:00", 16.0)
    set_clock(march(9, "11:00"))
    expect home.indoor(ann) == showing(20.5, "12:00", 20.5)
    set_clock(march(9, "12:00"))
    expect not ann.get(home.path).json_at("indoor").contains("lowest")

    set_clock(march(9, "12:00") + 24h * 40)
    scenarios.start([])
    expect home.indoor(log_in("ann")) == showing(20.5, "12:00", none)
  })
}

test "a landlord's list has indoor for each vacant home that has a reading" {
  with_server(() => {
    (home, lee) = vacant()
    other = registered("T-2")
    fitter = other.commission()
    expect fitter.put("{other.path}/landlord", named("lee")).status() == 204
    expect fitter.post("{other.path}/sign-off", "").status() == 204
    home.upload_at("11:05", [
      measured(3.0, "08:00", "09:00"),
      measured(-1.5, "09:00", "10:00"),
      measured(0.0, "10:00", "11:00"),
    ])

    listed = json.decode<Listed>(lee.get("/thermostats").body).thermostats
    expect listed.sorted_by(view => view.serial).map(view => view.indoor)
      == [showing(0.0, "11:00", -1.5), none]
  })
}

test "an installer has indoor until they sign off" {
  with_server(() => {
    (home, ivy, lee) = installed()
    home.upload_at("06:30", [measured(12.0, "06:10", "06:20")])
    expect home.indoor(ivy) == showing(12.0, "06:20", 12.0)
    expect ivy.post("{home.path}/sign-off", "").status() == 204
    expect home.indoor(ivy) is none and home.indoor(lee) is none
  })
}

test "indoor still has the latest reading after the clock was set back" {
  with_server(() => {
    (home, _, ann) = occupied()
    home.upload_morning()
    set_clock(monday("09:30"))
    expect home.indoor(ann) == showing(20.5, "12:00", 16.0)
  })
}

// ## Whose readings count

test "indoor leaves out other people's periods, and a reading that spans a move" {
  with_server(() => {
    (home, lee, ann) = occupied()
    home.upload_at("08:05", [measured(18.0, "07:10", "07:50")])
    home.upload_morning()
    home.move_out(ann)
    home.upload_at("12:30", [measured(5.0, "12:00", "12:10"), measured(6.0, "08:10", "09:00")])
    expect home.indoor(lee) == showing(18.0, "07:50", 18.0) and home.indoor(ann) is none
    home.upload_at("12:40", [measured(19.0, "12:10", "12:40")])
    expect home.indoor(lee) == showing(19.0, "12:40", 18.0)

    bo = sign_up("bo")
    moved_in = enter_code(bo, home.code())
    expect moved_in.contains("comfort") and not moved_in.contains("indoor")
    home.upload_at("13:00", [measured(22.0, "12:50", "13:00")])
    expect home.indoor(bo) == showing(22.0, "13:00", 22.0) and home.indoor(lee) is none
  })
}

test "a guest's or an integration's indoor has nothing from their resident's earlier stay" {
  with_server(() => {
    (home, _, ann) = occupied()
    home.upload_morning()
    home.move_out(ann)
    expect enter_code(ann, home.code()).text_at("outcome") == "moved_in"
    others = [home.invite(ann, "gus"), home.connect(log_in("ann"), "may_control")]
    expect home.indoor(ann) == showing(20.5, "12:00", 16.0)
    for person in others { expect home.indoor(person) is none }

    home.upload_at("13:00", [measured(22.0, "12:10", "13:00")])
    for person in others { expect home.indoor(person) == showing(22.0, "13:00", 22.0) }
  })
}

test "a dispute holds readings back from the whole household's indoor" {
  with_server(() => {
    (home, _, ann) = occupied()
    (gus, speaker, bo) = (home.invite(ann, "gus"), home.connect(ann, "may_control"), sign_up("bo"))
    home.upload_morning()
    dispute = home.contest(bo)
    home.upload_at("13:00", [measured(10.0, "12:00", "12:10"), measured(11.0, "12:10", "13:00")])
    for person in [ann, gus, speaker] { expect home.indoor(person) == showing(20.5, "12:00", 16.0) }
    expect home.indoor(bo) is none

    is_conceded = each(false, true)
    if is_conceded {
      expect ann.post("{dispute}/concession", "").status() == 204
      expect home.indoor(bo) is none
    } else {
      expect bo.delete(dispute).status() == 204
      for person in [ann, gus, speaker] {
        expect home.indoor(person) == showing(11.0, "13:00", 10.0)
      }
    }
  })
}

test "indoor follows a corrected date" {
  with_server(() => {
    (home, _, ann) = occupied()
    gus = home.invite(ann, "gus")
    home.upload_morning()
    expect home.correct(ann, "from", monday("11:00")).status() == 200
    for person in [ann, gus] { expect home.indoor(person) == showing(20.5, "12:00", 20.5) }
    expect home.correct(ann, "from", monday("11:01")).status() == 200
    asked = home.ask(ann, "from", monday("10:00"))
    for person in [ann, gus] { expect home.indoor(person) is none }
    expect home.rule_on(asked, true).status() == 204
    for person in [ann, gus] { expect home.indoor(person) == showing(20.5, "12:00", 16.0) }
  })
}

// ## Against a plain model

type Hours = Int where 0 <= it <= 14
type Tenant = ann | bo
type Event = pass(Hours) | measure(ago: Hours, RoomTemperature) | enter(Tenant) | leave(Tenant)
type Events = List<Event> where 15 <= it.size <= 25

fn indoor_from(readings: [Reading], now: Moment) -> Indoor? {
  latest = try readings.max_by(reading => reading.until)
  recent = readings.filter(reading => now - reading.until < 24h)
  Indoor {
    temperature: latest.temperature,
    measured_at: latest.until,
    lowest: recent.min_by(reading => reading.temperature)?.temperature,
  }
}

test "a holder's indoor is what they could work out from their readings" (events: Events) {
  set_time_limit(5m)
  with_server(() => {
    (home, lee, ann) = occupied()
    tenants = [ann, sign_up("bo")]
    for event in events {
      // Any of these requests may be refused.
      match event {
        :pass(hours) => move_clock(1h * hours)
        :measure(ago, temperature) => {
          until = Clock.now().round_down(1h) - 1h * ago
          _ = home.upload([Reading { from: until - 1h, until, temperature }])
        }
        :enter(tenant) => _ = enter_code(tenants[Int(tenant)], home.code())
        :leave(tenant) => _ = home.try_moving_out(tenants[Int(tenant)])
      }

      for person in [lee, tenants[0], tenants[1]] {
        view = person.get(home.path)
        if not view.contains("comfort") {
          expect not view.contains("indoor")
          continue
        }

        own = json.decode<List<Reading>>(person.get("{home.path}/readings").json_at("readings"))
        expect json.decode<View>(view.body).indoor == indoor_from(own, Clock.now())
      }
    }
  })
}
