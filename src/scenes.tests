// Steps that the tests of the routes share. They run the real server on a simulated network, disk
// and clock.
import json
import tasks
import time
import server/scenarios { Call, Reply, TestClient, anonymous, as_user, move_clock, wait }
import ./main
import ./usage { Reading, RoomTemperature, RunSeconds }

pub fn with_server(scene: fn()) {
  settings = ["OPERATOR_NAME=operator", "OPERATOR_PASSWORD=operator password"]
  scenarios.run(main.main, settings: settings, scene)
}

// A time in March 2027, in UTC. A scene starts on Monday the 1st, just after 09:00.
pub fn march(day: Int, clock: Str) -> Moment {
  time.parse("2027-03-{day.zero_pad(2)}T{clock}:00Z") else panic("that isn't a time")
}

// The clock moves by whole milliseconds, and mustn't stop short.
pub fn set_clock(to: Moment) { move_clock(to - Clock.now().round_down(1ms)) }

pub fn time_at(reply: Reply, path: Str) -> Moment {
  time.parse(reply.text_at(path)) else panic("that isn't a time")
}

pub fn minute_at(reply: Reply, path: Str) -> Moment { time_at(reply, path).round_down(1m) }

pub fn is_refused(reply: Reply, status: Int, error_code: Str) -> Bool {
  reply.status() == status and reply.text_at("error") == error_code
}

// Sends two requests at once, in each order that the server could take them. Returns their
// statuses.
pub fn race(first: concurrent fn() -> Int, second: concurrent fn() -> Int) -> List<Int> {
  simulate(only: [], () => tasks.map_index(2, i => if i == 0 { first() } else { second() }))
}

pub fn sign_up(name: Str) -> TestClient {
  as_user(name).with_login(anonymous().post("/join", "name={name}&password={name}+password", :form))
}

pub fn log_in(name: Str) -> TestClient {
  as_user(name)
    .with_login(anonymous().post("/login", "name={name}&password={name}+password", :form))
}

// A thermostat, with its path in the API and a client that has its key.
pub data Home { serial: Text, path: Text, device: TestClient, operator: TestClient }

pub fn registered(serial: Str) -> Home {
  operator = log_in("operator")
  reply = operator.post("/operator/thermostats", json.object().put("serial", serial).finish())
  Home {
    serial,
    path: "/thermostats/{reply.text_at("id")}",
    device: with_key("{serial}-device", reply),
    operator,
  }
}

pub fn with_key(name: Str, reply: Reply) -> TestClient { as_user(name).with_login(reply, "key") }

// Has the thermostat show a new code, and reads it off the screen.
pub fn Home.code(self) -> Text { @device.post("/device/code", "").text_at("code") }

pub const boiler =
  `{"wiring":{"system":"conventional","terminals":["r","w"]},"frost_protection":7.0}`

pub const heat_pump =
  `{"wiring":{"system":"heat_pump","terminals":["r","y","ob"]},"frost_protection":8.5}`

pub fn installation(code: Str) -> Text {
  `{"time_zone":"Europe/Berlin","code":"` + code + `","equipment":` + boiler + "}"
}

pub fn Home.installer(self, name: Str) -> TestClient {
  installer = sign_up(name)
  expect @operator.put("/operator/installers/{name}", `{"approved":true}`).status() == 204
  installer
}

// Returns the installer, who hasn't signed off yet.
pub fn Home.commission(self) -> TestClient {
  installer = @installer("{@serial}-installer")
  expect installer.post("/installations", installation(@code())).status() == 201
  installer
}

pub fn enter_code(person: TestClient, code: Str) -> Reply {
  person.post("/claims", json.object().put("code", code).finish())
}

pub fn Home.move_in(self, name: Str) -> TestClient {
  resident = sign_up(name)
  expect enter_code(resident, @code()).text_at("outcome") == "moved_in"
  resident
}

// Returns the reply's status.
pub fn Home.try_moving_out(self, person: TestClient) -> Int {
  person.post("{@path}/move-out", "").status()
}

pub fn Home.move_out(self, resident: TestClient) { expect @try_moving_out(resident) == 204 }

// Asks for 23.5 degrees, and returns the reply's status.
pub fn Home.turn_up(self, person: TestClient) -> Int {
  person.put("{@path}/controls", `{"mode":"heat","target":23.5}`).status()
}

pub fn Home.heats_to(self) -> Text { @device.get("/device/settings").json_at("setpoints.heat_to") }

pub fn named(name: Str) -> Text { json.object().put("name", name).finish() }

// Returns a vacant home and its landlord.
pub fn rental(serial: Str) -> (Home, TestClient) {
  home = registered(serial)
  (installer, landlord) = (home.commission(), sign_up("{serial}-landlord"))
  expect installer.put("{home.path}/landlord", named("{serial}-landlord")).status() == 204
  expect installer.post("{home.path}/sign-off", "").status() == 204
  (home, landlord)
}

pub fn Home.invite(self, resident: TestClient, name: Str) -> TestClient {
  guest = sign_up(name)
  expect resident.post("{@path}/guests", named(name)).status() == 201
  guest
}

pub fn Home.connect(self, resident: TestClient, permission: Str) -> TestClient {
  label = "{@serial}-{permission}"
  form = json.object().put("label", label).put(permission, true).finish()
  with_key(label, resident.post("{@path}/integrations", form))
}

pub fn reading(from: Moment, length: Duration, heating_seconds: RunSeconds) -> Reading {
  Reading { from, until: from + length, temperature: 20.0, heating_seconds }
}

pub fn Home.upload(self, readings: List<Reading>) -> Reply {
  @device.post("/device/readings", json.object().put("readings", readings).finish())
}

// Lets two minutes pass, in one of which the heating runs for this long.
pub fn Home.heat_for(self, seconds: RunSeconds) {
  start = Clock.now() + 30s
  wait(2m)
  expect @upload([reading(start, 1m, seconds)]).status() == 204
}

// The seconds of heating in this person's readings, which their daily and monthly totals must
// match.
pub fn Home.heating_seen_by(self, person: TestClient) -> Int {
  seen = heating_in(person.get("{@path}/readings"), "readings")
  for per in ["day", "month"] {
    totals = person.get("{@path}/usage?per={per}&from=2027-03-01&through=2027-03-31")
    expect heating_in(totals, "totals") == seen
  }

  seen
}

fn heating_in(reply: Reply, list: Str) -> Int {
  List.filled_by(reply.int_at("{list}.size"), i => reply.int_at("{list}.{i}.heating_seconds")).sum()
}

// Returns the path of the dispute that this person's claim opens.
pub fn Home.contest(self, person: TestClient) -> Text {
  reply = enter_code(person, @code())
  expect reply.text_at("outcome") == "disputed"
  "{@path}/disputes/{reply.text_at("thermostat.disputes.0.id")}"
}

pub fn Home.report_vacant(self, landlord: TestClient) -> Reply {
  landlord.post("{@path}/vacancy-reports", "")
}

pub fn Home.record(self) -> Reply { @operator.get("/operator/serials/{@serial}") }

pub fn Home.periods(self, person: TestClient) -> Reply { person.get("{@path}/periods") }

pub fn Home.give_notice(self, person: TestClient, at: Moment) -> Reply {
  person.put("{@path}/notice", json.object().put("at", at).finish())
}

pub fn dated(end: Str, date: Moment) -> Text { json.object().put(end, date).finish() }

// Where this person corrects their first period.
pub fn Home.corrections_path(self, person: TestClient) -> Text {
  "{@path}/periods/{@periods(person).text_at("periods.0.id")}/corrections"
}

pub fn Home.correct(self, person: TestClient, end: Str, date: Moment) -> Reply {
  person.post(@corrections_path(person), dated(end, date))
}

// Returns the path of the request that this opens.
pub fn Home.ask(self, person: TestClient, end: Str, date: Moment) -> Text {
  reply = @correct(person, end, date)
  expect reply.status() == 201
  @request_path(reply)
}

pub fn Home.request_path(self, opened: Reply) -> Text {
  "{@path}/corrections/{opened.text_at("id")}"
}

// `path` is that of a dispute or of a request for a correction.
pub fn ruling(by: TestClient, path: Str, upheld: Bool) -> Call {
  by.new_request("POST", "/operator{path}/ruling", json.object().put("upheld", upheld).finish())
}

pub fn Home.rule_on(self, path: Str, upheld: Bool) -> Reply {
  ruling(@operator, path, upheld).send()
}

// ## A Monday of moves, in a home on UTC

pub fn monday(clock: Str) -> Moment { march(8, clock) }

pub fn measured(temperature: RoomTemperature, from: Str, until: Str) -> Reading {
  Reading { from: monday(from), until: monday(until), temperature }
}

pub fn Home.upload_at(self, clock: Str, readings: List<Reading>) {
  set_clock(monday(clock))
  expect @upload(readings).status() == 204
}

// Lets time pass, and uploads the day's readings so far.
pub fn Home.run_until(self, clock: Str) {
  set_clock(monday(clock))
  @upload_hours()
}

// Each whole hour since 06:00 has 600 seconds of heating. Its reading begins a second late, since
// a move that's made on the hour takes a few milliseconds to reach the server.
pub fn Home.upload_hours(self) {
  first = monday("06:00")
  hours = (Clock.now() - first).seconds() / 3_600
  readings = List.filled_by(hours, hour => reading(first + 1h * hour + 1s, 1h - 1s, 600))
  expect @upload(readings).status() == 204
}

fn Home.install_for_lee(self, installer: TestClient) {
  form = installation(@code()).replace("Europe/Berlin", "UTC")
  expect installer.post("/installations", form).status() == 201
  expect installer.put("{@path}/landlord", named("lee")).status() == 204
}

// Returns the home, Ivy who has just commissioned it at 06:00, and its landlord Lee.
pub fn installed() -> (Home, TestClient, TestClient) {
  set_clock(monday("05:00"))
  home = registered("T-1")
  (ivy, lee) = (home.installer("ivy"), sign_up("lee"))
  set_clock(monday("06:00"))
  home.install_for_lee(ivy)
  (home, ivy, lee)
}

// Returns the home and Lee, who has it from 07:00.
pub fn vacant() -> (Home, TestClient) {
  (home, ivy, lee) = installed()
  set_clock(monday("07:00"))
  expect ivy.post("{home.path}/sign-off", "").status() == 204
  (home, lee)
}

// Returns the home, Lee, and Ann who has just moved in at 08:00.
pub fn occupied() -> (Home, TestClient, TestClient) {
  (home, lee) = vacant()
  set_clock(monday("08:00"))
  ann = home.move_in("ann")
  (home, lee, ann)
}

// Returns 51 homes that Ann rents, in the order of their registration, and their landlord Lee.
pub fn occupied_street() -> (List<Home>, TestClient) {
  (first, lee, ann) = occupied()
  ivy = log_in("ivy")
  var homes: List<Home> = [first]
  for number in 2..=51 {
    home = registered("T-{number}")
    home.install_for_lee(ivy)
    expect enter_code(ann, home.code()).text_at("outcome") == "moved_in"
    homes.push(home)
  }

  (homes, lee)
}

// The serial numbers on each page of a list of thermostats. `path` ends in ? or &.
pub fn serials_by_page(person: TestClient, path: Str) -> List<List<Text>> {
  var pages = List<List<Text>>(), reply = person.get(path)
  loop {
    count = reply.int_at("thermostats.size")
    pages.push(List.filled_by(count, i => reply.text_at("thermostats.{i}.serial")))
    if not reply.contains(`"next"`) { return pages }
    reply = person.get("{path}cursor={reply.text_at("next").percent_encode()}")
  }
}

pub fn Home.temperatures_seen_by(self, person: TestClient) -> List<RoomTemperature> {
  json.decode<List<Reading>>(person.get("{@path}/readings").json_at("readings"))
    .map(seen => seen.temperature)
}
