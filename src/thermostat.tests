// Tests of how a thermostat changes hands, and of its own limits.
import server/scenarios { TestClient, kill, move_clock, start, wait }
import ./fixtures { at, claim_by, let_home, person, report_by, vacant_home }
import ./scenes { Home, boiler, enter_code, reading, rental, sign_up, with_server }
import ./usage { Reading, RunSeconds }

// ## Against a plain model
// Generated histories of one rented home, run on the server and on a plain model of README.md's
// rules. The model has no times: it labels each reading with its owner as the reading is taken.

type Who = ann | bo | cy | landlord
type Answer = concede | withdraw | uphold | dismiss

// `contest` enters the screen code, or for the landlord reports the home vacant.
// `notice` falls due after the next reading, or the one after that.
type Event =
  | contest(Who)
  | answer(Answer, is_oldest: Bool)
  | move_out
  | notice(is_soon: Bool)
  | cancel_notice
  | reset
  | upload
  | crash

type Events = List<Event> where 6 <= it.size <= 12

// Each reading has its own bit in `heating_seconds`, so a total says exactly which ones are in it.
data Open { by: Who, path: Text, readings_since: Int = 0 }

data Model {
  holder: Who = :landlord,
  current: Int = 0,
  earlier: [Int; 4] = [0; 4],
  disputes: List<Open> = [],
  readings_until_notice: Int? = none,
  is_report_answered: Bool = false,  // No history here lasts as long as the week's wait.
}

fn Model.seen_by(self, who: Who) -> Int {
  held_back = @disputes.first()?.readings_since else 0
  @earlier[Int(who)] + if who == @holder { @current - held_back } else { 0 }
}

fn Model.pass_to(edit self, next: Who) {
  @earlier[Int(@holder)] = @seen_by(@holder)
  self = Model { holder: next, earlier: @earlier }
}

fn Model.move_out(edit self) {
  rivals = @disputes.filter(open => open.by is not :landlord)
  @pass_to(if rivals is [only] { only.by } else { :landlord })
}

fn contest(edit model: Model, home: Home, person: TestClient, who: Who) {
  if who is :landlord {
    status = home.report_vacant(person).status()
    expect status == if model.holder is :landlord or model.is_report_answered { 409 } else { 201 }
    if model.is_report_answered { return }
  } else {
    expect enter_code(person, home.code()).status() == 200
  }

  if who == model.holder {
    if model.disputes.any(open => open.by is :landlord) { model.is_report_answered = true }
    model.disputes.retain(open => open.by is not :landlord)
  } else if model.holder is :landlord {
    model.pass_to(who)
  } else if not model.disputes.any(open => open.by == who) {
    id = person.get(home.path).text_at("disputes.0.id")
    model.disputes.push(Open { by: who, path: "{home.path}/disputes/{id}" })
  }
}

fn settle(edit model: Model, home: Home, people: [TestClient], open: Open, answer: Answer) {
  reply = match answer {
    :concede => people[Int(model.holder)].post("{open.path}/concession", "")
    :withdraw => people[Int(open.by)].delete(open.path)
    :uphold => home.rule_on(open.path, true)
    :dismiss => home.rule_on(open.path, false)
  }

  is_refused = answer is :concede and model.disputes.count(other => other.by is not :landlord) > 1
  expect reply.status() == if is_refused { 409 } else { 204 }
  if is_refused { return }
  if answer is :dismiss and open.by is :landlord { model.is_report_answered = true }
  match answer {
    :concede | :uphold => model.pass_to(open.by)
    :withdraw | :dismiss => model.disputes.retain(other => other.by != open.by)
  }
}

test "controls and history are divided as in a plain model" (events: Events) with scenarios {
  set_time_limit(5m)
  with_server(() => {
    (home, lee) = rental("T-1")
    people = [home.move_in("ann"), sign_up("bo"), sign_up("cy"), lee]
    var model = Model { holder: :ann }
    var unsent = List<Reading>()
    var has_held = Set.of([Int(Who.ann), Int(Who.landlord)])
    for number, event in events + [Event.upload][..] {
      match event {
        :contest(who) => contest(edit model, home, people[Int(who)], who)
        :answer(answer, is_oldest) => {
          chosen = if is_oldest { model.disputes.first() } else { model.disputes.last() }
          if chosen is some(open) { settle(edit model, home, people, copy open, answer) }
        }
        :move_out => if model.holder is not :landlord {
          home.move_out(people[Int(model.holder)])
          model.move_out()
        }
        :notice(is_soon) => if model.holder is not :landlord {
          turns = if is_soon { 1 } else { 2 }
          due = Clock.now() + 42m * turns - 10s
          expect home.give_notice(people[Int(model.holder)], due).status() == 204
          model.readings_until_notice = turns
        }
        :cancel_notice => if model.holder is not :landlord {
          expect people[Int(model.holder)].delete("{home.path}/notice").status() == 204
          model.readings_until_notice = none
        }
        :reset => expect home.device.post("/device/reset", "").status() == 204
        :upload => if not unsent.is_empty() {
          expect home.upload(replace(edit unsent, [])).status() == 204
        }
        :crash => {
          kill()
          start([])
        }
      }

      has_held.add(Int(model.holder))
      missing = unsent.sum(late => late.heating_seconds)
      for who in Who.all {
        person = people[Int(who)]
        expect (home.turn_up(person) == 204) == (who == model.holder)
        if has_held.has(Int(who)) {
          expect home.heating_seen_by(person) == (model.seen_by(who) & ~missing)
        }
      }

      if number == events.size { break }
      bit = 1 << number
      unsent.push(reading(Clock.now() + 1m, 40m, RunSeconds(bit)))
      move_clock(42m)
      model.current += bit
      for edit open in model.disputes { open.readings_since += bit }
      model.readings_until_notice = model.readings_until_notice.map(left => left - 1)
      if model.readings_until_notice == some(0) {
        wait(3s)
        model.move_out()
      }
    }

    expect home.device.get("/device/settings").json_at("equipment") == boiler
  })
}

// ## A late handover

test "two claims between a notice's time and its handover leave the home vacant" {
  var home = let_home()
  home.give_notice(at(10), at(9))
  for name in ["bo", "cat"] {
    expect home.take_claim(person(name), name, at(11)) == :disputed
  }

  home.move_out(at(12))
  stay = home.timeline.past.last() else panic("a stay has just ended")
  expect home.timeline.holder == :landlord("lee") and stay.holder == :resident("ann")
  expect stay.span.until == at(10) and stay.ending == :moved_out
}

// ## Limits and waits

test "a stay has at most 50 guests, and 20 claims at once" {
  var home = let_home()
  home.remove_guest("gus")
  for i in 0..50 { home.add_guest(Person { id: "{i}", name: "guest" }) }
  expect home.add_guest(Person { id: "50", name: "guest" }) fails error.Error { status: 409, .. }

  for i in 0..20 { home.open_dispute(claim_by("{i}", 3)) }
  expect home.open_dispute(claim_by("20", 3)) fails error.Error { status: 409, .. }
}

test "after a dismissal, the next report waits exactly 168 hours" {
  var home = let_home()
  home.open_dispute(report_by("lee", 3))
  home.dismiss("lee", at(4))
  too_soon = Dispute { ..report_by("lee", 4), opened_at: at(4 + 168) - 1us }
  expect home.open_dispute(too_soon) fails error.Error { status: 409, .. }
  home.open_dispute(report_by("lee", 4 + 168))
}

test "correcting a stay's start doesn't move the wait after 1,000 periods" {
  var home = vacant_home()
  while home.timeline.past.size < 1_000 { home.vacate(:moved_out, at(3)) }
  _ = home.take_claim(person("ann"), "ann", at(6))
  now = at(6) + 30m
  home.correct(Correction { position: 1_001, end: :from, date: each(at(4), at(6) + 20m) }, "r", now)
  for open in copy home.timeline.requests { home.uphold_request(open, now) }
  home.open_dispute(Dispute { ..claim_by("bo", 6), opened_at: now })
  expect home.concede("bo", at(7) - 1us) fails error.Error { status: 409, .. }
  home.concede("bo", at(7))
}
