// These break each rule on purpose. No route does, so nothing else would notice a weakened rule.
import json
import ./comfort { Controls }
import ./dispute { Dispute }
import ./equipment { Equipment }
import ./household { Person, Visit }
import ./scenes { boiler, heat_pump, reading }

fn at(hour: Int) -> Moment { Moment.epoch() + 1h * hour }

fn claim_by(name: Str, hour: Int) -> Dispute {
  Dispute { id: name, kind: :rival_claim, account: name, name, opened_at: at(hour) }
}

// Ann rents from Lee, and has booked Vic for a visit.
fn let_home() -> Thermostat {
  var unit = Thermostat("T-1", "key:1", at(0))
  unit.commission("ivy", "UTC", json.decode<Equipment>(boiler), at(1))
  unit.set_landlord("lee", at(1))
  _ = unit.take_claim(claim_by("ann", 2))
  unit.book_visit(Visit { installer: Person { id: "vic", name: "vic" }, until: at(24) })
  unit
}

// Returns the rule that's broken if `caller` makes this edit at hour 9, or else "".
fn broken_in(unit: Thermostat, caller: Str, change: fn(edit State)) -> Text {
  var before = State {}
  before.thermostats.put("t", unit)
  before.readings.put(("t", at(0)), reading(at(0), 5m, 0))
  rank = if caller == "operator" { access.operator_rank } else { 0 }
  var after = copy before, tx = saved_state.fake_tx(caller, at(9), rank)
  change(edit after)
  saved_state.run_rules(before, after, edit tx)
  if tx.broken_rule is some(broken) { "{broken.text()}" } else { "" }
}

fn broken(unit: Thermostat, caller: Str, change: fn(edit Thermostat)) -> Text {
  broken_in(unit, caller, state => expect state.thermostats.update("t", row => change(edit row)))
}

test "only an installer changes the equipment, and never in a handover" {
  (rule, fitted) = ("only an installer changes the equipment", json.decode<Equipment>(heat_pump))
  expect broken(let_home(), "vic", unit => unit.set_equipment(fitted)) == ""
  expect broken(let_home(), "ann", unit => unit.set_equipment(fitted)) == rule

  var own_visit = let_home()
  own_visit.book_visit(Visit { installer: Person { id: "ann", name: "ann" }, until: at(24) })
  expect rule == broken(own_visit, "ann", unit => {
    unit.set_equipment(fitted)
    unit.vacate(:moved_out, at(9))
  })
}

test "a guest can't be carried over a handover" {
  expect "a handover wipes the household" == broken(let_home(), "ann", unit => {
    unit.vacate(:moved_out, at(9))
    unit.add_guest(Person { id: "gus", name: "gus" })
  })
}

test "a landlord can't set the controls of an occupied home" {
  rule = "a landlord controls only a vacant home"
  var home = let_home()
  expect broken(home, "lee", unit => unit.set_controls(Controls { mode: :heat })) == rule
  home.vacate(:moved_out, at(3))
  expect broken(home, "lee", unit => unit.set_controls(Controls { mode: :heat })) == ""
}

test "a landlord can't end a stay, and the operator needs a dispute" {
  rule = "only its resident or a ruling ends a stay"
  var home = let_home()
  expect broken(home, "operator", unit => unit.vacate(:overruled, at(9))) == rule
  home.open_dispute(claim_by("bo", 3))
  expect broken(home, "lee", unit => unit.vacate(:overruled, at(9))) == rule
  expect broken(home, "operator", unit => unit.vacate(:overruled, at(9))) == ""
}

test "a handover can't be dated earlier or later" {
  when = at(each(8, 10))
  rule = "history is never given to someone else"
  expect broken(let_home(), "ann", unit => unit.vacate(:moved_out, when)) == rule
}

test "a thermostat can't be removed, or given a reading that its timeline doesn't know of" {
  expect broken_in(let_home(), "operator", state => state.thermostats.remove("t")) != ""
  expect "a timeline knows of its latest reading" == broken_in(let_home(), "key:1", state => {
    state.readings.insert(("t", at(3)), reading(at(3), 5m, 0))
  })
}

test "a reading can't be removed" {
  expect "a reading never changes"
    == broken_in(let_home(), "key:1", state => state.readings.remove(("t", at(0))))
}

test "a stay has at most 50 guests and 20 open disputes" {
  var home = let_home()
  for i in 0..50 { home.add_guest(Person { id: "{i}", name: "guest" }) }
  expect home.add_guest(Person { id: "50", name: "guest" }) fails error.Error { status: 409, .. }

  for i in 0..20 { home.open_dispute(claim_by("{i}", 3)) }
  expect home.open_dispute(claim_by("20", 3)) fails error.Error { status: 409, .. }
}
