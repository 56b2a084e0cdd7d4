// These break each rule on purpose. No route does, so nothing else would notice a weakened rule.
import json
import time
import ./codes { ScreenCode }
import ./comfort { Controls, Schedule, Step }
import ./correction { Correction }
import ./equipment { Equipment }
import ./fixtures { at, claim_by, integration, let_home, new_home, person, report_by, vacant_home }
import ./household { Person, Visit }
import ./scenes { boiler, heat_pump, reading }

table rank_of(caller: Str) -> Int {
  "operator"     => access.operator_rank
  "ivy" or "vic" => access.installer_rank
  else           => 0
}

// Returns the rule that's broken if `caller` makes this edit at hour 9, or else "". There's a code
// on the screen, with `code_left` still to run.
fn broken_in(
  unit: Thermostat,
  caller: Str,
  change: fn(edit State),
  code_left: Duration = 5m,
) -> Text {
  var before = State {}
  var showing = copy unit
  showing.show(ScreenCode { hash: "shown", expires_at: at(9) + code_left })
  before.thermostats.put("t", showing)
  before.readings.put(("t", at(0)), reading(at(0), 5m, 0))
  var after = copy before, tx = saved_state.fake_tx(caller, at(9), rank_of(caller))
  change(edit after)
  saved_state.run_rules(before, after, edit tx)
  if tx.broken_rule is some(broken) { "{broken.text()}" } else { "" }
}

fn broken(
  unit: Thermostat,
  caller: Str,
  change: fn(edit Thermostat),
  code_left: Duration = 5m,
) -> Text {
  broken_in(
    unit,
    caller,
    state => expect state.thermostats.update("t", row => change(edit row)),
    code_left,
  )
}

// The last two are a stranger and a job.
const everyone: List<Text> = [
  "ivy", "vic", "lee", "fay", "eve", "ann", "gus", "bo", "cy", "key:ended", "key:speaker",
  "key:meter", "key:1", "operator", "zed", "",
]

// The callers whom the rules let make this edit.
fn who_may(unit: Thermostat, change: fn(edit Thermostat)) -> List<Text> {
  everyone.filter(caller => broken(unit, caller, change) == "")
}

fn who_may_with_code(unit: Thermostat, change: fn(edit Thermostat)) -> List<Text> {
  who_may(unit, row => {
    expect row.use_code("shown", at(9))
    change(edit row)
  })
}

test "only an installer changes the equipment, and never in a handover" {
  (rule, fitted) = ("only an installer changes the equipment", json.decode<Equipment>(heat_pump))
  expect broken(let_home(), "vic", unit => unit.set_equipment(fitted)) == ""
  expect broken(let_home(), "ann", unit => unit.set_equipment(fitted)) == rule

  // Ivy may do each of these, but not both at once.
  expect rule == broken(new_home(), "ivy", unit => {
    unit.set_equipment(fitted)
    unit.vacate(:signed_off, at(9))
  })

  var own_visit = let_home()
  own_visit.book_visit(Visit { installer: person("ann"), until: at(24) })
  expect rule == broken(own_visit, "ann", unit => {
    unit.set_equipment(fitted)
    unit.vacate(:moved_out, at(9))
  })
}

test "a visit gives nothing once it's over, or without approval" {
  fitted = json.decode<Equipment>(heat_pump)
  var home = let_home()
  expect who_may(new_home(), unit => unit.set_equipment(fitted)) == ["ivy"]
  expect who_may(home, unit => unit.set_equipment(fitted)) == ["vic"]

  (name, hour) = each(("vic", 9), ("zed", 24))
  home.book_visit(Visit { installer: person(name), until: at(hour) })
  expect who_may(home, unit => unit.set_equipment(fitted)).is_empty()
}

test "the controls belong to the present household" {
  warm = Controls { mode: :heat, target: 25.0 }
  expect who_may(new_home(), unit => unit.set_controls(warm)) == ["ivy"]
  expect who_may(vacant_home(), unit => unit.set_controls(warm)) == ["lee"]

  var home = let_home()
  expect who_may(home, unit => unit.set_controls(warm)) == ["ann", "gus", "key:speaker"]
  mornings: Schedule = [Step { at: json.decode<time.TimeOfDay>(`"07:00"`), target: 21.0 }]
  expect who_may(home, unit => unit.set_schedule(mornings)) == ["ann"]

  home.set_schedule(mornings)
  expect who_may(home, unit => unit.reset(at(9))) == ["key:1"]
}

test "only the resident changes guests and integrations" {
  expect who_may(let_home(), unit => unit.add_guest(person("eve"))) == ["ann"]
  expect who_may(let_home(), unit => unit.remove_guest("gus")) == ["ann"]
  expect who_may(let_home(), unit => unit.connect(integration("ended", true))) == ["ann"]
  expect who_may(let_home(), unit => unit.disconnect("meter")) == ["ann"]
  expect who_may(vacant_home(), unit => unit.add_guest(person("eve"))).is_empty()
}

test "a visit is booked by whoever has the home, and for a day at most" {
  visit = Visit { installer: person("ivy"), until: at(9 + 24) }
  expect who_may(vacant_home(), unit => unit.book_visit(visit)) == ["lee"]
  expect who_may(let_home(), unit => unit.book_visit(visit)) == ["ann"]
  expect who_may(let_home(), unit => unit.cancel_visit()) == ["ann"]
  expect who_may(let_home(), unit => unit.book_visit(Visit { ..visit, until: at(9 + 25) }))
    .is_empty()
}

test "a landlord is named by the installer, the last landlord or the operator" {
  expect who_may(new_home(), unit => unit.set_landlord("zed", at(9))) == ["ivy", "lee", "operator"]
  for home in [vacant_home(), let_home()] {
    expect who_may(home, unit => unit.set_landlord("zed", at(9))) == ["lee", "operator"]
    expect who_may(home, unit => unit.set_landlord(none, at(9))) == ["lee", "operator"]
  }
}

test "a guest can't be carried over a handover" {
  expect "a handover wipes the household" == broken(let_home(), "ann", unit => {
    unit.vacate(:moved_out, at(9))
    unit.add_guest(Person { id: "gus", name: "gus" })
  })
}

test "a landlord can't set the controls of an occupied home" {
  rule = "a landlord controls only a vacant home"
  var home = let_home()
  expect broken(home, "lee", unit => unit.set_controls(Controls { mode: :heat })) == rule
  home.vacate(:moved_out, at(3))
  expect broken(home, "lee", unit => unit.set_controls(Controls { mode: :heat })) == ""
}

test "a landlord can't end a stay, and the operator needs a dispute" {
  rule = "only its resident or a ruling ends a stay"
  var home = let_home()
  expect broken(home, "operator", unit => unit.vacate(:overruled, at(9))) == rule
  home.open_dispute(claim_by("bo", 3))
  expect broken(home, "lee", unit => unit.vacate(:overruled, at(9))) == rule
  expect broken(home, "operator", unit => unit.uphold("bo", :overruled, at(9))) == ""
}

test "only the resident gives or cancels notice, and only ahead of its time" {
  var home = let_home()
  expect who_may(home, unit => unit.give_notice(at(9 + 24 * 366), at(9))) == ["ann"]
  expect who_may(home, unit => unit.give_notice(at(10 + 24 * 366), at(10))).is_empty()
  expect who_may(home, unit => unit.give_notice(at(9), at(8))).is_empty()
  home.give_notice(at(9) + 1us, at(3))
  expect who_may(home, unit => unit.cancel_notice()) == ["ann"]
  expect who_may(home, unit => unit.move_out(at(9))) == ["ann"]
}

test "once a notice is due, the job ends the stay and the household can change nothing" {
  var home = let_home()
  home.give_notice(at(9), at(3))
  expect who_may(home, unit => unit.move_out(at(9))) == [""]
  expect who_may(home, unit => unit.cancel_notice()).is_empty()
  expect who_may(home, unit => unit.set_controls(Controls { mode: :off })).is_empty()
  expect who_may(home, unit => unit.add_guest(person("eve"))).is_empty()
  expect who_may(home, unit => unit.set_equipment(json.decode<Equipment>(heat_pump))).is_empty()
  home.open_dispute(report_by("lee", 4))
  expect who_may_with_code(home, unit => unit.dismiss("lee", at(9))) == ["operator"]
}

test "a stay passes only to someone who has disputed it" {
  var home = let_home()
  home.open_dispute(claim_by("bo", 3))
  expect who_may(home, unit => unit.uphold("bo", :conceded, at(9))) == ["ann", "operator"]
  expect who_may(home, unit => unit.vacate(:overruled, at(9))).is_empty()
  expect [] == who_may(home, unit => {
    unit.open_dispute(claim_by("zed", 9))
    unit.uphold("zed", :overruled, at(9))
  })

  home.open_dispute(claim_by("cy", 3))
  expect who_may(home, unit => unit.vacate(:overruled, at(9))) == ["ann"]
  home.open_dispute(report_by("lee", 3))
  expect who_may(home, unit => unit.uphold("cy", :conceded, at(9))) == ["operator"]
  expect who_may(home, unit => unit.uphold("lee", :overruled, at(9))) == ["ann", "operator"]
  expect [] == who_may(home, unit => {
    unit.set_landlord("zed", at(9))
    unit.uphold("lee", :overruled, at(9))
  })
}

test "a vacancy report doesn't let a move-out drop the only claim" {
  var home = let_home()
  for open in [report_by("lee", 3), claim_by("bo", 3)] { home.open_dispute(open) }
  expect broken(home, "ann", unit => unit.vacate(:moved_out, at(9)))
    == "a stay's only claim doesn't just lapse"
  expect broken(home, "ann", unit => unit.move_out(at(9))) == ""
}

test "an installation or a vacancy doesn't end without a reason" {
  expect who_may(new_home(), unit => unit.vacate(:signed_off, at(9))) == ["ivy"]
  expect who_may(vacant_home(), unit => unit.vacate(:moved_out, at(9))).is_empty()
  expect who_may_with_code(vacant_home(), unit => _ = unit.take_claim(person("bo"), "bo", at(9)))
    == ["bo"]

  (boxed, fitted) = (Thermostat("T-1", "key:1", at(0)), json.decode<Equipment>(boiler))
  expect who_may_with_code(boxed, unit => unit.commission("ivy", "UTC", fitted, at(9))) == ["ivy"]
  expect who_may_with_code(boxed, unit => unit.commission("zed", "UTC", fitted, at(9))).is_empty()
}

test "after 1,000 periods, a move has to wait an hour" {
  var home = vacant_home()
  while home.timeline.past.size < 1_000 { home.vacate(:moved_out, at(8)) }
  expect broken(home, "bo", unit => _ = unit.take_claim(person("bo"), "bo", at(9))) == ""
  home.vacate(:moved_out, at(8) + 1s)
  expect who_may(home, unit => unit.set_landlord("zed", at(9))) == ["operator"]
}

test "a dispute can't be opened for someone else, or be backdated" {
  expect who_may_with_code(let_home(), unit => unit.open_dispute(claim_by("bo", 9))) == ["bo"]
  expect who_may_with_code(let_home(), unit => unit.open_dispute(report_by("lee", 9))) == ["lee"]
  for wrong in [
    claim_by("bo", 8),
    claim_by("bo", 10),
    claim_by("ann", 9),
    claim_by("lee", 9),
    report_by("bo", 9),
  ] {
    expect who_may_with_code(let_home(), unit => unit.open_dispute(wrong)).is_empty()
  }
}

test "the resident can't close a rival claim" {
  var home = let_home()
  for open in [claim_by("bo", 3), claim_by("cy", 3), report_by("lee", 3)] {
    home.open_dispute(open)
  }

  expect who_may_with_code(home, unit => unit.dismiss("bo", at(9))) == ["bo", "operator"]
  expect who_may_with_code(home, unit => unit.dismiss("lee", at(9))) == ["ann", "operator"]
  expect who_may_with_code(home, unit => unit.withdraw("lee", "lee")) == ["lee"]
}

test "a dismissal can't be misdated" {
  var home = let_home()
  home.open_dispute(report_by("lee", 3))
  for hour in [8, 10] {
    expect who_may(home, unit => unit.dismiss("lee", at(hour))).is_empty()
  }
}

test "the rules refuse a report in the week after a dismissal" {
  var answered = let_home(), reported = let_home()
  answered.open_dispute(report_by("lee", 3))
  answered.dismiss("lee", at(4))
  reported.open_dispute(report_by("lee", 9))
  expect broken(answered, "lee", unit => unit = copy reported)
    == "no report opens for a week after one is dismissed"
}

test "moving in, commissioning, a rival claim and answering a report each take a code" {
  rule = "a claim uses up the code on the screen"
  expect broken(vacant_home(), "bo", unit => _ = unit.take_claim(person("bo"), "bo", at(9)), 0s)
    == rule
  (boxed, fitted) = (Thermostat("T-1", "key:1", at(0)), json.decode<Equipment>(boiler))
  expect broken(boxed, "ivy", unit => unit.commission("ivy", "UTC", fitted, at(9)), 0s) == rule

  var home = let_home()
  expect broken(home, "bo", unit => unit.open_dispute(claim_by("bo", 9))) == rule
  home.open_dispute(report_by("lee", 3))
  expect broken(home, "ann", unit => unit.dismiss("lee", at(9))) == rule
}

test "only the thermostat gets a code, and only the operator replaces its key" {
  code = ScreenCode { hash: "next", expires_at: at(9) + 10m }
  expect who_may(let_home(), unit => unit.show(code)) == ["key:1"]
  expect who_may(let_home(), unit => unit.show(ScreenCode { ..code, expires_at: at(9) + 11m }))
    .is_empty()
  expect who_may(let_home(), unit => unit.replace_key("key:2")) == ["operator"]
}

test "the operator's evidence can't be forged or misdated" {
  expect who_may(let_home(), unit => unit.reset(at(9))) == ["key:1"]
  expect who_may_with_code(let_home(), unit => _ = unit.take_claim(person("ann"), "ann", at(9)))
    == ["ann"]
  expect who_may(let_home(), unit => _ = unit.take_claim(person("ann"), "ann", at(9))).is_empty()

  hour = each(8, 10)
  expect who_may(let_home(), unit => unit.reset(at(hour))).is_empty()
  expect who_may_with_code(let_home(), unit => _ = unit.take_claim(person("ann"), "ann", at(hour)))
    .is_empty()
}

test "a thermostat can't be registered with a resident" {
  expect "a new thermostat is nobody's"
    == broken_in(let_home(), "operator", state => state.thermostats.insert("u", let_home()))
}

test "a handover can't be dated earlier or later" {
  when = at(each(8, 10))
  rule = "history is never lost or given to someone else"
  expect broken(let_home(), "ann", unit => unit.vacate(:moved_out, when)) == rule
}

test "a period can't be cut short at either end" {
  rule = "history is never lost or given to someone else"
  expect rule == broken(let_home(), "ann", unit => {
    unit.open_dispute(claim_by("bo", 5))
    unit.vacate(:moved_out, at(9))
  })

  // This would put off the start of the next one.
  expect rule == broken(let_home(), "key:1", unit => unit.note_reading(at(10)))
}

// The positions of the two stays in `let_home`.
const fays = 2
const anns = 4

test "only its own resident shortens a stay, and that changes nothing else" {
  (earlier_end, later_start) = (
    Correction { position: fays, end: :until, date: at(2) - 1m },
    Correction { position: anns, end: :from, date: at(3) },
  )

  expect who_may(let_home(), unit => unit.correct(earlier_end, "r", at(9))) == ["fay"]
  expect who_may(let_home(), unit => unit.correct(later_start, "r", at(9))) == ["ann"]
  expect who_may(let_home(), unit => unit.correct(later_start, "r", at(8))).is_empty()
  expect "a correction changes only dates" == broken(let_home(), "ann", unit => {
    unit.correct(later_start, "r", at(9))
    unit.remove_guest("gus")
  })
}

test "only its own resident opens a request, and only they or the operator close it" {
  later_end = Correction { position: fays, end: :until, date: at(3) }
  var home = let_home()
  expect who_may(home, unit => unit.correct(later_end, "r", at(9))) == ["fay"]
  home.correct(later_end, "r", at(5))
  expect who_may(home, unit => unit.close_request(home.find_request("r"))) == ["fay", "operator"]
}

test "only the operator upholds a request, and only for the date that was asked" {
  var home = let_home()
  home.correct(Correction { position: fays, end: :until, date: at(3) }, "r", at(5))
  asked = home.find_request("r")
  expect who_may(home, unit => unit.uphold_request(asked, at(9))) == ["operator"]
  expect who_may(let_home(), unit => unit.uphold_request(asked, at(9))).is_empty()

  var altered = copy asked
  altered.wanted.date = at(3) + each(1us, -1us)
  expect [] == who_may(home, unit => {
    unit.close_request(asked)
    unit.uphold_request(altered, at(9))
  })
}

test "a thermostat can't be removed, or given a reading that its timeline doesn't know of" {
  expect broken_in(let_home(), "operator", state => state.thermostats.remove("t")) != ""
  expect "a timeline knows of its latest reading" == broken_in(let_home(), "key:1", state => {
    state.readings.insert(("t", at(3)), reading(at(3), 5m, 0))
  })
}

test "a reading can't be removed" {
  expect "a reading never changes"
    == broken_in(let_home(), "key:1", state => state.readings.remove(("t", at(0))))
}
