// Times and thermostats for the tests that run no server.
import json
import ./dispute { Dispute }
import ./equipment { Equipment }
import ./household { Integration, Label, Person, Visit }
import ./scenes { boiler }
import ./thermostat { Thermostat }

pub fn at(hour: Int) -> Moment { Moment.epoch() + 1h * hour }

pub fn claim_by(name: Str, hour: Int) -> Dispute {
  Dispute { id: name, kind: :rival_claim, account: name, name, opened_at: at(hour) }
}

pub fn report_by(name: Str, hour: Int) -> Dispute {
  Dispute { ..claim_by(name, hour), kind: :vacancy_report }
}

pub fn person(name: Str) -> Person { Person { id: name, name } }

pub fn integration(id: Label, may_control: Bool) -> Integration {
  Integration { id, label: id, may_control, may_read_usage: not may_control }
}

// Ivy is installing it for Lee.
pub fn new_home() -> Thermostat {
  var unit = Thermostat("T-1", "key:1", at(0))
  unit.commission("ivy", "UTC", json.decode<Equipment>(boiler), at(1))
  unit.set_landlord("lee", at(1))
  unit
}

// Fay has left, and so have her guest Eve and her integration.
pub fn vacant_home() -> Thermostat {
  var unit = new_home()
  _ = unit.take_claim(person("fay"), "fay", at(1))
  unit.add_guest(person("eve"))
  unit.connect(integration("ended", true))
  unit.vacate(:moved_out, at(2))
  unit
}

// Ann rents from Lee. She has a guest and two integrations, and has booked Vic for a visit.
pub fn let_home() -> Thermostat {
  var unit = vacant_home()
  _ = unit.take_claim(person("ann"), "ann", at(2))
  unit.add_guest(person("gus"))
  unit.connect(integration("speaker", true))
  unit.connect(integration("meter", false))
  unit.book_visit(Visit { installer: person("vic"), until: at(24) })
  unit
}
