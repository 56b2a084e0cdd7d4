// The stored data. Its tables are private to this module, whose parts are in state/, so a route
// reaches them only through a function there that checks its caller.
import codec
import error
import system
import server/api_keys
import server/http { SignedIn, Staff }
import server/jobs
import server/saved_state { Tx }
import server/store
import ./thermostat { Thermostat }
import ./access { Action, Actor }
import ./codes
import ./correction { OpenRequest }
import ./usage { Indoor, Reading, RoomTemperature }
import ./timeline { Span }
import ./rules {
  Author, dates_dismissal, dates_reconnection, dates_reset, ends_rights, is_blank, is_handover,
  keeps_equipment, keeps_history, keeps_time_zone, limits_closing, limits_comfort,
  limits_corrections, limits_landlord, limits_opening, limits_other_handovers, limits_periods,
  limits_reports, limits_requested_dates, limits_sharing, limits_visits, needs_code, passes_stay_on,
  protects_code, protects_dates, protects_landlord, protects_newcomer, protects_notice,
  protects_requests, protects_stay, wipes_household,
}

part state/stored, state/thermostats, state/overdue, state/readings, state/indoor
part state/indoor_proofs

pub data ThermostatIndexes {
  serial: store.Index<Text>,
  device: store.Index<Text>,
  code: store.Index<Text>,
  party: store.Index<Text>,
  installer: store.Index<Text>,  // while the installation is under way
  disputed_since: store.Index<Moment>,
  request: store.Index<Text>,  // Requests' ids sort by age.
  period_end: store.Due,
}

pub ThermostatIndexes is store.Indexes<Text, Thermostat> {
  fn add_keys(edit self, _id: Text, unit: Thermostat) {
    @serial.add_unique(unit.serial.upper_ascii())
    @device.add_unique(unit.device)
    if unit.code is some(code) { @code.add_unique(code.hash) }
    for id in access.parties(unit) { @party.add(id) }
    if unit.timeline.holder is :installer(id) { @installer.add(id) }
    if unit.timeline.disputes.first() is some(open) { @disputed_since.add(open.opened_at) }
    for open in unit.timeline.requests { @request.add(open.id) }
    @period_end.add(unit.timeline.end_due())
  }
}

pub type State {
  thermostats: store.Table<Text, Thermostat, store.InMemory, ThermostatIndexes> = store.Table(),

  // By thermostat and start. A reading has no owner of its own, since its time decides that.
  readings: store.Table<(Text, Moment), Reading, store.OnDisk> = store.Table(),
}

pub State is store.Tables

pub const database = saved_state.Database<State>.new()

// Whom the server library counts as the owner of the keys of this thermostat's integrations.
pub fn integration_team(id: Str) -> Text { "integrations:{id}" }

// Each reading is stored under its own start, and its thermostat's timeline knows of it.
pub spec fn State.is_valid(self) -> Bool {
  every key: (Text, Moment) {
    if @readings.row(key) is some(reading) {
      reading.from == key.1
        and @thermostats.row(key.0) is some(unit)
        and reading.until <= unit.timeline.measured_until
    }
  }
}

pub proof fn new_state_is_valid() { claim State {}.is_valid() }
