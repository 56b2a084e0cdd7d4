// The stored data, and the rules that every change to it has to pass.
import error
import server/saved_state { Tx }
import server/store
import ./thermostat { Thermostat }

pub data ThermostatIndexes { serial: store.Index<Text> }

pub ThermostatIndexes is store.Indexes<Text, Thermostat> {
  fn add_keys(edit self, _id: Text, unit: Thermostat) {
    @serial.add_unique(unit.serial.upper_ascii())
  }
}

pub type State {
  thermostats: store.Table<Text, Thermostat, store.InMemory, ThermostatIndexes> = store.Table(),
}

pub State is store.Tables

pub const database = saved_state.Database<State>.new()

pub State is saved_state.Stored {
  keeps_members = true

  fn rules(_before: State, _after: State, edit _tx: Tx) {}
}

pub fn State.register(edit self, id: Str, serial: thermostat.Serial) {
  unit = Thermostat(serial)
  if @thermostats.has_conflict(id, unit) {
    fail error.conflict("That serial number is already registered.", code: "serial_taken")
  }

  @thermostats.insert(id, unit)
}
