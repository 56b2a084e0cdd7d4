// One thermostat, and every way in which it changes hands.
import server/store
import ./codes { ScreenCode }

pub type Serial = Text
  where 1 <= it.size <= 64 and it.bytes.all(c => c.is_letter() or c.is_digit() or c == '-'),
    "must be 1 to 64 letters, digits or hyphens"

pub type Thermostat {
  pub readonly serial: Serial,
  pub readonly device: Text,  // the caller id of the thermostat's own key
  pub readonly code: ScreenCode? = none,
}

pub Thermostat is store.Row

pub fn Thermostat.new(serial: Serial, device: Str) -> Thermostat { Thermostat { serial, device } }

// A code that was fetched with the old key ends with it.
pub fn Thermostat.replace_key(edit self, device: Str) {
  @device = device
  @code = none
}

pub fn Thermostat.show(edit self, take code: ScreenCode) { @code = code }
