// One thermostat, and every way in which it changes hands.
import server/store

pub type Serial = Text
  where 1 <= it.size <= 64 and it.bytes.all(c => c.is_letter() or c.is_digit() or c == '-'),
    "must be 1 to 64 letters, digits or hyphens"

pub type Thermostat { pub readonly serial: Serial }

pub Thermostat is store.Row

pub fn Thermostat.new(serial: Serial) -> Thermostat { Thermostat { serial } }
