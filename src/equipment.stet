// The settings that belong to the building, and so outlast every household.
import json { Json }

pub type Celsius = Decimal(1)

// Frost protection can be adjusted, but never turned off.
pub type FrostTemperature = Celsius where 4 <= it <= 12

pub type System = conventional | heat_pump

// The usual letters on a wall plate: W calls for heat, Y runs the compressor, and O/B reverses it.
pub type Terminal = r | rc | c | w | w2 | y | y2 | g | ob | aux

pub data Wiring { system: System, terminals: List<Terminal> }
  where terminals.size <= 10 and terminals.has(if system is :heat_pump { :y } else { :w }),
    "needs at most 10 terminals, including one that calls for heat"

pub fn Wiring.can_cool(self) -> Bool {
  match @system {
    :conventional => @terminals.has(:y)
    :heat_pump => @terminals.has(:ob)
  }
}

pub data Equipment { wiring: Wiring, frost_protection: FrostTemperature }
pub Equipment is Json

test "wiring that can't call for heat is refused, since it couldn't keep the frost out" {
  boiler = `{"wiring":{"system":"conventional","terminals":["r","w"]},"frost_protection":7}`
  expect not json.decode<Equipment>(boiler).wiring.can_cool()
  expect json.try_decode<Equipment>(boiler.replace(`"w"`, `"y"`)) is none
  expect json.try_decode<Equipment>(boiler.replace("conventional", "heat_pump")) is none
}

expect not Wiring { system: :heat_pump, terminals: [:r, :y] }.can_cool()
expect Wiring { system: :heat_pump, terminals: [:r, :y, :ob] }.can_cool()
