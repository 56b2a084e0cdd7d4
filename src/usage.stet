// What a thermostat measures.
import json { Json }
import ./equipment { Celsius }

pub type RoomTemperature = Celsius where -60 <= it <= 100
pub type RunSeconds = Int where 0 <= it <= 3_600

pub data Reading {
  from: Moment,
  until: Moment,
  temperature: RoomTemperature,
  heating_seconds: RunSeconds = 0,
  cooling_seconds: RunSeconds = 0,
}
  where 1m <= until - from <= 1h and 1s * (heating_seconds + cooling_seconds) <= until - from,
    "must cover from a minute to an hour, and no less than the equipment ran for"

pub Reading is Json

test "a reading has to be possible" {
  sound = `{"from":"2027-01-01T10:00:00Z","until":"2027-01-01T10:05:00Z",`
    + `"temperature":19.5,"heating_seconds":300}`
  expect json.try_decode<Reading>(sound) is not none
  (part, wrong) = each(("300", "301"), ("10:05", "09:55"), ("10:05", "11:01"), ("19.5", "195"))
  expect json.try_decode<Reading>(sound.replace(part, wrong)) is none
}
