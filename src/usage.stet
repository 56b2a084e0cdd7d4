// What a thermostat measures, and totals of it.
import json { Json }
import time { Date }
import ./equipment { Celsius }
import ./timeline { Span }

pub type RoomTemperature = Celsius where -60 <= it <= 100
pub type RunSeconds = Int where 0 <= it <= 3_600

pub data Reading {
  from: Moment,
  until: Moment,
  temperature: RoomTemperature,
  heating_seconds: RunSeconds = 0,
  cooling_seconds: RunSeconds = 0,
}
  where 1m <= until - from <= 1h and 1s * (heating_seconds + cooling_seconds) <= until - from,
    "must cover from a minute to an hour, and no less than the equipment ran for"

pub Reading is Json

pub spec fn Reading.span(self) -> Span { Span { from: @from, until: @until } }

pub spec fn are_oldest_first(readings: [Reading]) -> Bool {
  every later in 0..readings.size {
    every earlier in 0..later { readings[earlier].from < readings[later].from }
  }
}

// Whether these are the oldest `limit` of the wanted readings, or all of them if there are fewer.
pub spec fn are_oldest(readings: [Reading], limit: Int, is_wanted: fn(Reading) -> Bool) -> Bool {
  readings.size <= max(limit, 0)
    and are_oldest_first(readings)
    and (every reading in readings { is_wanted(reading) })
    and every other: Reading {
      if is_wanted(other) and not readings.has(other) {
        readings.size >= limit and every reading in readings { reading.from < other.from }
      }
    }
}

pub proof fn none_comes_twice(readings: [Reading]) {
  claim if are_oldest_first(readings) {
    every reading: Reading { readings.count_of(reading) == Int(readings.has(reading)) }
  }
}

// How warm a home is.
pub data Indoor { temperature: RoomTemperature, measured_at: Moment, lowest: RoomTemperature? }
pub Indoor is Json

// Whether this is the latest of the wanted readings, or none if there aren't any.
pub spec fn is_latest(found: Reading?, is_wanted: fn(Reading) -> Bool) -> Bool {
  latest = found else return every other: Reading { not is_wanted(other) }
  is_wanted(latest) and every other: Reading {
    if is_wanted(other) { other.from <= latest.from }
  }
}

// The same, for their lowest temperature.
pub spec fn is_lowest(found: RoomTemperature?, is_wanted: fn(Reading) -> Bool) -> Bool {
  lowest = found else return every other: Reading { not is_wanted(other) }
  (any coldest: Reading { is_wanted(coldest) and coldest.temperature == lowest })
    and every other: Reading {
      if is_wanted(other) { lowest <= other.temperature }
    }
}

pub type DayOrMonth = day | month

pub spec fn DayOrMonth.starts_on(self, date: Date) -> Bool { self is :day or date.day == 1 }

// The first date of the day or month after the one that `date` is in, or `end` if that's sooner.
pub fn DayOrMonth.next_start(self, date: Date, end: Date) -> Date {
  claim if date < end { date < result <= end }
  claim result == end or @starts_on(result)
  claim every between: Date {
    if date < between < result { not @starts_on(between) }
  }

  following = match self {
    :day => date.plus_days(1)
    :month => date.year_month().first_day().plus_months(1)
  }

  if following is some(next) and next < end { next } else { end }
}

pub data Total { from: Date, measured_seconds: Int, heating_seconds: Int, cooling_seconds: Int }
pub Total is Json

pub spec fn Total.adds_up(self, readings: [Reading]) -> Bool {
  covered_micros = readings.sum(reading => (reading.until - reading.from).micros())
  0 <= covered_micros - @measured_seconds * 1_000_000 < 1_000_000
    and @heating_seconds == readings.sum(reading => reading.heating_seconds)
    and @cooling_seconds == readings.sum(reading => reading.cooling_seconds)
}

pub fn total(from: Date, readings: [Reading]) -> Total {
  claim result.from == from and result.adds_up(readings)

  Total {
    from,
    measured_seconds: readings.sum(reading => (reading.until - reading.from).micros()) / 1_000_000,
    heating_seconds: readings.sum(reading => reading.heating_seconds),
    cooling_seconds: readings.sum(reading => reading.cooling_seconds),
  }
}

test "a total adds up each column" {
  (from, date) = (Moment.epoch(), time.date(Moment.epoch()))
  reading = Reading {
    from,
    until: from + 5m,
    temperature: 20.0,
    heating_seconds: 7,
    cooling_seconds: 2,
  }

  expect total(date, [reading, reading])
    == Total { from: date, measured_seconds: 600, heating_seconds: 14, cooling_seconds: 4 }
}

test "a reading has to be possible" {
  sound = `{"from":"2027-01-01T10:00:00Z","until":"2027-01-01T10:05:00Z",`
    + `"temperature":19.5,"heating_seconds":300}`
  expect json.try_decode<Reading>(sound) is not none
  (part, wrong) = each(("300", "301"), ("10:05", "09:55"), ("10:05", "11:01"), ("19.5", "195"))
  expect json.try_decode<Reading>(sound.replace(part, wrong)) is none
}
