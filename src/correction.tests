// Generated moves and corrections, run on a thermostat and on a plain model. The model has no
// dates: it labels each hour with the position of the period that has it.
import error
import json
import ./equipment { Equipment }
import ./fixtures { at, person }
import ./scenes { boiler }
import ./thermostat { Thermostat }

// `correct` sends a date this far from the one that the stay has, and may have it upheld at once.
type Shift = Int where -8 <= it <= 8

type Event = arrive | leave | correct(stay: u8, End, Shift, is_upheld: Bool) | uphold(request: u8)

type Events = List<Event> where 10 <= it.size <= 40

data Asked { id: Text, stay: Int, end: End, hour: Int }

// The hours start with 1970, and the first is before commissioning.
data Model {
  hours: List<Int?> = [0, 1, 1],
  present: Int = 1,
  stays: List<Int> = [],
  is_disputed: Bool = false,
  requests: List<Asked> = [],
}

fn Model.bounds(self, stay: Int) -> (Int, Int) {
  from = @hours.find(stay) else panic("every stay has some time")
  (from, from + @hours.count(owner => owner == stay))
}

fn Model.begin_period(edit self, is_stay: Bool) {
  @present += 1
  @is_disputed = false
  if is_stay { @stays.push(@present) }
}

// This and `uphold` return false for a bad date.
fn Model.correct(edit self, asked: Asked) -> Bool {
  (from, until) = @bounds(asked.stay)
  (first, end) = if asked.end is :from { (asked.hour, until) } else { (from, asked.hour) }
  if asked.hour < 0 or asked.hour > @hours.size or first >= end { return false }
  if asked.end is :until and asked.stay == @present { return false }

  @requests.retain(open => open.stay != asked.stay or open.end != asked.end)
  if end - first > until - from { @requests.push(asked) }
  for hour in from..until {
    if not (first <= hour < end) { @hours[hour] = none }
  }

  true
}

fn Model.uphold(edit self, asked: Asked) -> Bool {
  if asked.hour < 1 { return false }
  (from, until) = @bounds(asked.stay)
  var hours = copy @hours
  for hour in min(from, asked.hour)..max(until, asked.hour) { hours[hour] = asked.stay }
  if not @stays.all(stay => hours.has(stay)) { return false }
  @hours = hours
  @requests.retain(open => open.id != asked.id)
  true
}

fn is_accepted(attempt: fn() fails error.Error) -> Bool {
  attempt() catch error.Error { status: 409, .. } { return false }
  true
}

fn uphold(edit model: Model, edit unit: Thermostat, asked: Asked, now: Moment) {
  open = unit.find_request(asked.id)
  expect is_accepted(() => unit.uphold_request(open, now)) == model.uphold(asked)
}

fn play(edit model: Model, edit unit: Thermostat, event: Event, id: Str) {
  now = at(model.hours.size)
  match event {
    :arrive => if not model.is_disputed {
      _ = unit.take_claim(person(id), id, now)
      if model.stays.has(model.present) {
        model.is_disputed = true
      } else {
        model.begin_period(true)
      }
    }
    :leave => if model.stays.has(model.present) {
      unit.move_out(now)
      model.begin_period(model.is_disputed)
    }
    :correct(choice, end, shift, is_upheld) => {
      stay = model.stays[Int(choice) % model.stays.size]
      (from, until) = model.bounds(stay)
      asked = Asked { id, stay, end, hour: shift + if end is :from { from } else { until } }
      wanted = Correction { position: stay, end, date: at(asked.hour) }
      expect is_accepted(() => unit.correct(wanted, id, now)) == model.correct(asked)
      if is_upheld and model.requests.has(asked) { uphold(edit model, edit unit, asked, now) }
    }
    :uphold(choice) => if not model.requests.is_empty() {
      uphold(edit model, edit unit, copy model.requests[Int(choice) % model.requests.size], now)
    }
  }
}

test "corrections divide the hours as in a plain model" (events: Events) {
  var model = Model {}, unit = Thermostat("T-1", "key:1", at(0))
  unit.commission("ivy", "UTC", json.decode<Equipment>(boiler), at(1))
  for number, event in [Event.arrive][..] + events {
    play(edit model, edit unit, event, "{number}")
    model.hours.grow_by(2, if model.is_disputed { none } else { model.present })

    held = unit.timeline
    expect held.requests.map(open => open.id) == model.requests.map(asked => asked.id)
    for position in 0..=model.present {
      span = held.span_at(position, at(model.hours.size))
      expect span.from <= span.until
      for hour, owner in model.hours {
        expect (span.from <= at(hour) < span.until) == (owner == position)
      }
    }
  }
}
