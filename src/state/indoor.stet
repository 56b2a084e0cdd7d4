// How warm a home is, by the readings that count for a caller.
part of state

spec fn State.has_reported(self, id: Str, reading: Reading) -> Bool {
  @readings.row((id, reading.from)) == some(reading)
}

// Whether the reading counts toward the actor's `indoor`.
spec fn State.counts(self, actor: Actor, id: Str, reading: Reading) -> Bool {
  @has_reported(id, reading)
    and @thermostats.row(id) is some(unit)
    and actor.shares(unit, reading.span())
}

spec fn State.is_latest(self, actor: Actor, id: Str, latest: Reading?) -> Bool {
  usage.is_latest(latest, reading => @counts(actor, id, reading))
}

pub spec fn State.is_indoor(self, actor: Actor, id: Str, indoor: Indoor?) -> Bool {
  shown = indoor else return @is_latest(actor, id, none)
  has_source = any latest: Reading {
    @is_latest(actor, id, latest)
      and shown.temperature == latest.temperature
      and shown.measured_at == latest.until
  }

  has_source and usage.is_lowest(shown.lowest, reading => {
    @counts(actor, id, reading) and reading.until > actor.now - 24h
  })
}

// This isn't stored, since a handover, a dispute or a correction changes which readings count.
pub fn State.indoor_for(self, actor: Actor, id: Str) -> Indoor? {
  claim succeeds
    == (@thermostats.row(id) is some(stored) and actor.is_allowed(stored, :set_temperature))
  claim if succeeds and @is_valid() { @is_indoor(actor, id, result) }

  unit = @find(actor, id, :set_temperature)
  spans = actor.indoor_spans(unit)
  latest = try @latest_during(id, spans)
  lowest = @lowest_during(id, spans, actor.now - 24h, unit.timeline.measured_until)
  Indoor { temperature: latest.temperature, measured_at: latest.until, lowest }
}

spec fn State.is_during(self, id: Str, spans: [Span], reading: Reading) -> Bool {
  @has_reported(id, reading) and any own in spans { own.covers(reading.span()) }
}

// Only the readings that end after `after` count. None ends later than `last`.
fn State.lowest_during(
  self,
  id: Str,
  spans: [Span],
  after: Moment,
  last: Moment,
) -> RoomTemperature? {
  proved require timeline.are_in_order(spans)
  proved require @thermostats.row(id)?.timeline.measured_until == some(last)
  claim if @is_valid() {
    usage.is_lowest(result, reading => @is_during(id, spans, reading) and reading.until > after)
  }

  starts = Span { from: after - 1h, until: last }  // A reading covers an hour at most.
  @readings_during(id, spans, starts, system.no_limit)
    .filter(reading => reading.until > after)
    .map(reading => reading.temperature)
    .min()
}

fn State.latest_during(self, id: Str, spans: [Span]) -> Reading? {
  proved require timeline.are_in_order(spans)
  claim if @is_valid() {
    usage.is_latest(result, reading => @is_during(id, spans, reading))
  }

  for own in reverse spans {
    if @latest_inside(id, own) is some(latest) { return latest }
  }

  none
}

// Readings don't overlap, so this passes over one at most.
fn State.latest_inside(self, id: Str, own: Span) -> Reading? {
  claim if @is_valid() {
    usage.is_latest(result, reading => @has_reported(id, reading) and own.covers(reading.span()))
  }

  if own.from >= own.until { return none }
  for row in @readings.all().under(id).from((id, own.from)).before((id, own.until)).reversed() {
    invariant every other: Reading {
      if @has_reported(id, other) and own.covers(other.span()) {
        _rest.rows_left().has((id, other.from))
      }
    }

    reading = row.value()
    prove if @is_valid() { @has_reported(id, reading) and own.from <= reading.from }
    if reading.until <= own.until { return reading }
  }

  none
}
