// Storing a thermostat's readings, and finding the ones that are a caller's own.
part of state

// They may come late, out of order or twice.
pub fn State.record(edit self, tx: Tx, batch: [Reading]) {
  (id, found) = @of_device(tx.user_id)
  spec measured = found.timeline.measured_until
  var unit = found
  for position, reading in batch {
    invariant measured <= unit.timeline.measured_until <= max(measured, tx.now)
    invariant every key: (Text, Moment) {
      @readings.row(key) == (old @readings).row(key)
        or ((old @readings).row(key) is none
          and key.0 == id
          and @readings.row(key) is some(added)
          and added.from == key.1
          and batch.has(added)
          and added.until <= unit.timeline.measured_until)
    }

    if @readings.get((id, reading.from)) == some(reading) { continue }
    if @refusal(id, unit, reading, tx.now) is some(refusal) {
      fail error.with_field(refusal, "readings[{position}]")
    }

    unit.note_reading(reading.until)
    @readings.insert((id, reading.from), reading)
  }

  @thermostats.put(id, unit)
}

fn State.refusal(self, id: Str, unit: Thermostat, reading: Reading, now: Moment) -> error.Error? {
  // A reading that's dated ahead could fall in the next household's stay.
  if reading.from < unit.timeline.registered_at() or reading.until > now {
    return error.conflict("A reading must lie between registration and now.", code: "wrong_clock")
  }

  nearest = @readings.all().under(id).before((id, reading.until)).reversed().limit(1).values()
  if nearest.any(other => other.until > reading.from) {
    return error.conflict("Another reading covers some of that time.", code: "overlap")
  }

  none
}

pub spec fn State.may_read_history(self, actor: Actor, id: Str) -> Bool {
  @thermostats.row(id) is some(unit) and actor.is_allowed(unit, :read_history)
}

spec fn State.has_reading(self, id: Str, starts: Span, reading: Reading) -> Bool {
  @readings.row((id, reading.from)) == some(reading) and starts.from <= reading.from < starts.until
}

pub spec fn State.is_own_reading(
  self,
  actor: Actor,
  id: Str,
  starts: Span,
  reading: Reading,
) -> Bool {
  @has_reading(id, starts, reading)
    and @thermostats.row(id) is some(unit)
    and actor.owns(unit, reading.span())
}

pub spec fn State.own_readings(self, actor: Actor, id: Str, starts: Span) -> [Reading] {
  opaque

  claim if @is_valid() {
    every reading: Reading {
      result.count_of(reading) == Int(@is_own_reading(actor, id, starts, reading))
    }
  }

  @readings.entries()
    .filter(entry => entry.0.0 == id and @is_own_reading(actor, id, starts, entry.1))
    .map(entry => entry.1)
}

// The actor's own readings that begin within `starts`, oldest first.
pub fn State.readings_for(self, actor: Actor, id: Str, starts: Span, limit: Int) -> List<Reading> {
  claim succeeds == @may_read_history(actor, id)
  claim if succeeds {
    @thermostats.row(id) is some(stored) and every reading in result {
      actor.owns(stored, reading.span())
        and any at: Moment { @readings.row((id, at)) == some(reading) }
    }
  }

  claim if succeeds and @is_valid() {
    usage.are_oldest(result, limit, reading => @is_own_reading(actor, id, starts, reading))
  }

  // Unless the limit stops it, it has each of them, and only once.
  claim if succeeds and @is_valid() and result.size < limit {
    is_permutation(result, @own_readings(actor, id, starts))
  }

  unit = @find(actor, id, :read_history)
  found = @readings_during(id, actor.own_spans(unit), starts, limit)
  proof usage.none_comes_twice(found)
  found
}

fn State.readings_during(self, id: Str, spans: [Span], starts: Span, limit: Int) -> List<Reading> {
  proved require timeline.are_in_order(spans)
  claim every reading in result {
    (any own in spans { own.covers(reading.span()) })
      and any at: Moment { @readings.row((id, at)) == some(reading) }
  }

  claim if @is_valid() {
    usage.are_oldest(result, limit, reading => {
      @has_reading(id, starts, reading) and any own in spans { own.covers(reading.span()) }
    })
  }

  var found = List<Reading>()
  for done, own in spans {
    invariant if @is_valid() {
      usage.are_oldest(found, limit, reading => {
        @has_reading(id, starts, reading) and any i in 0..done { spans[i].covers(reading.span()) }
      })
    }

    if found.size >= limit { break }
    found.append(@readings_inside(id, own, starts, limit - found.size))
  }

  found
}

fn State.readings_inside(self, id: Str, own: Span, starts: Span, limit: Int) -> List<Reading> {
  claim every reading in result {
    own.covers(reading.span()) and any at: Moment { @readings.row((id, at)) == some(reading) }
  }

  claim if @is_valid() {
    usage.are_oldest(
      result,
      limit,
      reading => @has_reading(id, starts, reading) and own.covers(reading.span()),
    )
  }

  (from, until) = (max(own.from, starts.from), min(own.until, starts.until))
  if from >= until { return [] }
  var found = List<Reading>()
  for row in @readings.all().under(id).from((id, from)).before((id, until)) {
    invariant if @is_valid() {
      usage.are_oldest(found, limit, other => {
        @has_reading(id, starts, other)
          and own.covers(other.span())
          and not _rest.rows_left().has((id, other.from))
      })
    }

    invariant if @is_valid() {
      every at: Moment {
        if _rest.rows_left().has((id, at)) {
          every other in found { other.from < at }
        }
      }
    }

    if found.size >= limit { return found }

    // A reading that runs past a handover mixes two households, so neither gets it.
    reading = row.value()
    if own.from <= reading.from and reading.until <= own.until { found.push(reading) }
  }

  found
}
