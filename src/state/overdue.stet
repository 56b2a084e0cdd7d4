// The job that ends an installation after its day, and a stay at its notice.
part of state

// Runs until the server stops.
pub fn end_overdue_periods() {
  jobs.when_due(
    database,
    state => state.thermostats.times(it => it.period_end),
    (state, tx, id) => state.end_overdue(id, tx.now),
  )
}

fn State.end_overdue(edit self, id: Str, now: Moment) {
  var unit = @thermostats.get(id) else panic("a row that's due is there")
  due = unit.timeline.end_due() else panic("only an installation or a notice falls due")
  if now < due { return }  // The clock was set back, so the job will try again.
  if unit.status() is :occupied { unit.move_out(now) } else { unit.vacate(:signed_off, now) }
  @thermostats.put(id, unit)
}
