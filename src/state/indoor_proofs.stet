// Proves two promises about `indoor`. Nothing calls this code, which is here for its claims.
part of state

// No reading that counts has any time in a finished period of someone else's.
pub proof fn indoor_hides_other_periods(saved: State, actor: Actor, id: Str, reading: Reading) {
  require saved.counts(actor, id, reading)
  claim saved.thermostat(id) is some(unit) and every period in unit.timeline.past {
    period.holder.is_account(actor.id)
      or period.span.until <= reading.from
      or reading.until <= period.span.from
  }
}

// Uploading readings that begin no later than the one that's shown leaves it shown. This is a
// function and not a lemma, since a claim can't make an upload.
pub fn older_upload_keeps_temperature(
  edit saved: State,
  tx: Tx,
  batch: [Reading],
  actor: Actor,
  id: Str,
  latest: Reading,
) -> Bool {
  proved require saved.is_valid(), saved.is_latest(actor, id, latest)
  proved require every sent in batch { sent.from <= latest.from }
  claim if succeeds { result }

  saved.record(tx, batch)
  saved.indoor_for(actor, id) is some(shown)
    and shown.temperature == latest.temperature
    and shown.measured_at == latest.until
}
