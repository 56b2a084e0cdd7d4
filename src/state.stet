// The stored data, and the rules that every change to it has to pass.
import codec
import error
import system
import server/api_keys
import server/http { SignedIn, Staff }
import server/jobs
import server/saved_state { Tx }
import server/store
import ./thermostat { Thermostat }
import ./access { Action, Actor }
import ./codes
import ./correction { OpenRequest }
import ./usage { Indoor, Reading, RoomTemperature }
import ./timeline { Span }
import ./rules {
  Author, dates_dismissal, dates_reconnection, dates_reset, ends_rights, is_blank, is_handover,
  keeps_equipment, keeps_history, keeps_time_zone, limits_closing, limits_comfort,
  limits_corrections, limits_landlord, limits_opening, limits_other_handovers, limits_periods,
  limits_reports, limits_requested_dates, limits_sharing, limits_visits, needs_code, passes_stay_on,
  protects_code, protects_dates, protects_landlord, protects_newcomer, protects_notice,
  protects_requests, protects_stay, wipes_household,
}

pub data ThermostatIndexes {
  serial: store.Index<Text>,
  device: store.Index<Text>,
  code: store.Index<Text>,
  party: store.Index<Text>,
  installer: store.Index<Text>,  // while the installation is under way
  disputed_since: store.Index<Moment>,
  request: store.Index<Text>,  // Requests' ids sort by age.
  period_end: store.Due,
}

pub ThermostatIndexes is store.Indexes<Text, Thermostat> {
  fn add_keys(edit self, _id: Text, unit: Thermostat) {
    @serial.add_unique(unit.serial.upper_ascii())
    @device.add_unique(unit.device)
    if unit.code is some(code) { @code.add_unique(code.hash) }
    for id in access.parties(unit) { @party.add(id) }
    if unit.timeline.holder is :installer(id) { @installer.add(id) }
    if unit.timeline.disputes.first() is some(open) { @disputed_since.add(open.opened_at) }
    for open in unit.timeline.requests { @request.add(open.id) }
    @period_end.add(unit.timeline.end_due())
  }
}

pub type State {
  thermostats: store.Table<Text, Thermostat, store.InMemory, ThermostatIndexes> = store.Table(),

  // By thermostat and start. A reading has no owner of its own, since its time decides that.
  readings: store.Table<(Text, Moment), Reading, store.OnDisk> = store.Table(),
}

pub State is store.Tables

pub const database = saved_state.Database<State>.new()

// Whom the server library counts as the owner of the keys of this thermostat's integrations.
pub fn integration_team(id: Str) -> Text { "integrations:{id}" }

pub State is saved_state.Stored {
  keeps_members = true

  // An integration has no role after a handover. This stops its key from signing in as well.
  fn add_to_change(before: State, edit after: State, edit tx: Tx) {
    _ = after.thermostats.all_changes(before.thermostats, (id, old_row, new_row) => {
      if old_row is some(was) and new_row is some(unit) and is_handover(was, unit) {
        api_keys.revoke_team_keys(edit tx, integration_team(id))
      }

      true
    })
  }

  // Each is checked before a change is saved. All but the `guard_rule` are also proved for every
  // route and job.
  fn rules(before: State, after: State, edit tx: Tx) {
    State { thermostats, readings } = after  // A new table won't compile until it's listed here.
    by = Author {
      id: tx.user_id,
      is_approved_installer: tx.role >= access.installer_rank,
      is_operator: tx.role >= access.operator_rank,
      unapproves: tx.members.new_roles()
        .filter(given => given.role < access.installer_rank)
        .map(given => given.id),
      now: tx.now,
    }

    equipment = after.all_edits(before, (was, unit) => keeps_equipment(was, unit, by))
    kept_equipment = tx.keeps_rule("only an installer changes the equipment", equipment)
    proved require kept_equipment

    zone = after.all_edits(before, (was, unit) => keeps_time_zone(was, unit))
    kept_zone = tx.keeps_rule("the time zone is set once", zone)
    proved require kept_zone

    wiped = after.all_edits(before, (was, unit) => wipes_household(was, unit))
    kept_wiped = tx.keeps_rule("a handover wipes the household", wiped)
    proved require kept_wiped

    landlord = after.all_edits(before, (was, unit) => limits_landlord(was, unit, by))
    kept_landlord = tx.keeps_rule("a landlord controls only a vacant home", landlord)
    proved require kept_landlord

    comfort = after.all_edits(before, (was, unit) => limits_comfort(was, unit, by))
    kept_comfort = tx.keeps_rule("only the present household has the controls", comfort)
    proved require kept_comfort

    sharing = after.all_edits(before, (was, unit) => limits_sharing(was, unit, by))
    kept_sharing = tx.keeps_rule("only the resident changes guests and integrations", sharing)
    proved require kept_sharing

    visits = after.all_edits(before, (was, unit) => limits_visits(was, unit, by))
    kept_visits = tx.keeps_rule("only whoever has the home books a visit, for a day", visits)
    proved require kept_visits

    naming = after.all_edits(before, (was, unit) => protects_landlord(was, unit, by))
    kept_naming = tx.keeps_rule("only the installer, landlord or operator names a landlord", naming)
    proved require kept_naming

    stay = after.all_edits(before, (was, unit) => protects_stay(was, unit, by))
    kept_stay = tx.keeps_rule("only its resident or a ruling ends a stay", stay)
    proved require kept_stay

    notice = after.all_edits(before, (was, unit) => protects_notice(was, unit, by))
    kept_notice = tx.keeps_rule("only the resident gives or cancels notice", notice)
    proved require kept_notice

    rights = after.all_edits(before, (was, unit) => ends_rights(was, unit, by))
    kept_rights = tx.keeps_rule("a household's rights end at its notice", rights)
    proved require kept_rights

    successor = after.all_edits(before, (was, unit) => passes_stay_on(was, unit, by))
    kept_successor =
      tx.keeps_rule("a stay passes to its claimant, or leaves the home vacant", successor)
    proved require kept_successor

    newcomer = after.all_edits(before, (was, unit) => protects_newcomer(was, unit, by.now))
    kept_newcomer = tx.keeps_rule("a stay's only claim doesn't just lapse", newcomer)
    proved require kept_newcomer

    handovers = after.all_edits(before, (was, unit) => limits_other_handovers(was, unit, by))
    kept_handovers = tx.keeps_rule("no other period ends without a reason", handovers)
    proved require kept_handovers

    // By the rule above, an installation can't begin without approval either.
    approved = tx.members.new_roles().all(given => {
      given.role >= access.installer_rank or thermostats.count_by(it => it.installer, given.id) == 0
    })

    tx.guard_rule("no installation outlasts its installer's approval", approved)

    periods = after.all_edits(before, (was, unit) => limits_periods(was, unit, by))
    kept_periods = tx.keeps_rule("after 1,000 periods, there's one move an hour at most", periods)
    proved require kept_periods

    opening = after.all_edits(before, (was, unit) => limits_opening(was, unit, by))
    kept_opening = tx.keeps_rule("a dispute is opened now, in the caller's own name", opening)
    proved require kept_opening

    closing = after.all_edits(before, (was, unit) => limits_closing(was, unit, by))
    kept_closing = tx.keeps_rule("a dispute is closed only by those who may", closing)
    proved require kept_closing

    reports = after.all_edits(before, (was, unit) => limits_reports(was, unit, by.now))
    kept_reports = tx.keeps_rule("no report opens for a week after one is dismissed", reports)
    proved require kept_reports

    dismissal = after.all_edits(before, (was, unit) => dates_dismissal(was, unit, by))
    kept_dismissal = tx.keeps_rule("a stay knows when a report was last dismissed", dismissal)
    proved require kept_dismissal

    entry = after.all_edits(before, (was, unit) => needs_code(was, unit, by))
    kept_entry = tx.keeps_rule("a claim uses up the code on the screen", entry)
    proved require kept_entry

    screen = after.all_edits(before, (was, unit) => protects_code(was, unit, by))
    kept_screen = tx.keeps_rule("only the thermostat gets a code, for ten minutes", screen)
    proved require kept_screen

    reset = after.all_edits(before, (was, unit) => dates_reset(was, unit, by))
    kept_reset = tx.keeps_rule("only a reset sets reset_at", reset)
    proved require kept_reset

    reconnection = after.all_edits(before, (was, unit) => dates_reconnection(was, unit, by))
    kept_reconnection = tx.keeps_rule("only the resident's code sets reconnected_at", reconnection)
    proved require kept_reconnection

    blank = thermostats.all_changes(before.thermostats, (_, old_row, new_row) => {
      old_row is not none or (new_row is some(unit) and is_blank(unit))
    })

    kept_blank = tx.keeps_rule("a new thermostat is nobody's", blank)
    proved require kept_blank

    history = after.all_edits(before, (was, unit) => keeps_history(was, unit, by.now))
    kept_history = tx.keeps_rule("history is never lost or given to someone else", history)
    proved require kept_history

    dates = after.all_edits(before, (was, unit) => protects_dates(was, unit, by))
    kept_dates = tx.keeps_rule("dates change only as a resident asks", dates)
    proved require kept_dates

    requests = after.all_edits(before, (was, unit) => protects_requests(was, unit, by))
    kept_requests = tx.keeps_rule("a request is its own resident's", requests)
    proved require kept_requests

    requested = after.all_edits(before, (was, unit) => limits_requested_dates(was, unit, by.now))
    kept_requested = tx.keeps_rule("a new request is for a date from 1970 until now", requested)
    proved require kept_requested

    corrections = after.all_edits(before, (was, unit) => limits_corrections(was, unit))
    kept_corrections = tx.keeps_rule("a correction changes only dates", corrections)
    proved require kept_corrections

    kept_readings =
      tx.keeps_rule("a reading never changes", readings.all_old_rows(before.readings, _ => false))
    proved require kept_readings

    // The rule about history relies on this one.
    noted = readings.all_changes(before.readings, ((id, _), _, new_row) => {
      reading = new_row else return true
      thermostats.get(id) is some(unit) and reading.until <= unit.timeline.measured_until
    })

    kept_noted = tx.keeps_rule("a timeline knows of its latest reading", noted)
    proved require kept_noted

    if not tx.skips_proof {
      proved require if before.is_valid() { after.is_valid() }
    }
  }
}

// Each reading is stored under its own start, and its thermostat's timeline knows of it.
pub spec fn State.is_valid(self) -> Bool {
  every key: (Text, Moment) {
    if @readings.row(key) is some(reading) {
      reading.from == key.1
        and @thermostats.row(key.0) is some(unit)
        and reading.until <= unit.timeline.measured_until
    }
  }
}

pub proof fn new_state_is_valid() { claim State {}.is_valid() }

// Whether no thermostat was removed, and each one that was edited passes `rule`.
fn State.all_edits(self, before: State, rule: fn(Thermostat, Thermostat) -> Bool) -> Bool {
  @thermostats.all_changes(before.thermostats, (_, old_row, new_row) => {
    was = old_row else return true
    new_row is some(unit) and rule(was, unit)
  })
}

// ## Ways to a thermostat
// The tables are private, and each of these checks its own kind of caller.

pub spec fn State.thermostat(self, id: Str) -> Thermostat? { @thermostats.row(id) }

pub fn State.find(self, actor: Actor, id: Str, action: Action) -> Thermostat {
  unit = error.found(@thermostats.get(id))
  actor.permit(unit, action)
  unit
}

// A page of the ids of the thermostats in which the actor has a role.
pub fn State.list(self, actor: Actor, cursor: Str, limit: Int) -> store.Page<Text> {
  @thermostats.all_with_key(it => it.party, actor.id).page(cursor, limit, (id, unit) => {
    if actor.is_allowed(unit, :see) { some(copy id) } else { none }
  })
}

pub fn State.change(
  edit self,
  tx: Tx,
  id: Str,
  action: Action,
  change: fn(edit Thermostat) fails error.Error,
) {
  var unit = @find(access.writer(tx), id, action)
  change(edit unit)
  @thermostats.put(id, unit)
}

// Changes whichever thermostat is showing this code. Returns its id, and what `change` returned.
pub fn State.change_by_code<R: Owned>(
  edit self,
  tx: Tx,
  typed: Str,
  change: fn(edit Thermostat) -> R fails error.Error,
) -> (Text, R) {
  claim if succeeds {
    (old @thermostats).row(result.0)?.code is some(shown)
      and shown.hash == codes.hash(typed)
      and tx.now < shown.expires_at
      and @thermostats.differs_only_at(old @thermostats, result.0)
  }

  hash = codes.hash(typed)
  wrong_code = error.forbidden("No thermostat is showing that code.", code: "wrong_code")
  (id, found) = @thermostats.find(it => it.code, hash) else fail wrong_code
  var unit = found
  if not unit.use_code(hash, tx.now) { fail wrong_code }
  outcome = change(edit unit)
  @thermostats.put(id, unit)
  (id, outcome)
}

pub fn State.register(edit self, _operator: Staff<Text>, id: Str, take unit: Thermostat) {
  if @thermostats.has_conflict(id, unit) {
    fail error.conflict("That serial number is already registered.", code: "serial_taken")
  }

  @thermostats.insert(id, unit)
}

pub fn State.find_by_serial(self, _operator: Staff<Text>, serial: Str) -> (Text, Thermostat) {
  error.found(@thermostats.find(it => it.serial, serial.upper_ascii()))
}

// Those that have waited longest come first.
pub fn State.list_disputed(
  self,
  _operator: Staff<Text>,
  cursor: Str,
  limit: Int,
) -> store.Page<(Text, Thermostat)> {
  @thermostats
    .all_by(it => it.disputed_since)
    .page(cursor, limit, (id, unit) => (copy id, copy unit))
}

// The oldest come first. A row may have many, and `page` doesn't say which one it has reached, so
// the cursor here is the last request's id. As with `page`, anything else gets the first page.
pub fn State.list_requests<Item: Owned>(
  self,
  _operator: Staff<Text>,
  cursor: Str,
  limit: Int,
  to_item: fn(Str, Thermostat, OpenRequest) -> Item,
) -> store.Page<Item> {
  start = if cursor.size == 32 and codec.from_hex(cursor) is not none { cursor } else { "" }
  var items = List<Item>(), last = ""
  for row in @thermostats.all_by(it => it.request).after(start) {
    if items.size == limit { return store.Page { items, next: last } }
    last = row.walk_key()
    unit = row.value()
    items.push(to_item(row.key(), unit, unit.find_request(last)))
  }

  store.Page { items }
}

pub fn State.change_as_operator(
  edit self,
  tx: Tx,
  id: Str,
  change: fn(edit Thermostat) fails error.Error,
) {
  if tx.role < access.operator_rank { fail error.forbidden() }
  var unit = error.found(@thermostats.get(id))
  change(edit unit)
  @thermostats.put(id, unit)
}

// The operator signs off each installation that this account has under way.
pub fn State.end_installations(edit self, tx: Tx, account: Str) {
  for id in @thermostats.all_with_key(it => it.installer, account).keys() {
    // The proof of the store's rules needs this step.
    invariant every key: Text {
      identical(@thermostats.row(key), (old @thermostats).row(key))
        or (tx.role >= access.operator_rank
          and (old @thermostats).row(key) is some(was)
          and was.timeline.holder == :installer(account)
          and @thermostats.row(key) is some(ended)
          and ended.timeline.holder is (:nobody | :landlord(_))
          and keeps_history(was, ended, tx.now))
    }

    @change_as_operator(tx, id, unit => {
      if unit.timeline.holder != :installer(account) {
        panic("the index finds their installations")
      }

      unit.vacate(:signed_off, tx.now)
    })
  }
}

pub fn State.change_as_device(edit self, tx: Tx, change: fn(edit Thermostat)) {
  (id, found) = @of_device(tx.user_id)
  if found.device != tx.user_id { panic("the index finds a key's own thermostat") }
  if found.is_landlord(tx.user_id) { panic("a key and an account never share an id") }
  var unit = found
  change(edit unit)
  @thermostats.put(id, unit)
}

pub fn State.find_as_device(self, device: SignedIn<Text>) -> Thermostat { @of_device(device.id).1 }

fn State.of_device(self, caller_id: Str) -> (Text, Thermostat) {
  @thermostats.find(it => it.device, caller_id)
    else fail error.forbidden("That isn't a thermostat's key.", code: "not_a_device")
}

// Runs until the server stops.
pub fn end_overdue_periods() {
  jobs.when_due(
    database,
    state => state.thermostats.times(it => it.period_end),
    (state, tx, id) => state.end_overdue(id, tx.now),
  )
}

fn State.end_overdue(edit self, id: Str, now: Moment) {
  var unit = @thermostats.get(id) else panic("a row that's due is there")
  due = unit.timeline.end_due() else panic("only an installation or a notice falls due")
  if now < due { return }  // The clock was set back, so the job will try again.
  if unit.status() is :occupied { unit.move_out(now) } else { unit.vacate(:signed_off, now) }
  @thermostats.put(id, unit)
}

// ## Readings

// They may come late, out of order or twice.
pub fn State.record(edit self, tx: Tx, batch: [Reading]) {
  (id, found) = @of_device(tx.user_id)
  spec measured = found.timeline.measured_until
  var unit = found
  for position, reading in batch {
    invariant measured <= unit.timeline.measured_until <= max(measured, tx.now)
    invariant every key: (Text, Moment) {
      @readings.row(key) == (old @readings).row(key)
        or ((old @readings).row(key) is none
          and key.0 == id
          and @readings.row(key) is some(added)
          and added.from == key.1
          and batch.has(added)
          and added.until <= unit.timeline.measured_until)
    }

    if @readings.get((id, reading.from)) == some(reading) { continue }
    if @refusal(id, unit, reading, tx.now) is some(refusal) {
      fail error.with_field(refusal, "readings[{position}]")
    }

    unit.note_reading(reading.until)
    @readings.insert((id, reading.from), reading)
  }

  @thermostats.put(id, unit)
}

fn State.refusal(self, id: Str, unit: Thermostat, reading: Reading, now: Moment) -> error.Error? {
  // A reading that's dated ahead could fall in the next household's stay.
  if reading.from < unit.timeline.start() or reading.until > now {
    return error.conflict("A reading must lie between registration and now.", code: "wrong_clock")
  }

  nearest = @readings.all().under(id).before((id, reading.until)).reversed().limit(1).values()
  if nearest.any(other => other.until > reading.from) {
    return error.conflict("Another reading covers some of that time.", code: "overlap")
  }

  none
}

pub spec fn State.may_read_history(self, actor: Actor, id: Str) -> Bool {
  @thermostats.row(id) is some(unit) and actor.is_allowed(unit, :read_history)
}

spec fn State.has_reading(self, id: Str, starts: Span, reading: Reading) -> Bool {
  @readings.row((id, reading.from)) == some(reading) and starts.from <= reading.from < starts.until
}

pub spec fn State.is_own_reading(
  self,
  actor: Actor,
  id: Str,
  starts: Span,
  reading: Reading,
) -> Bool {
  @has_reading(id, starts, reading)
    and @thermostats.row(id) is some(unit)
    and actor.owns(unit, reading.span())
}

pub spec fn State.own_readings(self, actor: Actor, id: Str, starts: Span) -> [Reading] {
  opaque

  claim if @is_valid() {
    every reading: Reading {
      result.count_of(reading) == Int(@is_own_reading(actor, id, starts, reading))
    }
  }

  @readings.entries()
    .filter(entry => entry.0.0 == id and @is_own_reading(actor, id, starts, entry.1))
    .map(entry => entry.1)
}

// The actor's own readings that begin within `starts`, oldest first.
pub fn State.readings_for(self, actor: Actor, id: Str, starts: Span, limit: Int) -> List<Reading> {
  claim succeeds == @may_read_history(actor, id)
  claim if succeeds {
    @thermostats.row(id) is some(stored) and every reading in result {
      actor.owns(stored, reading.span())
        and any at: Moment { @readings.row((id, at)) == some(reading) }
    }
  }

  claim if succeeds and @is_valid() {
    usage.are_oldest(result, limit, reading => @is_own_reading(actor, id, starts, reading))
  }

  // Unless the limit stops it, it has each of them, and only once.
  claim if succeeds and @is_valid() and result.size < limit {
    is_permutation(result, @own_readings(actor, id, starts))
  }

  unit = @find(actor, id, :read_history)
  found = @readings_during(id, actor.own_spans(unit), starts, limit)
  proof usage.none_comes_twice(found)
  found
}

fn State.readings_during(self, id: Str, spans: [Span], starts: Span, limit: Int) -> List<Reading> {
  proved require timeline.are_in_order(spans)
  claim every reading in result {
    (any own in spans { own.covers(reading.span()) })
      and any at: Moment { @readings.row((id, at)) == some(reading) }
  }

  claim if @is_valid() {
    usage.are_oldest(result, limit, reading => {
      @has_reading(id, starts, reading) and any own in spans { own.covers(reading.span()) }
    })
  }

  var found = List<Reading>()
  for done, own in spans {
    invariant if @is_valid() {
      usage.are_oldest(found, limit, reading => {
        @has_reading(id, starts, reading) and any i in 0..done { spans[i].covers(reading.span()) }
      })
    }

    if found.size >= limit { break }
    found.append(@readings_inside(id, own, starts, limit - found.size))
  }

  found
}

fn State.readings_inside(self, id: Str, own: Span, starts: Span, limit: Int) -> List<Reading> {
  claim every reading in result {
    own.covers(reading.span()) and any at: Moment { @readings.row((id, at)) == some(reading) }
  }

  claim if @is_valid() {
    usage.are_oldest(
      result,
      limit,
      reading => @has_reading(id, starts, reading) and own.covers(reading.span()),
    )
  }

  (from, until) = (max(own.from, starts.from), min(own.until, starts.until))
  if from >= until { return [] }
  var found = List<Reading>()
  for row in @readings.all().under(id).from((id, from)).before((id, until)) {
    invariant if @is_valid() {
      usage.are_oldest(found, limit, other => {
        @has_reading(id, starts, other)
          and own.covers(other.span())
          and not _rest.rows_left().has((id, other.from))
      })
    }

    invariant if @is_valid() {
      every at: Moment {
        if _rest.rows_left().has((id, at)) {
          every other in found { other.from < at }
        }
      }
    }

    if found.size >= limit { return found }

    // A reading that runs past a handover mixes two households, so neither gets it.
    reading = row.value()
    if own.from <= reading.from and reading.until <= own.until { found.push(reading) }
  }

  found
}

// ## How warm it is

spec fn State.has_reported(self, id: Str, reading: Reading) -> Bool {
  @readings.row((id, reading.from)) == some(reading)
}

// Whether the reading counts toward the actor's `indoor`.
spec fn State.counts(self, actor: Actor, id: Str, reading: Reading) -> Bool {
  @has_reported(id, reading)
    and @thermostats.row(id) is some(unit)
    and actor.shares(unit, reading.span())
}

spec fn State.is_latest(self, actor: Actor, id: Str, latest: Reading?) -> Bool {
  usage.is_latest(latest, reading => @counts(actor, id, reading))
}

pub spec fn State.is_indoor(self, actor: Actor, id: Str, indoor: Indoor?) -> Bool {
  shown = indoor else return @is_latest(actor, id, none)
  has_source = any latest: Reading {
    @is_latest(actor, id, latest)
      and shown.temperature == latest.temperature
      and shown.measured_at == latest.until
  }

  has_source and usage.is_lowest(shown.lowest, reading => {
    @counts(actor, id, reading) and reading.until > actor.now - 24h
  })
}

// This isn't stored, since a handover, a dispute or a correction changes which readings count.
pub fn State.indoor_for(self, actor: Actor, id: Str) -> Indoor? {
  claim succeeds
    == (@thermostats.row(id) is some(stored) and actor.is_allowed(stored, :set_temperature))
  claim if succeeds and @is_valid() { @is_indoor(actor, id, result) }

  unit = @find(actor, id, :set_temperature)
  spans = actor.indoor_spans(unit)
  latest = try @latest_during(id, spans)
  lowest = @lowest_during(id, spans, actor.now - 24h, unit.timeline.measured_until)
  Indoor { temperature: latest.temperature, measured_at: latest.until, lowest }
}

spec fn State.is_during(self, id: Str, spans: [Span], reading: Reading) -> Bool {
  @has_reported(id, reading) and any own in spans { own.covers(reading.span()) }
}

// Only the readings that end after `after` count. None ends later than `last`.
fn State.lowest_during(
  self,
  id: Str,
  spans: [Span],
  after: Moment,
  last: Moment,
) -> RoomTemperature? {
  proved require timeline.are_in_order(spans)
  proved require @thermostats.row(id)?.timeline.measured_until == some(last)
  claim if @is_valid() {
    usage.is_lowest(result, reading => @is_during(id, spans, reading) and reading.until > after)
  }

  starts = Span { from: after - 1h, until: last }  // A reading covers an hour at most.
  @readings_during(id, spans, starts, system.no_limit)
    .filter(reading => reading.until > after)
    .map(reading => reading.temperature)
    .min()
}

fn State.latest_during(self, id: Str, spans: [Span]) -> Reading? {
  proved require timeline.are_in_order(spans)
  claim if @is_valid() {
    usage.is_latest(result, reading => @is_during(id, spans, reading))
  }

  for own in reverse spans {
    if @latest_inside(id, own) is some(latest) { return latest }
  }

  none
}

// Readings don't overlap, so this passes over one at most.
fn State.latest_inside(self, id: Str, own: Span) -> Reading? {
  claim if @is_valid() {
    usage.is_latest(result, reading => @has_reported(id, reading) and own.covers(reading.span()))
  }

  if own.from >= own.until { return none }
  for row in @readings.all().under(id).from((id, own.from)).before((id, own.until)).reversed() {
    invariant every other: Reading {
      if @has_reported(id, other) and own.covers(other.span()) {
        _rest.rows_left().has((id, other.from))
      }
    }

    reading = row.value()
    prove if @is_valid() { @has_reported(id, reading) and own.from <= reading.from }
    if reading.until <= own.until { return reading }
  }

  none
}

// No reading that counts has any time in a finished period of someone else's.
pub proof fn indoor_hides_other_periods(saved: State, actor: Actor, id: Str, reading: Reading) {
  require saved.counts(actor, id, reading)
  claim saved.thermostat(id) is some(unit) and every period in unit.timeline.past {
    period.holder.is_account(actor.id)
      or period.span.until <= reading.from
      or reading.until <= period.span.from
  }
}

// Nothing calls this. It isn't a lemma, since a claim can't make an upload.
pub fn older_upload_keeps_temperature(
  edit saved: State,
  tx: Tx,
  batch: [Reading],
  actor: Actor,
  id: Str,
  latest: Reading,
) -> Bool {
  proved require saved.is_valid(), saved.is_latest(actor, id, latest)
  proved require every sent in batch { sent.from <= latest.from }
  claim if succeeds { result }

  saved.record(tx, batch)
  saved.indoor_for(actor, id) is some(shown)
    and shown.temperature == latest.temperature
    and shown.measured_at == latest.until
}
