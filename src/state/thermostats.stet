// The ways to a thermostat. Each pub function here checks its own kind of caller.
part of state

pub spec fn State.thermostat(self, id: Str) -> Thermostat? { @thermostats.row(id) }

pub fn State.find(self, actor: Actor, id: Str, action: Action) -> Thermostat {
  unit = error.found(@thermostats.get(id))
  actor.permit(unit, action)
  unit
}

// A page of the ids of the thermostats in which the actor has a role.
pub fn State.list(self, actor: Actor, cursor: Str, limit: Int) -> store.Page<Text> {
  @thermostats.all_with_key(it => it.party, actor.id).page(cursor, limit, (id, unit) => {
    if actor.is_allowed(unit, :see) { some(copy id) } else { none }
  })
}

pub fn State.change(
  edit self,
  tx: Tx,
  id: Str,
  action: Action,
  change: fn(edit Thermostat) fails error.Error,
) {
  var unit = @find(access.writer(tx), id, action)
  change(edit unit)
  @thermostats.put(id, unit)
}

// Changes whichever thermostat is showing this code. Returns its id, and what `change` returned.
pub fn State.change_by_code<R: Owned>(
  edit self,
  tx: Tx,
  typed: Str,
  change: fn(edit Thermostat) -> R fails error.Error,
) -> (Text, R) {
  claim if succeeds {
    (old @thermostats).row(result.0)?.code is some(shown)
      and shown.hash == codes.hash(typed)
      and tx.now < shown.expires_at
      and @thermostats.differs_only_at(old @thermostats, result.0)
  }

  hash = codes.hash(typed)
  wrong_code = error.forbidden("No thermostat is showing that code.", code: "wrong_code")
  (id, found) = @thermostats.find(it => it.code, hash) else fail wrong_code
  var unit = found
  if not unit.use_code(hash, tx.now) { fail wrong_code }
  outcome = change(edit unit)
  @thermostats.put(id, unit)
  (id, outcome)
}

pub fn State.register(edit self, _operator: Staff<Text>, id: Str, take unit: Thermostat) {
  if @thermostats.has_conflict(id, unit) {
    fail error.conflict("That serial number is already registered.", code: "serial_taken")
  }

  @thermostats.insert(id, unit)
}

pub fn State.find_by_serial(self, _operator: Staff<Text>, serial: Str) -> (Text, Thermostat) {
  error.found(@thermostats.find(it => it.serial, serial.upper_ascii()))
}

// Those that have waited longest come first.
pub fn State.list_disputed(
  self,
  _operator: Staff<Text>,
  cursor: Str,
  limit: Int,
) -> store.Page<(Text, Thermostat)> {
  @thermostats
    .all_by(it => it.disputed_since)
    .page(cursor, limit, (id, unit) => (copy id, copy unit))
}

// The oldest come first. A row may have many, and `page` doesn't say which one it has reached, so
// the cursor here is the last request's id. As with `page`, anything else gets the first page.
pub fn State.list_requests<Item: Owned>(
  self,
  _operator: Staff<Text>,
  cursor: Str,
  limit: Int,
  to_item: fn(Str, Thermostat, OpenRequest) -> Item,
) -> store.Page<Item> {
  start = if cursor.size == 32 and codec.from_hex(cursor) is not none { cursor } else { "" }
  var items = List<Item>(), last = ""
  for row in @thermostats.all_by(it => it.request).after(start) {
    if items.size == limit { return store.Page { items, next: last } }
    last = row.walk_key()
    unit = row.value()
    items.push(to_item(row.key(), unit, unit.find_request(last)))
  }

  store.Page { items }
}

pub fn State.change_as_operator(
  edit self,
  tx: Tx,
  id: Str,
  change: fn(edit Thermostat) fails error.Error,
) {
  if tx.role < access.operator_rank { fail error.forbidden() }
  var unit = error.found(@thermostats.get(id))
  change(edit unit)
  @thermostats.put(id, unit)
}

// The operator signs off each installation that this account has under way.
pub fn State.end_installations(edit self, tx: Tx, account: Str) {
  for id in @thermostats.all_with_key(it => it.installer, account).keys() {
    // The proof of the store's rules needs this step.
    invariant every key: Text {
      identical(@thermostats.row(key), (old @thermostats).row(key))
        or (tx.role >= access.operator_rank
          and (old @thermostats).row(key) is some(was)
          and was.timeline.holder == :installer(account)
          and @thermostats.row(key) is some(ended)
          and ended.timeline.holder is (:nobody | :landlord(_))
          and keeps_history(was, ended, tx.now))
    }

    @change_as_operator(tx, id, unit => {
      if unit.timeline.holder != :installer(account) {
        panic("the index finds their installations")
      }

      unit.vacate(:signed_off, tx.now)
    })
  }
}

pub fn State.change_as_device(edit self, tx: Tx, change: fn(edit Thermostat)) {
  (id, found) = @of_device(tx.user_id)
  if found.device != tx.user_id { panic("the index finds a key's own thermostat") }
  if found.is_landlord(tx.user_id) { panic("a key and an account never share an id") }
  var unit = found
  change(edit unit)
  @thermostats.put(id, unit)
}

pub fn State.find_as_device(self, device: SignedIn<Text>) -> Thermostat { @of_device(device.id).1 }

fn State.of_device(self, caller_id: Str) -> (Text, Thermostat) {
  @thermostats.find(it => it.device, caller_id)
    else fail error.forbidden("That isn't a thermostat's key.", code: "not_a_device")
}
