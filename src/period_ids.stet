// A period's id is worked out and not stored. It lasts, since no period is removed or changes its
// holder. It counts only that holder's own periods, so it tells them nothing of anyone else's.
import codec
import sha256
import ./thermostat { Thermostat }
import ./timeline { Holder }

pub fn of(unit: Thermostat, position: Int) -> Text {
  account = account_of(unit.timeline.period_at(position).holder)
  earlier = unit.timeline.past[..position].count(period => account_of(period.holder) == account)
  hash(unit.serial, account, earlier)
}

// The same ids in one pass: oldest first, and ending with the present period's.
pub fn all(unit: Thermostat) -> List<Text> {
  var ids = List<Text>(), counts = Map<Text, Int>()
  for position in 0..=unit.timeline.past.size {
    account = account_of(unit.timeline.period_at(position).holder)
    edit earlier = counts.get_or_insert(account, 0)
    ids.push(hash(unit.serial, account, earlier))
    earlier += 1
  }

  ids
}

fn account_of(holder: Holder) -> Text { holder.account() else "" }

// Callers keep these ids, so this must never change.
fn hash(serial: Str, account: Str, earlier_periods: Int) -> Text {
  codec.hex(sha256.sha256("{serial}/{account}/{earlier_periods}")[..16])
}

expect hash("T-1", "ann", 0) == "cd585baf7a1400510ddd56220a7abf98"
