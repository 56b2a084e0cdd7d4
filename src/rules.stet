// What no change to a thermostat may do, whichever route or job makes it. Each rule compares its
// row before and after. They're written without src/access.stet, so as not to share its mistakes.
import ./correction { Correction }
import ./dispute { Dispute }
import ./household { Household }
import ./thermostat { Thermostat }
import ./timeline { Period, Span, Timeline }

// Who is making a change, and when. A job's id is "", which is nobody's.
pub data Author {
  id: Text,
  is_approved_installer: Bool,
  is_operator: Bool,
  unapproves: List<Text>,  // the accounts whose approval they take away in this change
  now: Moment,
}

fn Author.is_resident(self, unit: Thermostat) -> Bool {
  unit.timeline.holder is :resident(id) and id == @id
}

fn Author.is_installing(self, unit: Thermostat) -> Bool {
  unit.timeline.holder is :installer(id)
    and id == @id
    and @is_approved_installer
    and @now < unit.timeline.last_handover_at + 24h
}

fn Author.is_landlord(self, unit: Thermostat) -> Bool { unit.landlord is some(id) and id == @id }

fn Author.has_vacant_home(self, unit: Thermostat) -> Bool {
  unit.timeline.holder is :landlord(id) and id == @id
}

pub fn is_handover(before: Thermostat, after: Thermostat) -> Bool {
  after.timeline.holder != before.timeline.holder
    or after.timeline.past.size != before.timeline.past.size
}

pub fn keeps_equipment(before: Thermostat, after: Thermostat, by: Author) -> Bool {
  if before.equipment is none or after.equipment == before.equipment { return true }
  is_visiting = before.household.visit is some(visit)
    and visit.installer.id == by.id
    and by.now < visit.until
    and by.is_approved_installer
  (by.is_installing(before) or is_visiting)
    and after.equipment is not none
    and not is_handover(before, after)
}

// A new time zone would move readings between every former holder's daily totals.
pub fn keeps_time_zone(before: Thermostat, after: Thermostat) -> Bool {
  before.equipment is none or after.time_zone == before.time_zone
}

pub fn wipes_household(before: Thermostat, after: Thermostat) -> Bool {
  fresh = Household { comfort: household.default_comfort(after.timeline.holder) }
  not is_handover(before, after) or (after.household == fresh and after.code is none)
}

pub fn limits_landlord(before: Thermostat, after: Thermostat, by: Author) -> Bool {
  if not by.is_landlord(before) or before.timeline.holder is :landlord(_) { return true }

  // `protects_stay` says who may make a handover.
  is_handover(before, after)
    or (after.household.comfort == before.household.comfort and after.equipment == before.equipment)
}

// At a handover, `wipes_household` applies in place of this rule and the next two.
pub fn limits_comfort(before: Thermostat, after: Thermostat, by: Author) -> Bool {
  (home, comfort) = (before.household, after.household.comfort)
  if is_handover(before, after) or comfort == home.comfort { return true }
  if by.is_resident(before) or by.is_installing(before) or by.has_vacant_home(before) {
    return true
  }

  is_reset = by.id == before.device and comfort == household.default_comfort(before.timeline.holder)
  is_invited = home.guests.any(guest => guest.id == by.id)
    or home.integrations.any(
      integration => integration.may_control and "key:{integration.id}" == by.id
    )
  is_reset or (is_invited and comfort.schedule == home.comfort.schedule)
}

pub fn limits_sharing(before: Thermostat, after: Thermostat, by: Author) -> Bool {
  is_handover(before, after)
    or by.is_resident(before)
    or (after.household.guests == before.household.guests
      and after.household.integrations == before.household.integrations)
}

pub fn limits_visits(before: Thermostat, after: Thermostat, by: Author) -> Bool {
  if is_handover(before, after) or after.household.visit == before.household.visit { return true }
  if after.household.visit is some(visit) and visit.until > by.now + 24h { return false }
  by.is_resident(before) or by.has_vacant_home(before)
}

pub fn protects_landlord(before: Thermostat, after: Thermostat, by: Author) -> Bool {
  after.landlord == before.landlord
    or by.is_installing(before)
    or by.is_landlord(before)
    or by.is_operator
}

fn is_notice_due(unit: Thermostat, now: Moment) -> Bool {
  unit.timeline.notice is some(given) and given.at <= now
}

// Whether the resident is leaving, in person or by the job that carries out their notice.
fn Author.acts_for_resident(self, unit: Thermostat) -> Bool {
  if is_notice_due(unit, @now) { @id == "" } else { @is_resident(unit) }
}

pub fn protects_stay(before: Thermostat, after: Thermostat, by: Author) -> Bool {
  if before.timeline.holder is not :resident(_) or not is_handover(before, after) { return true }
  by.acts_for_resident(before) or (by.is_operator and not before.timeline.disputes.is_empty())
}

pub fn protects_notice(before: Thermostat, after: Thermostat, by: Author) -> Bool {
  if is_handover(before, after) { return after.timeline.notice is none }
  if after.timeline.notice == before.timeline.notice { return true }
  if not by.is_resident(before) or is_notice_due(before, by.now) { return false }
  if after.household != before.household or after.timeline.disputes != before.timeline.disputes {
    return false
  }

  given = after.timeline.notice else return true
  by.now < given.at <= by.now + 24h * 366
    and given.readings_until == max(given.at, before.timeline.measured_until)
}

// Between a notice's time and its handover, only the thermostat's reset and the operator's
// dismissing a report can touch the household.
pub fn ends_rights(before: Thermostat, after: Thermostat, by: Author) -> Bool {
  if is_handover(before, after) or not is_notice_due(before, by.now) { return true }
  (earlier, later) = (before.household, after.household)
  after.equipment == before.equipment
    and (later.comfort == earlier.comfort or by.id == before.device)
    and later.guests == earlier.guests
    and later.integrations == earlier.integrations
    and later.visit == earlier.visit
    and later.reconnected_at == earlier.reconnected_at
    and (later.report_dismissed_at == earlier.report_dismissed_at or by.is_operator)
}

// `protects_stay` says who may end a stay, and this says who holds the thermostat afterward.
pub fn passes_stay_on(before: Thermostat, after: Thermostat, by: Author) -> Bool {
  if before.timeline.holder is not :resident(_) or not is_handover(before, after) { return true }
  if after.landlord != before.landlord { return false }

  disputes = before.timeline.disputes
  match after.timeline.holder {
    :resident(next) => disputes.any(open => open.kind is :rival_claim and open.account == next)
      and (by.is_operator or disputes.count(open => open.kind is :rival_claim) <= 1)
    :nobody | :landlord(_) =>
      by.acts_for_resident(before) or disputes.any(open => open.kind is :vacancy_report)
    :installer(_) => false
  }
}

// A newcomer who is the only claimant isn't left in the cold, unless they couldn't have been given
// the home, or the stay was ended by accepting a vacancy report in place of their claim.
pub fn protects_newcomer(before: Thermostat, after: Thermostat, now: Moment) -> Bool {
  (earlier, later) = (before.timeline, after.timeline)
  if earlier.holder is not :resident(_) or not is_handover(before, after) { return true }
  if earlier.disputes.count(open => open.kind is :rival_claim) != 1 { return true }
  if earlier.past.size >= 1_000 and now < earlier.last_handover_at + 1h { return true }

  is_settled = later.past.last() is some(stay) and stay.ending is (:conceded | :overruled)
  is_reported = earlier.disputes.any(open => open.kind is :vacancy_report)
  earlier.disputes.all(open => {
    open.kind is :vacancy_report
      or before.landlord == some(open.account)
      or (is_settled and (later.holder.is_account(open.account) or is_reported))
  })
}

// Any handover wipes the settings, so one that ends no stay needs a reason too.
pub fn limits_other_handovers(before: Thermostat, after: Thermostat, by: Author) -> Bool {
  if not is_handover(before, after) { return true }
  match (before.timeline.holder, after.timeline.holder) {
    (:resident(_), _) => true
    (_, :resident(_)) => by.is_resident(after) and after.landlord == before.landlord
    (_, :installer(_)) => by.is_installing(after) and before.equipment is none
    (:installer(id), _) => by.is_installing(before)
      or by.now >= before.timeline.last_handover_at + 24h
      or (by.is_operator and by.unapproves.has(id))
    else => after.landlord != before.landlord
  }
}

// Each period makes every later write slower, and other homes wait for those writes. Commissioning
// happens once, and leaving once for each arrival, so neither needs a limit.
pub fn limits_periods(before: Thermostat, after: Thermostat, by: Author) -> Bool {
  (earlier, later) = (before.timeline, after.timeline)
  if not is_handover(before, after) or earlier.past.size < 1_000 or by.is_operator { return true }
  is_leaving =
    earlier.holder is (:installer(_) | :resident(_)) and later.holder is (:nobody | :landlord(_))
  is_leaving or before.equipment is none or by.now >= earlier.last_handover_at + 1h
}

// Opening a dispute holds back the resident's readings, and lets the operator end their stay.
pub fn limits_opening(before: Thermostat, after: Thermostat, by: Author) -> Bool {
  if is_handover(before, after) { return after.timeline.disputes.is_empty() }
  may_dispute = before.timeline.holder is :resident(_) and not by.is_resident(before)
  after.timeline.disputes.all(open => {
    before.timeline.disputes.has(open)
      or (may_dispute
        and open.account == by.id
        and open.opened_at == max(by.now, before.timeline.measured_until)
        and (open.kind is :vacancy_report) == by.is_landlord(before))
  })
}

// Closing a dispute releases the readings that it held back. One that lapses at a handover releases
// none, by `keeps_history`.
pub fn limits_closing(before: Thermostat, after: Thermostat, by: Author) -> Bool {
  is_handover(before, after) or by.is_operator or before.timeline.disputes.all(open => {
    after.timeline.disputes.has(open)
      or open.account == by.id
      or (open.kind is :vacancy_report and by.is_resident(before))
  })
}

// A report holds back the resident's readings, so they get a week's peace once one is dismissed.
pub fn limits_reports(before: Thermostat, after: Thermostat, now: Moment) -> Bool {
  dismissed_at = before.household.report_dismissed_at else return true
  now >= dismissed_at + 168h
    or after.timeline.disputes.all(
      open => open.kind is :rival_claim or before.timeline.disputes.has(open)
    )
}

// That week starts whenever a report is closed by someone who didn't open it. Nothing moves it but
// the resident's or the operator's closing a report.
pub fn dates_dismissal(before: Thermostat, after: Thermostat, by: Author) -> Bool {
  if is_handover(before, after) { return true }
  (earlier, later) = (before.household.report_dismissed_at, after.household.report_dismissed_at)
  disputes = before.timeline.disputes
  if later == some(by.now)
      and (by.is_resident(before) or by.is_operator)
      and disputes.any(open => is_closed_report(open, after)) {
    return true
  }

  later == earlier
    and disputes.all(open => open.account == by.id or not is_closed_report(open, after))
}

fn is_closed_report(earlier: Dispute, after: Thermostat) -> Bool {
  earlier.kind is :vacancy_report and not after.timeline.disputes.has(earlier)
}

fn uses_code(before: Thermostat, after: Thermostat, now: Moment) -> Bool {
  before.code is some(shown) and now < shown.expires_at and after.code is none
}

// A rule can't see what was typed. The claims in main.stet say that it was this code.
pub fn needs_code(before: Thermostat, after: Thermostat, by: Author) -> Bool {
  if uses_code(before, after, by.now) { return true }

  (earlier, later) = (before.timeline, after.timeline)
  if is_handover(before, after) {
    // Whoever wins a dispute entered a code to open it.
    return earlier.holder is :resident(_) or later.holder is (:nobody | :landlord(_))
  }

  opens_no_claim =
    later.disputes.all(open => open.kind is :vacancy_report or earlier.disputes.has(open))
  answers_no_report = by.is_operator
    or earlier.disputes.all(open => open.account == by.id or later.disputes.has(open))
  opens_no_claim and answers_no_report
}

// Whoever could choose a code, or swap in their own key, could claim a home from anywhere.
pub fn protects_code(before: Thermostat, after: Thermostat, by: Author) -> Bool {
  if after.device != before.device { return by.is_operator and after.code is none }
  shown = after.code else return true
  after.code == before.code or (by.id == before.device and shown.expires_at <= by.now + 10m)
}

// The operator rules on this date and the next, so nobody may forge or erase them.
pub fn dates_reset(before: Thermostat, after: Thermostat, by: Author) -> Bool {
  reset_at = after.household.reset_at
  if is_handover(before, after) or reset_at == before.household.reset_at { return true }
  reset_at == some(by.now)
    and by.id == before.device
    and after.household.comfort == household.default_comfort(before.timeline.holder)
    and after.code is none
}

pub fn dates_reconnection(before: Thermostat, after: Thermostat, by: Author) -> Bool {
  reconnected_at = after.household.reconnected_at
  if is_handover(before, after) or reconnected_at == before.household.reconnected_at { return true }
  reconnected_at == some(by.now) and by.is_resident(before) and uses_code(before, after, by.now)
}

// The other rules are about edits, so a new row could get round them all.
pub fn is_blank(unit: Thermostat) -> Bool {
  unit.timeline.holder is :nobody
    and unit.timeline.past.is_empty()
    and unit.timeline.requests.is_empty()
    and unit.code is none
    and unit.equipment is none
    and unit.household == Household { comfort: household.default_comfort(:nobody) }
}

// A handover counts from now, or from the latest stored reading if the clock was set back. Between
// handovers, `protects_dates` applies.
pub fn keeps_history(before: Thermostat, after: Thermostat, now: Moment) -> Bool {
  (earlier, later) = (before.timeline, after.timeline)
  latest = max(now, earlier.measured_until)
  if not (earlier.measured_until <= later.measured_until <= latest) { return false }
  if not is_handover(before, after) { return later.last_handover_at == earlier.last_handover_at }

  count = earlier.past.size
  if later.past.size != count + 1 { return false }
  keeps_earlier_periods = every position in 0..count {
    later.period_at(position) == brought_back(earlier.period_at(position), latest, now)
  }

  (present, ended) = (brought_back(earlier.period_at(count), latest, now), later.past[count])
  records_ended_period = ended.holder == earlier.holder
    and ended.span.from == present.from
    and ended.corrected_at == present.corrected_at
    and ends_on_time(ended.span, earlier, latest)

  starts_next_period = later.last_handover_at == latest and later.new_start is none
  keeps_earlier_periods and records_ended_period and starts_next_period
}

// A period runs up to the first of its handover, its notice, its disputes and the end of an
// installer's day.
fn ends_on_time(ended: Span, earlier: Timeline, handover: Moment) -> Bool {
  Span { from, until } = ended
  left_at = min(handover, max(from, earlier.notice?.readings_until else handover))
  is_installation = earlier.holder is :installer(_)

  passes_none = until <= left_at
    and (not is_installation or until <= earlier.last_handover_at + 24h)
    and earlier.disputes.all(open => until <= max(from, open.opened_at))

  reaches_one = until == left_at
    or (is_installation and until == earlier.last_handover_at + 24h)
    or earlier.disputes.any(open => open.opened_at <= until)

  passes_none and reaches_one
}

// A date that's later than the handover is brought back to it, and any other stays as it was.
fn brought_back(was: Period, handover: Moment, now: Moment) -> Period {
  redated(was, min(was.from, handover), was.until.map(until => min(until, handover)), now)
}

pub fn is_correction(before: Thermostat, after: Thermostat) -> Bool {
  (earlier, later) = (before.timeline, after.timeline)
  not is_handover(before, after)
    and (later.past != earlier.past
      or later.new_start != earlier.new_start
      or later.requests != earlier.requests)
}

pub fn protects_dates(before: Thermostat, after: Thermostat, by: Author) -> Bool {
  if not is_correction(before, after) { return true }
  (earlier, later) = (before.timeline, after.timeline)
  if only_shortens(earlier, later, by) { return true }
  by.is_operator and earlier.requests.any(open => {
    not later.requests.has(open) and only_upholds(earlier, later, open.wanted, by.now)
  })
}

// Whether each period is as it was, or is the author's own stay and has been shortened.
fn only_shortens(earlier: Timeline, later: Timeline, by: Author) -> Bool {
  later.past.size == earlier.past.size and every position in 0..=earlier.past.size {
    later.period_at(position) == earlier.period_at(position)
      or is_shortened(earlier.period_at(position), later.period_at(position), by)
  }
}

fn is_shortened(was: Period, period: Period, by: Author) -> Bool {
  is_inside = was.from <= period.from and match (was.until, period.until) {
    (some(old_until), some(until)) => period.from < until <= old_until
    (old_until, until) => until == old_until
  }

  is_inside
    and was.holder == :resident(by.id)
    and period == redated(was, period.from, period.until, by.now)
}

// Whether the stay has the date that it asked for, and each other period has lost just what was in
// the way.
fn only_upholds(earlier: Timeline, later: Timeline, wanted: Correction, now: Moment) -> Bool {
  later.past.size == earlier.past.size and every position in 0..=earlier.past.size {
    later.period_at(position) == as_upheld(earlier.period_at(position), position, wanted, now)
  }
}

fn as_upheld(was: Period, position: Int, wanted: Correction, now: Moment) -> Period {
  Correction { position: stay, end, date } = wanted
  match end {
    :from if position == stay => redated(was, date, was.until, now)
    :until if position == stay => redated(was, was.from, date, now)
    :from if position < stay and was.until is some(until) and until > date =>
      redated(was, min(was.from, date), date, now)
    :until if position > stay and was.from < date =>
      redated(was, date, was.until.map(until => max(until, date)), now)
    else => was
  }
}

// A period shows `corrected_at` only if its dates have changed.
fn redated(was: Period, from: Moment, until: Moment?, now: Moment) -> Period {
  if from == was.from and until == was.until { return was }
  Period { ..was, from, until, corrected_at: now }
}

// The operator can uphold any open request, so only the stay's own resident may open or alter one.
pub fn protects_requests(before: Thermostat, after: Thermostat, by: Author) -> Bool {
  (earlier, later) = (before.timeline.requests, after.timeline.requests)
  later == earlier
    or (not is_handover(before, after)
      and later.all(open => by.has_stay(before, open.wanted.position) or earlier.has(open))
      and (by.is_operator
        or earlier.all(open => by.has_stay(before, open.wanted.position) or later.has(open))))
}

// Replies show a request's date, so it has to be one that RFC 3339 can write. An earlier build may
// have saved one that isn't, and that mustn't block other changes.
pub fn limits_requested_dates(before: Thermostat, after: Thermostat, now: Moment) -> Bool {
  (earlier, later) = (before.timeline.requests, after.timeline.requests)
  later == earlier
    or later.all(open => Moment.epoch() <= open.wanted.date <= now or earlier.has(open))
}

fn Author.has_stay(self, unit: Thermostat, position: Int) -> Bool {
  0 <= position <= unit.timeline.past.size
    and unit.timeline.period_at(position).holder == :resident(@id)
}

// With the holder and the last handover, these are all that roles, waits and setpoints depend on.
pub fn limits_corrections(before: Thermostat, after: Thermostat) -> Bool {
  if not is_correction(before, after) { return true }
  after.household == before.household
    and after.equipment == before.equipment
    and after.time_zone == before.time_zone
    and after.landlord == before.landlord
    and after.code == before.code
    and after.timeline.disputes == before.timeline.disputes
    and after.timeline.notice == before.timeline.notice
}
