// One thermostat, and every way in which it changes hands.
import error
import tzdata
import zone { Zone }
import server/store
import ./codes { ScreenCode }
import ./equipment { Equipment }
import ./timeline { Ending, Holder, Timeline }
import ./comfort { Controls, Schedule }
import ./household { Household, Integration, Person, Visit, default_comfort }
import ./correction { Correction, OpenRequest }
import ./dispute { Dispute }
import ./rules

part correction/requests

pub type Serial = Text
  where 1 <= it.size <= 64 and it.bytes.all(c => c.is_letter() or c.is_digit() or c == '-'),
    "must be 1 to 64 letters, digits or hyphens"

pub type ZoneName = Text
  where tzdata.tzif(it) is not none, "must be an IANA time zone, such as Europe/Berlin"

pub type Status = uncommissioned | installing | vacant | occupied

pub type Thermostat {
  pub readonly serial: Serial,
  pub readonly device: Text,  // the caller id of the thermostat's own key
  pub readonly code: ScreenCode? = none,
  pub readonly time_zone: Text = "UTC",
  pub readonly equipment: Equipment? = none,  // none until it's commissioned
  pub readonly landlord: Text? = none,
  pub readonly timeline: Timeline,
  pub readonly household: Household = Household { comfort: default_comfort(:nobody) },
}
  claim fits(@timeline.holder, @landlord)

// The landlord holds a thermostat whenever the home is vacant, and in no other way.
fn fits(holder: Holder, landlord: Text?) -> Bool {
  match holder {
    :nobody | :landlord(_) => landlord == holder.account()
    :installer(_) | :resident(_) => landlord != holder.account()
  }
}

pub Thermostat is store.Row

pub fn Thermostat.new(serial: Serial, device: Str, now: Moment) -> Thermostat {
  Thermostat { serial, device, timeline: Timeline(now) }
}

pub fn Thermostat.status(self) -> Status {
  match @timeline.holder {
    :nobody if @equipment is none => :uncommissioned
    :nobody | :landlord(_) => :vacant
    :installer(_) => :installing
    :resident(_) => :occupied
  }
}

pub fn Thermostat.local_zone(self) -> Zone {
  tzdata.load(@time_zone) else panic("the time zone was checked at commissioning")
}

pub fn not_commissioned() -> error.Error {
  error.conflict("An installer has to commission it first.", code: "uncommissioned")
}

pub fn Thermostat.is_landlord(self, account: Str) -> Bool {
  @landlord is some(id) and id == account
}

pub spec fn Thermostat.differs_only_in_household(self, other: Thermostat) -> Bool {
  identical(other, Thermostat { ..self, household: other.household })
}

// ## The device

// A code that was fetched with the old key ends with it.
pub fn Thermostat.replace_key(edit self, device: Str) {
  @device = device
  @code = none
}

pub fn Thermostat.show(edit self, take code: ScreenCode) { @code = code }

pub fn Thermostat.note_reading(edit self, until: Moment) { @timeline.note_reading(until) }

// Anyone in the home can press reset, so it says nothing about who lives there. It clears what
// could have been set at the wall anyway.
pub fn Thermostat.reset(edit self, now: Moment) {
  claim @timeline == old @timeline and @equipment == old @equipment
  claim @household.guests == old @household.guests
  claim @household.integrations == old @household.integrations
  claim @household.reset_at == some(now)

  @household.comfort = default_comfort(@timeline.holder)
  @household.reset_at = now
  @code = none
}

// A code works once. Returns false unless this is the hash of the one on the screen now.
pub fn Thermostat.use_code(edit self, hash: Str, now: Moment) -> Bool {
  claim result == ((old @code) is some(shown) and shown.hash == hash and now < shown.expires_at)
  claim if result { @code is none }

  is_on_screen = @code is some(code) and code.hash == hash and now < code.expires_at
  if is_on_screen { @code = none }
  is_on_screen
}

// ## Installing

pub fn Thermostat.commission(
  edit self,
  installer: Str,
  time_zone: ZoneName,
  fitted: Equipment,
  now: Moment,
) {
  if @status() is not :uncommissioned {
    fail error.conflict("This thermostat is already commissioned.", code: "commissioned")
  }

  @time_zone = time_zone
  @equipment = fitted
  @hand_over(:installer(installer), none, :commissioned, now)
}

pub fn Thermostat.set_equipment(edit self, fitted: Equipment) { @equipment = fitted }

pub const visit_time = 24h

pub fn Thermostat.book_visit(edit self, visit: Visit) {
  @refuse_landlord(visit.installer.id)
  @household.visit = visit
}

pub fn Thermostat.cancel_visit(edit self) { @household.visit = none }

// ## Comfort

pub fn Thermostat.set_controls(edit self, controls: Controls) {
  if controls.mode is :cool and not (@equipment is some(fitted) and fitted.wiring.can_cool()) {
    fail error.conflict("This thermostat isn't wired for cooling.", code: "cannot_cool")
  }

  @household.comfort.controls = controls
}

pub fn Thermostat.set_schedule(edit self, schedule: Schedule) {
  // No earlier target hides a schedule that has just been saved.
  claim @household.comfort.schedule == schedule
  claim @household.comfort.controls.mode == old @household.comfort.controls.mode
  claim @household.comfort.controls.target
    == if schedule.is_empty() { old @household.comfort.controls.target } else { none }

  @household.comfort.schedule = schedule
  if not schedule.is_empty() { @household.comfort.controls.target = none }
}

// ## Sharing

const max_guests = 50

pub fn Thermostat.add_guest(edit self, guest: Person) {
  @refuse_landlord(guest.id)
  if @household.guests.any(other => other.id == guest.id) { return }
  if @household.guests.size >= max_guests {
    fail error.conflict("This household has too many guests.", code: "too_many_guests")
  }

  @household.guests.push(guest)
}

pub fn Thermostat.remove_guest(edit self, id: Str) {
  _ = @household.guests.remove(error.found(@household.guests.find_where(guest => guest.id == id)))
}

pub const max_integrations = 50

pub fn Thermostat.connect(edit self, integration: Integration) {
  if @household.integrations.size >= max_integrations {
    fail error.conflict("This household has too many integrations.", code: "too_many_keys")
  }

  @household.integrations.push(integration)
}

pub fn Thermostat.disconnect(edit self, id: Str) {
  @household.integrations.retain(integration => integration.id != id)
}

// ## Changing hands

// Every handover goes through here.
fn Thermostat.hand_over(edit self, next: Holder, landlord: Text?, ending: Ending, now: Moment) {
  proved require fits(next, landlord)

  @timeline.pass_to(next, ending, now)
  @landlord = landlord
  @household = Household { comfort: default_comfort(next) }
  @code = none
}

fn vacant_under(landlord: Text?) -> Holder {
  if landlord is some(id) { :landlord(id) } else { :nobody }
}

pub fn Thermostat.vacate(edit self, ending: Ending, now: Moment) {
  @hand_over(vacant_under(@landlord), @landlord, ending, now)
}

pub fn Thermostat.set_landlord(edit self, landlord: Text?, now: Moment) {
  if landlord == @landlord { return }
  match @status() {
    :uncommissioned => fail not_commissioned()
    :vacant => @hand_over(vacant_under(landlord), landlord, :landlord_changed, now)
    :installing | :occupied => {
      if landlord is some(id) and @timeline.holder.is_account(id) {
        fail error.conflict("The resident or installer can't be the landlord.", code: "is_holder")
      }

      @landlord = landlord
    }
  }
}

fn Thermostat.refuse_landlord(self, account: Str) {
  if @is_landlord(account) {
    fail error.conflict("The landlord can't have another role here.", code: "is_landlord")
  }
}

// No real home has this many periods, and each one makes every write to its row slower.
const many_periods = 1_000

// This is a wait and not a cap, or whoever used up the periods could keep everyone out for good.
fn Thermostat.pace_moves(self, now: Moment) {
  if @timeline.past.size >= many_periods and now < @timeline.last_handover_at + 1h {
    fail error.conflict("It changes hands too often. Try in an hour.", code: "too_many_periods")
  }
}

// Each sale of a vacant home adds a period, so two accounts could grow its row without end.
pub fn Thermostat.limit_landlord_changes(self) {
  if @timeline.past.size >= many_periods {
    fail error.conflict("Only the operator can change this landlord.", code: "too_many_periods")
  }
}

// Whether this account is still the holder only because the handover is late.
fn Thermostat.has_left(self, account: Str, now: Moment) -> Bool {
  @timeline.holder.is_account(account) and @timeline.is_overdue(now)
}

pub type ClaimOutcome = moved_in | reconnected | disputed

// Decides what it means that someone has entered the code on the screen. If someone else is the
// resident, it opens a dispute under this id.
pub fn Thermostat.take_claim(
  edit self,
  claimant: Person,
  dispute_id: Str,
  now: Moment,
) -> ClaimOutcome {
  claim if succeeds {
    match old @timeline.holder {
      :resident(id) => @timeline.holder == old @timeline.holder
        and result == if id == claimant.id { :reconnected } else { :disputed }
      else => result == :moved_in and @timeline.holder == :resident(claimant.id)
    }
  }

  claim if (old self).status() is (:installing | :vacant)
      and old @landlord != some(claimant.id)
      and (old @timeline.past.size < 1_000 or now >= old @timeline.last_handover_at + 1h) {
    succeeds
  }

  // Whatever others left open, a newcomer is heard within an hour of the last of them.
  claim if (old self).status() is :occupied
      and old @landlord != some(claimant.id)
      and not (old self).has_left(claimant.id, now)
      and (old self).is_owed_hearing(:rival_claim, now) {
    succeeds
  }

  claim if succeeds and result is :disputed { @has_dispute(claimant.id, :rival_claim) }
  claim if succeeds and result is :reconnected { @household.reconnected_at == some(now) }

  // The proof of the store's rules needs these steps.
  claim if succeeds { rules.keeps_history(old self, self, now) }
  claim if succeeds {
    every by: rules.Author {
      if by.id == claimant.id and by.now == now {
        rules.limits_opening(old self, self, by)
          and rules.limits_closing(old self, self, by)
          and rules.dates_dismissal(old self, self, by)
      }
    }
  }

  account = claimant.id
  @refuse_landlord(account)
  match @status() {
    :uncommissioned => fail not_commissioned()
    :installing | :vacant => {
      @pace_moves(now)
      @hand_over(:resident(account), @landlord, :claimed, now)
      :moved_in
    }
    :occupied if @has_left(account, now) =>
      fail error.forbidden("Your stay has just ended.", code: "not_allowed")
    :occupied if @timeline.holder.is_account(account) => {
      @household.reconnected_at = now
      @dismiss_where(now, open => open.kind is :vacancy_report)
      :reconnected
    }
    :occupied => {
      @open_dispute(Dispute(dispute_id, :rival_claim, claimant, now))
      :disputed
    }
  }
}

// ## Disputes

const max_disputes_of_a_kind = 20

// Whoever fills the list with claims mustn't keep a newcomer out, so it takes one more each hour.
fn Thermostat.is_within_dispute_limit(self, wanted: Dispute) -> Bool {
  alike = @timeline.disputes.filter(open => open.kind == wanted.kind)
  alike.size < max_disputes_of_a_kind
    or (wanted.kind is :rival_claim and alike.all(open => open.opened_at + 1h <= wanted.opened_at))
}

fn Thermostat.has_dispute(self, account: Str, kind: dispute.Kind) -> Bool {
  @timeline.disputes.any(open => open.account == account and open.kind == kind)
}

// Without this wait, a landlord could hold back the resident's readings for good.
const wait_after_dismissal = 168h

fn Thermostat.is_report_too_soon(self, now: Moment) -> Bool {
  @household.report_dismissed_at is some(dismissed_at) and now < dismissed_at + wait_after_dismissal
}

// Only a dispute keeps the next household's readings from a resident who left without a word. So
// nothing may stand in the way of a report but other reports, open or dismissed in the last week,
// or of a claim but the last hour's claims.
spec fn Thermostat.is_owed_hearing(self, kind: dispute.Kind, now: Moment) -> Bool {
  if kind is :vacancy_report
      and @household.report_dismissed_at is some(dismissed_at)
      and now < dismissed_at + 168h {
    return false
  }

  every open in @timeline.disputes {
    open.kind != kind or (kind is :rival_claim and open.opened_at + 1h <= now)
  }
}

// A repeat leaves the first one standing.
pub fn Thermostat.open_dispute(edit self, opened: Dispute) {
  claim if (old self).status() is :occupied
      and (old self).is_owed_hearing(opened.kind, opened.opened_at) {
    succeeds
  }

  claim if succeeds { @has_dispute(opened.account, opened.kind) }

  if @status() is not :occupied {
    fail error.conflict("Nobody is recorded as living here.", code: "not_occupied")
  }

  if @has_dispute(opened.account, opened.kind) { return }
  if opened.kind is :vacancy_report and @is_report_too_soon(opened.opened_at) {
    fail error.conflict("A report was dismissed in the last seven days.", code: "report_answered")
  }

  if not @is_within_dispute_limit(opened) {
    fail error.conflict("Too many disputes are open here.", code: "too_many_disputes")
  }

  @timeline.open_dispute(opened)
}

fn Thermostat.find_dispute(self, id: Str) -> Dispute {
  @timeline.disputes.first_where(open => open.id == id) else fail error.not_found()
}

// A rival claim is won by its claimant. A vacancy report is won by whoever is the landlord by then.
spec fn Thermostat.went_to_winner(self, before: Thermostat, id: Str) -> Bool {
  any open in before.timeline.disputes {
    open.id == id and match open.kind {
      :rival_claim => @timeline.holder == :resident(open.account)
      :vacancy_report =>
        @timeline.holder is (:nobody | :landlord(_)) and @landlord == before.landlord
    }
  }
}

pub fn Thermostat.withdraw(edit self, id: Str, account: Str) {
  // It starts no wait, even if the landlord is also the operator.
  claim @household.report_dismissed_at == old @household.report_dismissed_at

  if @find_dispute(id).account != account { fail error.not_found() }
  @timeline.close_disputes(open => open.id == id and open.account == account)
}

fn Thermostat.dismiss_where(edit self, now: Moment, is_dismissed: pure fn(Dispute) -> Bool) {
  if @timeline.disputes.any(open => open.kind is :vacancy_report and is_dismissed(open)) {
    @household.report_dismissed_at = now
  }

  @timeline.close_disputes(is_dismissed)
}

pub fn Thermostat.dismiss(edit self, id: Str, now: Moment) {
  claim succeeds == (old @timeline.disputes).any(open => open.id == id)
  claim if succeeds {
    @timeline.holder == old @timeline.holder
      and @timeline.disputes == (old @timeline.disputes).filter(open => open.id != id)
  }

  claim if (old @timeline.disputes).any(open => open.id == id and open.kind is :vacancy_report) {
    @household.report_dismissed_at == some(now)
  }

  _ = @find_dispute(id)
  @dismiss_where(now, open => open.id == id)
}

// Ends the stay, and with it any other dispute of that stay.
pub fn Thermostat.uphold(edit self, id: Str, ending: Ending, now: Moment) {
  claim if succeeds { @went_to_winner(old self, id) }
  claim if (old @timeline.disputes).first_where(open => open.id == id) is some(chosen) {
    fails == (chosen.kind is :rival_claim and old @landlord == some(chosen.account))
  }

  upheld = @find_dispute(id)
  match upheld.kind {
    :vacancy_report => @vacate(ending, now)
    :rival_claim => {
      @refuse_landlord(upheld.account)  // They may have bought the home since they claimed it.
      @hand_over(:resident(upheld.account), @landlord, ending, now)
    }
  }
}

// Someone who is leaving doesn't get to choose between claimants.
pub fn Thermostat.concede(edit self, id: Str, now: Moment) {
  claim if succeeds { @went_to_winner(old self, id) } else { identical(self, old self) }

  if @timeline.disputes.count(open => open.kind is :rival_claim) > 1 {
    fail error.conflict("The operator has to decide between the claims.", code: "several_claims")
  }

  @pace_moves(now)
  @uphold(id, :conceded, now)
}

// Whether `rival` is the only open claim, and no report shares its id, which is random.
spec fn Thermostat.has_only_claim(self, rival: Dispute) -> Bool {
  @timeline.disputes.count(open => open.kind is :rival_claim) == 1
    and every open in @timeline.disputes {
      if open.kind is :rival_claim { open == rival } else { open.id != rival.id }
    }
}

// Leaving concedes a rival claim if it can, and otherwise leaves the home vacant.
pub fn Thermostat.move_out(edit self, now: Moment) fails nothing {
  claim @timeline.past.size == old @timeline.past.size + 1
  claim every rival in old @timeline.disputes {
    if (old self).has_only_claim(rival)
        and old @landlord != some(rival.account)
        and (old @timeline.past.size < 1_000 or now >= old @timeline.last_handover_at + 1h) {
      @timeline.holder == :resident(rival.account) and @timeline.past.last()?.ending == :conceded
    }
  }

  // The proof of the store's rules needs this step.
  claim rules.protects_newcomer(old self, self, now)

  rival = @timeline.disputes.first_where(open => open.kind is :rival_claim)
    else return @vacate(:moved_out, now)
  @concede(rival.id, now) catch _ { @vacate(:moved_out, now) }
}

// ## Notice

const longest_notice = 24h * 366

pub fn Thermostat.give_notice(edit self, at: Moment, now: Moment) {
  claim succeeds == (now < at <= now + 24h * 366)
  claim if succeeds { @timeline.notice?.at == some(at) }

  if not (now < at <= now + longest_notice) {
    fail error.conflict("Give a time within the next 366 days.", code: "bad_date")
  }

  @timeline.give_notice(at)
}

pub fn Thermostat.cancel_notice(edit self) { @timeline.cancel_notice() }
