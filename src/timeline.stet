// Who has held a thermostat, and when. Its life is cut into periods that each have one holder, and
// a reading belongs to whoever held it for the whole of the time that the reading covers.
import server/store
import ./correction { Correction, OpenRequest }
import ./dispute { Dispute }

part correction/dates

// Each case has an account's id. A landlord holds a thermostat only while the home is vacant.
pub type Holder = nobody | installer(Text) | landlord(Text) | resident(Text)

pub fn Holder.account(self) -> Text? {
  match self {
    :nobody => none
    :installer(id) | :landlord(id) | :resident(id) => id
  }
}

pub fn Holder.is_account(self, account: Str) -> Bool {
  // Many claims use this to say whose a period is.
  claim result == match self {
    :nobody => false
    :installer(id) | :landlord(id) | :resident(id) => id == account
  }

  @account() is some(id) and id == account
}

// A stretch of time that includes `from`, but not `until`.
pub data Span { from: Moment, until: Moment }

pub spec fn Span.covers(self, inner: Span) -> Bool { @from <= inner.from and inner.until <= @until }

fn Span.no_later_than(self, latest: Moment) -> Span {
  Span { from: min(@from, latest), until: min(@until, latest) }
}

pub spec fn are_in_order(spans: [Span]) -> Bool {
  every later in 0..spans.size {
    every earlier in 0..later { spans[earlier].until <= spans[later].from }
  }
}

// Why a period ended.
pub type Ending =
  | commissioned
  | signed_off
  | claimed
  | moved_out
  | conceded
  | overruled
  | landlord_changed

pub data PastPeriod { holder: Holder, span: Span, ending: Ending, corrected_at: Moment? = none }

fn PastPeriod.with_span(self, span: Span, now: Moment) -> PastPeriod {
  if span == @span { self } else { PastPeriod { ..self, span, corrected_at: now } }
}

// A period that may not have finished yet.
pub data Period {
  holder: Holder,
  from: Moment,
  until: Moment? = none,
  ending: Ending? = none,
  corrected_at: Moment?,
}

pub data NewStart { from: Moment, corrected_at: Moment }

// The household's rights end at `at`. So do its readings, unless the clock had been set back and
// later ones were already stored.
pub data Notice { at: Moment, readings_until: Moment }

pub type Timeline {
  pub readonly past: List<PastPeriod> = [],
  pub readonly holder: Holder = :nobody,
  pub readonly last_handover_at: Moment,      // Waits count from this, which is never corrected.
  pub readonly new_start: NewStart? = none,   // if the present period's has been corrected
  pub readonly measured_until: Moment,        // No stored reading ends later than this.
  pub readonly disputes: List<Dispute> = [],  // the open ones
  pub readonly notice: Notice? = none,
  pub readonly requests: List<OpenRequest> = [],
}
  // Only a stay can be disputed, or have a notice.
  claim @disputes.is_empty() or @holder is :resident(_)
  claim @notice is none or @holder is :resident(_)
  // An installation comes before every stay, so no correction reaches it while it lasts.
  claim @new_start is none or @holder is not :installer(_)
  // Periods never overlap.
  claim every period in @past {
    period.span.until <= (@new_start?.from else @last_handover_at)
  }
  // allow(slow-guard): A thermostat changes hands a few dozen times in its life.
  claim every later in 0..@past.size {
    every earlier in 0..later { @past[earlier].span.until <= @past[later].span.from }
  }
  // Once someone can see a reading, only a correction takes it away, whatever the clock does.
  claim every method except [set_date, cut_back] {
    every account: Text {
      every span: Span {
        if (old self).belongs_to(account, span) and span.until <= old @measured_until {
          @belongs_to(account, span)
        }
      }
    }
  }

pub Timeline is store.Row { last_handover_at as "since" }

pub fn Timeline.new(now: Moment) -> Timeline {
  Timeline { last_handover_at: now, measured_until: now }
}

pub fn Timeline.registered_at(self) -> Moment { @past.first()?.span.from else @last_handover_at }

// The first period is nobody's, and lasts from registration until an installer commissions it.
pub fn Timeline.commissioned_at(self) -> Moment { @past[0].span.until }

// When the present period began.
pub fn Timeline.held_from(self) -> Moment { @new_start?.from else @last_handover_at }

// Positions count from the oldest period, so the present one's is `past.size`.
pub fn Timeline.period_at(self, position: Int) -> Period {
  require 0 <= position <= @past.size

  if position == @past.size {
    return Period { holder: @holder, from: @held_from(), corrected_at: @new_start?.corrected_at }
  }

  PastPeriod { holder, span, ending, corrected_at } = @past[position]
  Period { holder, from: span.from, until: span.until, ending, corrected_at }
}

// An installer who never signs off mustn't go on watching the home.
fn Timeline.sign_off_due(self) -> Moment? {
  if @holder is :installer(_) { @last_handover_at + 24h } else { none }
}

// When the present period ends by itself.
pub fn Timeline.end_due(self) -> Moment? { @sign_off_due() else @notice?.at }

pub fn Timeline.is_overdue(self, now: Moment) -> Bool { @end_due() is some(due) and due <= now }

// Once a dispute opens, another household may be living there, so later readings are held back.
// The same goes once an installer's day or a notice has run out, even before the handover.
pub spec fn Timeline.is_current(self, span: Span) -> Bool {
  @held_from() <= span.from
    and (@holder is not :installer(_) or span.until <= @last_handover_at + 24h)
    and (if @notice is some(given) { span.until <= given.readings_until })
    and every open in @disputes { span.until <= open.opened_at }
}

// Whether all of `span` is inside one of this account's own periods.
pub spec fn Timeline.belongs_to(self, account: Str, span: Span) -> Bool {
  (@holder.is_account(account) and @is_current(span)) or any period in @past {
    period.holder.is_account(account)
      and period.span.from <= span.from
      and span.until <= period.span.until
  }
}

pub proof fn no_time_belongs_to_two(timeline: Timeline, one: Str, other: Str, span: Span) {
  require span.from < span.until
  claim if timeline.belongs_to(one, span) and timeline.belongs_to(other, span) { one == other }
}

// How far toward `latest` the present holder's own time runs.
fn Timeline.held_until(self, latest: Moment) -> Moment {
  if @sign_off_due() is some(due) { return min(due, latest) }
  @undisputed_until(min(@notice?.readings_until else latest, latest))
}

fn Timeline.undisputed_until(self, latest: Moment) -> Moment {
  claim result <= latest and every open in @disputes { result <= open.opened_at }
  claim result == latest or any open in @disputes { result == open.opened_at }

  earliest = @disputes.map(open => open.opened_at).min() else return latest
  min(earliest, latest)
}

// An unfinished period runs until now, unless a dispute or a notice has stopped it.
pub fn Timeline.span_at(self, position: Int, now: Moment) -> Span {
  if position < @past.size { return @past[position].span }
  Span { from: @held_from(), until: @held_until(now) }
}

pub fn Timeline.current_span(self) -> Span {
  claim @is_current(result)

  Span { from: @held_from(), until: @held_until(@measured_until) }
}

// The times whose readings this account may see, oldest first.
pub fn Timeline.spans_of(self, account: Str) -> List<Span> {
  claim every span in result { @belongs_to(account, span) }
  claim are_in_order(result)
  claim every span: Span {
    if @belongs_to(account, span) and span.until <= @measured_until {
      any own in result { own.covers(span) }
    }
  }

  var spans = @past.filter(period => period.holder.is_account(account)).map(period => period.span)
  if @holder.is_account(account) { spans.push(@current_span()) }
  spans
}

pub fn Timeline.note_reading(edit self, until: Moment) {
  @measured_until = max(@measured_until, until)
}

pub fn Timeline.open_dispute(edit self, opened: Dispute) {
  proved require @holder is :resident(_)

  // Every stored reading came before the dispute, even if the clock has since been set back.
  @disputes.push(Dispute { ..opened, opened_at: max(opened.opened_at, @measured_until) })
}

pub fn Timeline.close_disputes(edit self, is_closed: pure fn(Dispute) -> Bool) {
  @disputes.retain(open => not is_closed(open))
}

pub fn Timeline.give_notice(edit self, at: Moment) {
  require @holder is :resident(_)

  @notice = Notice { at, readings_until: max(at, @measured_until) }
}

pub fn Timeline.cancel_notice(edit self) { @notice = none }

pub fn Timeline.pass_to(edit self, take next: Holder, ending: Ending, now: Moment) {
  // Whatever the clock said before, a move counts from now or from the latest stored reading, and
  // leaves earlier periods no time after that.
  claim @last_handover_at == max(now, @measured_until) and @held_from() == @last_handover_at
  claim every period in @past {
    period.span.from <= @last_handover_at and period.span.until <= @last_handover_at
  }

  // No stored reading changes hands.
  claim every account: Text {
    every span: Span {
      if span.from < span.until <= @measured_until {
        @belongs_to(account, span) == (old self).belongs_to(account, span)
      }
    }
  }

  // Nobody loses a reading that they could see, or one from their time that's yet to be uploaded.
  claim every account: Text {
    every span: Span {
      if (old self).belongs_to(account, span) and span.until <= max(now, @measured_until) {
        @belongs_to(account, span)
      }
    }
  }

  // `measured_until` starts at registration, so no handover comes before that.
  handover = max(now, @measured_until)

  // A later date was recorded while the clock was ahead of where it is now.
  @past = @past.map(period => period.with_span(period.span.no_later_than(handover), now))
  from = min(@held_from(), handover)
  corrected_at = if from < @held_from() { some(now) } else { @new_start?.corrected_at }

  // Nobody knows who lived there while it was disputed or overdue, so neither period has that time.
  span = Span { from, until: max(from, @held_until(handover)) }
  @past.push(PastPeriod { holder: @holder, span, ending, corrected_at })
  @holder = next
  @disputes = []
  @notice = none
  @last_handover_at = handover
  @new_start = none
}
