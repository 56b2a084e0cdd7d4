// A resident's word that their stay began or ended at another time than was recorded. A date that
// doesn't lengthen the stay is set at once. One that does opens a request, which the operator may
// uphold, and the periods in its way are then cut back.
//
// This file makes those decisions, and changes nothing. correction/requests.stet takes a thermostat
// through the steps, and correction/dates.stet writes the dates into its timeline. Those two are
// parts of other modules, since only a type's own module can change its fields.
import error
import ./timeline { Span, Timeline }

pub type End = from | until

// `position` is the stay's place in its timeline.
pub data Correction { position: Int, end: End, date: Moment }

// A correction that would lengthen a stay, and so waits for the operator.
pub data OpenRequest { wanted: Correction, id: Text, requested_at: Moment }

pub fn OpenRequest.date_for(self, end: End) -> Moment? {
  if @wanted.end == end { @wanted.date } else { none }
}

// ## When a resident sends one

// This looks only at their own stay, so a refusal tells them nothing of any other period.
pub fn Correction.is_possible(self, held: Timeline, now: Moment) -> Bool {
  stay = held.span_at(@position, now)
  Moment.epoch() <= @date <= now and match @end {
    :from => @date < stay.until
    :until => stay.from < @date and @position < held.past.size
  }
}

pub fn Correction.lengthens(self, held: Timeline, now: Moment) -> Bool {
  stay = held.span_at(@position, now)
  match @end {
    :from => @date < stay.from
    :until => @date > stay.until
  }
}

pub fn Correction.is_for_same_end(self, other: Correction) -> Bool {
  @position == other.position and @end == other.end
}

// ## When the operator upholds one

pub table Obstacle     | message: error.Sentence {
  before_commissioning | "That date is before commissioning."
  empties_own_stay     | "That date would leave the stay no time."
  empties_another_stay | "That date would leave another stay no time."
}

pub fn Correction.obstacle(self, held: Timeline, now: Moment) -> Obstacle? {
  // Nobody can have moved in before an installer had set the thermostat up.
  if @date < held.commissioned_at() { return :before_commissioning }
  if @empties_own_stay(held) { return :empties_own_stay }
  if @empties_another_stay(held, now) { return :empties_another_stay }
  none
}

// Since the request was made, a handover may have brought the whole stay back past its date.
fn Correction.empties_own_stay(self, held: Timeline) -> Bool {
  @end is :from and held.past.get(@position) is some(stay) and @date >= stay.span.until
}

fn Correction.empties_another_stay(self, held: Timeline, now: Moment) -> Bool {
  claim result or every position in 0..held.past.size {
    not (@empties(held.past[position].span, position)
      and held.past[position].holder is :resident(_))
  }

  claim result
    or not (@empties(held.span_at(held.past.size, now), held.past.size)
      and held.holder is :resident(_))

  any position in 0..=held.past.size {
    @empties(held.span_at(position, now), position)
      and held.period_at(position).holder is :resident(_)
  }
}

fn Correction.empties(self, other: Span, position: Int) -> Bool {
  left = @leaves(other, position)
  left != other and left.from == left.until
}

// What's left of another period, which is at `position`, once this is upheld.
pub fn Correction.leaves(self, other: Span, position: Int) -> Span {
  match @end {
    :from if position < @position and other.until > @date => Span {
      from: min(other.from, @date),
      until: @date,
    }
    :until if position > @position and other.from < @date => Span {
      from: @date,
      until: max(other.until, @date),
    }
    else => other
  }
}
