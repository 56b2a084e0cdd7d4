// How a correction is written into a timeline.
part of timeline

pub spec fn Timeline.is_stay_with_time(self, position: Int, now: Moment) -> Bool {
  0 <= position <= @past.size
    and @period_at(position).holder is :resident(_)
    and @span_at(position, now).from < @span_at(position, now).until
}

pub spec fn Period.has_date(self, wanted: Correction) -> Bool {
  if wanted.end is :from { @from == wanted.date } else { @until == some(wanted.date) }
}

pub spec fn Period.is_lengthened_by(self, wanted: Correction) -> Bool {
  if wanted.end is :from { return wanted.date < @from }
  @until is some(until) and wanted.date > until
}

// Whether no other period is in the way.
pub spec fn Timeline.is_clear_for(self, wanted: Correction) -> Bool {
  Correction { position, end, date } = wanted
  match end {
    :from => every i in 0..@past.size { i >= position or @past[i].span.until <= date }
    :until => date <= @held_from()
      and every i in 0..@past.size { i <= position or date <= @past[i].span.from }
  }
}

// Takes the time that a stay is to gain from the other periods that have it.
pub fn Timeline.cut_back(edit self, wanted: Correction, now: Moment) {
  require wanted.end is :from or (wanted.position < @past.size and @holder is not :installer(_))
  claim @is_clear_for(wanted)
  claim every position in 0..@past.size {
    @past[position].span == wanted.leaves((old @past)[position].span, position)
  }

  cuts_present = wanted.end is :until and @held_from() < wanted.date
  @past = List.filled_by(@past.size, position => {
    period = @past[position]
    period.with_span(wanted.leaves(period.span, position), now)
  })

  if cuts_present {
    @new_start = NewStart { from: wanted.date, corrected_at: now }
  }
}

pub fn Timeline.set_date(edit self, wanted: Correction, now: Moment) {
  require wanted.position < @past.size
    or (wanted.position == @past.size and wanted.end is :from and @holder is :resident(_))
  proved require @is_clear_for(wanted)

  Correction { position, end, date } = wanted
  was = @span_at(position, now)
  span = match end {
    :from => Span { ..was, from: date }
    :until => Span { ..was, until: date }
  }

  if position < @past.size {
    @past[position] = @past[position].with_span(span, now)
  } else if span != was {
    @new_start = NewStart { from: date, corrected_at: now }
  }
}

pub fn Timeline.open_request(edit self, take opened: OpenRequest) { @requests.push(opened) }

pub fn Timeline.close_requests(edit self, is_closed: pure fn(OpenRequest) -> Bool) {
  @requests.retain(open => not is_closed(open))
}
