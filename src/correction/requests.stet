// The steps of a correction: a resident sends a date, and the operator rules if it needs that.
part of thermostat

// This doesn't look at any other period, so a refusal tells nothing of them.
spec fn Thermostat.is_bad_date(self, wanted: Correction, now: Moment) -> Bool {
  Correction { position, end, date } = wanted
  if date < Moment.epoch() or date > now { return true }
  if @timeline.past.get(position) is some(stay) {
    return if end is :from { date >= stay.span.until } else { date <= stay.span.from }
  }

  end is :until
    or date == now
    or (@timeline.notice is some(given) and date >= given.readings_until)
    or any open in @timeline.disputes { date >= open.opened_at }
}

// A date that would lengthen the stay only opens a request, under this id.
pub fn Thermostat.correct(edit self, wanted: Correction, id: Str, now: Moment) {
  require 0 <= wanted.position <= @timeline.past.size
  require @timeline.period_at(wanted.position).holder is :resident(_)
  claim fails == (old self).is_bad_date(wanted, now)
  claim if succeeds {
    if (old @timeline).period_at(wanted.position).is_lengthened_by(wanted) {
      @timeline.requests.last()?.wanted == some(wanted)
    } else {
      @timeline.period_at(wanted.position).has_date(wanted)
    }
  }

  if not wanted.is_possible(@timeline, now) {
    fail error.conflict("Your stay can't have that date.", code: "bad_date")
  }

  is_longer = wanted.lengthens(@timeline, now)
  @timeline.close_requests(open => open.wanted.is_for_same_end(wanted))
  if is_longer {
    @timeline.open_request(OpenRequest { wanted, id, requested_at: now })
  } else {
    @timeline.set_date(wanted, now)
  }
}

pub fn Thermostat.find_request(self, id: Str) -> OpenRequest {
  @timeline.requests.first_where(open => open.id == id) else fail error.not_found()
}

pub fn Thermostat.close_request(edit self, closed: OpenRequest) {
  @timeline.close_requests(open => open == closed)
}

pub fn Thermostat.uphold_request(edit self, upheld: OpenRequest, now: Moment) {
  claim if succeeds {
    0 <= upheld.wanted.position <= @timeline.past.size
      and @timeline.period_at(upheld.wanted.position).has_date(upheld.wanted)
      and not @timeline.requests.has(upheld)
  }

  // A finished stay is never given a start that leaves it no time.
  claim if succeeds
      and upheld.wanted.end is :from
      and upheld.wanted.position < @timeline.past.size {
    upheld.wanted.date < @timeline.past[upheld.wanted.position].span.until
  }

  // Nobody else's stay is wiped out.
  claim @timeline.past.size == old @timeline.past.size
    and every position in 0..=@timeline.past.size {
      if position != upheld.wanted.position and (old @timeline).is_stay_with_time(position, now) {
        @timeline.is_stay_with_time(position, now)
      }
    }

  wanted = upheld.wanted
  if wanted.obstacle(@timeline, now) is some(obstacle) {
    fail error.conflict(obstacle.message, code: "bad_date")
  }

  @timeline.cut_back(wanted, now)
  @timeline.set_date(wanted, now)
  @close_request(upheld)
}
