// A period and its open requests, as replies show them to its holder.
import json { Json }
import ./correction { OpenRequest }
import ./timeline { Ending, Period, Timeline }

pub data OwnPeriod {
  id: Text,
  from: Moment,
  until: Moment?,
  ending: Ending?,
  corrected_at: Moment?,
  requests: List<OwnRequest>,
}

pub OwnPeriod is Json

pub fn OwnPeriod.new(held: Timeline, position: Int, id: Str) -> OwnPeriod {
  Period { from, until, ending, corrected_at, .. } = held.period_at(position)
  requests = held.requests.filter(open => open.wanted.position == position).map(OwnRequest.new)
  OwnPeriod { id, from, until, ending, corrected_at, requests }
}

pub data OwnRequest { id: Text, from: Moment?, until: Moment?, requested_at: Moment }
pub OwnRequest is Json

pub fn OwnRequest.new(open: OpenRequest) -> OwnRequest {
  OwnRequest {
    id: open.id,
    from: open.date_for(:from),
    until: open.date_for(:until),
    requested_at: open.requested_at,
  }
}
