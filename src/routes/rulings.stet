// The operator's queues of disputes and corrections, and their rulings. The operator sees no
// readings or comfort settings.
import json { Json }
import server/http { Request, Response, Staff }
import server/members
import server/verbs { Verbs }
import /src/correction { OpenRequest }
import /src/dispute { Dispute }
import /src/period_ids
import /src/state { database }
import /src/thermostat { Status, Thermostat }
import /src/timeline { Ending, Period }

pub fn add_routes(edit router: http.Router<Text>) {
  router.read("GET /operator/disputes", list_disputed)
  router.read("GET /operator/corrections", list_requests)
  router.read("GET /operator/serials/:serial", look_up)
  router.write("POST /operator/thermostats/:id/disputes/:dispute_id/ruling", rule)
  router.write("POST /operator/thermostats/:id/corrections/:request_id/ruling", rule_on_request)
}

data Record is Json {
  id: Text,
  serial: Text,
  status: Status,
  holder: Text?,
  held_since: Moment,
  landlord: Text?,
  reset_at: Moment?,
  reconnected_at: Moment?,
  notice_at: Moment?,
  disputes: List<Dispute>,
  periods: List<HeldPeriod>? = none,  // only in the record by serial
}

data HeldPeriod {
  id: Text,
  holder: Text?,
  from: Moment,
  until: Moment?,
  ending: Ending?,
  corrected_at: Moment?,
}

fn record_of(id: Str, unit: Thermostat, people: members.Members) -> Record {
  // A ruling turns on these.
  claim result.reset_at == unit.household.reset_at
  claim result.reconnected_at == unit.household.reconnected_at
  claim result.held_since == unit.timeline.held_from() and result.disputes == unit.timeline.disputes

  Record {
    id,
    serial: unit.serial,
    status: unit.status(),
    holder: name_of(people, unit.timeline.holder.account()),
    held_since: unit.timeline.held_from(),
    landlord: name_of(people, unit.landlord),
    reset_at: unit.household.reset_at,
    reconnected_at: unit.household.reconnected_at,
    notice_at: unit.timeline.notice?.at,
    disputes: unit.timeline.disputes,
  }
}

fn periods_of(unit: Thermostat, people: members.Members) -> List<HeldPeriod> {
  ids = period_ids.all(unit)
  List.filled_by(ids.size, position => {
    Period { holder, from, until, ending, corrected_at } = unit.timeline.period_at(position)
    HeldPeriod {
      id: ids[position],
      holder: name_of(people, holder.account()),
      from,
      until,
      ending,
      corrected_at,
    }
  })
}

fn name_of(people: members.Members, account: Text?) -> Text? { people.get(try account)?.name }

const page_size = 50

data Wanted is http.Query { cursor: Text = "" }
data Disputed is Json { thermostats: List<Record>, next: Text? }

fn list_disputed(operator: Staff<Text>, request: Request, wanted: Wanted) -> Disputed {
  page = database.read(request, state => state.list_disputed(operator, wanted.cursor, page_size))
  people = database.members()
  Disputed {
    thermostats: page.items.map(((id, unit)) => record_of(id, unit, people)),
    next: page.next,
  }
}

data ListedRequest {
  id: Text,
  thermostat: Text,
  serial: Text,
  resident: Text?,
  period: Text,
  from: Moment?,
  until: Moment?,
  requested_at: Moment,
}

data Requests is Json { corrections: List<ListedRequest>, next: Text? }

fn listing_of(
  id: Str,
  unit: Thermostat,
  open: OpenRequest,
  people: members.Members,
) -> ListedRequest {
  position = open.wanted.position
  ListedRequest {
    id: open.id,
    thermostat: id,
    serial: unit.serial,
    resident: name_of(people, unit.timeline.period_at(position).holder.account()),
    period: period_ids.of(unit, position),
    from: open.date_for(:from),
    until: open.date_for(:until),
    requested_at: open.requested_at,
  }
}

fn list_requests(operator: Staff<Text>, request: Request, wanted: Wanted) -> Requests {
  people = database.members()
  page = database.read(request, state => {
    state.list_requests(operator, wanted.cursor, page_size, (id, unit, open) => {
      listing_of(id, unit, open, people)
    })
  })

  Requests { corrections: page.items, next: page.next }
}

fn look_up(operator: Staff<Text>, request: Request, serial: Str) -> Record {
  (id, unit) = database.read(request, state => state.find_by_serial(operator, serial))
  people = database.members()
  Record { ..record_of(id, unit, people), periods: periods_of(unit, people) }
}

data Ruling is Json { upheld: Bool }

fn rule(
  operator: Staff<Text>,
  request: Request,
  id: Str,
  dispute_id: Str,
  ruling: Ruling,
) -> Response {
  claim before Thermostat.uphold(_, chosen, _, _) { ruling.upheld and chosen == dispute_id }
  claim before Thermostat.dismiss(_, chosen, _) { not ruling.upheld and chosen == dispute_id }

  database.write(request, operator, (state, tx) => {
    state.change_as_operator(tx, id, unit => {
      if ruling.upheld {
        unit.uphold(dispute_id, :overruled, tx.now)
      } else {
        unit.dismiss(dispute_id, tx.now)
      }
    })

    http.empty(204)
  })
}

fn rule_on_request(
  operator: Staff<Text>,
  request: Request,
  id: Str,
  request_id: Str,
  ruling: Ruling,
) -> Response {
  claim before Thermostat.uphold_request(_, chosen, _) { ruling.upheld and chosen.id == request_id }

  database.write(request, operator, (state, tx) => {
    state.change_as_operator(tx, id, unit => {
      open = unit.find_request(request_id)
      if ruling.upheld { unit.uphold_request(open, tx.now) } else { unit.close_request(open) }
    })

    http.empty(204)
  })
}
