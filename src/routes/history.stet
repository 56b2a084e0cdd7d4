// Each caller's own periods, readings and totals. `State.readings_for` is the only way to a
// reading, and no total is stored, so a total has nothing else to add up.
import error
import json { Json }
import system
import time { Date }
import server/http { Request, SignedIn }
import server/verbs { Verbs }
import /src/access
import /src/state { database }
import /src/timeline { Ending, Span }
import /src/usage { Reading, Total, Unit }

pub fn add_routes(edit router: http.Router<Text>) {
  router.read("GET /thermostats/:id/periods", list_periods)
  router.read("GET /thermostats/:id/readings", list_readings)
  router.read("GET /thermostats/:id/usage", list_totals)
}

data OwnPeriod { from: Moment, until: Moment? = none, ending: Ending? = none }
data Periods is Json { periods: List<OwnPeriod> }

fn list_periods(caller: SignedIn<Text>, request: Request, id: Str) -> Periods {
  actor = access.reader(caller)
  database.read(request, state => {
    held = state.find(actor, id, :read_history).timeline
    var periods = held.past
      .filter(period => period.holder.is_account(actor.id))
      .map(period => OwnPeriod {
        from: period.span.from,
        until: period.span.until,
        ending: period.ending,
      })

    if held.holder.is_account(actor.id) { periods.push(OwnPeriod { from: held.since }) }
    Periods { periods }
  })
}

type PageSize = Int where 1 <= it <= 1_000
data WantedReadings is http.Query { from: Moment = Moment.epoch(), limit: PageSize = 300 }
data Readings is Json { readings: List<Reading>, next: Moment? }

fn list_readings(
  caller: SignedIn<Text>,
  request: Request,
  id: Str,
  wanted: WantedReadings,
) -> Readings {
  actor = access.reader(caller)
  database.read(request, state => {
    starts = Span { from: wanted.from, until: actor.now }
    var readings = state.readings_for(actor, id, starts, wanted.limit + 1)
    next = if readings.size > wanted.limit { readings.pop()?.from } else { none }
    Readings { readings, next }
  })
}

data WantedTotals is http.Query { per: Unit = :day, from: Date?, through: Date? }
data Totals is Json { totals: List<Total> }

// Returns the first date, and the one after the last. The default is this month so far.
fn WantedTotals.dates(self, today: Date) -> (Date, Date) {
  last = @through else today
  first = @from else last.year_month().first_day()
  if not (0 <= time.days_between(first, last) < 366) {
    fail error.bad_request("Ask for 1 to 366 days.", code: "bad_range")
  }

  (first, error.check_field("through", last.plus_days(1), "is too late"))
}

fn list_totals(caller: SignedIn<Text>, request: Request, id: Str, wanted: WantedTotals) -> Totals {
  actor = access.reader(caller)
  database.read(request, state => {
    local = state.find(actor, id, :read_history).local_zone()
    (start, end) = wanted.dates(local.to_local(actor.now).date)
    var totals = List<Total>(), first = start
    while first < end {
      next = wanted.per.next_start(first, end)
      starts = Span { from: local.start_of_day(first), until: local.start_of_day(next) }
      readings = state.readings_for(actor, id, starts, system.no_limit)
      if not readings.is_empty() { totals.push(usage.total(first, readings)) }
      first = next
    }

    Totals { totals }
  })
}
