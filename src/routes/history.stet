// Each caller's own periods, readings and totals. `State.readings_for` is their only way to a
// reading, and no total is stored, so a total has nothing else to add up.
import error
import json { Json }
import system
import time { Date }
import zone { Zone }
import server/http { Request, SignedIn }
import server/verbs { Verbs }
import /src/access { Actor }
import /src/own_period { OwnPeriod }
import /src/period_ids
import /src/state { State, database }
import /src/timeline { Span }
import /src/usage { Reading, Total, DayOrMonth }

pub fn add_routes(edit router: http.Router<Text>) {
  router.read("GET /thermostats/:id/periods", list_periods)
  router.read("GET /thermostats/:id/readings", list_readings)
  router.read("GET /thermostats/:id/usage", list_totals)
}

data Periods is Json { periods: List<OwnPeriod> }

fn list_periods(caller: SignedIn<Text>, request: Request, id: Str) -> Periods {
  actor = access.reader(caller)
  database.read(request, state => {
    unit = state.find(actor, id, :read_history)
    var periods = List<OwnPeriod>()
    for position, period_id in period_ids.all(unit) {
      if actor.holds(unit, position) { periods.push(OwnPeriod(unit.timeline, position, period_id)) }
    }

    Periods { periods }
  })
}

type PageSize = Int where 1 <= it <= 1_000
data WantedReadings is http.Query { from: Moment = Moment.epoch(), limit: PageSize = 300 }
data Readings is Json { readings: List<Reading>, next: Moment? }

// A stored reading can be later than now, if the clock has been set back.
const end_of_time = Moment.checked_from_micros(1 << 59) else panic("that is the latest Moment")

fn list_readings(
  caller: SignedIn<Text>,
  request: Request,
  id: Str,
  wanted: WantedReadings,
) -> Readings {
  // A page is complete only within its range, so that has to take in everything that was asked for.
  claim before page_for(_, reader, home, range, size) {
    reader.id == caller.id
      and home == id
      and size == wanted.limit
      and range.from == wanted.from
      and every at: Moment { at <= range.until }
  }

  actor = access.reader(caller)
  starts = Span { from: wanted.from, until: end_of_time }
  database.read(request, state => page_for(state, actor, id, starts, wanted.limit))
}

fn page_for(saved: State, actor: Actor, id: Str, starts: Span, limit: PageSize) -> Readings {
  claim succeeds == saved.may_read_history(actor, id)
  claim if succeeds and saved.is_valid() {
    usage.are_oldest(
      result.readings,
      limit,
      reading => saved.is_own_reading(actor, id, starts, reading),
    )
  }

  // Following `next` skips none of them, and repeats none.
  claim if succeeds and saved.is_valid() {
    every reading: Reading {
      if saved.is_own_reading(actor, id, starts, reading) {
        result.readings.has(reading) == (reading.from < (result.next else starts.until))
      }
    }
  }

  var readings = saved.readings_for(actor, id, starts, limit + 1)
  next = if readings.size > limit { readings.pop()?.from } else { none }
  Readings { readings, next }
}

data WantedTotals is http.Query { per: DayOrMonth = :day, from: Date?, through: Date? }
data Totals is Json { totals: List<Total> }

// Returns the first date, and the one after the last. The default is this month so far.
fn WantedTotals.dates(self, today: Date) -> (Date, Date) {
  last = @through else today
  first = @from else last.year_month().first_day()
  if not (0 <= time.days_between(first, last) < 366) {
    fail error.bad_request("Ask for 1 to 366 days.", code: "bad_range")
  }

  (first, error.check_field("through", last.plus_days(1), "is too late"))
}

fn list_totals(caller: SignedIn<Text>, request: Request, id: Str, wanted: WantedTotals) -> Totals {
  claim before totals_for(saved, reader, home, calendar) {
    reader.id == caller.id
      and home == id
      and calendar.per == wanted.per
      and (wanted.from is none or wanted.from == some(calendar.start))
      and (if wanted.through is some(last) { last.plus_days(1) == some(calendar.end) })
      and saved.thermostat(id) is some(unit)
      and identical(calendar.local, unit.local_zone())
  }

  actor = access.reader(caller)
  database.read(request, state => {
    local = state.find(actor, id, :read_history).local_zone()
    (start, end) = wanted.dates(local.to_local(actor.now).date)
    Totals { totals: totals_for(state, actor, id, Calendar { local, per: wanted.per, start, end }) }
  })
}

// The dates from `start` up to `end`, in the home's time zone, cut into days or months.
data Calendar { local: Zone, per: DayOrMonth, start: Date, end: Date }

spec fn Calendar.has_cut(self, date: Date) -> Bool {
  @start <= date < @end and (date == @start or @per.starts_on(date))
}

// From the first instant of this date to that of the next cut.
fn Calendar.span_from(self, date: Date) -> Span {
  claim result.from == @local.start_of_day(date)
  claim if @has_cut(date) {
    any next: Date {
      result.until == @local.start_of_day(next)
        and date < next
        and (next == @end or @has_cut(next))
        and every cut: Date { not (@has_cut(cut) and date < cut < next) }
    }
  }

  Span { from: @local.start_of_day(date), until: @local.start_of_day(@per.next_start(date, @end)) }
}

fn totals_for(saved: State, actor: Actor, id: Str, calendar: Calendar) -> List<Total> {
  claim if saved.may_read_history(actor, id) { succeeds }

  // A total is the sum of exactly the actor's own readings that begin in its day or month.
  claim if succeeds and saved.is_valid() {
    every total in result {
      calendar.has_cut(total.from)
        and total.adds_up(saved.own_readings(actor, id, calendar.span_from(total.from)))
    }
  }

  // Each day or month has one total if it has any of those, and otherwise none.
  claim if succeeds and saved.is_valid() {
    every date: Date {
      if calendar.has_cut(date) {
        result.count(total => total.from == date)
          == Int(saved.own_readings(actor, id, calendar.span_from(date)).size > 0)
      }
    }
  }

  var totals = List<Total>(), first = calendar.start
  while first < calendar.end {
    invariant first >= calendar.end or calendar.has_cut(first)

    invariant if saved.is_valid() {
      every date: Date {
        if calendar.has_cut(date) {
          totals.count(total => total.from == date) == Int(
            date < first and saved.own_readings(actor, id, calendar.span_from(date)).size > 0
          )
        }
      }
    }

    readings = saved.readings_for(actor, id, calendar.span_from(first), system.no_limit)
    if not readings.is_empty() { totals.push(usage.total(first, readings)) }
    first = calendar.per.next_start(first, calendar.end)
  }

  totals
}
