import ./fixtures { at }

fn hours(from: Int, until: Int) -> Span { Span { from: at(from), until: at(until) } }

test "someone who comes back has both of their stays, and not the time between" {
  var timeline = Timeline(at(0))
  timeline.pass_to(:resident("ann"), :claimed, at(1))
  timeline.pass_to(:landlord("lee"), :moved_out, at(3))
  timeline.pass_to(:resident("ann"), :claimed, at(6))
  timeline.note_reading(at(8))
  expect timeline.spans_of("ann") == [hours(1, 3), hours(6, 8)]
  expect timeline.spans_of("lee") == [hours(3, 6)]
  expect timeline.spans_of("").is_empty()
}

test "a clock that's set back gives the next resident none of the last one's readings" {
  var timeline = Timeline(at(0))
  timeline.pass_to(:resident("ann"), :claimed, at(2))
  timeline.note_reading(at(9))
  timeline.pass_to(:resident("bo"), :moved_out, at(each(1, 5)))
  timeline.note_reading(at(10))
  expect timeline.spans_of("bo") == [hours(9, 10)]
}

test "a clock that's set back takes no readings from the resident who leaves" {
  var timeline = Timeline(at(0))
  timeline.pass_to(:resident("ann"), :claimed, at(2))
  timeline.note_reading(at(9))
  timeline.pass_to(:nobody, :moved_out, at(each(1, 5)))
  expect timeline.spans_of("ann") == [hours(2, 9)]
}

test "a handover brings back a corrected date too, but never to before registration" {
  var timeline = Timeline(at(3))
  timeline.pass_to(:resident("ann"), :claimed, at(5))
  timeline.set_date(Correction { position: 1, end: :from, date: at(6) }, at(7))
  timeline.pass_to(:resident("bo"), :moved_out, at(1))
  expect timeline.past.map(period => period.span) == [hours(3, 3), hours(3, 3)]
  expect timeline.past.all(period => period.corrected_at == some(at(1)))
  expect timeline.held_from() == at(3)
}

test "an installer's time stops after a day, before and after they're signed off" {
  var timeline = Timeline(at(0))
  timeline.pass_to(:installer("ivy"), :commissioned, at(1))
  timeline.note_reading(at(50))
  expect timeline.spans_of("ivy") == [hours(1, 25)]
  timeline.pass_to(:landlord("lee"), :signed_off, at(60))
  timeline.note_reading(at(70))
  expect timeline.spans_of("ivy") == [hours(1, 25)] and timeline.spans_of("lee") == [hours(60, 70)]
}

test "a resident's time stops at their notice, before and after the handover" {
  var timeline = Timeline(at(0))
  timeline.pass_to(:resident("ann"), :claimed, at(2))
  timeline.give_notice(at(5))
  timeline.note_reading(at(7))
  expect timeline.spans_of("ann") == [hours(2, 5)]
  timeline.pass_to(:landlord("lee"), :moved_out, at(8))
  timeline.note_reading(at(9))
  expect timeline.spans_of("ann") == [hours(2, 5)] and timeline.spans_of("lee") == [hours(8, 9)]
}

test "a notice that's given after the clock was set back takes no stored reading" {
  var timeline = Timeline(at(0))
  timeline.pass_to(:resident("ann"), :claimed, at(2))
  timeline.note_reading(at(9))
  timeline.give_notice(at(5))
  timeline.note_reading(at(10))
  expect timeline.spans_of("ann") == [hours(2, 9)] and timeline.is_overdue(at(5))
}
