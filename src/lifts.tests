import ./samples { hour, hours }

fn day(number: Int) -> Date { Date.from_day_number(number) }

fn closing_before(at: Int, lift_hours: [Span], shut_days: [Date]) -> Moment? {
  Lifts(lift_hours, shut_days, Zone.new_utc()).last_closing(hour(at))
}

test "the last closing is the latest one that isn't in the future" {
  timetable = [hours(33, 40), hours(9, 16), hours(57, 64)]
  expect closing_before(15, timetable, []) is none
  expect closing_before(each(16, 30, 35), timetable, []) == hour(16)
  expect closing_before(each(40, 54), timetable, []) == hour(40)
}

test "shut days have no closing, whatever the timetable says" {
  timetable = [hours(9, 16), hours(33, 40), hours(57, 64)]
  expect closing_before(78, timetable, [day(2)]) == hour(40)
  expect closing_before(78, timetable, [day(2), day(1)]) == hour(16)
  expect closing_before(78, timetable, [day(0), day(1), day(2)]) is none
}

test "a day with no hours, or hours of no length, has no closing" {
  expect closing_before(78, [hours(9, 16), hours(33, 33)], []) == hour(16)
}

test "it isn't a closing while another lift runs on" {
  expect closing_before(18, [hours(9, 16), hours(each(12, 16), 21)], []) is none
  expect closing_before(30, [hours(9, 21), hours(10, 16)], []) == hour(21)
}

test "a shut day is a date in the resort's zone" {
  tokyo = zone.parse_posix("JST-9") else panic("that's a zone")
  lifts = Lifts([hours(-1, 7), hours(23, 31)], [day(1)], tokyo)
  expect lifts.last_closing(hour(45)) == hour(7)
}

test "night skiing past midnight still closes on a shut day" {
  expect closing_before(40, [hours(18, 25)], [day(1)]) == hour(25)
}

// The window runs from the start of one day to the start of the other.
fn unknown_between(lifts: Lifts, from: Int, until: Int) -> Date? {
  lifts.first_unknown_day(hours(24 * from, 24 * until), Zone.new_utc())
}

test "a day is known if hours of some length open on it, or it's marked shut" {
  lifts = Lifts([hours(9, 16), hours(57, 73), hours(81, 81)], [day(1), day(4)], Zone.new_utc())
  expect unknown_between(lifts, 0, 3) is none
  expect unknown_between(lifts, each(0, 3), each(4, 9)) == day(3)
  expect unknown_between(lifts, 4, 9) == day(5)
  expect unknown_between(lifts, 7, 7) is none
}

test "a window needs its own last day from noon on" {
  lifts = Lifts([hours(9, 16)], [], Zone.new_utc())
  expect lifts.first_unknown_day(hours(16, 35), Zone.new_utc()) is none
  expect lifts.first_unknown_day(hours(16, each(36, 47)), Zone.new_utc()) == day(1)
}

test "hours may last 24 hours and no longer, even on a shut day" {
  expect closing_before(40, [hours(9, 33)], []) == hour(33)
  too_long = Span { from: hour(33), to: hour(57) + 1us }
  expect Lifts([hours(9, 16), too_long], [day(each(1, 7))], Zone.new_utc()) fails TooLong {
    position: 1,
  }
}
