import time
import tzdata

fn new_year(year: Int) -> Moment {
  (time.Date.of(year, 1, 1) else panic("that's a date")).start_of_day()
}

// The rules of each zone just repeat after these years.
fn clock_changes(resort: Zone) -> List<Moment> {
  var changes = List<Moment>(), at = new_year(1800)
  while resort.next_change(at) is some(change) and change < new_year(2100) {
    changes.push(change)
    at = change
  }

  changes
}

fn load(name: Str) -> Zone { tzdata.load(name) else panic("that's a zone") }

test "every real zone has the ordinary clocks that the claims ask for" {
  for name in tzdata.names() {
    resort = load(name)
    var last = new_year(1800)
    for change in clock_changes(resort) {
      jump = resort.offset_at(change).seconds - resort.offset_at(change - 1s).seconds
      expect change - last > 48h and jump.abs() <= 86_400
      last = change
    }
  }
}

// Goes by the calendar, where `day_before` goes by offsets.
fn by_calendar(at: Moment, resort: Zone) -> Moment {
  local = resort.to_local(at)
  date = local.date.plus_days(-1) else panic("there's a day before")
  match resort.to_moment(zone.LocalTime { date, time: local.time }) {
    :unique(moment) => moment
    :ambiguous(_, later) | :skipped(_, later) => later
  }
}

// Lord Howe changes by half an hour, Troll by two hours and Santiago at midnight. Apia has both
// skipped a day and repeated one.
test "the day before agrees with the calendar around each change of the clocks" {
  resort = load(
    each(
      "America/Denver",
      "Australia/Lord_Howe",
      "Antarctica/Troll",
      "America/Santiago",
      "Pacific/Apia",
    )
  )

  for change in clock_changes(resort) {
    for half_hours in -2..=100 {
      at = change + 30m * half_hours
      expect day_before(at, resort) == by_calendar(at, resort)
      expect day_before(at - 1s, resort) == by_calendar(at - 1s, resort)
    }
  }
}

test "a window is empty if the clocks jumped over the whole day before" {
  change = new_year(2027)
  later = zone.Offset { seconds: each(24, 25) * 3600, name: "later" }
  resort = Zone.from_changes(zone.Offset { seconds: 0, name: "earlier" }, [(change, later)])
  expect day_before(change + 6h, resort) == change + 6h
}
