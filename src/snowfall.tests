import tzdata
import ./disputes { Contradiction }
import ./losses { Settling }
import ./model { DrawnLog }
import ./samples { hour, hours }

// One board, measured and swept at each visit.
fn records_of(visits: [(Int, Int)]) -> Records {
  var records = Records { resort: Zone.new_utc(), sweeps: [Sweep { board: "new", at: hour(0) }] }
  for (at, depth) in visits {
    records.measurements.push(Measurement { board: "new", at: hour(at), depth, tolerance: 5 })
    records.sweeps.push(Sweep { board: "new", at: hour(at) })
  }

  records
}

test "snow that may have fallen before the lifts closed isn't advertised" {
  records = Records { ..records_of([(14, 10), (18, 80), (30, 120)]), lift_hours: [hours(9, 16)] }
  figure = Season(records).figure(:overnight(hour(30)))
  expect figure == :bounded(hours(16, 30), Bounds { least: 115, most: 210 })
  expect figure.advertised() == 115
}

test "a figure is advertised in any unit, if there is one" {
  season = Season(records_of([(10, 153), (20, 14)]))
  deep = season.figure(:storm(hours(0, 10)))
  expect deep.advertised_in(:millimeters) == :whole(148, :millimeters)
  expect deep.advertised_in(:centimeters) == :whole(14, :centimeters)
  expect deep.advertised_in(:inches) == :whole(5, :inches)
  expect season.figure(:storm(hours(10, 20))).advertised_in(:centimeters) == :trace
  expect season.figure(:overnight(hour(20))).advertised_in(each(Unit.all)) is none
}

test "after a shut day, snow since closing counts from the last real closing" {
  records = Records {
    ..records_of([(16, 10), (40, 300), (54, 50)]),
    lift_hours: [hours(9, 16), hours(33, 40)],
    shut_days: [Date.from_day_number(1)],
  }

  expect Season(records).figure(:overnight(hour(54)))
    == :bounded(hours(16, 54), Bounds { least: 340, most: 360 })
}

test "a measurement that's added to the records narrows a figure" {
  var records = Records { ..records_of([(14, 10), (30, 200)]), lift_hours: [hours(9, 16)] }
  expect Season(records).figure(:overnight(hour(30)))
    == :bounded(hours(16, 30), Bounds { least: 0, most: 205 })

  records.measurements.insert(0, Measurement {
    board: "new",
    at: hour(18),
    depth: 60,
    tolerance: 5,
  })

  expect Season(records).figure(:overnight(hour(30)))
    == :bounded(hours(16, 30), Bounds { least: 130, most: 205 })
}

test "each reading may have lost what the records allow since its own sweep" {
  records = Records {
    ..records_of([(36, 335), (60, 85), (70, 20)]),
    allowance: Allowance { settling: Settling { rate: 10, limit: 30 }, thaws: [hours(60, 61)] },
  }

  (span, bounds) = each(
    (hours(0, 36), Bounds { least: 330, most: 400 }),
    (hours(36, 60), Bounds { least: 80, most: 100 }),
    (hours(60, 70), Bounds { least: 15, most: none }),
  )

  expect Season(records).figure(:storm(span)) == :bounded(span, bounds)
}

test "nothing is advertised without a closing, or from disputed readings" {
  var records = records_of([(10, 100)])
  records.measurements.push(Measurement { board: "new", at: hour(5), depth: 200, tolerance: 5 })
  season = Season(records)
  expect season.figure(:overnight(hour(10))) == :no_closing
  expect season.figure(:storm(hours(0, 10))) == :disputed(hours(0, 10))
  expect season.figure(each(:overnight(hour(10)), :daily(hour(10)))).advertised() is none
}

test "a day with no lift hours is reported before a dispute, unless the window ends that morning" {
  var records = Records { ..records_of([(60, 100)]), lift_hours: [hours(9, 16)] }
  records.measurements.push(Measurement { board: "new", at: hour(5), depth: 200, tolerance: 5 })
  season = Season(records)
  expect season.figure(:overnight(hour(35))) == :disputed(hours(16, 35))
  expect season.figure(:overnight(hour(each(36, 47, 48, 60, 100))))
    == :no_lift_hours(Date.from_day_number(1))
  expect season.figure(:overnight(hour(48))).advertised() is none
  expect season.figure(:storm(hours(16, 54))) == :disputed(hours(16, 54))
}

fn drawn_season(log: DrawnLog) -> Season {
  (thaw_from, thaw_to) = log.thaw_hours()
  settling = Settling { rate: log.rate, limit: log.limit }
  var records = Records {
    resort: Zone.new_utc(),
    allowance: Allowance { settling, thaws: [hours(thaw_from, thaw_to)] },
  }

  for visit in log.visits {
    board = if visit.is_new { "new" } else { "storm" }
    records.sweeps.push(Sweep { board, at: hour(0) })
    if visit.is_new {
      records.sweeps.push(Sweep { board, at: hour(log.second_sweep) })
    }

    records.measurements.push(Measurement {
      board,
      at: hour(visit.at),
      depth: visit.depth,
      tolerance: visit.tolerance,
    })
  }

  Season(records)
}

test "with loss, the bounds are the model's for the readings that overlap no dispute" (
  log: DrawnLog,
) {
  plot = drawn_season(log).plot
  all = model.possible_weathers([])
  expect plot.disputes.is_empty() == not log.fitting(all, log.visits).is_empty()
  undisputed =
    log.visits.filter(visit => plot.bounds(hours(log.swept_before(visit), visit.at)) is not none)
  weathers = log.fitting(all, undisputed)
  for from in 0..=model.hour_count {
    for to in from..=model.hour_count {
      bounds = plot.bounds(hours(from, to)) else continue
      expect (bounds.least, bounds.most) == model.least_and_most(weathers, from, to)
    }
  }
}

test "with loss, a contradiction has no spare reading or rise, and cites no reading twice" (
  log: DrawnLog,
) {
  all = model.possible_weathers([])
  var cited = List<Size>()
  for found in drawn_season(log).plot.disputes.flat_map(dispute => dispute.contradictions) {
    named = found.positions().map(at => log.visits[at])
    expect log.fitting(all, named).is_empty()
    for spare in 0..named.size {
      expect not log.fitting(all, named[..spare] + named[spare + 1..]).is_empty()
    }

    agree_without_rises =
      not log.has_drop(named) and all.any(weather => named.all(visit => log.allows(visit, weather)))
    expect found.rises.is_empty() == not agree_without_rises
    cited.append(found.positions())
  }

  expect Set.of(cited).size == cited.size
}

test "a drop after a thaw is named as a pair" {
  records = Records {
    resort: Zone.new_utc(),
    sweeps: [Sweep { board: "storm", at: hour(0) }],
    measurements: [(96, 500), (82, 50), (72, 500)][..].map(((at, depth)) => Measurement {
      board: "storm",
      at: hour(at),
      depth,
      tolerance: 10,
    }),
    allowance: Allowance { thaws: [hours(52, 56)] },
  }

  plot = Season(records).plot
  [dispute] = plot.disputes else panic("one dispute")
  [pair] = dispute.contradictions else panic("one contradiction")
  expect dispute.span == hours(0, 82)
  expect pair == Contradiction { deep: [2], shallow: [1], is_drop: true }
  expect (pair.needed(plot.readings), pair.allowed(plot.readings)) == (490, 60)
}

type HourOfDay = Int where 0 <= it <= 12
type Length = Int where 0 <= it <= 3

test "only a thaw between two readings excuses a drop, however many others there are" (
  thaws: [(HourOfDay, Length); 3],
  earlier: HourOfDay,
  gap: Length,
) {
  (from, to) = (hour(earlier + 1), hour(earlier + gap + 2))
  allowance = Allowance { thaws: thaws[..].map(((at, length)) => hours(at - 1, at - 1 + length)) }
  records = Records {
    resort: Zone.new_utc(),
    sweeps: [Sweep { board: "storm", at: hour(0) }],
    measurements: [
      Measurement { board: "storm", at: to, depth: 479, tolerance: 10 },
      Measurement { board: "storm", at: from, depth: 500, tolerance: 10 },
    ],
    allowance,
  }

  expect Season(records).plot.disputes.is_empty()
    == allowance.thaws.any(thaw => thaw.overlaps(Span { from, to }))
}

fn moment(timestamp: Str) -> Moment { time.parse(timestamp) else panic("that's a timestamp") }

// A season in Denver with exactly 1 mm of snow in each of the 48 hours before `end`.
fn steady_snow_before(end: Moment) -> Season {
  var records = Records { resort: tzdata.load("America/Denver") else panic("that's a zone") }
  for count in 0..48 {
    at = end - 1h * count
    records.sweeps.push(Sweep { board: "new", at: at - 1h })
    records.measurements.push(Measurement { board: "new", at, depth: 1, tolerance: 0 })
  }

  Season(records)
}

test "a daily figure has just the snow since the same clock time on the day before" {
  (from, to, hour_count) = each(
    ("2027-01-06T06:00:00-07:00", "2027-01-07T06:00:00-07:00", 24),
    ("2027-03-13T06:00:00-07:00", "2027-03-14T06:00:00-06:00", 23),
    ("2027-03-14T06:00:00-06:00", "2027-03-15T06:00:00-06:00", 24),
    ("2026-10-31T06:00:00-06:00", "2026-11-01T06:00:00-07:00", 25),
    // The clocks skipped 02:00 on the day before, and showed 01:00 twice.
    ("2027-03-14T03:00:00-06:00", "2027-03-15T02:00:00-06:00", 23),
    ("2026-11-01T01:00:00-07:00", "2026-11-02T01:00:00-07:00", 24),
  )

  span = Span { from: moment(from), to: moment(to) }
  expect steady_snow_before(span.to).figure(:daily(span.to))
    == :bounded(span, Bounds { least: hour_count, most: hour_count })
}

type HourOfWeek = Int where 0 <= it <= 120
type HoursOpen = Int where 0 <= it <= 24
type DayOfWeek = Int where 0 <= it <= 5

// All but the last have a clock change on their third day. In Havana, that's at midnight.
const weeks: List<(Text, Text)> = [
  ("America/Denver", "2027-03-12"),
  ("America/Denver", "2026-10-30"),
  ("America/Havana", "2027-03-12"),
  ("America/Havana", "2026-10-30"),
  ("Asia/Tokyo", "2027-01-04"),
]

fn days_after(date: Date, count: Int) -> Date { date.plus_days(count) else panic("that's a date") }

test "an overnight figure never takes in a whole day with neither lift hours nor a shut mark" (
  openings: [(HourOfWeek, HoursOpen); 4],
  shut: DayOfWeek,
) {
  for (name, first_day) in weeks {
    resort = tzdata.load(name) else panic("that's a zone")
    first = Date.parse(first_day) else panic("that's a date")
    start = resort.start_of_day(first)
    records = Records {
      resort,
      lift_hours: openings[..].map(((at, length)) => Span {
        from: start + 1h * at,
        to: start + 1h * (at + length),
      }),
      shut_days: [days_after(first, shut)],
    }

    season = Season(records)
    for end in 0..=168 {
      :bounded(span, _) = season.figure(:overnight(start + 1h * end)) else continue
      for date in first.through(days_after(first, 7)) {
        day = Span { from: resort.start_of_day(date), to: resort.start_of_day(days_after(date, 1)) }
        if not span.contains(day) { continue }
        expect records.shut_days.has(date) or records.lift_hours.any(open => open.overlaps(day))
      }
    }
  }
}

test "a day's missing lift hours are noticed just from noon on, by the resort's clocks" (
  left_out: DayOfWeek,
  opening: HourOfDay,
  length: HourOfDay,
) {
  for (name, first_day) in weeks {
    resort = tzdata.load(name) else panic("that's a zone")
    first = Date.parse(first_day) else panic("that's a date")
    days = List.filled_by(8, count => resort.start_of_day(days_after(first, count - 1)))
    lift_hours = days.map(day => Span {
      from: day + 1h * opening,
      to: day + 1h * (opening + max(length - 2, 1)),
    })

    date = days_after(first, left_out)
    season = Season(Records {
      resort,
      lift_hours: lift_hours.filter(open => resort.to_local(open.from).date != date),
    })

    for count in 0..25 * 4 {
      end = resort.start_of_day(date) + 15m * count
      local = resort.to_local(end)
      if local.date != date { continue }
      expect (season.figure(:overnight(end)) == :no_lift_hours(date)) == (local.time.hour >= 12)
    }
  }
}
