import ./samples { hour, hours }

test "every kind of entry is read, in the resort's time" {
  logbook = parse("""
    # Comments and blank lines count as lines.
    zone Asia/Tokyo

    sweep new 1970-01-01T09:00
      read   new 1970-01-01T06:00Z 120 5  # Windy.
    lifts 1970-01-01T10:00 1970-01-01T16:00
    shut 1970-01-02
    overnight 1970-01-02T06:00
    daily 1970-01-02T07:00:00
    storm 1970-01-01T09:00 1970-01-01T24:00
    thaw 1970-01-01T12:00 1970-01-01T15:00
    settle 0 99
    thaw 1970-01-01T10:00 1970-01-01T10:00
    advertise in
    """)

  records = logbook.records
  expect records.sweeps == [Sweep { board: "new", at: hour(0) }]
  expect records.measurements
    == [Measurement { board: "new", at: hour(6), depth: 120, tolerance: 5 }]
  expect logbook.sweep_lines == [4]
  expect logbook.measurement_lines == [5]
  expect records.lift_hours == [hours(1, 7)]
  expect logbook.lift_lines == [6]
  expect records.shut_days == [Date.from_day_number(1)]
  expect records.allowance.settling == Settling { rate: 0, limit: 99 }
  expect records.allowance.thaws == [hours(3, 6), hours(1, 1)]
  expect logbook.unit == :inches
  expect logbook.windows == [:overnight(hour(21)), :daily(hour(22)), :storm(hours(0, 15))]
}

test "a file from Windows is read" {
  expect parse("\u{feff}zone UTC\r\ndaily 1970-01-02T00:00\r\n").windows == [:daily(hour(24))]
}

test "lift hours and storms may have no length" {
  logbook = parse(
    "zone UTC\nlifts 1970-01-01T09:00 1970-01-01T09:00\nstorm 1970-01-01T05:00 1970-01-01T05:00"
  )
  expect logbook.records.lift_hours == [hours(9, 9)]
  expect logbook.windows == [:storm(hours(5, 5))]
}

fn complaint(text: Str) -> Text {
  _ = parse(text) catch bad { return "{bad.number}: {bad.message}" }
  "none"
}

fn entry_complaint(entry: Str) -> Text { complaint("zone America/Denver\n{entry}") }

test "the zone is named first, and once" {
  expect complaint(each("", "daily 2027-01-05T06:00", "zone", "advertise cm\nzone UTC"))
    == "1: {zone_comes_first}"
  expect complaint("zone Mars/Olympus") == "1: there's no time zone called Mars/Olympus"
  expect entry_complaint("zone UTC") == "2: the time zone has been named already"
}

test "a malformed entry is refused" {
  expect entry_complaint("read a 2027-01-05T06:00 5")
    == "2: expected: read BOARD TIME DEPTH TOLERANCE"
  expect entry_complaint("read a 2027-01-05T06:00 1 200 5")
    == "2: expected: read BOARD TIME DEPTH TOLERANCE"
  expect entry_complaint("shut 2027-01-05 2027-01-06") == "2: expected: shut DATE"
  expect entry_complaint("snow")
    == "2: expected sweep, read, lifts, shut, settle, thaw, advertise, overnight, daily or storm"
  expect entry_complaint("shut 2027-02-30") == "2: 2027-02-30 isn't a date such as 2027-01-05"
  expect entry_complaint("daily 2027-01-05")
    == "2: 2027-01-05 isn't a time such as 2027-01-05T06:00"
  expect entry_complaint("storm 2027-01-05T06:00 2027-01-05T05:00")
    == "2: 2027-01-05T05:00 is before 2027-01-05T06:00"
}

test "a depth is a whole number of millimeters" {
  word = each("-1", "2.5", "1000000001", "99999999999999999999", "trace")
  expect entry_complaint("read a 2027-01-05T06:00 {word} 0")
    == "2: {word} isn't a whole number of millimeters from 0 to 1,000,000,000"
}

test "settling is given once, in whole percentages" {
  word = each("-1", "2.5", "100", "10%", "99999999999999999999")
  expect entry_complaint(each("settle {word} 30", "settle 10 {word}"))
    == "2: {word} isn't a whole percentage from 0 to 99"
  expect entry_complaint("settle 10") == "2: expected: settle RATE LIMIT"
  expect entry_complaint("settle 0 0\nsettle 0 0") == "3: settling has been allowed for already"
}

test "a thaw has two ends, in order" {
  expect entry_complaint("thaw 2027-01-05T06:00") == "2: expected: thaw FROM TO"
  expect entry_complaint("thaw 2027-01-05T06:00 2027-01-05T05:00")
    == "2: 2027-01-05T05:00 is before 2027-01-05T06:00"
}

test "the unit is named once, and is one of three" {
  word = each("ft", "CM", "inches", "centimeters", "10")
  expect entry_complaint("advertise {word}") == "2: {word} isn't mm, cm or in"
  expect entry_complaint(each("advertise", "advertise cm in")) == "2: expected: advertise UNIT"
  expect entry_complaint("advertise mm\nadvertise {each("mm", "cm")}")
    == "3: the unit to advertise in has been named already"
}

test "a time is never guessed when the clocks change" {
  expect entry_complaint("daily 2027-03-14T02:30") == "2: the clocks skip 2027-03-14T02:30"
  expect entry_complaint("daily 2026-11-01T01:30")
    == "2: the clocks show 2026-11-01T01:30 twice, so add -06:00 or -07:00"
  expect entry_complaint("daily 2026-11-01T01:30-07:00") == "none"
}

test "a time is refused just when its clock time or its offset has no minutes" {
  (date, clock, clock_has_minutes) = each(
    ("2027-01-04", "16", false),
    ("2027-01-04", "24", false),
    ("2027-01-04", "16:00", true),
    ("2027-01-04", "16:00:05", true),
    ("2027-01-04", "16:00:05,25", true),
    ("2027-W01-1", "16", false),
    ("2027-004", "16:00", true),
    ("20270104", "16", false),
    ("20270104", "1600", true),
    ("20270104", "160005.5", true),
  )

  (offset, offset_is_whole) = each(
    ("", true),
    ("Z", true),
    ("z", true),
    ("-07:00", true),
    ("-0700", true),
    ("+05:30", true),
    ("Z[Etc/GMT-7]", true),
    ("-07:00[America/Denver]", true),
    ("-00", false),
    ("+01", false),
    ("-07[America/Denver]", false),
    ("+08[GMT+08:00]", false),
  )

  word = "{date}T{clock}{offset}"
  entry = each(
    "sweep a {word}",
    "read a {word} 5 1",
    "lifts 2027-01-04T00:00 {word}",
    "thaw {word} 2027-02-01T00:00",
    "overnight {word}",
    "daily {word}",
    "storm {word} 2027-02-01T00:00",
  )

  expect entry_complaint(entry)
    == if clock_has_minutes and offset_is_whole {
      "none"
    } else {
      "2: {word} has an hour with no minutes"
    }
}

test "a slip in a time's punctuation never moves it" {
  word = each("2027-01-04T16:00", "2027-01-04T16:00:00", "2027-01-04T16:30:15", "2027-01-04T06:07")
  slip = each("", "-", "+", ":", ".", ",", ";", "/", "T", "Z")
  meant = parse("zone America/Denver\ndaily {word}").windows
  for at, byte in word.bytes {
    if byte.is_digit() { continue }
    book = parse("zone America/Denver\ndaily {word[..at]}{slip}{word[at + 1..]}") catch _ {
      continue
    }

    expect book.windows == meant
  }
}
