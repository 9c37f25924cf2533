// Reads the command's input, which has one entry on each line. README.md describes the format.
import time { Date }
import tzdata
import zone { Zone }
import ./boards { Measurement, Sweep }
import ./losses { Percent, Settling }
import ./readings { Millimeters, Span }
import ./snowfall { Records, Window }
import ./units { Unit }

pub data Logbook {
  records: Records,
  windows: List<Window> = [],
  unit: Unit? = none,  // The unit to advertise in, if an entry names one.
  // The line number of each entry in the records' lists.
  sweep_lines: List<Int> = [],
  measurement_lines: List<Int> = [],
  lift_lines: List<Int> = [],
}

pub data BadLine { number: Int, message: Text }

// What's wrong with an entry, before its line is known.
data Mistake { message: Text }

const zone_comes_first = "the first entry has to name the time zone, as in: zone America/Denver"

pub fn parse(text: Str) -> Logbook fails BadLine {
  var found: Logbook? = none
  with_line_feeds = text.trim_prefix("\u{feff}").replace("\r\n", "\n").replace("\r", "\n")
  for index, line in with_line_feeds.lines() {
    (entry, _) = line.cut('#')
    words = entry.words().list()
    if words.is_empty() { continue }
    number = index + 1
    {
      if edit found is some(logbook) {
        logbook.add(words, number)
      } else {
        found = Logbook { records: Records { resort: parse_zone(words) } }
      }
    } catch mistake {
      fail BadLine { number, message: mistake.message }
    }
  }

  found else fail BadLine { number: 1, message: zone_comes_first }
}

fn parse_zone(words: [Str]) -> Zone fails Mistake {
  ["zone", name] = words else fail Mistake { message: zone_comes_first }
  tzdata.load(name) else fail Mistake { message: "there's no time zone called {name}" }
}

fn Logbook.add(edit self, words: [Str], line_number: Int) fails Mistake {
  resort = @records.resort
  match words {
    ["sweep", board, at] => {
      @records.sweeps.push(Sweep { board, at: parse_time(at, resort) })
      @sweep_lines.push(line_number)
    }
    ["read", board, at, depth, tolerance] => {
      @records.measurements.push(Measurement {
        board,
        at: parse_time(at, resort),
        depth: parse_millimeters(depth),
        tolerance: parse_millimeters(tolerance),
      })

      @measurement_lines.push(line_number)
    }
    ["lifts", open, close] => {
      @records.lift_hours.push(parse_span(open, close, resort))
      @lift_lines.push(line_number)
    }
    ["shut", date] => @records.shut_days.push(parse_date(date))
    ["settle", rate, limit] => {
      if @records.allowance.settling is not none {
        fail Mistake { message: "settling has been allowed for already" }
      }

      @records.allowance.settling = Settling {
        rate: parse_percent(rate),
        limit: parse_percent(limit),
      }
    }
    ["thaw", from, to] => @records.allowance.thaws.push(parse_span(from, to, resort))
    ["advertise", unit] => {
      if @unit is not none {
        fail Mistake { message: "the unit to advertise in has been named already" }
      }

      @unit = parse_unit(unit)
    }
    ["overnight", at] => @windows.push(:overnight(parse_time(at, resort)))
    ["daily", at] => @windows.push(:daily(parse_time(at, resort)))
    ["storm", from, to] => @windows.push(:storm(parse_span(from, to, resort)))
    else => fail Mistake { message: usage(words[0]) }
  }
}

table usage(keyword: Str) -> Str {
  "zone"      => "the time zone has been named already"
  "sweep"     => "expected: sweep BOARD TIME"
  "read"      => "expected: read BOARD TIME DEPTH TOLERANCE"
  "lifts"     => "expected: lifts OPEN CLOSE"
  "shut"      => "expected: shut DATE"
  "settle"    => "expected: settle RATE LIMIT"
  "thaw"      => "expected: thaw FROM TO"
  "advertise" => "expected: advertise UNIT"
  "overnight" => "expected: overnight TIME"
  "daily"     => "expected: daily TIME"
  "storm"     => "expected: storm FROM TO"
  else        => "expected sweep, read, lifts, shut, settle, thaw, advertise, overnight, daily or storm"
}

fn parse_millimeters(word: Str) -> Millimeters fails Mistake {
  if word.to_int() is some(number) and Millimeters.of(number) is some(amount) { return amount }
  limit = readings.max_millimeters.with_commas()
  fail Mistake { message: "{word} isn't a whole number of millimeters from 0 to {limit}" }
}

fn parse_percent(word: Str) -> Percent fails Mistake {
  if word.to_int() is some(number) and Percent.of(number) is some(percent) { return percent }
  fail Mistake { message: "{word} isn't a whole percentage from 0 to 99" }
}

fn parse_unit(word: Str) -> Unit fails Mistake {
  Unit.all.first_where(unit => unit.symbol == word)
    else fail Mistake { message: "{word} isn't mm, cm or in" }
}

fn parse_date(word: Str) -> Date fails Mistake {
  Date.parse(word) else fail Mistake { message: "{word} isn't a date such as 2027-01-05" }
}

fn parse_span(from_word: Str, to_word: Str, resort: Zone) -> Span fails Mistake {
  from = parse_time(from_word, resort)
  to = parse_time(to_word, resort)
  if to < from { fail Mistake { message: "{to_word} is before {from_word}" } }
  Span { from, to }
}

// A bare date is refused, since it could mean either end of the day.
fn parse_time(word: Str, resort: Zone) -> Moment fails Mistake {
  parsed = (if word.has('T') { zone.parse_iso8601(word) } else { none })
    else fail Mistake { message: "{word} isn't a time such as 2027-01-05T06:00" }

  if has_bare_hour(word) {
    fail Mistake { message: "{word} has an hour with no minutes" }
  }

  match parsed.moment_in(resort) {
    :unique(moment) => moment
    :skipped(_, _) => fail Mistake { message: "the clocks skip {word}" }
    :ambiguous(earlier, later) => {
      offsets = "{resort.format("%:z", earlier)} or {resort.format("%:z", later)}"
      fail Mistake { message: "the clocks show {word} twice, so add {offsets}" }
    }
  }
}

const before_clock = ascii_set("Tt")
const before_offset = ascii_set("+-Zz")

// Whether the clock time or the offset of an ISO 8601 time is just an hour. The standard allows
// that, but then T16-00, a slip for T16:00, would be 16:00 in UTC.
fn has_bare_hour(word: Str) -> Bool {
  (untagged, _) = word.cut('[')  // A tag such as [Etc/GMT-7] is never read.
  clock_and_offset = untagged.split_in(before_clock).last() else panic("a split has a part")
  clock_and_offset.split_in(before_offset).any(part => part.size == 2)
}
