// Finds the shortest stretches of time whose readings can't all be right.
part proofs/stretches, proofs/consistent

import ./readings {
  Reading, Span, adds_no_contradiction, agree, consistent_readings_fit_in, fewer_agree,
  repeats_agree,
}
import ./timeline { Timeline }

pub spec data Stretches { spans: List<Span> }

pub spec fn is_set_aside(reading: Reading, taken: [Span]) -> Bool {
  any stretch in taken { reading.span.is_inside(stretch) }
}

// The readings that are wholly inside the span, and inside no stretch that was taken.
pub spec fn left_in(span: Span, readings: [Reading], taken: [Span]) -> [Reading] {
  readings.filter(reading => reading.span.is_inside(span) and not is_set_aside(reading, taken))
}

pub spec fn is_contradictory(span: Span, readings: [Reading], taken: [Span]) -> Bool {
  opaque
  not agree(left_in(span, readings, taken))
}

// It's shorter, or as long and earlier.
pub spec fn comes_before(a: Span, b: Span) -> Bool {
  a_length = a.to.micros() - a.from.micros()
  b_length = b.to.micros() - b.from.micros()
  a_length < b_length or (a_length == b_length and a.from < b.from)
}

pub spec fn is_next_stretch(stretch: Span, readings: [Reading], taken: [Span]) -> Bool {
  is_contradictory(stretch, readings, taken) and every other: Span {
    if comes_before(other, stretch) { not is_contradictory(other, readings, taken) }
  }
}

pub spec fn are_stretches(found: [Span], readings: [Reading]) -> Bool {
  (every at, stretch in found { is_next_stretch(stretch, readings, found[..at]) })
    and agree(readings.filter(reading => not is_set_aside(reading, found)))
}

// Takes the shortest stretch whose readings can't all be right, and the earliest on a tie. Sets
// those readings aside, and repeats until the rest agree. Returns the stretches in that order.
//
// Trying each stretch in turn would take far too long, so this rules out many at once. Setting
// readings aside never makes others disagree, so what's ruled out stays so.
pub fn find(readings: [Reading]) -> List<Span> {
  claim are_stretches(result, readings)

  times =
    (readings.map(reading => reading.span.from) + readings.map(reading => reading.span.to)).sorted()
  if times.is_empty() { return [] }

  var found = List<Span>(), left = readings.sorted_by(reading => reading.span.from)
  var waiting = Heap<Candidates>()
  whole = Span { from: times[0], to: times[times.size - 1] }
  waiting.push(Candidates { starts: whole, ends: whole }, may_come_first)
  while waiting.pop(may_come_first) is some(next) {
    invariant is_heap(waiting.items(), may_come_first)
    invariant is_in_order_of_start(left), is_what_is_left(left, readings, found)
    invariant none_is_missed(waiting.items(), times, readings, found)

    // So each stretch that's taken is the one that the rule takes next.
    invariant every at, stretch in found { is_next_stretch(stretch, readings, found[..at]) }

    if agree_between(left, next.starts.from, next.ends.to) {
      prove every span: Span {
        if next.has(span) { not is_contradictory(span, readings, found) }
      } by {
        judged_by_what_is_left(span, next.starts.from, next.ends.to, left, readings, found)
      }
    } else if next.starts.is_empty() and next.ends.is_empty() {
      stretch = Span { from: next.starts.from, to: next.ends.to }
      proof judged_by_what_is_left(stretch, stretch.from, stretch.to, left, readings, found)
      proof first_to_leave_is_next(stretch, waiting.items() + [next], times, readings, found)
      prove every span: Span {
        if is_contradictory(span, readings, found + [stretch]) {
          is_contradictory(span, readings, found) and span != stretch
        }
      } by {
        setting_aside_settles(span, stretch, readings, found)
      }

      found.push(stretch)
      left.retain(reading => not stretch.contains(reading.span))
    } else {
      (earlier, later) = next.split(times)
      waiting.push(earlier, may_come_first)
      waiting.push(later, may_come_first)
    }
  }

  proof the_rest_agree(whole, readings, found)
  found
}

// The stretches that start in `starts` and end in `ends`, including the ends of each. Only the
// times at which a reading starts or ends count, since a stretch could be trimmed to those.
data Candidates { starts: Span, ends: Span }

// None of the candidates is shorter than this. It's negative if `starts` and `ends` overlap.
fn Candidates.least_micros(self) -> Int { @ends.from.micros() - @starts.to.micros() }

fn may_come_first(a: Candidates, b: Candidates) -> Bool {
  (a.least_micros(), a.starts.from) < (b.least_micros(), b.starts.from)
}

fn Candidates.split(self, times: [Moment]) -> (Candidates, Candidates) {
  proved require is_in_order(times)
  claim every span: Span {
    if has_ends(times, span) and @has(span) { result.0.has(span) or result.1.has(span) }
  }

  if @starts.to - @starts.from > @ends.to - @ends.from {
    (earlier, later) = halves(@starts, times)
    (Candidates { ..self, starts: earlier }, Candidates { ..self, starts: later })
  } else {
    (earlier, later) = halves(@ends, times)
    (Candidates { ..self, ends: earlier }, Candidates { ..self, ends: later })
  }
}

// Cuts a span that runs from one of the sorted times to a later one, and trims each half to them.
fn halves(span: Span, times: [Moment]) -> (Span, Span) {
  middle = span.from + (span.to - span.from) / 2
  cut = times.partition_point(time => time <= middle)
  (Span { from: span.from, to: times[cut - 1] }, Span { from: times[cut], to: span.to })
}

// Whether the readings that lie wholly between two times agree. They're sorted by their starts.
fn agree_between(readings: [Reading], from: Moment, to: Moment) -> Bool {
  proved require is_in_order_of_start(readings)
  claim result == agree(between(readings, from, to))

  later = readings[readings.partition_point(reading => reading.span.from < from)..]
  started = later[..later.partition_point(reading => reading.span.from < to)]
  inside = started.filter(reading => reading.span.to <= to)
  _ = Timeline.new(inside) catch _ { return false }
  true
}
