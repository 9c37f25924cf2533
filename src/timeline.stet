// Works out what readings that agree prove about any window.
//
// Each moment at which a reading starts or ends is a node, whose level is all the snow that had
// fallen by then. A reading limits the difference of two levels both ways, and no level is below
// the one before it. Nothing is assumed about when the snow fell between two nodes.
import ./differences { Limit, System }
import ./readings { Reading, Span }

// The least and the most that could have fallen, in millimeters. There's no most if a part of the
// window is outside every reading.
pub data Bounds { least: Int, most: Int? }

// Readings that can't all be right, by their positions. The spans of the shallow ones cover those
// of the deep ones, and yet the deep ones need more snow than the shallow ones allow.
pub data Contradiction { deep: List<Size>, shallow: List<Size> }

pub fn Contradiction.positions(self) -> List<Size> { @deep + @shallow }

// There's at least one contradiction, and no two share a reading.
pub data Inconsistent { contradictions: List<Contradiction> }

pub type Timeline {
  pub readonly readings: List<Reading>,
  times: List<Int>,  // Each node's time, in microseconds.
  system: System,
}

pub fn Timeline.new(take readings: List<Reading>) -> Timeline fails Inconsistent {
  times = node_times(readings)
  system = System.solve(times.size, limits_of(readings, times)) catch unsolvable {
    contradictions = unsolvable.cycles.map(cycle => contradiction_of(cycle, readings.size))
    fail Inconsistent { contradictions }
  }

  Timeline { readings, times, system }
}

pub fn Timeline.bounds(self, window: Span) -> Bounds {
  Bounds { least: @least(window), most: @most(window) }
}

// Snow that may have fallen outside the window doesn't count, so this uses the nodes inside it.
fn Timeline.least(self, window: Span) -> Int {
  first = node_at_or_after(@times, window.from)
  last = node_at_or_before(@times, window.to)
  if last <= first { return 0 }
  drop = @system.greatest_rise(last, first) else panic("no level is above a later one")
  -drop
}

// Snow that may have fallen inside the window counts, so this uses the nodes around it.
fn Timeline.most(self, window: Span) -> Int? {
  if window.is_empty() { return 0 }
  @system.greatest_rise(node_at_or_before(@times, window.from), node_at_or_after(@times, window.to))
}

// The first and last nodes are beyond every Moment, so that any window has nodes around it.
fn node_times(readings: [Reading]) -> List<Int> {
  var times: List<Int> = [Int.min_value(), Int.max_value()]
  for reading in readings {
    times.push(reading.span.from.micros())
    times.push(reading.span.to.micros())
  }

  times.sort()
  times.dedup()
  times
}

fn node_at_or_after(times: [Int], moment: Moment) -> Size {
  times.partition_point(time => time < moment.micros())
}

fn node_at_or_before(times: [Int], moment: Moment) -> Size {
  times.partition_point(time => time <= moment.micros()) - 1
}

// Lists each reading's most, then each reading's least, and then the limits that keep the levels
// from falling. `contradiction_of` relies on that order.
fn limits_of(readings: [Reading], times: [Int]) -> List<Limit> {
  readings.map(reading => upper_limit(reading, times))
    + readings.map(reading => lower_limit(reading, times))
    + List.filled_by(times.size - 1, node => Limit { from: node + 1, to: node, rise: 0 })
}

fn upper_limit(reading: Reading, times: [Int]) -> Limit {
  Limit {
    from: node_at_or_after(times, reading.span.from),
    to: node_at_or_after(times, reading.span.to),
    rise: reading.most(),
  }
}

fn lower_limit(reading: Reading, times: [Int]) -> Limit {
  Limit {
    from: node_at_or_after(times, reading.span.to),
    to: node_at_or_after(times, reading.span.from),
    rise: -reading.least(),
  }
}

fn contradiction_of(cycle: [Size], reading_count: Size) -> Contradiction {
  var deep = List<Size>(), shallow = List<Size>()
  for position in cycle.sorted() {
    if position < reading_count {
      shallow.push(position)
    } else if position < 2 * reading_count {
      deep.push(position - reading_count)
    }
  }

  Contradiction { deep, shallow }
}
