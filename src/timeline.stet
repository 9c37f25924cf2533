// Works out what readings that agree prove about any window.
//
// Each moment at which a reading starts or ends is a node, whose level is all the snow that had
// fallen by then. A reading limits the difference of two levels both ways, and no level is below
// the one before it. Nothing is assumed about when the snow fell between two nodes.
//
// A pile of n readings has some n² rises, so they don't get a limit each. Instead, each reading in
// a pile has one more node, its floor, whose level is all the snow that had fallen and wasn't on
// the board. The reading limits how far the floor is below the level at its time, and no floor is
// below the one before it in the pile. That says just what the rises do.
//
// So readings can disagree in two ways. Their limits may make a loop that no levels can meet. Or
// they may have a drop, which is no limit on the levels, since no snowfall at all could explain it.
// drops.stet looks for those before any limit is built.
part proofs/timeline, proofs/contradictions, proofs/floors

import ./differences { Goal, Levels, Limit, System, is_loop, is_path, limit_at, total_gap }
import ./disputes { Contradiction }
import ./drops
import ./readings {
  Fall, Pair, Reading, Span, Weather, agree, are_positions, could_be_as_little, could_be_as_much,
  has_no_drop, in_same_pile, is_drop, picked, total_least, total_least_rise, total_most,
}
import ./rises {
  Rise, are_among, are_piled, floors_give_rises, in_piles, is_floor, lowest_floors, paired,
  rises_give_floors,
}

// There's at least one contradiction, and no two share a reading.
pub data Inconsistent { contradictions: List<Contradiction> }

pub type Timeline {
  pub readonly readings: List<Reading>,
  times: List<Int>,   // Each node's time, in microseconds.
  piled: List<Size>,  // The reading of each floor. The floors are numbered after the other nodes.
  system: System,
}
  claim are_nodes(@times), @system.levels.size == @times.size + @piled.size
  claim are_piled(@piled, @readings), are_limits_of(@system.limits, @readings, @times, @piled)
  claim has_no_drop(@readings)

pub fn Timeline.new(take readings: List<Reading>) -> Timeline fails Inconsistent {
  claim succeeds == agree(old readings)
  claim if succeeds { result.readings == old readings }
  claim if fails Inconsistent { contradictions } {
    contradictions.size > 0 and every found in contradictions { found.is_real(old readings) }
  }

  if drops.find(readings) is some(drop) { fail Inconsistent { contradictions: [drop] } }

  times = node_times(readings)
  piled = in_piles(readings)
  limits = limits_of(readings, times, piled)
  spec given = limits
  system = System.solve(times.size + piled.size, limits) catch unsolvable {
    contradictions = unsolvable.cycles.map(cycle => contradiction_of(cycle, readings, times, piled))

    prove every at, found in contradictions { found.is_real(readings) } by {
      loop_is_contradiction(unsolvable.cycles[at], found, given, readings, times, piled)
    }

    proof real_contradiction_rules_out(contradictions[0], readings)
    fail Inconsistent { contradictions }
  }

  timeline = Timeline { readings, times, piled, system }
  proof levels_give_weather(
    timeline,
    timeline.system.levels,
    timeline.times[..timeline.times.size - 1],
  )
  timeline
}

// Snow that may have fallen outside the window doesn't count, so this uses the nodes inside it.
pub fn Timeline.least(self, window: Span) -> Int {
  claim every weather: Weather {
    if weather.fits(@readings) { result <= weather.snow_in(window) }
  }

  claim could_be_as_little(@readings, window, result)

  first = node_at_or_after(@times, window.from)
  last = node_at_or_before(@times, window.to)
  if last <= first {
    proof snow_can_miss(self, @system.levels, window, first, last)
    return 0
  }

  gap = @system.greatest_gap(last, first) else panic("no level is above a later one")
  proof gap_gives_least(self, window, first, last, gap)
  -gap
}

// Snow that may have fallen inside the window counts, so this uses the nodes around it.
pub fn Timeline.most(self, window: Span) -> Int? {
  claim every weather: Weather {
    if weather.fits(@readings) and result is some(most) { weather.snow_in(window) <= most }
  }

  claim every goal: Goal {
    if not (result is some(most) and most < goal.value) {
      could_be_as_much(@readings, window, goal.value)
    }
  }

  if window.is_empty() {
    proof levels_give_weather(self, @system.levels, @times[..@times.size - 1])
    return 0
  }

  first = node_at_or_before(@times, window.from)
  last = node_at_or_after(@times, window.to)
  gap = @system.greatest_gap(first, last)
  proof gap_gives_most(self, window, first, last, gap)
  gap
}

// The first and last nodes are beyond every Moment, so that any window has nodes around it.
fn node_times(readings: [Reading]) -> List<Int> {
  claim are_nodes(result), every reading in readings { has_ends(result, reading) }

  var times: List<Int> = [Int.min_value(), Int.max_value()]
  for done, reading in readings {
    invariant every earlier in readings[..done] { has_ends(times, earlier) }

    times.push(reading.span.from.micros())
    times.push(reading.span.to.micros())
  }

  times.sort()
  times.dedup()
  times
}

fn node_at_or_after(times: [Int], moment: Moment) -> Size {
  proved require are_nodes(times)
  claim 0 < result < times.size and times[result - 1] < moment.micros() <= times[result]

  times.partition_point(time => time < moment.micros())
}

fn node_at_or_before(times: [Int], moment: Moment) -> Size {
  proved require are_nodes(times)
  claim result < times.size - 1 and times[result] <= moment.micros() < times[result + 1]

  times.partition_point(time => time <= moment.micros()) - 1
}

const no_limit = Limit { from: 0, to: 0, gap: 0 }

// What a limit stands for. Each case holds the position of its reading, time or floor.
type Role =
  | most(Size)        // A reading's most.
  | least(Size)       // A reading's least.
  | step(Size)        // The level doesn't fall from a time to the next.
  | up(Size)          // From a floor up to its reading's time, there's at most what's on the board.
  | down(Size)        // From that time down to the floor, there's at least the reading's least.
  | floor_step(Size)  // A floor isn't below the one before it in its pile.

// The order of the limits, which is that of the roles. Both building the limits and reading a loop
// of them go by it.
data Layout { readings: Size, steps: Size, floors: Size }

fn Layout.new(readings: [Reading], times: [Int], piled: [Size]) -> Layout {
  Layout { readings: readings.size, steps: times.size - 1, floors: piled.size }
}

fn Layout.size(self) -> Size { 2 * @readings + @steps + 3 * @floors }

fn Layout.role(self, position: Size) -> Role {
  var at = position
  if at < @readings { return :most(at) }
  at -= @readings
  if at < @readings { return :least(at) }
  at -= @readings
  if at < @steps { return :step(at) }
  at -= @steps
  if at < @floors { return :up(at) }
  at -= @floors
  if at < @floors { return :down(at) }
  :floor_step(at - @floors)
}

fn limits_of(readings: [Reading], times: [Int], piled: [Size]) -> List<Limit> {
  proved require are_nodes(times), every reading in readings { has_ends(times, reading) }
  proved require are_positions(piled, readings)
  claim are_limits_of(result, readings, times, piled)

  layout = Layout(readings, times, piled)
  starts = readings.map(reading => node_at_or_after(times, reading.span.from))
  ends = readings.map(reading => node_at_or_after(times, reading.span.to))
  List.filled_by(layout.size(), position => match layout.role(position) {
    // A reading with no most keeps its place in the list, with a limit that says nothing.
    :most(at) => match readings[at].most() {
      some(most) => Limit { from: starts[at], to: ends[at], gap: most }
      none => no_limit
    }
    :least(at) => Limit { from: ends[at], to: starts[at], gap: -readings[at].least() }
    :step(node) => Limit { from: node + 1, to: node, gap: 0 }
    :up(at) => Limit {
      from: times.size + at,
      to: ends[piled[at]],
      gap: readings[piled[at]].most_on_board(),
    }
    :down(at) => Limit {
      from: ends[piled[at]],
      to: times.size + at,
      gap: -readings[piled[at]].least(),
    }
    :floor_step(at) => floor_step(readings, piled, at, times)
  })
}

fn floor_step(readings: [Reading], piled: [Size], at: Size, times: [Int]) -> Limit {
  proved require are_positions(piled, readings), at < piled.size
  claim is_floor_step(result, picked(readings, piled), at, times)

  if at == 0 or not readings[piled[at - 1]].shares_pile(readings[piled[at]]) { return no_limit }
  Limit { from: times.size + at, to: times.size + at - 1, gap: 0 }
}

fn contradiction_of(
  cycle: [Size],
  readings: [Reading],
  times: [Int],
  piled: [Size],
) -> Contradiction {
  claim result.deep == deep_of(cycle.sorted(), readings.size)
  claim result.shallow == shallow_of(cycle.sorted(), readings)
  claim are_rises_of(result.rises, cycle, first_floor_limit(readings, times), piled)
  claim not result.is_drop

  layout = Layout(readings, times, piled)
  var deep = List<Size>(), shallow = List<Size>()
  for position in cycle.sorted() {
    match layout.role(position) {
      :most(at) => if readings[at].most() is not none { shallow.push(at) }
      :least(at) => deep.push(at)
      :step(_) | :up(_) | :down(_) | :floor_step(_) => {}
    }
  }

  rises = rises_in(cycle, layout, piled)
  Contradiction { deep, shallow, rises: rises.sorted_by(rise => readings[rise.earlier].span.to) }
}

// Each run of floors in a loop is a rise.
fn rises_in(cycle: [Size], layout: Layout, piled: [Size]) -> List<Rise> {
  spec first = layout.first_floor_limit()

  proved require layout.floors == piled.size
  claim are_rises_of(result, cycle, first, piled)

  // Starting at a limit that leads to a time keeps each run in one piece.
  start = cycle.find_where(position => layout.role(position) is not :down(_) | :floor_step(_))
    else panic("floors alone make no loop")
  path = cycle[start..] + cycle[..start]
  var found = List<Rise>(), earlier: Size = 0
  for done, position in path {
    invariant found == rises_of(path[..done], first, piled)
      and earlier == last_earlier(path[..done], first, piled)

    match layout.role(position) {
      :up(at) => earlier = piled[at]
      :down(at) => found.push(Rise { earlier, later: piled[at] })
      :most(_) | :least(_) | :step(_) | :floor_step(_) => {}
    }
  }

  found
}
