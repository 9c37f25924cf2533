// Works out what readings that agree prove about any window.
//
// Each moment at which a reading starts or ends is a node, whose level is all the snow that had
// fallen by then. A reading limits the difference of two levels both ways, and no level is below
// the one before it. Nothing is assumed about when the snow fell between two nodes.
//
// A pile of n readings has some n² rises, so they don't get a limit each. Instead, each reading in
// a pile has one more node, its floor, whose level is all the snow that had fallen and wasn't on
// the board. The reading limits how far the floor is below the level at its time, and no floor is
// below the one before it in the pile. That says just what the rises do.
//
// So readings can disagree in two ways. Their limits may make a loop that no levels can meet. Or
// they may have a drop, which is no limit on the levels, since no snowfall at all could explain it.
// drops.stet looks for those before any limit is built.
part proofs/timeline, proofs/contradictions, proofs/floors

import ./differences { Goal, Levels, Limit, System, is_loop, is_path, limit_at, total_gap }
import ./disputes { Contradiction }
import ./drops
import ./readings {
  Fall, Pair, Reading, Span, Weather, agree, are_positions, could_be_as_little, could_be_as_much,
  has_no_drop, in_same_pile, is_drop, picked, total_least, total_least_rise, total_most,
}
import ./rises {
  Rise, are_among, are_piled, floors_give_rises, in_piles, is_floor, lowest_floors, paired,
  rises_give_floors,
}

// There's at least one contradiction, and no two share a reading.
pub data Inconsistent { contradictions: List<Contradiction> }

pub type Timeline {
  pub readonly readings: List<Reading>,
  times: List<Int>,   // Each node's time, in microseconds.
  piled: List<Size>,  // The reading of each floor. The floors are numbered after the other nodes.
  system: System,
}
  claim are_nodes(@times), @system.levels.size == @times.size + @piled.size
  claim are_piled(@piled, @readings), are_limits_of(@system.limits, @readings, @times, @piled)
  claim has_no_drop(@readings)

pub fn Timeline.new(take readings: List<Reading>) -> Timeline fails Inconsistent {
  claim succeeds == agree(old readings)
  claim if succeeds { result.readings == old readings }
  claim if fails Inconsistent { contradictions } {
    contradictions.size > 0 and every found in contradictions { found.is_real(old readings) }
  }

  if drops.find(readings) is some(drop) { fail Inconsistent { contradictions: [drop] } }

  times = node_times(readings)
  piled = in_piles(readings)
  limits = limits_of(readings, times, piled)
  spec given = limits
  system = System.solve(times.size + piled.size, limits) catch unsolvable {
    contradictions = unsolvable.cycles.map(cycle => contradiction_of(cycle, readings, times, piled))

    prove every at, found in contradictions { found.is_real(readings) } by {
      loop_is_contradiction(unsolvable.cycles[at], found, given, readings, times, piled)
    }

    proof real_contradiction_rules_out(contradictions[0], readings)
    fail Inconsistent { contradictions }
  }

  timeline = Timeline { readings, times, piled, system }
  proof levels_give_weather(
    timeline,
    timeline.system.levels,
    timeline.times[..timeline.times.size - 1],
  )
  timeline
}

// Snow that may have fallen outside the window doesn't count, so this uses the nodes inside it.
pub fn Timeline.least(self, window: Span) -> Int {
  claim every weather: Weather {
    if weather.fits(@readings) { result <= weather.snow_in(window) }
  }

  claim could_be_as_little(@readings, window, result)

  first = node_at_or_after(@times, window.from)
  last = node_at_or_before(@times, window.to)
  if last <= first {
    proof snow_can_miss(self, @system.levels, window, first, last)
    return 0
  }

  gap = @system.greatest_gap(last, first) else panic("no level is above a later one")
  proof gap_gives_least(self, window, first, last, gap)
  -gap
}

// Snow that may have fallen inside the window counts, so this uses the nodes around it.
pub fn Timeline.most(self, window: Span) -> Int? {
  claim every weather: Weather {
    if weather.fits(@readings) and result is some(most) { weather.snow_in(window) <= most }
  }

  claim every goal: Goal {
    if not (result is some(most) and most < goal.value) {
      could_be_as_much(@readings, window, goal.value)
    }
  }

  if window.is_empty() {
    proof levels_give_weather(self, @system.levels, @times[..@times.size - 1])
    return 0
  }

  first = node_at_or_before(@times, window.from)
  last = node_at_or_after(@times, window.to)
  gap = @system.greatest_gap(first, last)
  proof gap_gives_most(self, window, first, last, gap)
  gap
}

// The first and last nodes are beyond every Moment, so that any window has nodes around it.
fn node_times(readings: [Reading]) -> List<Int> {
  claim are_nodes(result), every reading in readings { has_ends(result, reading) }

  var times: List<Int> = [Int.min_value(), Int.max_value()]
  for done, reading in readings {
    invariant every earlier in readings[..done] { has_ends(times, earlier) }

    times.push(reading.span.from.micros())
    times.push(reading.span.to.micros())
  }

  times.sort()
  times.dedup()
  times
}

fn node_at_or_after(times: [Int], moment: Moment) -> Size {
  proved require are_nodes(times)
  claim 0 < result < times.size and times[result - 1] < moment.micros() <= times[result]

  times.partition_point(time => time < moment.micros())
}

fn node_at_or_before(times: [Int], moment: Moment) -> Size {
  proved require are_nodes(times)
  claim result < times.size - 1 and times[result] <= moment.micros() < times[result + 1]

  times.partition_point(time => time <= moment.micros()) - 1
}

const no_limit = Limit { from: 0, to: 0, gap: 0 }

// Lists each reading's most, then each reading's least, and then the limits that keep the levels
// from falling. After those come the limits up from each floor, those down to each, and those that
// keep the floors from falling. `contradiction_of` relies on that order.
fn limits_of(readings: [Reading], times: [Int], piled: [Size]) -> List<Limit> {
  proved require are_nodes(times), every reading in readings { has_ends(times, reading) }
  proved require are_positions(piled, readings)
  claim are_limits_of(result, readings, times, piled)

  readings.map(reading => upper_limit(reading, times))
    + readings.map(reading => lower_limit(reading, times))
    + List.filled_by(times.size - 1, node => Limit { from: node + 1, to: node, gap: 0 })
    + List.filled_by(piled.size, at => up_limit(readings[piled[at]], at, times))
    + List.filled_by(piled.size, at => down_limit(readings[piled[at]], at, times))
    + List.filled_by(piled.size, at => floor_step(readings, piled, at, times))
}

// A reading with no most keeps its place in the list, with a limit that says nothing.
fn upper_limit(reading: Reading, times: [Int]) -> Limit {
  proved require are_nodes(times), has_ends(times, reading)
  claim is_upper_limit(result, reading, times)

  most = reading.most() else return no_limit
  Limit {
    from: node_at_or_after(times, reading.span.from),
    to: node_at_or_after(times, reading.span.to),
    gap: most,
  }
}

fn lower_limit(reading: Reading, times: [Int]) -> Limit {
  proved require are_nodes(times), has_ends(times, reading)
  claim is_lower_limit(result, reading, times)

  Limit {
    from: node_at_or_after(times, reading.span.to),
    to: node_at_or_after(times, reading.span.from),
    gap: -reading.least(),
  }
}

// From a reading's floor up to its time, there's at most its depth and tolerance.
fn up_limit(reading: Reading, at: Size, times: [Int]) -> Limit {
  proved require are_nodes(times), has_ends(times, reading)
  claim is_up_limit(result, reading, at, times)

  Limit {
    from: times.size + at,
    to: node_at_or_after(times, reading.span.to),
    gap: reading.most_on_board(),
  }
}

fn down_limit(reading: Reading, at: Size, times: [Int]) -> Limit {
  proved require are_nodes(times), has_ends(times, reading)
  claim is_down_limit(result, reading, at, times)

  Limit {
    from: node_at_or_after(times, reading.span.to),
    to: times.size + at,
    gap: -reading.least(),
  }
}

fn floor_step(readings: [Reading], piled: [Size], at: Size, times: [Int]) -> Limit {
  proved require are_positions(piled, readings), at < piled.size
  claim is_floor_step(result, picked(readings, piled), at, times)

  if at == 0 or not readings[piled[at - 1]].shares_pile(readings[piled[at]]) { return no_limit }
  Limit { from: times.size + at, to: times.size + at - 1, gap: 0 }
}

fn contradiction_of(
  cycle: [Size],
  readings: [Reading],
  times: [Int],
  piled: [Size],
) -> Contradiction {
  claim result.deep == deep_of(cycle.sorted(), readings.size)
  claim result.shallow == shallow_of(cycle.sorted(), readings)
  claim are_rises_of(result.rises, cycle, first_floor_limit(readings, times), piled)
  claim not result.is_drop

  var deep = List<Size>(), shallow = List<Size>()
  for position in cycle.sorted() {
    if position < readings.size {
      if readings[position].most() is not none { shallow.push(position) }
    } else if position < 2 * readings.size {
      deep.push(position - readings.size)
    }
  }

  rises = rises_in(cycle, 2 * readings.size + times.size - 1, piled)
  Contradiction { deep, shallow, rises: rises.sorted_by(rise => readings[rise.earlier].span.to) }
}

// Each run of floors in a loop is a rise. The floors' limits start at position `first`.
fn rises_in(cycle: [Size], first: Int, piled: [Size]) -> List<Rise> {
  claim are_rises_of(result, cycle, first, piled)

  // Starting at a limit that leads to a time keeps each run in one piece.
  start = cycle.find_where(position => position < first + piled.size)
    else panic("floors alone make no loop")
  path = cycle[start..] + cycle[..start]
  var found = List<Rise>(), earlier: Size = 0
  for done, position in path {
    invariant found == rises_of(path[..done], first, piled)
      and earlier == last_earlier(path[..done], first, piled)

    at = position - first
    if 0 <= at < piled.size {
      earlier = piled[at]
    } else if piled.size <= at < 2 * piled.size {
      found.push(Rise { earlier, later: piled[at - piled.size] })
    }
  }

  found
}
