// Why limits on levels say exactly what the readings do: any weather that fits the readings gives
// levels that meet the limits, and any such levels come from some weather that fits.
part of timeline

spec fn are_nodes(times: [Int]) -> Bool {
  times.size >= 2
    and times[0] == Int.min_value()
    and times[times.size - 1] == Int.max_value()
    and every later in 0..times.size {
      every earlier in 0..later { times[earlier] < times[later] }
    }
}

spec fn has_ends(times: [Int], reading: Reading) -> Bool {
  times.has(reading.span.from.micros()) and times.has(reading.span.to.micros())
}

spec fn joins(limit: Limit, times: [Int], from: Moment, to: Moment) -> Bool {
  limit.from < times.size
    and limit.to < times.size
    and times[limit.from] == from.micros()
    and times[limit.to] == to.micros()
}

spec fn is_upper_limit(limit: Limit, reading: Reading, times: [Int]) -> Bool {
  most = reading.most_fallen() else return limit == no_limit
  joins(limit, times, reading.span.from, reading.span.to) and limit.gap == most
}

spec fn is_lower_limit(limit: Limit, reading: Reading, times: [Int]) -> Bool {
  joins(limit, times, reading.span.to, reading.span.from)
    and limit.gap == min(reading.tolerance - reading.depth, 0)
}

spec fn is_step_limit(limit: Limit, node: Int) -> Bool {
  limit.from == node + 1 and limit.to == node and limit.gap == 0
}

spec fn is_up_limit(limit: Limit, reading: Reading, at: Int, times: [Int]) -> Bool {
  limit.from == times.size + at
    and times.get(limit.to) == reading.span.to.micros()
    and limit.gap == reading.depth + reading.tolerance
}

spec fn is_down_limit(limit: Limit, reading: Reading, at: Int, times: [Int]) -> Bool {
  times.get(limit.from) == reading.span.to.micros()
    and limit.to == times.size + at
    and limit.gap == min(reading.tolerance - reading.depth, 0)
}

spec fn is_floor_step(limit: Limit, piled: [Reading], at: Int, times: [Int]) -> Bool {
  if 0 < at < piled.size and in_same_pile(piled[at - 1], piled[at]) {
    is_step_limit(limit, times.size + at - 1)
  } else {
    limit == no_limit
  }
}

spec fn are_limits_of(limits: [Limit], readings: [Reading], times: [Int], piled: [Size]) -> Bool {
  count = readings.size
  first = first_floor_limit(readings, times)
  times.size >= 1
    and are_positions(piled, readings)
    and limits.size == first + 3 * piled.size
    and every at, limit in limits {
      if at < count {
        is_upper_limit(limit, readings[at], times)
      } else if at < 2 * count {
        is_lower_limit(limit, readings[at - count], times)
      } else if at < first {
        is_step_limit(limit, at - 2 * count)
      } else if at < first + piled.size {
        is_up_limit(limit, readings[piled[at - first]], at - first, times)
      } else if at < first + 2 * piled.size {
        is_down_limit(
          limit,
          readings[piled[at - first - piled.size]],
          at - first - piled.size,
          times,
        )
      } else {
        is_floor_step(limit, picked(readings, piled), at - first - 2 * piled.size, times)
      }
    }
}

proof fn weather_gives_levels(timeline: Timeline, weather: Weather) {
  require weather.fits(timeline.readings)
  claim any levels: Levels {
    timeline.system.allows(levels.values)
      and every node, time in timeline.times { levels.values[node] == weather.fallen_before(time) }
  }

  piled = picked(timeline.readings, timeline.piled)
  rises_give_floors(weather, piled)
  floors = lowest_floors(weather, piled)
  levels = Levels { values: timeline.times.map(time => weather.fallen_before(time)) + floors }
  first = first_floor_limit(timeline.readings, timeline.times)
  prove every at, limit in timeline.system.limits { differences.meets(levels.values, limit) } by {
    if first <= at < first + piled.size { prove is_floor(floors, at - first, weather, piled) }
  }
}

// All the snow between each node and the next falls at one time, which `places` gives.
spec fn weather_of(levels: [Int], places: [Int]) -> Weather {
  count = max(min(places.size, levels.size - 1), 0)
  Weather {
    falls: range_list(0, count)
      .map(node => Fall { at: places[node], depth: levels[node + 1] - levels[node] }),
  }
}

spec fn are_places(places: [Int], times: [Int]) -> Bool {
  places.size == times.size - 1
    and every node, place in places { times[node] <= place < times[node + 1] }
}

proof fn falls_add_up_to_level(levels: [Int], places: [Int], time: Int, node: Int) {
  require places.size < levels.size, 0 <= node <= places.size
  require every at, place in places { (place < time) == (at < node) }
  claim weather_of(levels, places).fallen_before(time) == levels[node] - levels[0]

  if places.size > 0 {
    last = places.size - 1
    falls_add_up_to_level(levels, places[..last], time, min(node, last))
    prove weather_of(levels, places).falls
      == weather_of(levels, places[..last]).falls
        + [Fall { at: places[last], depth: levels[last + 1] - levels[last] }]
  }
}

proof fn levels_give_weather(timeline: Timeline, levels: [Int], places: [Int]) {
  require timeline.system.allows(levels), are_places(places, timeline.times)
  claim weather_of(levels, places).fits(timeline.readings)

  weather = weather_of(levels, places)
  limits = timeline.system.limits
  count = timeline.readings.size
  prove every node, time in timeline.times {
    weather.fallen_before(time) == levels[node] - levels[0]
  } by {
    falls_add_up_to_level(levels, places, time, node)
  }

  prove every node in 0..places.size { levels[node] <= levels[node + 1] } by {
    prove is_step_limit(limits[2 * count + node], node)
  }

  prove every at, reading in timeline.readings { weather.allows(reading) } by {
    prove is_upper_limit(limits[at], reading, timeline.times)
  }

  levels_give_rises(timeline, levels, weather)
}

proof fn levels_give_rises(timeline: Timeline, levels: [Int], weather: Weather) {
  require timeline.system.allows(levels)
  require every node, time in timeline.times {
    weather.fallen_before(time) == levels[node] - levels[0]
  }

  claim every earlier in timeline.readings {
    every later in timeline.readings { weather.allows_rise(earlier, later) }
  }

  times = timeline.times
  piled = picked(timeline.readings, timeline.piled)
  floors = range_list(0, piled.size).map(at => levels[times.size + at] - levels[0])

  floors_give_rises(weather, piled, floors)
}

// `first` and `last` are the nearest nodes to the window's ends, going inward.
spec fn are_inside(times: [Int], window: Span, first: Int, last: Int) -> Bool {
  0 < first < times.size
    and times[first - 1] < window.from.micros() <= times[first]
    and 0 <= last < times.size - 1
    and times[last] <= window.to.micros() < times[last + 1]
}

// The same, going outward.
spec fn are_around(times: [Int], window: Span, first: Int, last: Int) -> Bool {
  0 <= first < times.size - 1
    and times[first] <= window.from.micros() < times[first + 1]
    and 0 < last < times.size
    and times[last - 1] < window.to.micros() <= times[last]
}

// Where the window cuts between two nodes, their snow can all fall outside it.
proof fn snow_can_miss(timeline: Timeline, levels: [Int], window: Span, first: Int, last: Int) {
  require timeline.system.allows(levels)
  require are_inside(timeline.times, window, first, last)
  claim could_be_as_little(timeline.readings, window, levels[max(first, last)] - levels[first])

  times = timeline.times
  places = range_list(0, times.size - 1)
    .map(node => if node < first { times[node] } else { times[node + 1] - 1 })
  levels_give_weather(timeline, levels, places)
  falls_add_up_to_level(levels, places, window.from.micros(), first)
  falls_add_up_to_level(levels, places, window.to.micros(), max(first, last))
}

// It can also all fall inside it.
proof fn snow_can_hit(
  timeline: Timeline,
  levels: [Int],
  window: Span,
  first: Int,
  last: Int,
  amount: Int,
) {
  require timeline.system.allows(levels), window.from < window.to
  require are_around(timeline.times, window, first, last)
  require amount <= levels[last] - levels[first]
  claim could_be_as_much(timeline.readings, window, amount)

  times = timeline.times
  places = range_list(0, times.size - 1)
    .map(node => if node == first { window.from.micros() } else { times[node] })
  levels_give_weather(timeline, levels, places)
  falls_add_up_to_level(levels, places, window.from.micros(), first)
  falls_add_up_to_level(levels, places, window.to.micros(), last)
}

proof fn gap_gives_least(timeline: Timeline, window: Span, first: Int, last: Int, gap: Int) {
  require are_inside(timeline.times, window, first, last), first < last
  require timeline.system.is_greatest_gap(last, first, gap)
  claim every weather: Weather {
    if weather.fits(timeline.readings) { -gap <= weather.snow_in(window) }
  } by {
    weather_gives_levels(timeline, weather)
  }

  claim could_be_as_little(timeline.readings, window, -gap)

  prove timeline.system.can_have_gap(last, first, Goal { value: gap }.value)
  prove every other: Levels {
    if timeline.system.allows(other.values) and other.values[first] - other.values[last] >= gap {
      could_be_as_little(timeline.readings, window, -gap)
    }
  } by {
    snow_can_miss(timeline, other.values, window, first, last)
  }
}

proof fn gap_gives_most(timeline: Timeline, window: Span, first: Int, last: Int, gap: Int?) {
  require are_around(timeline.times, window, first, last), window.from < window.to
  require timeline.system.is_greatest_gap(first, last, gap)
  claim every weather: Weather {
    if weather.fits(timeline.readings) and gap is some(most) { weather.snow_in(window) <= most }
  } by {
    weather_gives_levels(timeline, weather)
  }

  claim every goal: Goal {
    if timeline.system.can_have_gap(first, last, goal.value) {
      could_be_as_much(timeline.readings, window, goal.value)
    }
  } by {
    prove every other: Levels {
      if timeline.system.allows(other.values)
          and other.values[last] - other.values[first] >= goal.value {
        could_be_as_much(timeline.readings, window, goal.value)
      }
    } by {
      snow_can_hit(timeline, other.values, window, first, last, goal.value)
    }
  }
}
