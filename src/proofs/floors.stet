// Why the floors in a loop of limits add up to its rises. A path that starts at a time leaves each
// run of floors from a reading that leads to the one where it came in.
part of timeline

spec fn first_floor_limit(readings: [Reading], times: [Int]) -> Int {
  2 * readings.size + times.size - 1
}

spec fn Layout.first_floor_limit(self) -> Int { 2 * @readings + @steps }

// The reading of the path's last limit that goes up from a floor.
spec fn last_earlier(path: [Size], first: Int, piled: [Size]) -> Size {
  last = path.last() else return 0
  if first <= last < first + piled.size { return piled[last - first] }
  last_earlier(path[..path.size - 1], first, piled)
}

spec fn rises_of(path: [Size], first: Int, piled: [Size]) -> [Rise] {
  last = path.last() else return []
  before = path[..path.size - 1]
  at = last - first - piled.size
  if 0 <= at < piled.size {
    rises_of(before, first, piled)
      + [Rise { earlier: last_earlier(before, first, piled), later: piled[at] }]
  } else {
    rises_of(before, first, piled)
  }
}

spec fn floor_gap(path: [Size], limits: [Limit], first: Int) -> Int {
  path.sum(position => if position >= first { limit_at(limits, position).gap } else { 0 })
}

spec fn floor_climb(
  weather: Weather,
  times: [Int],
  path: [Size],
  limits: [Limit],
  first: Int,
) -> Int {
  path.sum(position => if position >= first {
    climb(weather, times, limit_at(limits, position))
  } else {
    0
  })
}

// The rises account for the path's floors, apart from a last run of them that it hasn't left.
spec fn accounts_for_floors(
  rises: [Rise],
  earlier: Size,
  weather: Weather,
  path: [Size],
  limits: [Limit],
  readings: [Reading],
  times: [Int],
  piled: [Size],
) -> Bool {
  if not (are_among(rises, readings) and are_positions(piled, readings)) { return false }
  pairs = paired(readings, rises)
  first = first_floor_limit(readings, times)
  gaps = floor_gap(path, limits, first) + total_least_rise(pairs)
  climbed = floor_climb(weather, times, path, limits, first) + weather.total_between(pairs)
  at = if path.last() is some(last) { limit_at(limits, last).from - times.size } else { -1 }
  (every pair in pairs { pair.earlier.leads_to(pair.later) })
    and if at < 0 {
      gaps == 0 and climbed == 0
    } else {
      at < piled.size
        and earlier < readings.size
        and readings[earlier].leads_to(readings[piled[at]])
        and gaps == readings[earlier].depth + readings[earlier].tolerance
        and climbed == weather.fallen_before(readings[earlier].span.to.micros())
    }
}

proof fn floors_add_up(
  weather: Weather,
  path: [Size],
  limits: [Limit],
  readings: [Reading],
  times: [Int],
  piled: [Size],
) {
  require are_nodes(times),
    are_piled(piled, readings),
    are_limits_of(limits, readings, times, piled)
  require path.size == 0 or (is_path(path, limits) and limit_at(limits, path[0]).to < times.size)

  spec first = first_floor_limit(readings, times)

  claim accounts_for_floors(
    rises_of(path, first, piled),
    last_earlier(path, first, piled),
    weather,
    path,
    limits,
    readings,
    times,
    piled,
  )

  if path.last() is some(last) {
    before = path[..path.size - 1]
    floors_add_up(weather, before, limits, readings, times, piled)
    one_more_limit(weather, before, last, limits, readings, times, piled)
  }
}

proof fn one_more_limit(
  weather: Weather,
  before: [Size],
  last: Size,
  limits: [Limit],
  readings: [Reading],
  times: [Int],
  piled: [Size],
) {
  spec first = first_floor_limit(readings, times)
  spec path = before + [last]

  require are_nodes(times),
    are_piled(piled, readings),
    are_limits_of(limits, readings, times, piled)
  require last < limits.size
  require if before.last() is some(end) {
    limit_at(limits, end).from == limits[last].to
  } else {
    limits[last].to < times.size
  }

  require accounts_for_floors(
    rises_of(before, first, piled),
    last_earlier(before, first, piled),
    weather,
    before,
    limits,
    readings,
    times,
    piled,
  )

  claim accounts_for_floors(
    rises_of(path, first, piled),
    last_earlier(path, first, piled),
    weather,
    path,
    limits,
    readings,
    times,
    piled,
  )

  limit = limits[last]
  rises = rises_of(before, first, piled)
  earlier = last_earlier(before, first, piled)
  prove path[..path.size - 1] == before
  prove floor_gap(path, limits, first)
    == floor_gap(before, limits, first) + if last >= first { limit.gap } else { 0 }
  prove floor_climb(weather, times, path, limits, first)
    == floor_climb(weather, times, before, limits, first)
      + if last >= first { climb(weather, times, limit) } else { 0 }

  // The limit joins two times, leads up from a floor or down to one, or joins two floors.
  at = last - first
  if at < 0 {
    prove limit.from < times.size and limit.to < times.size
    prove rises_of(path, first, piled) == rises
    prove accounts_for_floors(
      rises,
      last_earlier(path, first, piled),
      weather,
      path,
      limits,
      readings,
      times,
      piled,
    )
  } else if at < piled.size {
    prove is_up_limit(limit, readings[piled[at]], at, times)
    prove rises_of(path, first, piled) == rises and last_earlier(path, first, piled) == piled[at]
    prove accounts_for_floors(rises, piled[at], weather, path, limits, readings, times, piled)
  } else if at < 2 * piled.size {
    later = piled[at - piled.size]
    prove is_down_limit(limit, readings[later], at - piled.size, times)
    more = rises + [Rise { earlier, later }]
    prove rises_of(path, first, piled) == more
    prove are_among(more, readings)
    prove paired(readings, more)
      == paired(readings, rises) + [Pair { earlier: readings[earlier], later: readings[later] }]
    prove accounts_for_floors(
      more,
      last_earlier(path, first, piled),
      weather,
      path,
      limits,
      readings,
      times,
      piled,
    )
  } else {
    prove is_floor_step(limit, picked(readings, piled), at - 2 * piled.size, times)
    prove rises_of(path, first, piled) == rises and last_earlier(path, first, piled) == earlier
    prove accounts_for_floors(rises, earlier, weather, path, limits, readings, times, piled)
  }
}

spec fn turned(cycle: [Size], start: Int) -> [Size] {
  if 0 <= start < cycle.size { cycle[start..] + cycle[..start] } else { cycle }
}

spec fn are_rises_of(rises: [Rise], cycle: [Size], first: Int, piled: [Size]) -> Bool {
  any start in 0..cycle.size {
    cycle[start] < first + piled.size
      and is_permutation(rises, rises_of(turned(cycle, start), first, piled))
  }
}

proof fn turned_is_loop(cycle: [Size], start: Int, limits: [Limit]) {
  require is_loop(cycle, limits), 0 <= start < cycle.size
  claim is_loop(turned(cycle, start), limits), turned(cycle, start)[0] == cycle[start]
  claim is_permutation(turned(cycle, start), cycle)
}

spec fn are_floors_of_loop(
  rises: [Rise],
  weather: Weather,
  cycle: [Size],
  limits: [Limit],
  readings: [Reading],
  times: [Int],
) -> Bool {
  if not are_among(rises, readings) { return false }
  pairs = paired(readings, rises)
  first = first_floor_limit(readings, times)
  (every pair in pairs { pair.earlier.leads_to(pair.later) })
    and floor_gap(cycle, limits, first) == -total_least_rise(pairs)
    and floor_climb(weather, times, cycle, limits, first) == -weather.total_between(pairs)
}

proof fn order_is_ignored(
  rises: [Rise],
  other_rises: [Rise],
  weather: Weather,
  cycle: [Size],
  other_cycle: [Size],
  limits: [Limit],
  readings: [Reading],
  times: [Int],
) {
  require are_floors_of_loop(other_rises, weather, other_cycle, limits, readings, times)
  require is_permutation(rises, other_rises), is_permutation(cycle, other_cycle)
  claim are_floors_of_loop(rises, weather, cycle, limits, readings, times)

  prove is_permutation(paired(readings, rises), paired(readings, other_rises))
}

proof fn loop_gives_rises(
  rises: [Rise],
  weather: Weather,
  cycle: [Size],
  limits: [Limit],
  readings: [Reading],
  times: [Int],
  piled: [Size],
) {
  spec first = first_floor_limit(readings, times)

  require are_nodes(times),
    are_piled(piled, readings),
    are_limits_of(limits, readings, times, piled)
  require is_loop(cycle, limits), are_rises_of(rises, cycle, first, piled)

  claim are_floors_of_loop(rises, weather, cycle, limits, readings, times)

  prove every start in 0..cycle.size {
    if cycle[start] < first + piled.size
        and is_permutation(rises, rises_of(turned(cycle, start), first, piled)) {
      are_floors_of_loop(rises, weather, cycle, limits, readings, times)
    }
  } by {
    path = turned(cycle, start)
    turned_is_loop(cycle, start, limits)
    floors_add_up(weather, path, limits, readings, times, piled)
    order_is_ignored(
      rises,
      rises_of(path, first, piled),
      weather,
      cycle,
      path,
      limits,
      readings,
      times,
    )
  }
}
