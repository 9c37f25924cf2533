// Why a loop of limits that adds up to less than 0 is a contradiction. In any weather, the levels
// end the loop where they began. They climb along its shallow readings, and come down along its
// deep ones, its rises and the steps between.
part of timeline

spec fn shallow_of(path: [Size], readings: [Reading]) -> [Size] {
  path.filter(position => position < readings.size and readings[position].most_fallen() is not none)
}

spec fn deep_of(path: [Size], reading_count: Size) -> [Size] {
  last = path.last() else return []
  earlier = deep_of(path[..path.size - 1], reading_count)
  if reading_count <= last < 2 * reading_count { earlier + [last - reading_count] } else { earlier }
}

// A loop leaves each floor that it comes to, so the floors' levels don't matter.
spec fn level_at(weather: Weather, times: [Int], node: Int) -> Int {
  if times.get(node) is some(time) { weather.fallen_before(time) } else { 0 }
}

spec fn climb(weather: Weather, times: [Int], limit: Limit) -> Int {
  level_at(weather, times, limit.to) - level_at(weather, times, limit.from)
}

spec fn total_climb(weather: Weather, times: [Int], path: [Size], limits: [Limit]) -> Int {
  path.sum(position => climb(weather, times, limit_at(limits, position)))
}

proof fn climbs_add_up(weather: Weather, times: [Int], path: [Size], limits: [Limit]) {
  require is_path(path, limits)
  claim total_climb(weather, times, path, limits)
    == level_at(weather, times, limit_at(limits, path[0]).to)
      - level_at(weather, times, limit_at(limits, path[path.size - 1]).from)

  if path.size > 1 { climbs_add_up(weather, times, path[..path.size - 1], limits) }
}

proof fn sides_are_positions(path: [Size], readings: [Reading], count: Size) {
  require count == readings.size
  claim are_positions(deep_of(path, count), readings)
  claim are_positions(shallow_of(path, readings), readings)
}

proof fn sides_add_up(
  weather: Weather,
  path: [Size],
  limits: [Limit],
  readings: [Reading],
  count: Size,
  times: [Int],
  piled: [Size],
) {
  require are_nodes(times), are_limits_of(limits, readings, times, piled), count == readings.size
  require every position in path { position < limits.size }
  require are_positions(deep_of(path, count), readings)
  require are_positions(shallow_of(path, readings), readings)

  spec deep = picked(readings, deep_of(path, count))
  spec shallow = picked(readings, shallow_of(path, readings))

  spec first = first_floor_limit(readings, times)

  claim total_gap(path, limits)
    == total_most(shallow) - total_least(deep) + floor_gap(path, limits, first)
  claim if weather.only_adds() {
    total_climb(weather, times, path, limits)
      <= weather.total_snow(shallow)
        - weather.total_snow(deep)
        + floor_climb(weather, times, path, limits, first)
  }

  if path.last() is some(last) {
    earlier = path[..path.size - 1]
    sides_are_positions(earlier, readings, count)
    sides_add_up(weather, earlier, limits, readings, count, times, piled)
    earlier_deep = picked(readings, deep_of(earlier, count))
    earlier_shallow = picked(readings, shallow_of(earlier, readings))
    if last < count {
      prove is_upper_limit(limits[last], readings[last], times)
      prove deep == earlier_deep
      if readings[last].most_fallen() is none {
        prove shallow == earlier_shallow
      } else {
        prove shallow == earlier_shallow + [readings[last]]
      }
    } else if last < 2 * count {
      prove is_lower_limit(limits[last], readings[last - count], times)
      prove deep == earlier_deep + [readings[last - count]] and shallow == earlier_shallow
    } else if last >= first {
      prove deep == earlier_deep and shallow == earlier_shallow
    } else {
      prove is_step_limit(limits[last], last - 2 * count)
      prove deep == earlier_deep and shallow == earlier_shallow
      prove if weather.only_adds() { climb(weather, times, limits[last]) <= 0 }
    }
  }
}

proof fn loop_is_contradiction(
  cycle: [Size],
  found: Contradiction,
  limits: [Limit],
  readings: [Reading],
  times: [Int],
  piled: [Size],
) {
  require are_nodes(times), are_piled(piled, readings), readings.size <= 1 << 48
  require are_limits_of(limits, readings, times, piled)
  require are_rises_of(found.rises, cycle, first_floor_limit(readings, times), piled)
  require is_loop(cycle, limits), total_gap(cycle, limits) < 0
  require found.deep == deep_of(cycle.sorted(), readings.size)
  require found.shallow == shallow_of(cycle.sorted(), readings), not found.is_drop
  claim found.is_real(readings)

  sorted = cycle.sorted()
  sides_are_positions(sorted, readings, readings.size)
  first = first_floor_limit(readings, times)
  sides_add_up(Weather { falls: [] }, sorted, limits, readings, readings.size, times, piled)
  loop_gives_rises(found.rises, Weather { falls: [] }, cycle, limits, readings, times, piled)
  prove floor_gap(sorted, limits, first) == floor_gap(cycle, limits, first)
  prove every weather: Weather {
    if weather.only_adds() {
      weather.total_snow(picked(readings, found.deep))
          + weather.total_between(paired(readings, found.rises))
        <= weather.total_snow(picked(readings, found.shallow))
    }
  } by {
    climbs_add_up(weather, times, cycle, limits)
    sides_add_up(weather, sorted, limits, readings, readings.size, times, piled)
    loop_gives_rises(found.rises, weather, cycle, limits, readings, times, piled)
  }
}

proof fn real_contradiction_rules_out(found: Contradiction, all: [Reading]) {
  require found.is_real(all)
  claim not agree(all)

  if not found.is_drop {
    readings.contradiction_rules_out(
      picked(all, found.deep),
      paired(all, found.rises),
      picked(all, found.shallow),
      all,
    )
  }
}
