// Why the search in `greatest_gap` is exact. The argument doesn't depend on the heap's order,
// which only makes the search fast.
part of differences

// No solution raises a node by more than its room, compared with `from`.
spec fn System.bounds_every_solution(self, room: [Int?], from: Int) -> Bool {
  room.size == @levels.size and 0 <= from < room.size and every other: Levels {
    if @allows(other.values) {
      every node in 0..room.size {
        if room[node] is some(known) {
          other.values[node] - other.values[from] <= @levels[node] - @levels[from] + known
        }
      }
    }
  }
}

// The limit can't tighten the room of its end, or can't tighten it to less than the target's.
spec fn is_followed(limit: Limit, levels: [Int], room: [Int?], target: Int) -> Bool {
  room.size == levels.size
    and 0 <= target < room.size
    and meets(levels, limit)
    and if room[limit.from] is some(start) {
      (room[target] is some(enough) and enough <= start)
        or (room[limit.to] is some(end)
          and end <= start + limit.gap - (levels[limit.to] - levels[limit.from]))
    }
}

spec fn is_waiting(node: Int, room: [Int?], waiting: [Visit]) -> Bool {
  0 <= node < room.size and any visit in waiting { visit.node == node and room[node] == visit.room }
}

spec fn capped(room: Int?, cap: Int) -> Int {
  if room is some(known) { min(known, cap) } else { cap }
}

// Raising each node by its room, but by no more than the goal needs, gives a solution.
proof fn raising_reaches(system: System, room: [Int?], from: Size, to: Size, gap: Int) {
  require room.size == system.levels.size, from < room.size, to < room.size
  require room[from] is some(start) and start <= 0
  require every limit in system.limits { is_followed(limit, system.levels, room, to) }
  require not (room[to] is some(known) and system.levels[to] - system.levels[from] + known < gap)

  claim system.can_have_gap(from, to, gap)

  cap = gap - (system.levels[to] - system.levels[from])
  raised = Levels {
    values: range_list(0, room.size).map(node => system.levels[node] + capped(room[node], cap)),
  }

  prove system.allows(raised.values)
  prove raised.values[to] - raised.values[from] >= gap
}
