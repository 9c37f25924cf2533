// Solves systems of difference constraints: limits on how far one level may be above another.
// It knows nothing of snow. Levels are numbered from 0, and are called nodes.
part proofs/differences, proofs/cycles

// Says that `levels[to] - levels[from] <= gap`.
pub data Limit { from: Size, to: Size, gap: Int }

// Any levels at all, and any number, however large.
pub spec data Levels { values: List<Int> }
pub spec data Goal { value: Int }

pub spec fn meets(levels: [Int], limit: Limit) -> Bool {
  limit.from < levels.size
    and limit.to < levels.size
    and levels[limit.to] - levels[limit.from] <= limit.gap
}

// Limits that can all be met, with levels that meet them.
pub type System {
  pub readonly limits: List<Limit>,
  pub readonly levels: List<Int>,
  outgoing: List<List<Limit>>,  // The limits again, listed by their `from`.
}
  claim @outgoing.size == @levels.size
  claim every limit in @limits { meets(@levels, limit) }
  claim is_listed_by_origin(@outgoing, @limits)

pub spec fn System.allows(self, levels: [Int]) -> Bool {
  levels.size == @levels.size and every limit in @limits { meets(levels, limit) }
}

pub spec fn System.can_have_gap(self, from: Int, to: Int, gap: Int) -> Bool {
  0 <= from < @levels.size and 0 <= to < @levels.size and any other: Levels {
    @allows(other.values) and other.values[to] - other.values[from] >= gap
  }
}

// No solution has a greater gap, and some solution reaches any goal that isn't greater.
pub spec fn System.is_greatest_gap(self, from: Int, to: Int, gap: Int?) -> Bool {
  0 <= from < @levels.size
    and 0 <= to < @levels.size
    and (every other: Levels {
      if @allows(other.values) and gap is some(most) {
        other.values[to] - other.values[from] <= most
      }
    })
    and every goal: Goal {
      if not (gap is some(most) and most < goal.value) { @can_have_gap(from, to, goal.value) }
    }
}

spec fn is_listed_by_origin(outgoing: [List<Limit>], limits: [Limit]) -> Bool {
  (every limit in limits {
    limit.from < outgoing.size and outgoing[limit.from].has(limit)
  })
    and every node, listed in outgoing {
      every limit in listed { limit.from == node and limits.has(limit) }
    }
}

// Each cycle lists the positions of limits that lead around a loop and add up to less than 0, so
// that no levels can meet them. There's at least one cycle, and no two share a node.
pub data Unsolvable { cycles: List<List<Size>> }

pub spec fn limit_at(limits: [Limit], position: Int) -> Limit {
  limits.get(position) else Limit { from: 0, to: 0, gap: 0 }
}

// Leads backward: each limit starts where the next one ends.
pub spec fn is_path(path: [Size], limits: [Limit]) -> Bool {
  path.size > 0
    and (every position in path { position < limits.size })
    and every at in 1..path.size {
      limit_at(limits, path[at - 1]).from == limit_at(limits, path[at]).to
    }
}

pub spec fn is_loop(cycle: [Size], limits: [Limit]) -> Bool {
  is_path(cycle, limits)
    and limit_at(limits, cycle[cycle.size - 1]).from == limit_at(limits, cycle[0]).to
}

pub spec fn total_gap(path: [Size], limits: [Limit]) -> Int {
  path.sum(position => limit_at(limits, position).gap)
}

// Finds levels that meet all the limits, by the method of Bellman and Ford.
pub fn System.solve(node_count: Size, take limits: List<Limit>) -> System fails Unsolvable {
  require limits.all(limit => limit.from < node_count and limit.to < node_count)

  claim if succeeds {
    result.limits == old limits and result.levels.size == node_count
  }

  claim if fails Unsolvable { cycles } {
    cycles.size > 0 and every cycle in cycles {
      is_loop(cycle, old limits) and total_gap(cycle, old limits) < 0
    }
  }

  outgoing = positions_by_origin(node_count, limits)
  var agenda = Agenda(node_count)
  var levels = List.filled(node_count, 0)
  var lowered_by: List<Size?> = List.filled(node_count, none)
  spec var history = History { turn: 1, lowered_in: range_list(0, node_count).map(_ => 0) }
  while not limits.all(limit => slack(limit, levels) >= 0) {
    invariant history.explains(limits, levels, lowered_by)

    // Looking for loops costs as much as trying every limit, so it waits until as many are tried.
    var tried = 0
    while tried < limits.size and agenda.next() is some(node) {
      tried += outgoing[node].size
      for position in outgoing[node] {
        limit = limits[position]
        if slack(limit, levels) < 0 {
          levels[limit.to] = levels[limit.from] + limit.gap
          lowered_by[limit.to] = position
          spec history = history.after_lowering(limit.to)
          agenda.add(limit.to, limits, outgoing, lowered_by)
        }
      }
    }

    cycles = find_cycles(limits, lowered_by)
    prove every cycle in cycles { total_gap(cycle, limits) < 0 } by {
      lowering_path_falls(history, limits, levels, lowered_by, cycle)
    }

    if not cycles.is_empty() { fail Unsolvable { cycles } }
  }

  System { outgoing: list_by_origin(node_count, limits), limits, levels }
}

// Returns the most that `to` can be above `from` with every limit met, or none if there's no most.
//
// That's the length of the shortest path between them. A gap may be negative, but a limit's slack
// at the known levels never is, so this is Dijkstra's search on the slacks.
pub fn System.greatest_gap(self, from: Size, to: Size) -> Int? {
  require from < @levels.size and to < @levels.size

  claim @is_greatest_gap(from, to, result)

  // How far each node can be raised while `from` stays where it is.
  var room: List<Int?> = List.filled(@levels.size, none)
  var waiting = Heap<Visit>()
  room[from] = 0
  waiting.push(Visit { node: from, room: 0 }, has_less_room)
  while waiting.pop(has_less_room) is some(visit) {
    // The rooms are never too small, which makes the answer safe.
    invariant @bounds_every_solution(room, from)

    // Once nothing is waiting, they aren't too large either, which makes it tight.
    invariant every limit in @limits {
      is_followed(limit, @levels, room, to) or is_waiting(limit.from, room, waiting.items())
    }

    is_stale = room[visit.node] != visit.room
    if is_stale or is_at_most(room[to], visit.room) { continue }
    for done, limit in @outgoing[visit.node] {
      invariant room.size == @levels.size
        and is_at_most(room[from], 0)
        and room[visit.node] == visit.room
      invariant @bounds_every_solution(room, from)
      invariant every other in @limits {
        other.from == visit.node
          or is_followed(other, @levels, room, to)
          or is_waiting(other.from, room, waiting.items())
      }

      invariant every earlier in @outgoing[visit.node][..done] {
        is_followed(earlier, @levels, room, to)
      }

      offered = visit.room + slack(limit, @levels)
      if not is_at_most(room[limit.to], offered) {
        room[limit.to] = offered
        waiting.push(Visit { node: limit.to, room: offered }, has_less_room)
      }
    }
  }

  prove every goal: Goal {
    if not (room[to] is some(known) and @levels[to] - @levels[from] + known < goal.value) {
      @can_have_gap(from, to, goal.value)
    }
  } by {
    raising_reaches(self, room, from, to, goal.value)
  }

  @levels[to] - @levels[from] + try room[to]
}

data Visit { node: Size, room: Int }

fn has_less_room(a: Visit, b: Visit) -> Bool { a.room < b.room }

// None stands for a room without limit.
fn is_at_most(room: Int?, bound: Int) -> Bool { room is some(known) and known <= bound }

// How much further the levels could move apart. It's negative if they break the limit.
fn slack(limit: Limit, levels: [Int]) -> Int { limit.gap - (levels[limit.to] - levels[limit.from]) }

fn list_by_origin(node_count: Size, limits: [Limit]) -> List<List<Limit>> {
  claim result.size == node_count and is_listed_by_origin(result, limits)

  var outgoing = List.filled(node_count, List<Limit>())
  for limit in limits { outgoing[limit.from].push(limit) }

  outgoing
}

fn positions_by_origin(node_count: Size, limits: [Limit]) -> List<List<Size>> {
  var outgoing = List.filled(node_count, List<Size>())
  for position, limit in limits { outgoing[limit.from].push(position) }

  outgoing
}

// An outdated node is sure to be lowered again, unless a loop is found first.
type Progress = waiting | tried | outdated

// The nodes whose limits `solve` has yet to try at their present levels, oldest first. Passing over
// the outdated ones is Tarjan's idea. Without it, each node of a long chain would send a change of
// its own all the way down.
type Agenda { queue: Deque<Size>, progress: List<Progress> }

// Starts from the last node, since most of a timeline's limits lead to earlier ones.
fn Agenda.new(node_count: Size) -> Agenda {
  var queue = Deque<Size>()
  for node in reverse 0..node_count { queue.push_back(node) }

  Agenda { queue, progress: List.filled(node_count, Progress.waiting) }
}

fn Agenda.next(edit self) -> Size? {
  loop {
    node = try @queue.pop_front()
    if @progress[node] == :waiting {
      @progress[node] = :tried
      return node
    }
  }
}

// Adds a node that was just lowered, and outdates every node whose level was worked out from it.
fn Agenda.add(
  edit self,
  lowered: Size,
  limits: [Limit],
  outgoing: [List<Size>],
  lowered_by: [Size?],
) {
  if @progress[lowered] == :waiting { return }

  var pending: List<Size> = [lowered]
  while pending.pop() is some(node) {
    // If it wasn't tried, whatever was worked out from it is outdated already.
    if replace(edit @progress[node], :outdated) != :tried { continue }
    for position in outgoing[node] {
      to = limits[position].to
      if lowered_by[to] == position { pending.push(to) }
    }
  }

  @progress[lowered] = :waiting
  @queue.push_back(lowered)
}

// Follows each node back through the limits that last lowered it, and returns the loops. The limits
// of such a loop always add up to less than 0.
fn find_cycles(limits: [Limit], lowered_by: [Size?]) -> List<List<Size>> {
  proved require lead_to_their_nodes(limits, lowered_by)
  claim every cycle in result {
    is_loop(cycle, limits) and all_lowered(cycle, limits, lowered_by)
  }

  var cycles = List<List<Size>>()
  var reached_from: List<Size?> = List.filled(lowered_by.size, none)
  for start in 0..lowered_by.size {
    var node = start
    while reached_from[node] is none and lowered_by[node] is some(position) {
      reached_from[node] = start
      node = limits[position].from
    }

    if reached_from[node] == start { cycles.push(cycle_through(node, limits, lowered_by)) }
  }

  cycles
}

fn cycle_through(start: Size, limits: [Limit], lowered_by: [Size?]) -> List<Size> {
  proved require lead_to_their_nodes(limits, lowered_by)
  claim is_loop(result, limits) and all_lowered(result, limits, lowered_by)

  var cycle = List<Size>(), node = start
  loop {
    invariant if cycle.is_empty() {
      node == start
    } else {
      is_path(cycle, limits)
        and limit_at(limits, cycle[0]).to == start
        and limit_at(limits, cycle[cycle.size - 1]).from == node
    }

    position = lowered_by[node] else panic("every node of a loop has been lowered")
    cycle.push(position)
    node = limits[position].from
    if node == start { return cycle }
  }
}
