// Solves systems of difference constraints: limits on how far one level may be above another.
// It knows nothing of snow. Levels are numbered from 0, and are called nodes.

// Says that `levels[to] - levels[from] <= rise`.
pub data Limit { from: Size, to: Size, rise: Int }

// Limits that can all be met, with levels that meet them.
pub type System { pub readonly limits: List<Limit>, pub readonly levels: List<Int> }

// Each cycle lists the positions of limits that lead around a loop and add up to less than 0, so
// that no levels can meet them. There's at least one cycle, and no two share a node.
pub data Unsolvable { cycles: List<List<Size>> }

// Finds levels that meet all the limits, by the method of Bellman and Ford.
pub fn System.solve(node_count: Size, take limits: List<Limit>) -> System fails Unsolvable {
  require limits.all(limit => limit.from < node_count and limit.to < node_count)

  order = sweep_order(limits)
  var levels = List.filled(node_count, 0)
  var lowered_by: List<Size?> = List.filled(node_count, none)
  while not limits.all(limit => levels[limit.to] - levels[limit.from] <= limit.rise) {
    for position in order {
      limit = limits[position]
      if levels[limit.to] - levels[limit.from] > limit.rise {
        levels[limit.to] = levels[limit.from] + limit.rise
        lowered_by[limit.to] = position
      }
    }

    cycles = find_cycles(limits, lowered_by)
    if not cycles.is_empty() { fail Unsolvable { cycles } }
  }

  System { limits, levels }
}

// Orders the limits as a sweep down the nodes and then back up. One pass then follows a chain of
// limits for as long as it keeps its direction, and not for just one step.
fn sweep_order(limits: [Limit]) -> List<Size> {
  var order: List<Size> = List.filled_by(limits.size, position => position)
  order.sort_by_int(position => {
    limit = limits[position]
    if limit.to < limit.from { -limit.from } else { limit.from }
  })

  order
}

// Follows each node back through the limits that last lowered it, and returns the loops. The limits
// of such a loop always add up to less than 0.
fn find_cycles(limits: [Limit], lowered_by: [Size?]) -> List<List<Size>> {
  var cycles = List<List<Size>>()
  var reached_from: List<Size?> = List.filled(lowered_by.size, none)
  for start in 0..lowered_by.size {
    var node = start
    while reached_from[node] is none and lowered_by[node] is some(position) {
      reached_from[node] = start
      node = limits[position].from
    }

    if reached_from[node] == start { cycles.push(cycle_through(node, limits, lowered_by)) }
  }

  cycles
}

fn cycle_through(start: Size, limits: [Limit], lowered_by: [Size?]) -> List<Size> {
  var cycle = List<Size>(), node = start
  loop {
    position = lowered_by[node] else panic("every node of a loop has been lowered")
    cycle.push(position)
    node = limits[position].from
    if node == start { return cycle }
  }
}
