const node_count = 5

type Node = Int where 0 <= it < node_count
type Gap = Int where -4 <= it <= 12

fn limits_of(drawn: [(Node, Node, Gap)]) -> List<Limit> {
  drawn.map(((from, to, gap)) => Limit { from, to, gap })
}

fn is_negative_loop(cycle: [Limit]) -> Bool {
  for at, limit in cycle {
    if limit.from != cycle[(at + 1) % cycle.size].to { return false }
  }

  cycle.sum(limit => limit.gap) < 0
}

test "either the levels meet every limit, or a loop shows that none can" (
  drawn: List<(Node, Node, Gap)>,
) {
  limits = limits_of(drawn)
  system = System.solve(node_count, limits) catch unsolvable {
    expect not unsolvable.cycles.is_empty()
    for cycle in unsolvable.cycles { expect is_negative_loop(cycle.map(at => limits[at])) }
    return
  }

  for limit in limits {
    expect system.levels[limit.to] - system.levels[limit.from] <= limit.gap
  }
}

test "a loop that adds up to exactly 0 can be met" {
  system = System.solve(2, limits_of([(0, 1, 3), (1, 0, -3)]))
  expect system.levels[1] - system.levels[0] == 3
}

test "separate loops are found together" {
  limits = limits_of([(0, 1, 2), (1, 0, -3), (2, 3, 0), (3, 2, -1)])
  expect System.solve(4, limits) fails Unsolvable { cycles: [[1, 0], [3, 2]] }
}

// The shortest of all the paths that have at most `steps` limits.
fn shortest_path(limits: [Limit], from: Int, to: Int, steps: Int) -> Int? {
  var lengths: List<Int> = if from == to { [0] } else { [] }
  for limit in limits {
    if steps > 0
        and limit.from == from
        and limit.to != from
        and shortest_path(limits, limit.to, to, steps - 1) is some(rest) {
      lengths.push(limit.gap + rest)
    }
  }

  lengths.min()
}

test "the greatest gap is the length of the shortest path" (
  drawn: List<(Node, Node, Gap)>,
  from: Node,
  to: Node,
) {
  limits = limits_of(drawn)
  system = System.solve(node_count, limits) catch _ { return }
  expect system.greatest_gap(from, to) == shortest_path(limits, from, to, node_count - 1)
}

test "a detour can be shorter, and a node that no path reaches has no greatest gap" {
  system = System.solve(3, limits_of([(0, 1, 5), (0, 2, 7), (2, 1, -4)]))
  expect system.greatest_gap(0, 1) == 3
  expect system.greatest_gap(1, 0) is none
}
