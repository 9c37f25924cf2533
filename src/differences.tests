const node_count = 5

type Node = Int where 0 <= it < node_count
type Rise = Int where -4 <= it <= 12

fn limits_of(drawn: [(Node, Node, Rise)]) -> List<Limit> {
  drawn.map(((from, to, rise)) => Limit { from, to, rise })
}

fn is_negative_loop(cycle: [Limit]) -> Bool {
  for at, limit in cycle {
    if limit.from != cycle[(at + 1) % cycle.size].to { return false }
  }

  cycle.sum(limit => limit.rise) < 0
}

test "either the levels meet every limit, or a loop shows that none can" (
  drawn: List<(Node, Node, Rise)>,
) {
  limits = limits_of(drawn)
  system = System.solve(node_count, limits) catch unsolvable {
    expect not unsolvable.cycles.is_empty()
    for cycle in unsolvable.cycles { expect is_negative_loop(cycle.map(at => limits[at])) }
    return
  }

  for limit in limits {
    expect system.levels[limit.to] - system.levels[limit.from] <= limit.rise
  }
}

test "a loop that adds up to exactly 0 can be met" {
  system = System.solve(2, limits_of([(0, 1, 3), (1, 0, -3)]))
  expect system.levels[1] - system.levels[0] == 3
}

test "separate loops are found together" {
  limits = limits_of([(0, 1, 2), (1, 0, -3), (2, 3, 0), (3, 2, -1)])
  expect System.solve(4, limits) fails Unsolvable { cycles: [[1, 0], [3, 2]] }
}
