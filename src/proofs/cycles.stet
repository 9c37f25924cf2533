// Why a loop of the limits that last lowered their nodes adds up to less than 0. Such a limit has
// no slack when it's used, and less than none once its `from` is lowered again. In a loop, that has
// happened to the limit that starts at whichever node was lowered last.
part of differences

// Each lowering takes a turn. This has the next turn, and the one in which each node was last
// lowered.
spec data History { turn: Int, lowered_in: List<Int> }

spec fn History.after_lowering(self, node: Int) -> History {
  require 0 <= node < @lowered_in.size

  History { turn: @turn + 1, lowered_in: @lowered_in.with_item_at(node, @turn) }
}

spec fn History.explains(self, limits: [Limit], levels: [Int], lowered_by: [Size?]) -> Bool {
  @lowered_in.size == levels.size
    and lowered_by.size == levels.size
    and lead_to_their_nodes(limits, lowered_by)
    and (every turn in @lowered_in { turn < @turn })
    and every node in 0..levels.size {
      if lowered_by[node] is some(position) {
        limit = limit_at(limits, position)
        @is_used_up(levels, limit.from, node, limit.gap)
      }
    }
}

// The levels differ by more than `gap`, or by just that much with `to` lowered later than `from`.
spec fn History.is_used_up(self, levels: [Int], from: Int, to: Int, gap: Int) -> Bool {
  @lowered_in.size == levels.size
    and 0 <= from < levels.size
    and 0 <= to < levels.size
    and (gap < levels[to] - levels[from]
      or (gap == levels[to] - levels[from] and @lowered_in[from] < @lowered_in[to]))
}

spec fn lead_to_their_nodes(limits: [Limit], lowered_by: [Size?]) -> Bool {
  every node in 0..lowered_by.size {
    if lowered_by[node] is some(position) { position < limits.size and limits[position].to == node }
  }
}

spec fn all_lowered(path: [Size], limits: [Limit], lowered_by: [Size?]) -> Bool {
  every position in path {
    node = limit_at(limits, position).to
    node < lowered_by.size and lowered_by[node] == position
  }
}

proof fn lowering_path_falls(
  history: History,
  limits: [Limit],
  levels: [Int],
  lowered_by: [Size?],
  path: [Size],
) {
  require history.explains(limits, levels, lowered_by)
  require is_path(path, limits), all_lowered(path, limits, lowered_by)
  claim history.is_used_up(
    levels,
    limit_at(limits, path[path.size - 1]).from,
    limit_at(limits, path[0]).to,
    total_gap(path, limits),
  )

  if path.size > 1 {
    lowering_path_falls(history, limits, levels, lowered_by, path[..path.size - 1])
  }
}
