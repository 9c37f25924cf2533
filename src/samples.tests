// Short ways to write readings in tests, with times as hours.
import ./readings { Reading, Span, Thawed }

pub fn hour(count: Int) -> Moment { Moment.from_seconds(count * 3600) }

pub fn hours(from: Int, to: Int) -> Span { Span { from: hour(from), to: hour(to) } }

pub fn reading(from: Int, to: Int, depth: Int, tolerance: Int = 0) -> Reading {
  Reading { span: hours(from, to), depth, tolerance }
}

// The board may have lost this much of what fell on it, by settling.
pub fn losing(percent: Int, reading: Reading) -> Reading {
  Reading { ..reading, share_left: 24 * (100 - percent) }
}

// A reading of board a, which was swept at hour 0. The last thaw ended at hour `until`, or else was
// still going on at the reading, so that no earlier reading can make a drop with it.
pub fn thawed(at: Int, depth: Int, tolerance: Int = 0, until: Int? = none) -> Reading {
  Reading {
    ..reading(0, at, depth, tolerance),
    board: "a",
    thawed: Thawed { until: hour(until else at) },
  }
}

pub fn on_board(board: Str, reading: Reading) -> Reading { Reading { ..reading, board } }
