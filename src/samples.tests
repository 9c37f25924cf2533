// Short ways to write readings in tests, with times as hours.
import ./readings { Reading, Span }

pub fn hour(count: Int) -> Moment { Moment.from_seconds(count * 3600) }

pub fn hours(from: Int, to: Int) -> Span { Span { from: hour(from), to: hour(to) } }

pub fn reading(from: Int, to: Int, depth: Int, tolerance: Int = 0) -> Reading {
  Reading { span: hours(from, to), depth, tolerance }
}

// The board may have lost this much of what fell on it.
pub fn losing(percent: Int, reading: Reading) -> Reading {
  Reading { ..reading, share_left: 24 * (100 - percent) }
}

pub fn on_board(board: Str, reading: Reading) -> Reading { Reading { ..reading, board } }
