import ./readings { Thawed }
import ./samples { hour, losing, on_board, reading }

// A reading of board a, which was swept at hour 0, and may have lost half its snow without thaws.
fn thawed_until(until: Int, at: Int, depth: Int, tolerance: Int = 0) -> Reading {
  thawed = Thawed { until: hour(until), share_left: 24 * 50 }
  Reading { ..on_board("a", losing(100, reading(0, at, depth, tolerance))), thawed }
}

test "a drop is more than the later reading has room for before settling" {
  expect find([thawed_until(5, 20, 40, 10), thawed_until(5, 10, 110, 10)]) is none
  expect find([thawed_until(5, 20, 40, 10), thawed_until(5, 10, 111, 10)])
    == Drop { earlier: 1, later: 0 }
}

test "a drop may come in steps that are each allowed, or past a rougher reading" {
  between = each(thawed_until(5, 15, 60), thawed_until(5, 15, 500, 500))
  expect find([thawed_until(5, 10, 100), between, thawed_until(5, 20, 49)])
    == Drop { earlier: 0, later: 2 }
}

test "a drop needs the same board and sweep, some time, and no thaw in that time" {
  later = thawed_until(5, 20, 0)
  other = each(
    Reading { ..later, board: "b" },
    Reading { ..later, span: samples.hours(1, 20) },
    thawed_until(5, 10, 0),
    thawed_until(15, 20, 0),
  )

  expect find([thawed_until(5, 10, 500), other]) is none
}
