import ./samples { hours, on_board, reading }

test "a rise is the later reading's least, less the earlier one's depth and tolerance" {
  readings = [reading(0, 30, 650, 10), reading(0, 16, 500, 10)]
  rise = Rise { earlier: 1, later: 0 }
  expect rise.least(readings) == 130
  expect rise.span(readings) == hours(16, 30)
}

test "each pile's readings come together, in order of time and then of depth" {
  readings = [
    on_board("a", reading(0, 9, 10)),
    on_board("a", reading(9, 12, 10)),
    on_board("b", reading(0, 7, 10)),
    reading(0, 6, 10),
    on_board("a", reading(0, 5, 30)),
    on_board("a", reading(0, 5, 20)),
  ]
  expect in_piles(readings) == [5, 4, 0, 2, 1]
}
