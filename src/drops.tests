import ./samples { hours, losing, thawed }

// In each test, the board may have lost half its snow by settling.
fn drop_in(readings: [Reading]) -> Contradiction? {
  find(readings.map(reading => losing(50, reading)))
}

test "a drop is more than the later reading has room for before settling" {
  expect drop_in([thawed(20, 40, 10, until: 5), thawed(10, 110, 10, until: 5)]) is none
  expect drop_in([thawed(20, 40, 10, until: 5), thawed(10, 111, 10, until: 5)])
    == Contradiction { deep: [1], shallow: [0], is_drop: true }
}

test "a drop may come in steps that are each allowed, or past a rougher reading" {
  between = each(thawed(15, 60, until: 5), thawed(15, 500, 500, until: 5))
  expect drop_in([thawed(10, 100, until: 5), between, thawed(20, 49, until: 5)])
    == Contradiction { deep: [0], shallow: [2], is_drop: true }
}

test "a drop needs the same board and sweep, some time, and no thaw in that time" {
  later = thawed(20, 0, until: 5)
  other = each(
    Reading { ..later, board: "b" },
    Reading { ..later, span: hours(1, 20) },
    thawed(10, 0, until: 5),
    thawed(20, 0, until: 15),
  )

  expect drop_in([thawed(10, 500, until: 5), other]) is none
}
