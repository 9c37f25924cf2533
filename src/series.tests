import ./samples { on_board, reading, thawed }

test "a thaw starts a new spell in the same pile, and a reading with no thaw is in no spell" {
  readings = [
    thawed(20, 10, until: 15),
    thawed(9, 30, until: 5),
    on_board("a", reading(0, 2, 10)),
    thawed(9, 20, until: 5),
    on_board("b", thawed(7, 10, until: 5)),
  ]
  expect Series.spell.positions_in(readings) == [3, 1, 0, 4]
  expect Series.pile.positions_in(readings) == [2, 3, 1, 0, 4]
}
