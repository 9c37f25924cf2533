import ./model { Drawn, hour_count }
import ./samples { hours, losing, reading, thawed }

fn bounds_of(take readings: List<Reading>, from: Int, to: Int) -> (Int, Int?) {
  timeline = Timeline.new(readings)
  (timeline.least(hours(from, to)), timeline.most(hours(from, to)))
}

fn contradictions_in(take readings: List<Reading>) -> List<Contradiction> {
  _ = Timeline.new(readings) catch inconsistent { return inconsistent.contradictions }
  []
}

test "a window that matches a reading gets its tolerance, but never less than 0" {
  expect bounds_of([reading(0, 10, 100, 5)], 0, 10) == (95, 105)
  expect bounds_of([reading(0, 10, 2, 5)], 0, 10) == (0, 7)
}

test "a reading that the window cuts may have fallen on either side" {
  readings: List<Reading> = [reading(0, 10, 100), reading(10, 20, 30), reading(20, 30, 7)]
  expect bounds_of(readings, 5, 25) == (30, 137)
  expect bounds_of(readings, 10, 25) == (30, 37)
  expect bounds_of(readings, 2, 8) == (0, 100)
}

test "one board's reading is subtracted from another's" {
  expect bounds_of([reading(0, 24, 200, 5), reading(0, 10, 60, 5)], 10, 24) == (130, 150)
}

test "two overlapping readings inside a third prove snow in their overlap" {
  expect bounds_of([reading(0, 6, 70), reading(4, 10, 60), reading(0, 10, 100)], 4, 6) == (30, 30)
}

test "there's no most for a time that nothing measured" {
  expect bounds_of([], 0, 5) == (0, none)
  expect bounds_of([reading(0, 4, 10), reading(5, 9, 20)], 0, 9) == (30, none)
  expect bounds_of([reading(0, 4, 10)], -1, 4) == (10, none)
  expect bounds_of([reading(0, 4, 10)], 0, 5) == (10, none)
}

test "nothing falls in an empty window" {
  at = each(-1, 0, 2, 4)
  expect bounds_of([reading(0, 4, 10)], at, at) == (0, 0)
}

test "a part can't be deeper than the whole" {
  expect Timeline.new([reading(0, 10, 50, 5), reading(2, 4, 61, 5)]) fails Inconsistent {
    contradictions: [Contradiction { deep: [1], shallow: [0], rises: [], is_drop: false }],
  }

  expect bounds_of([reading(0, 10, 50, 5), reading(2, 4, 60, 5)], 0, 10) == (55, 55)
}

test "snow that may have been lost raises a reading's most, rounded up, and leaves its least" {
  expect bounds_of([losing(15, reading(0, 36, 330, 10))], 0, 36) == (320, 400)
  expect bounds_of([losing(15, reading(0, 36, 331, 10))], 0, 36) == (321, 402)
  expect bounds_of([losing(99, reading(0, 36, 0))], 0, 36) == (0, 0)
  expect bounds_of([losing(99, reading(0, 36, 1_000_000_000, 1_000_000_000))], 0, 36)
    == (0, 200_000_000_000)
}

test "a board that may have lost everything keeps its least, and has no most" {
  expect bounds_of([thawed(10, 40, 5)], 0, 10) == (35, none)
  expect bounds_of([thawed(10, 0)], 0, 10) == (0, none)
  expect bounds_of([thawed(10, 40, 5), reading(2, 4, 900)], 0, 10) == (900, none)
}

test "a part can't be deeper than the whole was before it settled" {
  whole = losing(15, reading(0, 36, 330, 10))
  expect bounds_of([whole, reading(2, 4, 400)], 0, 36) == (400, 400)
  found = Contradiction { deep: [1], shallow: [0] }
  expect contradictions_in([whole, reading(2, 4, 401)]) == [found]
  expect found.allowed([whole]) == 400
}

test "a rise proves snow whatever the board lost, even across a rougher reading" {
  readings: List<Reading> = [thawed(30, 650, 10), thawed(23, 570, 40), thawed(16, 500, 10)]
  expect bounds_of(readings, 16, 30) == (130, none)
  expect bounds_of(readings, 16, 23) == (20, none)
  expect bounds_of(readings, 17, 30) == (30, none)
}

test "rises add up, and a fall between them takes nothing away" {
  readings: List<Reading> = [thawed(1, 100), thawed(2, 150), thawed(3, 20), thawed(4, 50)]
  expect bounds_of(readings, 1, 4) == (80, none)
}

test "a rise needs the same board and the same sweep" {
  later = thawed(30, 650)
  other = each(Reading { ..later, board: "b" }, Reading { ..later, span: hours(1, 30) })
  expect bounds_of([thawed(16, 500), other], 16, 30) == (0, none)
  expect bounds_of(
    [Reading { ..thawed(16, 500), board: none }, Reading { ..later, board: none }],
    16,
    30,
  ) == (0, none)
}

test "leaving out a reading's rises leaves its drops" {
  expect bounds_of([thawed(16, 500), thawed(30, 650).without_rises()], 16, 30) == (0, none)
  expect contradictions_in([thawed(16, 500, until: 5), thawed(30, 50, until: 5).without_rises()])
    == [Contradiction { deep: [0], shallow: [1], is_drop: true }]
}

test "rises can't add up to more than another board has room for" {
  readings: List<Reading> = [
    thawed(3, 20),
    thawed(4, 50),
    thawed(1, 100),
    thawed(2, 150),
    reading(1, 4, 79),
  ]
  found = Contradiction {
    deep: [],
    shallow: [4],
    rises: [Rise { earlier: 2, later: 3 }, Rise { earlier: 0, later: 1 }],
  }

  expect contradictions_in(readings) == [found]
  expect found.needed(readings) == 80
}

test "a board can't rise in no time" {
  expect bounds_of([thawed(5, 108, 9), thawed(5, 90, 9)], 0, 5) == (99, none)
  expect Timeline.new([thawed(5, 109, 9), thawed(5, 90, 9)]) fails Inconsistent {
    contradictions: [
      Contradiction {
        deep: [],
        shallow: [],
        rises: [Rise { earlier: 1, later: 0 }],
        is_drop: false,
      },
    ],
  }
}

// Adds the readings one at a time, and leaves out each that contradicts those before it.
test "every window's bounds match the model's, and never widen" (drawn: [Drawn; 6]) {
  var readings = List<Reading>(), weathers = model.possible_weathers([])
  for added in drawn {
    with_added = readings + [added.reading()]
    if not weathers.any(weather => added.allows(weather)) {
      expect Timeline.new(with_added) fails Inconsistent { .. }
      continue
    }

    weathers.retain(weather => added.allows(weather))
    for from in 0..=hour_count {
      for to in from..=hour_count {
        (least, most) = bounds_of(with_added, from, to)
        expect (least, most) == model.least_and_most(weathers, from, to)

        (old_least, old_most) = bounds_of(readings, from, to)
        expect least >= old_least
        if old_most is some(before) { expect most is some(after) and after <= before }
      }
    }

    readings = with_added
  }
}
