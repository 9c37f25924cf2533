import ./model { Drawn }
import ./samples { hours, losing, on_board, reading }

test "only the readings that a contradiction needs are named, and only their stretch is in doubt" {
  readings = [
    reading(0, 10, 30),
    reading(10, 20, 50),
    reading(10, 30, 100, 5),
    reading(20, 30, 60),
    reading(25, 40, 15),
    reading(40, 50, 10),
  ]
  contradictions: List<Contradiction> = [Contradiction { deep: [1, 3], shallow: [2] }]
  expect find_disputes(readings) == [Dispute { span: hours(10, 30), contradictions }]
}

test "separate mistakes under one long reading are all named" {
  readings = [
    reading(0, 100, 100, 100),
    reading(50, 60, 10),
    reading(50, 60, 40),
    reading(0, 10, 30),
    reading(0, 10, 20),
  ]
  expect find_disputes(readings).flat_map(dispute => dispute.contradictions)
    == [Contradiction { deep: [3], shallow: [4] }, Contradiction { deep: [2], shallow: [1] }]
}

test "stretches that overlap are joined, and those that only touch aren't" {
  pair = [reading(0, 10, 100), reading(0, 10, 20)]
  expect find_disputes(pair + [reading(9, 20, 100), reading(9, 20, 20)]).map(one => one.span)
    == [hours(0, 20)]
  expect find_disputes(pair + [reading(10, 20, 100), reading(10, 20, 20)]).map(one => one.span)
    == [hours(0, 10), hours(10, 20)]
}

test "readings whose tolerances just touch agree" {
  expect find_disputes([reading(0, 10, 20, 5), reading(0, 10, 30, 5)]).is_empty()
  expect find_disputes([reading(0, 10, 20, 5), reading(0, 10, 31, 5)]).size == 1
}

// A reading of a board that may have lost half of what fell on it.
fn settled(board: Str, from: Int, to: Int, depth: Int) -> Reading {
  on_board(board, losing(50, reading(from, to, depth)))
}

test "a rise is inside a stretch only if both of its readings are" {
  readings = [reading(10, 20, 60), settled("a", 0, 20, 600), settled("a", 0, 10, 500)]
  found = Contradiction { deep: [], shallow: [0], rises: [Rise { earlier: 2, later: 1 }] }
  expect find_disputes(readings) == [Dispute { span: hours(0, 20), contradictions: [found] }]
}

test "a rise is cited only if its readings would agree without it" {
  (depth, found) = each(
    (200, Contradiction { deep: [], shallow: [], rises: [Rise { earlier: 0, later: 1 }] }),
    (201, Contradiction { deep: [1], shallow: [0] }),
  )

  expect find_disputes([settled("a", 0, 10, 100), settled("a", 0, 10, depth)])[0].contradictions
    == [found]
}

test "a contradiction with no deep reading is listed by the start of its first rise" {
  rise = [settled("a", 0, 10, 500), settled("a", 0, 20, 600), reading(10, 20, 60)]
  (from, is_rise_first) = each((5, false), (12, true))
  [dispute] = find_disputes(rise + [reading(from, from + 1, 9), reading(from, from + 1, 1)])
    else panic("one dispute")
  expect dispute.contradictions.map(found => found.deep.is_empty())
    == [is_rise_first, not is_rise_first]
}

fn agree_in_model(drawn: [Drawn], positions: [Size]) -> Bool {
  not model.possible_weathers(positions.map(at => drawn[at])).is_empty()
}

fn cover_count(drawn: [Drawn], positions: [Size], hour: Int) -> Int {
  positions.count(at => drawn[at].from <= hour < drawn[at].to)
}

test "each contradiction is real and has no spare reading, and the rest of its dispute agree" (
  drawn: [Drawn; 6],
) {
  all: List<Size> = [0, 1, 2, 3, 4, 5]
  for dispute in find_disputes(drawn.map(one => one.reading())) {
    var unnamed = all.filter(
      at => dispute.span.from <= samples.hour(drawn[at].from)
        and samples.hour(drawn[at].to) <= dispute.span.to
    )
    for found in dispute.contradictions {
      named = found.deep + found.shallow
      expect not agree_in_model(drawn, named)
      for spare in named {
        expect agree_in_model(drawn, named.filter(at => at != spare))
      }

      expect found.deep.sum(at => drawn[at].depth - drawn[at].tolerance)
        > found.shallow.sum(at => drawn[at].depth + drawn[at].tolerance)
      for hour in 0..model.hour_count {
        expect cover_count(drawn, found.deep, hour) <= cover_count(drawn, found.shallow, hour)
      }

      expect named.all(at => unnamed.has(at))
      unnamed.retain(at => not named.has(at))
    }

    expect agree_in_model(drawn, unnamed)
  }
}

fn named_readings(readings: [Reading]) -> List<Reading> {
  find_disputes(readings)
    .flat_map(dispute => dispute.contradictions)
    .flat_map(found => found.positions().map(at => readings[at]))
}

test "the order of the readings doesn't change which are named" (drawn: List<Drawn>) {
  readings = drawn.map(one => one.reading())
  expect named_readings(readings) == named_readings(readings.reversed())
}

test "a dispute that's searched in groups names no reading twice, whatever the order" (
  drawn: [Drawn; 100],
) {
  readings = drawn[..].map(one => one.reading())
  named = find_disputes(readings)
    .flat_map(dispute => dispute.contradictions)
    .flat_map(found => found.positions())
  expect Set.of(named).size == named.size
  expect named_readings(readings) == named_readings(readings.reversed())
}
