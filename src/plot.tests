import ./model { Drawn, hour_count }
import ./samples { hours, reading, thawed }

test "a dispute holds back the windows that overlap it, and no others" {
  plot = Plot([reading(0, 10, 30), reading(10, 20, 100), reading(10, 20, 20), reading(20, 30, 5)])
  expect plot.bounds(hours(0, 10)) == Bounds { least: 30, most: 30 }
  expect plot.bounds(hours(20, 30)) == Bounds { least: 5, most: 5 }
  expect plot.bounds(each(hours(0, 11), hours(12, 13), hours(19, 30), hours(0, 30))) is none
}

test "a second board that repeats the deeper reading doesn't get it advertised" {
  plot = Plot([reading(0, 10, 100), reading(0, 10, 20), reading(0, 10, 100)])
  expect plot.bounds(hours(0, 10)) is none
}

test "any bounds that are given are exact, for the readings that overlap no dispute" (
  drawn: [Drawn; 4],
) {
  plot = Plot(drawn.map(one => one.reading()))
  expect plot.disputes.is_empty() == not model.possible_weathers(drawn).is_empty()
  undisputed = drawn.filter(one => plot.bounds(hours(one.from, one.to)) is not none)
  weathers = model.possible_weathers(undisputed)
  for from in 0..=hour_count {
    for to in from..=hour_count {
      bounds = plot.bounds(hours(from, to)) else continue
      expect (bounds.least, bounds.most) == model.least_and_most(weathers, from, to)
    }
  }
}

test "if there's a dispute and just one reading is wrong, the truth is within any bounds" (
  drawn: [Drawn; 4],
) {
  plot = Plot(drawn.map(one => one.reading()))
  if plot.disputes.is_empty() { return }
  for wrong in 0..drawn.size {
    weathers = model.possible_weathers(drawn[..wrong] + drawn[wrong + 1..])
    if weathers.is_empty() { continue }
    for from in 0..=hour_count {
      for to in from..=hour_count {
        bounds = plot.bounds(hours(from, to)) else continue
        (least, most) = model.least_and_most(weathers, from, to)
        expect bounds.least <= least
        if bounds.most is some(limit) { expect most is some(known) and known <= limit }
      }
    }
  }
}

test "a reading that takes part in no contradiction never widens bounds or takes them away" (
  drawn: [Drawn; 4],
  added: Drawn,
) {
  if added.takes_part_in_contradiction(drawn) { return }
  before = Plot(drawn.map(one => one.reading()))
  after = Plot(before.readings + [added.reading()])
  for from in 0..=hour_count {
    for to in from..=hour_count {
      wide = before.bounds(hours(from, to)) else continue
      narrow = after.bounds(hours(from, to)) else panic("a consistent reading took bounds away")
      expect narrow.least >= wide.least
      if wide.most is some(limit) { expect narrow.most is some(most) and most <= limit }
    }
  }
}

test "a sound reading beside a dispute narrows its window's bounds, and one that overlaps it isn't used" {
  readings: List<Reading> = [reading(0, 10, 30, 10), reading(10, 20, 100), reading(10, 20, 20)]
  expect Plot(readings + [reading(0, 10, 35, 10)]).bounds(hours(0, 10))
    == Bounds { least: 25, most: 40 }
  expect Plot(readings + [reading(0, 11, 35, 10)]).bounds(hours(0, 10))
    == Bounds { least: 20, most: 40 }
}

test "no figure uses a rise whose readings overlap a dispute, even if the rise itself doesn't" {
  rise: List<Reading> = [thawed(20, 500), thawed(30, 650)]
  expect Plot(rise).bounds(hours(20, 30)) == Bounds { least: 150, most: none }
  expect Plot(rise + [reading(0, 10, 100), reading(0, 10, 20)]).bounds(hours(20, 30))
    == Bounds { least: 0, most: none }
}
