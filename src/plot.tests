import ./model { Drawn, hour_count }
import ./samples { hours, reading }

test "a dispute holds back the windows that overlap it, and no others" {
  plot = Plot([reading(0, 10, 30), reading(10, 20, 100), reading(10, 20, 20), reading(20, 30, 5)])
  expect plot.bounds(hours(0, 10)) == Bounds { least: 30, most: 30 }
  expect plot.bounds(hours(20, 30)) == Bounds { least: 5, most: 5 }
  expect plot.bounds(each(hours(0, 11), hours(12, 13), hours(19, 30), hours(0, 30))) is none
}

test "a second board that repeats the deeper reading doesn't get it advertised" {
  plot = Plot([reading(0, 10, 100), reading(0, 10, 20), reading(0, 10, 100)])
  expect plot.bounds(hours(0, 10)) is none
}

// Leaves out each reading that contradicts those before it.
fn believe_in_order(drawn: [Drawn]) -> List<model.Weather> {
  var weathers = model.possible_weathers([])
  for one in drawn {
    if weathers.any(weather => one.allows(weather)) {
      weathers.retain(weather => one.allows(weather))
    }
  }

  weathers
}

test "any bounds that are given are exact, whichever reading is believed" (drawn: [Drawn; 4]) {
  plot = Plot(drawn.map(one => one.reading()))
  expect plot.disputes.is_empty() == not model.possible_weathers(drawn).is_empty()
  for believed in drawn {
    weathers = believe_in_order([believed] + drawn[..])
    for from in 0..=hour_count {
      for to in from..=hour_count {
        bounds = plot.bounds(hours(from, to)) else continue
        expect (bounds.least, bounds.most) == model.least_and_most(weathers, from, to)
      }
    }
  }
}

test "a reading that's added beside a dispute narrows bounds or holds them back" (
  drawn: [Drawn; 4],
  added: Drawn,
) {
  before = Plot(drawn.map(one => one.reading()))
  after = Plot(before.readings + [added.reading()])
  for from in 0..=hour_count {
    for to in from..=hour_count {
      narrow = after.bounds(hours(from, to)) else continue
      wide = before.bounds(hours(from, to)) else panic("adding a reading settled a dispute")
      expect narrow.least >= wide.least
      if wide.most is some(limit) { expect narrow.most is some(most) and most <= limit }
    }
  }
}

test "a reading that takes part in no contradiction never widens bounds or takes them away" (
  drawn: [Drawn; 4],
  added: Drawn,
) {
  if added.takes_part_in_contradiction(drawn) { return }
  before = Plot(drawn.map(one => one.reading()))
  after = Plot(before.readings + [added.reading()])
  for from in 0..=hour_count {
    for to in from..=hour_count {
      wide = before.bounds(hours(from, to)) else continue
      narrow = after.bounds(hours(from, to)) else panic("a consistent reading took bounds away")
      expect narrow.least >= wide.least
      if wide.most is some(limit) { expect narrow.most is some(most) and most <= limit }
    }
  }
}

test "a sound reading beside a dispute keeps its window's bounds, unless it overlaps the dispute" {
  readings: List<Reading> = [reading(0, 10, 30, 10), reading(10, 20, 100), reading(10, 20, 20)]
  expect Plot(readings + [reading(0, 10, 35, 10)]).bounds(hours(0, 10))
    == Bounds { least: 25, most: 40 }
  expect Plot(readings + [reading(0, 11, 35, 10)]).bounds(hours(0, 10)) is none
}
