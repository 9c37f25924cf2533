import ./model
import ./samples { hours, reading }

test "readings that agree have no stretch" {
  expect find([]).is_empty()
  expect find([reading(0, 10, 30), reading(5, 20, 40)]).is_empty()
}

test "the shortest stretch goes first, and settles the longer ones that needed its readings" {
  expect find([reading(0, 30, 50), reading(10, 20, 900), reading(8, 21, 40)]) == [hours(8, 21)]
}

test "of two stretches that are as long, the earlier is taken" {
  expect find([reading(6, 18, 50), reading(6, 12, 300), reading(0, 12, 40)]) == [hours(0, 12)]
}

test "a reading that sticks out of a stretch isn't set aside" {
  readings = [reading(0, 40, 150), reading(20, 40, 400), reading(0, 6, 100), reading(0, 6, 20)]
  expect find(readings) == [hours(0, 6), hours(0, 40)]
}

test "a stretch may be a microsecond long, or thousands of years" {
  (from, to) = each((-1, 0), (0, 1), (-(1 << 58), 1 << 58))
  span = Span { from: Moment.epoch() + 1us * from, to: Moment.epoch() + 1us * to }
  shallow = Reading { span, depth: 1, tolerance: 0 }
  expect find([shallow, Reading { ..shallow, depth: 2 }]) == [span]
}

// Tries every stretch of whole hours, shortest first, and starts again after each that it takes.
fn find_slowly(readings: [Reading]) -> List<Span> {
  hour_count = 24
  var every_stretch = List<Span>()
  for length in 1..=hour_count {
    for from in 0..=hour_count - length { every_stretch.push(hours(from, from + length)) }
  }

  var found = List<Span>(), left = copy readings
  while every_stretch.first_where(span => not can_be_right(left.filter(one => lies_in(one, span))))
      is some(stretch) {
    found.push(stretch)
    left.retain(one => not lies_in(one, stretch))
  }

  found
}

fn lies_in(one: Reading, span: Span) -> Bool {
  span.from <= one.span.from and one.span.to <= span.to
}

// The timeline is compared with a model of its own.
fn can_be_right(readings: [Reading]) -> Bool {
  _ = Timeline.new(readings) catch _ { return false }
  true
}

type Start = Int where 0 <= it <= 16
type Length = Int where 1 <= it <= 8

test "the stretches are those that trying every one finds" (
  drawn: [(Start, Length, model.Depth, model.Tolerance); 16],
) {
  readings =
    drawn.map(((from, length, depth, tolerance)) => reading(from, from + length, depth, tolerance))
  expect find(readings) == find_slowly(readings)
}
