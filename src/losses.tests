import ./samples { hour, hours }

fn settling(rate: Percent, limit: Percent) -> Allowance {
  Allowance { settling: Settling { rate, limit } }
}

test "a board loses the rate for each day, up to the limit" {
  expect settling(10, 30).share_left(hours(0, 36)) == 85 * 24
  expect settling(10, 30).share_left(hours(0, each(72, 73, 10_000))) == 70 * 24
}

test "the time is rounded up to whole hours, and the percentage isn't rounded" {
  span = Span { from: hour(0) + 30m, to: hour(0) + 30m + each(1us, 59m, 1h) }
  expect settling(1, 30).share_left(span) == whole_share - 1
  expect settling(1, 30).share_left(Span { from: hour(0), to: hour(1) + 1us }) == whole_share - 2
}

test "something is always left after settling, even for thousands of years" {
  span = Span { from: Moment.epoch() - 1us * (1 << 58), to: Moment.epoch() + 1us * (1 << 58) }
  expect settling(99, 99).share_left(span) == 24
}

test "nothing is lost with no allowance, or with a rate or a limit of 0" {
  expect each(Allowance {}, settling(0, 30), settling(10, 0)).share_left(hours(0, 99))
    == whole_share
}

// The most that could have fallen on a board that holds 120 mm.
fn most_in(allowance: Allowance, span: Span) -> Int? { allowance.reading("a", span, 120, 0).most() }

test "a thaw may take everything, unless it only touches the span or has no length" {
  allowance = Allowance { thaws: [hours(30, 40), hours(5, 5), hours(10, 20)] }
  expect most_in(allowance, each(hours(0, 11), hours(12, 13), hours(39, 50), hours(0, 50))) is none
  expect most_in(allowance, each(hours(0, 10), hours(20, 30), hours(40, 50))) == 120
  expect most_in(Allowance { ..settling(10, 30), thaws: allowance.thaws }, hours(0, 11)) is none
}

test "a thawed span keeps the end of its last thaw, and what settling alone would leave" {
  allowance = Allowance { ..settling(24, 30), thaws: [hours(14, 18), hours(19, 19), hours(2, 4)] }
  (to, until, percent_left) = each((20, 18, 80), (15, 15, 85), (14, 4, 86))
  expect allowance.thawed(hours(0, to)) == Thawed { until: hour(until) }
  expect allowance.share_left(hours(0, to)) == percent_left * 24
  expect allowance.thawed(hours(4, 14)) is none
}

test "a reading is the same whether the allowance makes it or gives its fields" {
  allowance = Allowance { ..settling(10, 30), thaws: [hours(2, 4)] }
  span = each(hours(0, 20), hours(4, 20))
  expect allowance.reading("a", span, 120, 5) == Reading {
    span,
    depth: 120,
    tolerance: 5,
    share_left: allowance.share_left(span),
    thawed: allowance.thawed(span),
    board: "a",
  }
}
