import ./samples { hour, hours }

fn settling(rate: Percent, limit: Percent) -> Allowance {
  Allowance { settling: Settling { rate, limit } }
}

test "a board loses the rate for each day, up to the limit" {
  expect settling(10, 30).share_left(hours(0, 36)) == 85 * 24
  expect settling(10, 30).share_left(hours(0, each(72, 73, 10_000))) == 70 * 24
}

test "the time is rounded up to whole hours, and the percentage isn't rounded" {
  span = Span { from: hour(0) + 30m, to: hour(0) + 30m + each(1us, 59m, 1h) }
  expect settling(1, 30).share_left(span) == whole_share - 1
  expect settling(1, 30).share_left(Span { from: hour(0), to: hour(1) + 1us }) == whole_share - 2
}

test "something is always left after settling, even for thousands of years" {
  span = Span { from: Moment.epoch() - 1us * (1 << 58), to: Moment.epoch() + 1us * (1 << 58) }
  expect settling(99, 99).share_left(span) == 24
}

test "nothing is lost with no allowance, or with a rate or a limit of 0" {
  expect each(Allowance {}, settling(0, 30), settling(10, 0)).share_left(hours(0, 99))
    == whole_share
}

test "a thaw may take everything, unless it only touches the span or has no length" {
  allowance = Allowance { thaws: [hours(30, 40), hours(5, 5), hours(10, 20)] }
  expect allowance.share_left(each(hours(0, 11), hours(12, 13), hours(39, 50), hours(0, 50))) == 0
  expect allowance.share_left(each(hours(0, 10), hours(20, 30), hours(40, 50))) == whole_share
  expect Allowance { ..settling(10, 30), thaws: allowance.thaws }.share_left(hours(0, 11)) == 0
}

test "a thawed span keeps the end of its last thaw, and what settling alone would leave" {
  allowance = Allowance { ..settling(24, 30), thaws: [hours(14, 18), hours(19, 19), hours(2, 4)] }
  expect allowance.thawed(hours(0, 20)) == Thawed { until: hour(18), share_left: 80 * 24 }
  expect allowance.thawed(hours(0, 15)) == Thawed { until: hour(15), share_left: 85 * 24 }
  expect allowance.thawed(hours(0, 14)) == Thawed { until: hour(4), share_left: 86 * 24 }
  expect allowance.thawed(hours(4, 14)) is none
}
