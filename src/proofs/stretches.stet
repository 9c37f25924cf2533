// Why the search in `find` takes just the stretches that the rule does. Each stretch that can't be
// right is among the candidates that are waiting, once it's trimmed to its readings. So a single
// stretch that leaves the heap first comes before them all.
part of stretches

spec fn Candidates.has(self, span: Span) -> Bool {
  @starts.from <= span.from <= @starts.to and @ends.from <= span.to <= @ends.to
}

spec fn has_ends(times: [Moment], span: Span) -> Bool {
  times.has(span.from) and times.has(span.to)
}

spec fn is_in_order(times: [Moment]) -> Bool {
  every later in 0..times.size {
    every earlier in 0..later { times[earlier] <= times[later] }
  }
}

spec fn is_in_order_of_start(readings: [Reading]) -> Bool {
  every later in 0..readings.size {
    every earlier in 0..later { readings[earlier].span.from <= readings[later].span.from }
  }
}

spec fn is_what_is_left(left: [Reading], readings: [Reading], taken: [Span]) -> Bool {
  (every reading in left { readings.has(reading) and not is_set_aside(reading, taken) })
    and every reading in readings { left.has(reading) or is_set_aside(reading, taken) }
}

spec fn none_is_missed(
  waiting: [Candidates],
  times: [Moment],
  readings: [Reading],
  taken: [Span],
) -> Bool {
  every span: Span {
    if has_ends(times, span) and is_contradictory(span, readings, taken) {
      any candidates in waiting { candidates.has(span) }
    }
  }
}

proof fn judged_by_what_is_left(
  span: Span,
  from: Moment,
  to: Moment,
  left: [Reading],
  readings: [Reading],
  taken: [Span],
) {
  require is_what_is_left(left, readings, taken), from <= span.from, span.to <= to
  claim if agree(between(left, from, to)) { not is_contradictory(span, readings, taken) }
  claim if span.from == from and span.to == to and not agree(between(left, from, to)) {
    is_contradictory(span, readings, taken)
  }

  fewer_agree(between(left, from, to), left_in(span, readings, taken))
}

proof fn setting_aside_settles(span: Span, stretch: Span, readings: [Reading], taken: [Span]) {
  claim if is_contradictory(span, readings, taken + [stretch]) {
    is_contradictory(span, readings, taken) and span != stretch
  }

  fewer_agree(left_in(span, readings, taken), left_in(span, readings, taken + [stretch]))
}

proof fn can_be_trimmed(span: Span, times: [Moment], readings: [Reading], taken: [Span]) {
  require every reading in readings { has_ends(times, reading.span) }
  require is_contradictory(span, readings, taken)
  claim any trimmed: Span {
    trimmed.is_inside(span)
      and has_ends(times, trimmed)
      and is_contradictory(trimmed, readings, taken)
  }

  inside = left_in(span, readings, taken)
  if inside.min_by(reading => reading.span.from) is some(first)
      and inside.max_by(reading => reading.span.to) is some(last) {
    trimmed = Span { from: first.span.from, to: last.span.to }
    fewer_agree(left_in(trimmed, readings, taken), inside)
  }
}

proof fn first_to_leave_is_next(
  stretch: Span,
  waiting: [Candidates],
  times: [Moment],
  readings: [Reading],
  taken: [Span],
) {
  require every reading in readings { has_ends(times, reading.span) }
  require none_is_missed(waiting, times, readings, taken),
    is_contradictory(stretch, readings, taken)
  require every candidates in waiting {
    every span: Span {
      if candidates.has(span) { not comes_before(span, stretch) }
    }
  }

  claim is_next_stretch(stretch, readings, taken)

  prove every other: Span {
    if is_contradictory(other, readings, taken) { not comes_before(other, stretch) }
  } by {
    can_be_trimmed(other, times, readings, taken)
  }
}

proof fn the_rest_agree(whole: Span, readings: [Reading], taken: [Span]) {
  require every reading in readings { reading.span.is_inside(whole) }
  require not is_contradictory(whole, readings, taken)
  claim agree(readings.filter(reading => not is_set_aside(reading, taken)))
}

spec fn between(readings: [Reading], from: Moment, to: Moment) -> [Reading] {
  readings.filter(reading => from <= reading.span.from and reading.span.to <= to)
}

pub proof fn stretch_disagrees(stretch: Span, found: [Span], readings: [Reading]) {
  require are_stretches(found, readings), found.has(stretch)
  claim not agree(readings.filter(reading => reading.span.is_inside(stretch)))
  claim stretch.from < stretch.to

  if found.find(stretch) is some(at) { prove is_contradictory(stretch, readings, found[..at]) }
}
