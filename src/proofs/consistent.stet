// Why readings that take part in no contradiction change no stretch: with them or without, each
// step of the rule finds the same spans contradictory, and so takes the same one.
part of stretches

proof fn same_verdict(span: Span, taken: [Span], readings: [Reading], more: [Reading]) {
  require adds_no_contradiction(more, readings)
  claim is_contradictory(span, readings, taken) == is_contradictory(span, more, taken)

  few = left_in(span, readings, taken)
  many = left_in(span, more, taken)
  fewer_agree(many, few)
  if agree(few) {
    kept = many.filter(reading => reading.repeats_one_of(readings))
    added = many.filter(reading => not reading.repeats_one_of(readings))
    repeats_agree(few, kept)
    consistent_readings_fit_in(kept, added, more)
  }
}

proof fn start_alike(
  count: Int,
  before: [Span],
  after: [Span],
  readings: [Reading],
  more: [Reading],
) {
  require are_stretches(before, readings), are_stretches(after, more)
  require adds_no_contradiction(more, readings), 0 <= count <= min(before.size, after.size)
  claim before[..count] == after[..count]

  if count > 0 {
    last = count - 1
    start_alike(last, before, after, readings, more)
    same_verdict(before[last], before[..last], readings, more)

    // Each is contradictory for both lists, so neither comes before the other.
    same_verdict(after[last], after[..last], readings, more)
  }
}

proof fn none_is_left(span: Span, readings: [Reading], found: [Span]) {
  require are_stretches(found, readings)
  claim not is_contradictory(span, readings, found)

  fewer_agree(
    readings.filter(reading => not is_set_aside(reading, found)),
    left_in(span, readings, found),
  )
}

pub proof fn consistent_readings_change_none(
  before: [Span],
  after: [Span],
  readings: [Reading],
  more: [Reading],
) {
  require are_stretches(before, readings), are_stretches(after, more)
  require adds_no_contradiction(more, readings)
  claim before == after

  count = min(before.size, after.size)
  start_alike(count, before, after, readings, more)
  if count < before.size {
    same_verdict(before[count], before[..count], readings, more)
    none_is_left(before[count], more, after)
  }

  if count < after.size { none_is_left(after[count], readings, before) }
}
