// Why the contradictions that are named have no spare reading, and leave none behind.
part of disputes

spec fn is_among(found: Contradiction, positions: [Size]) -> Bool {
  every position in found.named() { positions.has(position) }
}

spec fn left_unnamed(positions: [Size], named: [Contradiction]) -> [Size] {
  positions.filter(position => not any found in named { found.names(position) })
}

proof fn fewer_positions_agree(all: [Reading], more: [Size], fewer: [Size]) {
  require are_positions(more, all), every position in fewer { more.has(position) }
  claim are_positions(fewer, all)
  claim if agree(picked(all, more)) { agree(picked(all, fewer)) }
}

proof fn still_needs(larger: Contradiction, smaller: Contradiction, spare: Int, all: [Reading]) {
  require larger.needs(spare, all), is_among(smaller, larger.named())
  claim smaller.needs(spare, all)

  fewer_positions_agree(
    all,
    larger.named().filter(position => position != spare),
    smaller.named().filter(position => position != spare),
  )
}

proof fn is_named_fairly(dispute: Dispute, inside: [Size], found: [Span], readings: [Reading]) {
  require are_stretches(found, readings), is_unbroken(dispute.span, found)
  require every position in inside {
    position < readings.size and readings[position].span.is_inside(dispute.span)
  }

  require every position, reading in readings {
    if reading.span.is_inside(dispute.span) {
      any member in inside { member == position }
    }
  }

  require every one in dispute.contradictions {
    one.is_real(readings) and one.is_minimal(readings) and is_among(one, inside)
  }

  require agree(picked(readings, left_unnamed(inside, dispute.contradictions)))
  claim dispute.is_justified(readings)

  unnamed = picked(readings, left_unnamed(inside, dispute.contradictions))
  prove every position, reading in readings {
    not reading.span.is_inside(dispute.span)
      or (any one in dispute.contradictions { one.names(position) })
      or unnamed.has(reading)
  }

  prove dispute.names_enough(readings)
  prove any stretch in found {
    stretch.is_inside(dispute.span) and stretch.from == dispute.span.from
  }

  if dispute.contradictions.is_empty()
      and found.first_where(stretch => stretch.is_inside(dispute.span)) is some(stretch) {
    stretch_disagrees(stretch, found, readings)
  }
}
