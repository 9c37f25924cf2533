// Why the contradictions that are named have no spare reading, and leave none behind.
part of search

spec fn is_among(found: Contradiction, positions: [Size]) -> Bool {
  every position in found.named() { positions.has(position) }
}

spec fn left_unnamed(positions: [Size], named: [Contradiction]) -> [Size] {
  positions.filter(position => not any found in named { found.names(position) })
}

proof fn fewer_positions_agree(all: [Reading], more: [Size], fewer: [Size]) {
  require are_positions(more, all), every position in fewer { more.has(position) }
  claim are_positions(fewer, all)
  claim if agree(picked(all, more)) { agree(picked(all, fewer)) }
}

proof fn both_name_enough(
  first: [Contradiction],
  last: [Contradiction],
  rest: [Size],
  inside: [Size],
  all: [Reading],
) {
  require are_positions(inside, all), every position in rest { inside.has(position) }
  require every position in inside {
    rest.has(position) or any found in first { found.names(position) }
  }

  require every found in first { is_among(found, inside) }
  require every found in last { is_among(found, rest) }
  require agree(picked(all, left_unnamed(rest, last)))
  claim every found in first + last { is_among(found, inside) }
  claim agree(picked(all, left_unnamed(inside, first + last)))

  fewer_positions_agree(all, left_unnamed(rest, last), left_unnamed(inside, first + last))
}

proof fn order_names_the_same(
  named: [Contradiction],
  in_order: [Contradiction],
  inside: [Size],
  all: [Reading],
) {
  require are_positions(inside, all), is_permutation(in_order, named)
  require agree(picked(all, left_unnamed(inside, named)))
  claim agree(picked(all, left_unnamed(inside, in_order)))

  fewer_positions_agree(all, left_unnamed(inside, named), left_unnamed(inside, in_order))
}

proof fn still_needs(larger: Contradiction, smaller: Contradiction, spare: Int, all: [Reading]) {
  require larger.needs(spare, all), is_among(smaller, larger.named())
  claim smaller.needs(spare, all)

  fewer_positions_agree(
    all,
    larger.named().filter(position => position != spare),
    smaller.named().filter(position => position != spare),
  )
}

spec fn as_searched(readings: [Reading], with_rises: Bool) -> [Reading] {
  if with_rises {
    readings
  } else {
    readings.map(reading => Reading { ..reading, counts_rises: false })
  }
}

spec fn are_without_rises(alone: [Reading], all: [Reading]) -> Bool {
  alone.size == all.size
    and every at, reading in alone { reading == Reading { ..all[at], counts_rises: false } }
}

proof fn totals_ignore_rises(positions: [Size], alone: [Reading], all: [Reading]) {
  require are_without_rises(alone, all), are_positions(positions, all)
  claim total_least(picked(alone, positions)) == total_least(picked(all, positions))
  claim total_most(picked(alone, positions)) == total_most(picked(all, positions))
  claim every weather: Weather {
    weather.total_snow(picked(alone, positions)) == weather.total_snow(picked(all, positions))
  }
}

proof fn holds_with_rises(found: Contradiction, alone: [Reading], all: [Reading]) {
  require are_without_rises(alone, all), found.is_real(alone)
  claim found.is_real(all), found.rises.is_empty()

  prove every at, reading in alone { reading.most_fallen() == all[at].most_fallen() }

  totals_ignore_rises(found.deep, alone, all)
  totals_ignore_rises(found.shallow, alone, all)
}

proof fn agree_without_their_rises(
  named: [Size],
  chosen: [Size],
  alone: [Reading],
  all: [Reading],
) {
  require are_without_rises(alone, all), are_positions(chosen, all), agree(picked(alone, chosen))
  require every position in named { chosen.has(position) }
  claim are_positions(named, all), agree_without_rises(picked(all, named))

  prove every at, reading in alone { reading.most_fallen() == all[at].most_fallen() }
}

proof fn is_named_fairly(dispute: Dispute, inside: [Size], found: [Span], readings: [Reading]) {
  require are_stretches(found, readings), is_unbroken(dispute.span, found)
  require every position in inside {
    position < readings.size and readings[position].span.is_inside(dispute.span)
  }

  require every position, reading in readings {
    if reading.span.is_inside(dispute.span) {
      any member in inside { member == position }
    }
  }

  require every one in dispute.contradictions { one.is_fair(readings) and is_among(one, inside) }

  require agree(picked(readings, left_unnamed(inside, dispute.contradictions)))
  claim dispute.is_justified(readings)

  unnamed = picked(readings, left_unnamed(inside, dispute.contradictions))
  prove every position, reading in readings {
    not reading.span.is_inside(dispute.span)
      or (any one in dispute.contradictions { one.names(position) })
      or unnamed.has(reading)
  }

  if dispute.contradictions.is_empty()
      and found.first_where(stretch => stretch.is_inside(dispute.span)) is some(stretch) {
    stretch_disagrees(stretch, found, readings)
  }
}
