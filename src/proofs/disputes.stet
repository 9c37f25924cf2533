// Why the contradictions that are named have no spare reading, and leave none behind.
part of disputes

spec fn is_among(found: Contradiction, positions: [Size]) -> Bool {
  (every position in found.deep { positions.has(position) })
    and every position in found.shallow { positions.has(position) }
}

spec fn left_unnamed(positions: [Size], named: [Contradiction]) -> [Size] {
  positions.filter(position => not any found in named { found.names(position) })
}

proof fn fewer_positions_agree(all: [Reading], more: [Size], fewer: [Size]) {
  require are_positions(more, all), every position in fewer { more.has(position) }
  claim are_positions(fewer, all)
  claim if agree(picked(all, more)) { agree(picked(all, fewer)) }
}

proof fn still_needs(larger: Contradiction, smaller: Contradiction, spare: Int, all: [Reading]) {
  require larger.needs(spare, all), is_among(smaller, larger.deep + larger.shallow)
  claim smaller.needs(spare, all)

  fewer_positions_agree(
    all,
    (larger.deep + larger.shallow).filter(position => position != spare),
    (smaller.deep + smaller.shallow).filter(position => position != spare),
  )
}
