// What follows for a whole plot from the claims about each dispute.
part of plot

proof fn disputes_are_exact(all: [Reading], found: [Dispute], trusted: [Reading]) {
  require every dispute in found { dispute.is_justified(all) }
  require are_disputes_of(found, all)
  require every reading in trusted { all.has(reading) and not overlaps_any(found, reading.span) }

  claim found.is_empty() == agree(all)
  claim every position, reading in all {
    if is_named(position, found) { not trusted.has(reading) }
  }

  claim agree(trusted)

  if found.first() is some(dispute) {
    first = dispute.contradictions[0]
    contradiction_rules_out(picked(all, first.deep), picked(all, first.shallow), all)
  }
}

proof fn tight_is_within_safe(narrow: Bounds, wide: Bounds, trusted: [Reading], window: Span) {
  require narrow.are_tight(trusted, window), wide.are_safe(trusted, window)
  claim narrow.is_within(wide)

  if wide.most is some(most) {
    goal = Goal { value: most + 1 }
    prove if narrow.reaches(goal.value) { could_be_as_much(trusted, window, goal.value) }
  }
}
