// What follows for a whole plot from the claims about each dispute.
part of plot

proof fn disputes_are_exact(all: [Reading], found: [Dispute], trusted: [Reading]) {
  require every dispute in found { dispute.is_justified(all) }
  require are_disputes_of(found, all)
  require every reading in trusted { all.has(reading) and not overlaps_any(found, reading.span) }

  claim found.is_empty() == agree(all)
  claim every position, reading in all {
    if is_named(position, found) { not trusted.has(reading) }
  }

  claim agree(trusted)

  prove every taken: Stretches {
    if are_stretches(taken.spans, all)
        and are_joined(found.map(dispute => dispute.span), taken.spans) {
      agree(trusted) and if found.is_empty() { agree(all) }
    }
  } by {
    rest = all.filter(reading => not is_set_aside(reading, taken.spans))
    prove every reading in all { overlaps_any(found, reading.span) or rest.has(reading) } by {
      overlaps_a_stretch(reading.span, found, taken.spans)
    }
  }

  if found.first() is some(dispute) { named_readings_disagree(dispute.contradictions[0], all, all) }
}

proof fn named_readings_disagree(found: Contradiction, all: [Reading], among: [Reading]) {
  require found.is_real(all)
  require every position in found.named() { position < all.size and among.has(all[position]) }
  claim not agree(among)

  if not found.is_drop {
    contradiction_rules_out(
      picked(all, found.deep),
      paired(all, found.rises),
      picked(all, found.shallow),
      among,
    )
  }
}

proof fn overlaps_a_stretch(span: Span, found: [Dispute], taken: [Span]) {
  require are_joined(found.map(dispute => dispute.span), taken)
  claim overlaps_any(found, span) == any stretch in taken { share_time(stretch, span) }
}

proof fn same_windows_are_disputed(before: Plot, after: Plot, window: Span) {
  require adds_no_contradiction(after.readings, before.readings)
  claim overlaps_any(before.disputes, window) == overlaps_any(after.disputes, window)

  prove every earlier: Stretches {
    every later: Stretches {
      if are_stretches(earlier.spans, before.readings)
          and are_joined(before.disputes.map(dispute => dispute.span), earlier.spans)
          and are_stretches(later.spans, after.readings)
          and are_joined(after.disputes.map(dispute => dispute.span), later.spans) {
        overlaps_any(before.disputes, window) == overlaps_any(after.disputes, window)
      }
    }
  } by {
    consistent_readings_change_none(earlier.spans, later.spans, before.readings, after.readings)
    overlaps_a_stretch(window, before.disputes, earlier.spans)
  }
}

proof fn tight_is_within_safe(narrow: Bounds, wide: Bounds, trusted: [Reading], window: Span) {
  require narrow.are_tight(trusted, window), wide.are_safe(trusted, window)
  claim narrow.is_within(wide)

  if wide.most is some(most) {
    goal = Goal { value: most + 1 }
    prove if narrow.reaches(goal.value) { could_be_as_much(trusted, window, goal.value) }
  }
}
