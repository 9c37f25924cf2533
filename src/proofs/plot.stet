// What follows for a whole plot from the claims about each dispute.
part of plot

proof fn disputes_are_exact(all: [Reading], found: [Dispute], trusted: [Reading]) {
  require every dispute in found { dispute.is_justified(all) }
  require the_rest_agree(all, found)
  require every reading in trusted { all.has(reading) and not overlaps_any(found, reading.span) }

  claim found.is_empty() == agree(all)
  claim every position, reading in all {
    if is_named(position, found) { not trusted.has(reading) }
  }

  claim agree(trusted)

  if found.first() is some(dispute) {
    first = dispute.contradictions[0]
    contradiction_rules_out(picked(all, first.deep), picked(all, first.shallow), all)
  }
}

// If the readings outside some other disputes agree, this one has a reading in one of those. Its
// chain is unbroken, so it can't get out of there.
proof fn dispute_lies_in_another(
  dispute: Dispute,
  all: [Reading],
  others: [Dispute],
  clear: [Reading],
) {
  require dispute.is_justified(all), agree(clear)
  require every reading in all { clear.has(reading) or overlaps_any(others, reading.span) }
  require every other in others {
    every reading in all {
      reading.span.is_inside(other.span) or not share_time(other.span, reading.span)
    }
  }

  claim any other in others { dispute.span.is_inside(other.span) }

  first = dispute.contradictions[0]
  named = picked(all, first.deep) + picked(all, first.shallow)
  contradiction_rules_out(picked(all, first.deep), picked(all, first.shallow), named)
  if named.first_where(reading => not clear.has(reading)) is some(reading) {
    if others.first_where(other => share_time(other.span, reading.span)) is some(other) {
      // A reading would cross either end of the other, if that were inside this chain.
      prove not dispute.span.from < other.span.from < dispute.span.to
        and not dispute.span.from < other.span.to < dispute.span.to
    }
  }
}

proof fn disputes_remain(before: Plot, after: Plot, window: Span) {
  require every reading in before.readings { after.readings.has(reading) }
  claim if overlaps_any(before.disputes, window) { overlaps_any(after.disputes, window) }

  if before.disputes.first_where(dispute => share_time(dispute.span, window)) is some(dispute) {
    dispute_lies_in_another(dispute, before.readings, after.disputes, after.trusted())
  }
}

proof fn consistent_readings_add_no_dispute(before: Plot, after: Plot, window: Span) {
  claim if before.is_consistent_with(after.readings) and overlaps_any(after.disputes, window) {
    overlaps_any(before.disputes, window)
  }

  if before.is_consistent_with(after.readings)
      and after.disputes.first_where(dispute => share_time(dispute.span, window)) is some(dispute) {
    clear = after.readings.filter(reading => not overlaps_any(before.disputes, reading.span))
    dispute_lies_in_another(dispute, after.readings, before.disputes, clear)
  }
}

// A new dispute can take readings out of trust, but only in a stretch that the window is clear of.
// There, any weather can be patched to fit them again.
proof fn bounds_stay_safe(wide: Bounds, before: Plot, after: Plot, window: Span) {
  require every reading in before.readings { after.readings.has(reading) }
  require wide.are_safe(before.trusted(), window), not overlaps_any(after.disputes, window)
  claim wide.are_safe(after.trusted(), window)

  spans = after.disputes.map(dispute => dispute.span)
  prove every weather: Weather {
    every patch: Weather {
      if weather.fits(after.trusted()) and patch.fits(before.trusted()) {
        wide.least <= weather.snow_in(window) and wide.reaches(weather.snow_in(window))
      }
    }
  } by {
    patched = weather.patched(patch, spans)
    patched_snow(weather, patch, spans, window)
    prove every reading in before.trusted() { patched.allows(reading) } by {
      patched_snow(weather, patch, spans, reading.span)
      prove after.readings.has(reading)
    }
  }
}

proof fn tight_is_within_safe(narrow: Bounds, wide: Bounds, trusted: [Reading], window: Span) {
  require narrow.are_tight(trusted, window), wide.are_safe(trusted, window)
  claim narrow.is_within(wide)

  if wide.most is some(most) {
    goal = Goal { value: most + 1 }
    prove if narrow.reaches(goal.value) { could_be_as_much(trusted, window, goal.value) }
  }
}
