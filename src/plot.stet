// All the readings from one plot, whether or not they agree.

pub module

part proofs/plot

import ./differences { Goal }
import ./disputes { Dispute, is_named, the_rest_agree }
import ./readings { Reading, Span, Weather, agree, contradiction_rules_out, picked, share_time }
import ./timeline { Timeline }

pub type Bounds = timeline.Bounds

pub type Plot {
  pub readonly readings: List<Reading>,
  pub readonly disputes: List<Dispute>,
  undisputed: Timeline,
}
  claim @undisputed.readings == @trusted()
  // There's a dispute just when the readings can't all be right.
  claim @disputes.is_empty() == agree(@readings)
  claim every dispute in @disputes { dispute.is_justified(@readings) }
  claim the_rest_agree(@readings, @disputes)
  // No figure rests on a reading that's named.
  claim every position, reading in @readings {
    if is_named(position, @disputes) { not @trusted().has(reading) }
  }

// The readings outside every dispute. If there's no dispute, that's all of them.
pub spec fn Plot.trusted(self) -> [Reading] {
  @readings.filter(reading => not @disputes.any(dispute => share_time(dispute.span, reading.span)))
}

pub fn Plot.new(take readings: List<Reading>) -> Plot {
  claim result.readings == old readings

  found = disputes.find(readings)
  trusted = readings.filter(reading => not is_disputed(found, reading.span))
  proof disputes_are_exact(readings, found, trusted)
  undisputed = Timeline.new(trusted) catch _ { panic("chains that each agree also agree together") }

  Plot { readings, disputes: found, undisputed }
}

// Returns none if the window overlaps a dispute.
pub fn Plot.bounds(self, window: Span) -> Bounds? {
  claim (result is none) == @disputes.any(dispute => share_time(dispute.span, window))
  claim if result is some(bounds) {
    bounds.are_safe(@trusted(), window) and bounds.are_tight(@trusted(), window)
  }

  if is_disputed(@disputes, window) { return none }
  @undisputed.bounds(window)
}

// Adding readings never widens a window's bounds, so long as there's no dispute afterward.
pub proof fn more_readings_never_widen(before: Plot, after: Plot, window: Span) {
  require every reading in before.readings { after.readings.has(reading) }
  require after.disputes.is_empty()

  claim if after.bounds(window) returns bounds { bounds is not none }
  claim if before.bounds(window) is some(wide) and after.bounds(window) is some(narrow) {
    narrow.is_within(wide)
  }

  if before.bounds(window) is some(wide) and after.bounds(window) is some(narrow) {
    tight_is_within_safe(narrow, after.trusted(), wide, before.trusted(), window)
  }
}

// Any weather that fits more readings fits fewer too.
proof fn tight_is_within_safe(
  narrow: Bounds,
  more: [Reading],
  wide: Bounds,
  fewer: [Reading],
  window: Span,
) {
  require every reading in fewer { more.has(reading) }
  require narrow.are_tight(more, window), wide.are_safe(fewer, window)
  claim narrow.is_within(wide)

  prove every weather: Weather {
    if weather.fits(more) { weather.fits(fewer) }
  }

  if wide.most is some(most) {
    goal = Goal { value: most + 1 }
    prove if narrow.reaches(goal.value) { readings.could_be_as_much(more, window, goal.value) }
  }
}

fn is_disputed(found: [Dispute], span: Span) -> Bool {
  found.any(dispute => dispute.span.overlaps(span))
}
