// All the readings from one plot, whether or not they agree.

pub module

part proofs/plot

import ./differences { Goal }
import ./disputes { Dispute, is_named, the_rest_agree }
import ./readings {
  Reading, Span, Weather, agree, contradiction_rules_out, could_be_as_much, patched_snow, picked,
  share_time, takes_part_in_contradiction,
}
import ./timeline { Timeline }

pub type Bounds = timeline.Bounds

pub type Plot {
  pub readonly readings: List<Reading>,
  pub readonly disputes: List<Dispute>,
  undisputed: Timeline,
}
  claim @undisputed.readings == @trusted(), agree(@trusted())
  // There's a dispute just when the readings can't all be right.
  claim @disputes.is_empty() == agree(@readings)
  claim every dispute in @disputes { dispute.is_justified(@readings) }
  claim every at in 1..@disputes.size { @disputes[at - 1].span.to <= @disputes[at].span.from }
  claim the_rest_agree(@readings, @disputes)
  // No figure rests on a reading that's named.
  claim every position, reading in @readings {
    if is_named(position, @disputes) { not @trusted().has(reading) }
  }

// The readings outside every dispute. If there's no dispute, that's all of them.
pub spec fn Plot.trusted(self) -> [Reading] {
  @readings.filter(reading => not overlaps_any(@disputes, reading.span))
}

pub spec fn overlaps_any(found: [Dispute], span: Span) -> Bool {
  found.any(dispute => share_time(dispute.span, span))
}

pub fn Plot.new(take readings: List<Reading>) -> Plot {
  claim result.readings == old readings

  found = disputes.find(readings)
  trusted = readings.filter(reading => not is_disputed(found, reading.span))
  proof disputes_are_exact(readings, found, trusted)
  undisputed = Timeline.new(trusted) catch _ { panic("chains that each agree also agree together") }

  Plot { readings, disputes: found, undisputed }
}

// Returns none if the window overlaps a dispute.
pub fn Plot.bounds(self, window: Span) -> Bounds? {
  claim (result is none) == overlaps_any(@disputes, window)
  claim if result is some(bounds) {
    bounds.are_safe(@trusted(), window) and bounds.are_tight(@trusted(), window)
  }

  if is_disputed(@disputes, window) { return none }
  @undisputed.bounds(window)
}

// None of the readings that `more` adds to the plot's takes part in a contradiction.
pub spec fn Plot.is_consistent_with(self, more: [Reading]) -> Bool {
  every reading in more {
    @readings.has(reading) or not takes_part_in_contradiction(reading, more)
  }
}

pub proof fn more_readings_never_widen(before: Plot, after: Plot, window: Span) {
  require every reading in before.readings { after.readings.has(reading) }

  // Whatever is added, any bounds that are given afterward are within those given before.
  claim if before.bounds(window) returns earlier and after.bounds(window) returns some(narrow) {
    earlier is some(wide) and narrow.is_within(wide)
  }

  // Consistent readings take no bounds away.
  claim if before.bounds(window) returns some(_) and after.bounds(window) returns later {
    if before.is_consistent_with(after.readings) { later is not none }
  }

  // If all the readings could be right, every window has bounds.
  claim if after.bounds(window) returns later and agree(after.readings) { later is not none }

  disputes_remain(before, after, window)
  consistent_readings_add_no_dispute(before, after, window)
  if before.bounds(window) is some(wide) and after.bounds(window) is some(narrow) {
    bounds_stay_safe(wide, before, after, window)
    tight_is_within_safe(narrow, wide, after.trusted(), window)
  }
}

fn is_disputed(found: [Dispute], span: Span) -> Bool {
  found.any(dispute => dispute.span.overlaps(span))
}
