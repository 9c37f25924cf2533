// All the readings from one plot, whether or not they agree.

pub module

part proofs/plot

import ./differences { Goal }
import ./disputes { Contradiction, Dispute, is_named }
import ./readings {
  Reading, Span, Weather, adds_no_contradiction, agree, contradiction_rules_out, could_be_as_little,
  could_be_as_much, is_drop, picked, share_time,
}
import ./rises { paired }
import ./search { are_disputes_of, are_joined }
import ./stretches { Stretches, are_stretches, consistent_readings_change_none, is_set_aside }
import ./timeline { Timeline }

// The least and the most that could have fallen, in millimeters. There's no most if a part of the
// window is outside every reading that has one.
pub data Bounds { least: Int, most: Int? }

pub spec fn Bounds.reaches(self, amount: Int) -> Bool {
  if @most is some(most) { amount <= most } else { true }
}

pub spec fn Bounds.is_within(self, wider: Bounds) -> Bool {
  @least >= wider.least and if wider.most is some(limit) { @most is some(most) and most <= limit }
}

// Whatever the weather was, the snow in the window is within the bounds.
pub spec fn Bounds.are_safe(self, readings: [Reading], window: Span) -> Bool {
  every weather: Weather {
    if weather.fits(readings) {
      @least <= weather.snow_in(window) and @reaches(weather.snow_in(window))
    }
  }
}

// No narrower bounds would be safe.
pub spec fn Bounds.are_tight(self, readings: [Reading], window: Span) -> Bool {
  could_be_as_little(readings, window, @least) and every goal: Goal {
    if @reaches(goal.value) { could_be_as_much(readings, window, goal.value) }
  }
}

pub type Plot {
  pub readonly readings: List<Reading>,
  pub readonly disputes: List<Dispute>,
  undisputed: Timeline,
}
  claim @undisputed.readings == @trusted(), agree(@trusted())
  // There's a dispute just when the readings can't all be right.
  claim @disputes.is_empty() == agree(@readings)
  claim are_disputes_of(@disputes, @readings)
  claim every dispute in @disputes { dispute.is_justified(@readings) }
  claim every at in 1..@disputes.size { @disputes[at - 1].span.to <= @disputes[at].span.from }
  // No figure rests on a reading that's named.
  claim every position, reading in @readings {
    if is_named(position, @disputes) { not @trusted().has(reading) }
  }

// The readings that overlap no dispute. If there's no dispute, that's all of them.
pub spec fn Plot.trusted(self) -> [Reading] {
  @readings.filter(reading => not overlaps_any(@disputes, reading.span))
}

pub spec fn overlaps_any(found: [Dispute], span: Span) -> Bool {
  found.any(dispute => share_time(dispute.span, span))
}

pub fn Plot.new(take readings: List<Reading>) -> Plot {
  claim result.readings == old readings

  found = search.find_disputes(readings)
  trusted = readings.filter(reading => not is_disputed(found, reading.span))
  proof disputes_are_exact(readings, found, trusted)
  undisputed = Timeline.new(trusted) catch _ {
    panic("the readings that no stretch set aside agree")
  }

  Plot { readings, disputes: found, undisputed }
}

// Returns none if the window overlaps a dispute.
pub fn Plot.bounds(self, window: Span) -> Bounds? {
  claim (result is none) == overlaps_any(@disputes, window)
  claim if agree(@readings) { result is not none }
  claim if result is some(bounds) {
    bounds.are_safe(@trusted(), window) and bounds.are_tight(@trusted(), window)
  }

  if is_disputed(@disputes, window) { return none }
  Bounds { least: @undisputed.least(window), most: @undisputed.most(window) }
}

pub proof fn more_readings_never_widen(before: Plot, after: Plot, window: Span) {
  require adds_no_contradiction(after.readings, before.readings)

  // Consistent readings neither widen bounds nor take them away.
  claim if before.bounds(window) returns some(wide) and after.bounds(window) returns later {
    later is some(narrow) and narrow.is_within(wide)
  }

  prove every span: Span {
    overlaps_any(before.disputes, span) == overlaps_any(after.disputes, span)
  } by {
    same_windows_are_disputed(before, after, span)
  }

  prove every reading in before.trusted() { after.trusted().has(reading) }

  if before.bounds(window) is some(wide) and after.bounds(window) is some(narrow) {
    tight_is_within_safe(narrow, wide, after.trusted(), window)
  }
}

pub proof fn looser_readings_never_narrow(strict: Plot, loose: Plot, window: Span) {
  require agree(strict.readings)
  require every weather: Weather {
    if weather.fits(strict.readings) { weather.fits(loose.readings) }
  }

  claim loose.disputes.is_empty()
  claim if strict.bounds(window) returns some(narrow) and loose.bounds(window) returns later {
    later is some(wide) and narrow.is_within(wide)
  }

  prove strict.trusted() == strict.readings and loose.trusted() == loose.readings

  if strict.bounds(window) is some(narrow) and loose.bounds(window) is some(wide) {
    tight_is_within_safe(narrow, wide, strict.readings, window)
  }
}

// If what really fell fits every reading but one, and there's a dispute, no figure uses that one.
pub proof fn one_wrong_reading_is_never_used(plot: Plot, truth: Weather, wrong: Size) {
  require wrong < plot.readings.size, truth.only_adds(), not plot.disputes.is_empty()
  require every position, reading in plot.readings {
    position == wrong
      or (truth.allows(reading) and every other, later in plot.readings {
        other == wrong or (truth.allows_rise(reading, later) and not is_drop(reading, later))
      })
  }

  claim not plot.trusted().has(plot.readings[wrong])
  claim truth.fits(plot.trusted())

  dispute = plot.disputes[0]
  first = dispute.contradictions[0]
  inside = plot.readings.filter(reading => reading.span.is_inside(dispute.span))
  named_readings_disagree(first, plot.readings, inside)
  prove not truth.fits(inside)
}

fn is_disputed(found: [Dispute], span: Span) -> Bool {
  found.any(dispute => dispute.span.overlaps(span))
}
