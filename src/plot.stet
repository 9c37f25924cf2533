// All the readings from one plot, whether or not they agree.

pub module

import ./disputes { Dispute }
import ./readings { Reading, Span }
import ./timeline { Timeline }

pub type Bounds = timeline.Bounds

pub type Plot {
  pub readonly readings: List<Reading>,
  pub readonly disputes: List<Dispute>,
  undisputed: Timeline,
}

pub fn Plot.new(take readings: List<Reading>) -> Plot {
  found = disputes.find(readings)
  undisputed = Timeline.new(
    readings.filter(reading => not is_disputed(found, reading.span))
  ) catch _ {
    panic("chains that each agree also agree together")
  }

  Plot { readings, disputes: found, undisputed }
}

// Returns none if the window overlaps a dispute.
pub fn Plot.bounds(self, window: Span) -> Bounds? {
  if is_disputed(@disputes, window) { return none }
  @undisputed.bounds(window)
}

fn is_disputed(found: [Dispute], span: Span) -> Bool {
  found.any(dispute => dispute.span.overlaps(span))
}
