// Turns what the patrollers did at the boards into readings.

pub module

import ./readings { Millimeters, Reading, Span }

// The board was cleared, or set out clean.
pub data Sweep { board: Text, at: Moment }

pub data Measurement { board: Text, at: Moment, depth: Millimeters, tolerance: Millimeters }

// The measurement at this position has no earlier sweep, so there's no telling when its snow fell.
pub data NeverSwept { position: Size }

// Returns a reading for each measurement, in the same order. Neither list has to be sorted. A board
// that's measured and swept at the same moment was measured first.
pub fn to_readings(sweeps: [Sweep], measurements: [Measurement]) -> List<Reading> fails NeverSwept {
  in_order = sweeps.sorted_by(sweep => sweep.at)
  var found = List<Reading>()
  for position, measurement in measurements {
    swept = last_sweep(in_order, measurement) else fail NeverSwept { position }
    span = Span { from: swept, to: measurement.at }
    found.push(Reading { span, depth: measurement.depth, tolerance: measurement.tolerance })
  }

  found
}

// The sweeps have to be in order of time.
fn last_sweep(sweeps: [Sweep], measurement: Measurement) -> Moment? {
  earlier = sweeps[..sweeps.partition_point(sweep => sweep.at < measurement.at)]
  earlier.last_where(sweep => sweep.board == measurement.board)?.at
}
