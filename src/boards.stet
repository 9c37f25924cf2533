// Turns what the patrollers did at the boards into readings.

pub module

import ./losses { Allowance, share_never_grows }
import ./readings { Millimeters, Reading, Span, Weather, least_rise, whole_share }

// The board was cleared, or set out clean.
pub data Sweep { board: Text, at: Moment }

pub data Measurement { board: Text, at: Moment, depth: Millimeters, tolerance: Millimeters }

// The measurement at this position has no earlier sweep, so there's no telling when its snow fell.
pub data NeverSwept { position: Size }

// The sweep at this position is the first whose board is never read. If its name is mistyped, the
// board that was meant would count its snow from too early.
pub data NeverRead { position: Size }

pub spec fn is_last_sweep(sweeps: [Sweep], measurement: Measurement, at: Moment) -> Bool {
  at < measurement.at
    and (any sweep in sweeps { sweep.board == measurement.board and sweep.at == at })
    and not any sweep in sweeps {
      sweep.board == measurement.board and at < sweep.at < measurement.at
    }
}

pub spec fn was_swept(sweeps: [Sweep], measurement: Measurement) -> Bool {
  any sweep in sweeps {
    sweep.board == measurement.board and sweep.at < measurement.at
  }
}

pub spec fn is_ever_read(sweep: Sweep, measurements: [Measurement]) -> Bool {
  any measurement in measurements { measurement.board == sweep.board }
}

// Each measurement has an earlier sweep, and no sweep of a mistyped board is passed over.
pub spec fn match_up(sweeps: [Sweep], measurements: [Measurement]) -> Bool {
  (every measurement in measurements { was_swept(sweeps, measurement) })
    and every sweep in sweeps { is_ever_read(sweep, measurements) }
}

pub spec fn is_first_unread(position: Size, sweeps: [Sweep], measurements: [Measurement]) -> Bool {
  position < sweeps.size
    and not is_ever_read(sweeps[position], measurements)
    and every sweep in sweeps[..position] { is_ever_read(sweep, measurements) }
}

pub spec fn are_readings_of(
  found: [Reading],
  sweeps: [Sweep],
  measurements: [Measurement],
  allowance: Allowance,
) -> Bool {
  found.size == measurements.size and every position, measurement in measurements {
    is_last_sweep(sweeps, measurement, found[position].span.from)
      and found[position].span.to == measurement.at
      and found[position].depth == measurement.depth
      and found[position].tolerance == measurement.tolerance
      and allowance.is_applied_to(found[position])
      and found[position].board == measurement.board
      and found[position].counts_rises
        == (found[position].share_left < whole_share or found[position].thawed is not none)
  }
}

// Returns a reading for each measurement, in the same order. Neither list has to be sorted. A board
// that's measured and swept at the same moment was measured first.
pub fn to_readings(
  sweeps: [Sweep],
  measurements: [Measurement],
  allowance: Allowance = Allowance {},
) -> List<Reading> fails NeverSwept | NeverRead {
  claim succeeds == match_up(sweeps, measurements)
  claim if succeeds { are_readings_of(result, sweeps, measurements, allowance) }
  claim if fails NeverRead { position } { is_first_unread(position, sweeps, measurements) }

  in_order = sweeps.sorted_by(sweep => sweep.at)
  var found = List<Reading>()
  for position, measurement in measurements {
    swept = last_sweep(in_order, measurement) else fail NeverSwept { position }
    span = Span { from: swept, to: measurement.at }
    var reading =
      allowance.reading(measurement.board, span, measurement.depth, measurement.tolerance)

    // If the board can't have lost anything, its rises follow from its readings, and counting them
    // would only take time.
    reading.counts_rises = reading.may_have_lost_snow()
    found.push(reading)
  }

  read_boards = Set.of(measurements.map(measurement => measurement.board))
  if sweeps.find_where(sweep => not read_boards.has(sweep.board)) is some(position) {
    fail NeverRead { position }
  }

  found
}

// The rise between any two measurements of a board since the same sweep counts, even where their
// readings leave it out.
pub proof fn every_rise_counts(
  found: [Reading],
  sweeps: [Sweep],
  measurements: [Measurement],
  allowance: Allowance,
  earlier: Size,
  later: Size,
  weather: Weather,
) {
  require are_readings_of(found, sweeps, measurements, allowance)
  require earlier < found.size, later < found.size

  spec a = found[earlier]
  spec b = found[later]

  require measurements[earlier].board == measurements[later].board
  require a.span.from == b.span.from, a.span.to <= b.span.to
  require weather.allows(a), weather.allows(b), weather.allows_rise(a, b)
  require weather.snow_in(b.span) >= 0

  claim weather.snow_between(a, b) >= least_rise(a, b)

  // If the earlier one may have lost snow, so may the later, and both count their rises.
  share_never_grows(allowance, a.span, allowance, b.span)
}

fn last_sweep(sweeps: [Sweep], measurement: Measurement) -> Moment? {
  proved require every later in 0..sweeps.size {
    every earlier in 0..later { sweeps[earlier].at <= sweeps[later].at }
  }

  claim if result is some(at) {
    is_last_sweep(sweeps, measurement, at)
  } else {
    not was_swept(sweeps, measurement)
  }

  earlier = sweeps[..sweeps.partition_point(sweep => sweep.at < measurement.at)]
  earlier.last_where(sweep => sweep.board == measurement.board)?.at
}
