// The library's front door: from a plot's records to figures that can be published.

pub module

part proofs/snowfall

import time { Date }
import zone { Zone }
import ./boards { Measurement, NeverRead, NeverSwept, Sweep }
import ./days
import ./lifts { Lifts, TooLong, lasts_at_most_a_day }
import ./losses { Allowance, permitted_loss_fits, share_never_grows }
import ./plot { Bounds, Plot, looser_readings_never_narrow, more_readings_never_widen }
import ./readings {
  Reading, Span, Weather, adds_no_contradiction, agree, could_be_as_little, in_same_pile,
  in_same_spell, is_drop, smaller_share_allows_more, takes_part_in_contradiction, whole_share,
}
import ./units { Amount, Unit }

pub type Window =
  | overnight(Moment)  // From the last real closing up to this moment.
  | daily(Moment)      // From the same clock time on the day before up to this moment.
  | storm(Span)

// What the forecaster supplies. No list has to be in order of time.
pub data Records {
  resort: Zone,
  sweeps: List<Sweep> = [],
  measurements: List<Measurement> = [],
  lift_hours: List<Span> = [],
  shut_days: List<Date> = [],
  allowance: Allowance = Allowance {},
}

pub type Figure =
  | bounded(Span, Bounds)
  | disputed(Span)       // The window overlaps readings that can't all be right.
  | no_closing           // The window is an overnight one, and the lifts hadn't closed by then.
  | no_lift_hours(Date)  // It's an overnight one, and the lifts may have run on this date.

// The millimeters that the resort may advertise, or none if it may give no figure.
pub fn Figure.advertised(self) -> Int? {
  match self {
    :bounded(_, bounds) => bounds.least
    :disputed(_) | :no_closing | :no_lift_hours(_) => none
  }
}

// The same figure, rounded down to a whole number of the unit.
pub fn Figure.advertised_in(self, unit: Unit) -> Amount? {
  claim match @advertised() {
    some(millimeters) => result is some(amount) and amount.is_rounded_down_from(millimeters, unit)
    none => result is none
  }

  unit.amount(try @advertised())
}

// The plot's readings are in the order of the measurements, so a position in one of its disputes
// is that of a measurement too.
pub type Season { pub readonly plot: Plot, pub readonly lifts: Lifts, pub readonly resort: Zone }

pub fn Season.new(records: Records) -> Season fails NeverSwept | NeverRead | TooLong {
  claim succeeds
    == (boards.match_up(records.sweeps, records.measurements)
      and every hours in records.lift_hours { lasts_at_most_a_day(hours) })

  claim if succeeds {
    boards.are_readings_of(
      result.plot.readings, records.sweeps, records.measurements, records.allowance,
    )
  }

  claim if succeeds {
    identical(result.lifts, Lifts(records.lift_hours, records.shut_days, records.resort))
  }

  claim if succeeds { identical(result.resort, records.resort) }

  Season {
    plot: Plot(boards.to_readings(records.sweeps, records.measurements, records.allowance)),
    lifts: Lifts(records.lift_hours, records.shut_days, records.resort),
    resort: records.resort,
  }
}

pub fn Season.figure(self, window: Window) -> Figure {
  claim match result {
    :bounded(span, bounds) => @is_span_of(span, window) and @plot.bounds(span) == bounds
    :disputed(span) => @is_span_of(span, window) and @plot.bounds(span) is none
    :no_closing => window is :overnight(at) and @lifts.never_closed_by(at)
    :no_lift_hours(date) => window is :overnight(at) and any closing: Moment {
      @lifts.is_last_closing(closing, at)
        and @lifts.is_first_unknown_day(date, closing, at, @resort)
    }
  }

  // The resort never advertises snow that might not have fallen.
  claim if result.advertised() is some(advertised) {
    result is :bounded(span, _) and every weather: Weather {
      if weather.fits(@plot.trusted()) { advertised <= weather.snow_in(span) }
    }
  }

  // Nor does it hold back snow that's proved.
  claim if result is :bounded(span, _) {
    result.advertised() is some(advertised)
      and could_be_as_little(@plot.trusted(), span, advertised)
  }

  span = @span_of(window) else return :no_closing
  if window is :overnight(_) and @lifts.first_unknown_day(span, @resort) is some(date) {
    return :no_lift_hours(date)
  }

  bounds = @plot.bounds(span) else return :disputed(span)
  :bounded(span, bounds)
}

// In no unit does the resort advertise snow that might not have fallen, even a trace.
pub proof fn no_unit_overstates(season: Season, window: Window, unit: Unit, weather: Weather) {
  require weather.fits(season.plot.trusted())

  claim if season.figure(window) returns figure and figure.advertised_in(unit) is some(amount) {
    figure is :bounded(span, _) and amount.is_met_by(weather.snow_in(span))
  }
}

pub spec fn Season.is_span_of(self, span: Span, window: Window) -> Bool {
  match window {
    :overnight(at) => span.to == at
      and @lifts.is_last_closing(span.from, at)
      and @lifts.knows_days(span.from, at, @resort)
    :daily(at) => span.to == at
      and if days.has_ordinary_clocks(@resort, at) { days.is_day_before(span.from, at, @resort) }
    :storm(given) => span == given
  }
}

fn Season.span_of(self, window: Window) -> Span? {
  match window {
    :overnight(at) => Span { from: try @lifts.last_closing(at), to: at }
    :daily(at) => Span { from: days.day_before(at, @resort), to: at }
    :storm(span) => span
  }
}

// These records are the earlier ones with measurements added, anywhere in the list. Sweeps may be
// added too, if each earlier measurement still counts from the same one.
pub spec fn Records.adds_to(self, earlier: Records) -> Bool {
  identical(@resort, earlier.resort)
    and @lift_hours == earlier.lift_hours
    and @shut_days == earlier.shut_days
    and @allowance == earlier.allowance
    and every measurement in earlier.measurements {
      @measurements.has(measurement) and every at: Moment {
        if boards.is_last_sweep(earlier.sweeps, measurement, at) {
          boards.is_last_sweep(@sweeps, measurement, at)
        }
      }
    }
}

pub proof fn more_measurements_never_widen(earlier: Records, later: Records, window: Window) {
  require later.adds_to(earlier)

  claim if Season(earlier) returns before
      and Season(later) returns after
      and before.figure(window) returns old_figure
      and after.figure(window) returns new_figure {
    // Consistent measurements neither widen a figure nor take it away.
    if old_figure is :bounded(span, wide)
        and (agree(after.plot.readings) or every reading in after.plot.readings {
          reading.repeats_one_of(before.plot.readings)
            or not takes_part_in_contradiction(reading, after.plot.readings)
        }) {
      new_figure is :bounded(new_span, narrow) and new_span == span and narrow.is_within(wide)
    }
  }

  if Season(earlier) returns before and Season(later) returns after {
    readings_are_kept(earlier, later, before.plot.readings, after.plot.readings)
    if agree(after.plot.readings) { agreeing_readings_are_consistent(after.plot.readings) }
    if adds_no_contradiction(after.plot.readings, before.plot.readings)
        and before.figure(window) returns :bounded(span, _) {
      more_readings_never_widen(before.plot, after.plot, span)
    }
  }
}

// The records say what the lifts did on this date: some hours open on it, or it's marked shut.
pub spec fn Records.accounts_for(self, date: Date) -> Bool {
  @shut_days.has(date) or any hours in @lift_hours {
    hours.from < hours.to and @resort.to_local(hours.from).date == date
  }
}

// Hours that were left out of the records never add a day's snow to an overnight figure.
pub proof fn overnight_takes_in_no_unknown_day(records: Records, at: Moment, date: Date) {
  claim if Season(records) returns season
      and season.figure(:overnight(at)) returns :bounded(span, _) {
    first = records.resort.to_local(span.from).date
    last = records.resort.to_local(span.to).date
    if first.day_number() <= date.day_number() < last.day_number() { records.accounts_for(date) }
  }
}

// From noon on, the lifts may have run and closed that day, so a figure needs to know if they did.
pub proof fn late_overnight_knows_its_day(records: Records, at: Moment) {
  claim if Season(records) returns season and season.figure(:overnight(at)) returns :bounded(_, _) {
    end = records.resort.to_local(at)
    if end.time.hour >= 12 { records.accounts_for(end.date) }
  }
}

// This is what really happened: the snow fell so, and `held` has the true depth at each
// measurement. Each is within its tolerance, no board lost more than is allowed, and none gained
// more than fell.
pub spec fn Records.are_true_of(self, truth: Weather, held: [Int]) -> Bool {
  truth.only_adds()
    and held.size == @measurements.size
    and every position, measurement in @measurements {
      -measurement.tolerance <= held[position] - measurement.depth <= measurement.tolerance
        and every span: Span {
          if @is_since_sweep(span, measurement) {
            @allowance.permits(span, truth.snow_in(span), held[position])
              and every other, later in @measurements {
                if later.board == measurement.board
                    and later.at >= measurement.at
                    and boards.is_last_sweep(@sweeps, later, span.from) {
                  held[other] - held[position]
                      <= truth.fallen_before(later.at.micros())
                        - truth.fallen_before(measurement.at.micros())
                    and @allowance.permits_drop(
                      span,
                      Span { from: span.from, to: later.at },
                      held[position],
                      held[other],
                    )
                }
              }
          }
        }
    }
}

pub spec fn Records.is_since_sweep(self, span: Span, measurement: Measurement) -> Bool {
  boards.is_last_sweep(@sweeps, measurement, span.from) and span.to == measurement.at
}

// True records have no dispute, and the snow that fell is within every window's bounds.
pub proof fn true_records_give_true_bounds(
  records: Records,
  truth: Weather,
  held: [Int],
  window: Window,
) {
  require records.are_true_of(truth, held)

  claim if Season(records) returns season { season.plot.disputes.is_empty() }
  claim if Season(records) returns season and season.figure(window) returns :bounded(span, bounds) {
    bounds.least <= truth.snow_in(span) and bounds.reaches(truth.snow_in(span))
  }

  if Season(records) returns season {
    truth_fits(records, truth, held, season.plot.readings)
    prove truth.fits(season.plot.trusted())
  }
}

// If a board drops by more than settling allows, with no thaw between the two measurements, there's
// a dispute, and no figure rests on them both. It doesn't matter what thaws came before.
pub proof fn no_thaw_excuses_a_later_drop(
  records: Records,
  earlier: Size,
  later: Size,
  span: Span,
) {
  require earlier < records.measurements.size, later < records.measurements.size

  spec a = records.measurements[earlier]
  spec b = records.measurements[later]

  require a.board == b.board, span.from < a.at < b.at, records.is_since_sweep(span, b)
  require not records.allowance.has_thaw_in(Span { from: a.at, to: b.at })

  // A most is rounded up, so even a millimeter less than the earlier least would leave too much.
  require (a.depth - a.tolerance - 1) * records.allowance.sure_share_without_thaws(span)
    >= (b.depth + b.tolerance) * whole_share

  claim if Season(records) returns season {
    plot = season.plot
    not plot.disputes.is_empty()
      and not (plot.trusted().has(plot.readings[earlier])
        and plot.trusted().has(plot.readings[later]))
  }

  if Season(records) returns season {
    (first, second) = (season.plot.readings[earlier], season.plot.readings[later])
    prove second.span == span and first.span == Span { from: span.from, to: a.at }
    drop_never_fits(records.allowance, first, second)
  }
}

// Where readings agree, allowing for more loss never makes a dispute, raises an advertised figure
// or lowers a most.
pub proof fn more_loss_never_narrows(strict: Records, loose: Records, window: Window) {
  require identical(loose, Records { ..strict, allowance: loose.allowance })
  require loose.allowance.covers(strict.allowance)

  claim if Season(strict) returns before
      and Season(loose) returns after
      and before.plot.disputes.is_empty() {
    after.plot.disputes.is_empty()
  }

  claim if Season(strict) returns before
      and Season(loose) returns after
      and before.plot.disputes.is_empty()
      and before.figure(window) returns :bounded(span, narrow)
      and after.figure(window) returns new_figure {
    new_figure is :bounded(new_span, wide) and new_span == span and narrow.is_within(wide)
  }

  if Season(strict) returns before
      and Season(loose) returns after
      and before.plot.disputes.is_empty() {
    prove every weather: Weather {
      if weather.fits(before.plot.readings) { weather.fits(after.plot.readings) }
    } by {
      still_fits(weather, strict, loose.allowance, before.plot.readings, after.plot.readings)
    }

    if before.figure(window) returns :bounded(span, _) {
      looser_readings_never_narrow(before.plot, after.plot, span)
    }
  }
}
