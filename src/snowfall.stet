// The library's front door: from a plot's records to figures that can be published.
// theorems.stet has what's proved about whole seasons.

pub module

part theorems, proofs/theorems

import time { Date }
import zone { Zone }
import ./boards { Measurement, NeverRead, NeverSwept, Sweep }
import ./days
import ./lifts { Lifts, TooLong, lasts_at_most_a_day }
import ./losses { Allowance }
import ./plot { Bounds, Plot }
import ./readings { Span, Weather, could_be_as_little }
import ./units { Amount, Unit }

pub type Window =
  | overnight(Moment)  // From the last real closing up to this moment.
  | daily(Moment)      // From the same clock time on the day before up to this moment.
  | storm(Span)

// What the forecaster supplies. No list has to be in order of time.
pub data Records {
  resort: Zone,
  sweeps: List<Sweep> = [],
  measurements: List<Measurement> = [],
  lift_hours: List<Span> = [],
  shut_days: List<Date> = [],
  allowance: Allowance = Allowance {},
}

pub type Figure =
  | bounded(Span, Bounds)
  | disputed(Span)       // The window overlaps readings that can't all be right.
  | no_closing           // The window is an overnight one, and the lifts hadn't closed by then.
  | no_lift_hours(Date)  // It's an overnight one, and the lifts may have run on this date.

// The millimeters that the resort may advertise, or none if it may give no figure.
pub fn Figure.advertised(self) -> Int? {
  match self {
    :bounded(_, bounds) => bounds.least
    :disputed(_) | :no_closing | :no_lift_hours(_) => none
  }
}

// The same figure, rounded down to a whole number of the unit.
pub fn Figure.advertised_in(self, unit: Unit) -> Amount? {
  claim match @advertised() {
    some(millimeters) => result is some(amount) and amount.is_rounded_down_from(millimeters, unit)
    none => result is none
  }

  unit.amount(try @advertised())
}

// The plot's readings are in the order of the measurements, so a position in one of its disputes
// is that of a measurement too.
pub type Season { pub readonly plot: Plot, pub readonly lifts: Lifts, pub readonly resort: Zone }

pub fn Season.new(records: Records) -> Season fails NeverSwept | NeverRead | TooLong {
  claim succeeds
    == (boards.match_up(records.sweeps, records.measurements)
      and every hours in records.lift_hours { lasts_at_most_a_day(hours) })

  claim if succeeds {
    boards.are_readings_of(
      result.plot.readings, records.sweeps, records.measurements, records.allowance,
    )
  }

  claim if succeeds {
    identical(result.lifts, Lifts(records.lift_hours, records.shut_days, records.resort))
  }

  claim if succeeds { identical(result.resort, records.resort) }

  Season {
    plot: Plot(boards.to_readings(records.sweeps, records.measurements, records.allowance)),
    lifts: Lifts(records.lift_hours, records.shut_days, records.resort),
    resort: records.resort,
  }
}

pub fn Season.figure(self, window: Window) -> Figure {
  claim match result {
    :bounded(span, bounds) => @is_span_of(span, window) and @plot.bounds(span) == bounds
    :disputed(span) => @is_span_of(span, window) and @plot.bounds(span) is none
    :no_closing => window is :overnight(at) and @lifts.never_closed_by(at)
    :no_lift_hours(date) => window is :overnight(at) and any closing: Moment {
      @lifts.is_last_closing(closing, at)
        and @lifts.is_first_unknown_day(date, closing, at, @resort)
    }
  }

  // The resort never advertises snow that might not have fallen.
  claim if result.advertised() is some(advertised) {
    result is :bounded(span, _) and every weather: Weather {
      if weather.fits(@plot.trusted()) { advertised <= weather.snow_in(span) }
    }
  }

  // Nor does it hold back snow that's proved.
  claim if result is :bounded(span, _) {
    result.advertised() is some(advertised)
      and could_be_as_little(@plot.trusted(), span, advertised)
  }

  span = @span_of(window) else return :no_closing
  if window is :overnight(_) and @lifts.first_unknown_day(span, @resort) is some(date) {
    return :no_lift_hours(date)
  }

  bounds = @plot.bounds(span) else return :disputed(span)
  :bounded(span, bounds)
}

pub spec fn Season.is_span_of(self, span: Span, window: Window) -> Bool {
  match window {
    :overnight(at) => span.to == at
      and @lifts.is_last_closing(span.from, at)
      and @lifts.knows_days(span.from, at, @resort)
    :daily(at) => span.to == at
      and if days.has_ordinary_clocks(@resort, at) { days.is_day_before(span.from, at, @resort) }
    :storm(given) => span == given
  }
}

fn Season.span_of(self, window: Window) -> Span? {
  match window {
    :overnight(at) => Span { from: try @lifts.last_closing(at), to: at }
    :daily(at) => Span { from: days.day_before(at, @resort), to: at }
    :storm(span) => span
  }
}
