// What's proved about a whole season, from its records to its figures, and the words that it takes
// to say that. None of this runs. README.md gives the same promises in plain English.
part of snowfall

import ./losses { permitted_loss_fits, share_never_grows }
import ./plot { looser_readings_never_narrow, more_readings_never_widen }
import ./readings {
  Reading, adds_no_contradiction, agree, in_same_pile, in_same_spell, is_drop,
  smaller_share_allows_more, takes_part_in_contradiction, whole_share,
}

// In no unit does the resort advertise snow that might not have fallen, even a trace.
pub proof fn no_unit_overstates(season: Season, window: Window, unit: Unit, weather: Weather) {
  require weather.fits(season.plot.trusted())

  claim if season.figure(window) returns figure and figure.advertised_in(unit) is some(amount) {
    figure is :bounded(span, _) and amount.is_met_by(weather.snow_in(span))
  }
}

// These records are the earlier ones with measurements added, anywhere in the list. Sweeps may be
// added too, if each earlier measurement still counts from the same one.
pub spec fn Records.adds_to(self, earlier: Records) -> Bool {
  identical(@resort, earlier.resort)
    and @lift_hours == earlier.lift_hours
    and @shut_days == earlier.shut_days
    and @allowance == earlier.allowance
    and every measurement in earlier.measurements {
      @measurements.has(measurement) and every at: Moment {
        if boards.is_last_sweep(earlier.sweeps, measurement, at) {
          boards.is_last_sweep(@sweeps, measurement, at)
        }
      }
    }
}

pub proof fn more_measurements_never_widen(earlier: Records, later: Records, window: Window) {
  require later.adds_to(earlier)

  claim if Season(earlier) returns before
      and Season(later) returns after
      and before.figure(window) returns old_figure
      and after.figure(window) returns new_figure {
    // Consistent measurements neither widen a figure nor take it away.
    if old_figure is :bounded(span, wide)
        and (agree(after.plot.readings) or every reading in after.plot.readings {
          reading.repeats_one_of(before.plot.readings)
            or not takes_part_in_contradiction(reading, after.plot.readings)
        }) {
      new_figure is :bounded(new_span, narrow) and new_span == span and narrow.is_within(wide)
    }
  }

  if Season(earlier) returns before and Season(later) returns after {
    readings_are_kept(earlier, later, before.plot.readings, after.plot.readings)
    if agree(after.plot.readings) { agreeing_readings_are_consistent(after.plot.readings) }
    if adds_no_contradiction(after.plot.readings, before.plot.readings)
        and before.figure(window) returns :bounded(span, _) {
      more_readings_never_widen(before.plot, after.plot, span)
    }
  }
}

// The records say what the lifts did on this date: some hours open on it, or it's marked shut.
pub spec fn Records.accounts_for(self, date: Date) -> Bool {
  @shut_days.has(date) or any hours in @lift_hours {
    hours.from < hours.to and @resort.to_local(hours.from).date == date
  }
}

// Hours that were left out of the records never add a day's snow to an overnight figure.
pub proof fn overnight_takes_in_no_unknown_day(records: Records, at: Moment, date: Date) {
  claim if Season(records) returns season
      and season.figure(:overnight(at)) returns :bounded(span, _) {
    first = records.resort.to_local(span.from).date
    last = records.resort.to_local(span.to).date
    if first.day_number() <= date.day_number() < last.day_number() { records.accounts_for(date) }
  }
}

// From noon on, the lifts may have run and closed that day, so a figure needs to know if they did.
pub proof fn late_overnight_knows_its_day(records: Records, at: Moment) {
  claim if Season(records) returns season and season.figure(:overnight(at)) returns :bounded(_, _) {
    end = records.resort.to_local(at)
    if end.time.hour >= 12 { records.accounts_for(end.date) }
  }
}

// This is what really happened: the snow fell so, and `held` has the true depth at each
// measurement. Each is within its tolerance, no board lost more than is allowed, and none gained
// more than fell.
pub spec fn Records.are_true_of(self, truth: Weather, held: [Int]) -> Bool {
  truth.only_adds()
    and held.size == @measurements.size
    and every position, measurement in @measurements {
      -measurement.tolerance <= held[position] - measurement.depth <= measurement.tolerance
        and every span: Span {
          if @is_since_sweep(span, measurement) {
            @allowance.permits(span, truth.snow_in(span), held[position])
              and every other, later in @measurements {
                if later.board == measurement.board
                    and later.at >= measurement.at
                    and boards.is_last_sweep(@sweeps, later, span.from) {
                  held[other] - held[position]
                      <= truth.fallen_before(later.at.micros())
                        - truth.fallen_before(measurement.at.micros())
                    and @allowance.permits_drop(
                      span,
                      Span { from: span.from, to: later.at },
                      held[position],
                      held[other],
                    )
                }
              }
          }
        }
    }
}

pub spec fn Records.is_since_sweep(self, span: Span, measurement: Measurement) -> Bool {
  boards.is_last_sweep(@sweeps, measurement, span.from) and span.to == measurement.at
}

// True records have no dispute, and the snow that fell is within every window's bounds.
pub proof fn true_records_give_true_bounds(
  records: Records,
  truth: Weather,
  held: [Int],
  window: Window,
) {
  require records.are_true_of(truth, held)

  claim if Season(records) returns season { season.plot.disputes.is_empty() }
  claim if Season(records) returns season and season.figure(window) returns :bounded(span, bounds) {
    bounds.least <= truth.snow_in(span) and bounds.reaches(truth.snow_in(span))
  }

  if Season(records) returns season {
    truth_fits(records, truth, held, season.plot.readings)
    prove truth.fits(season.plot.trusted())
  }
}

// If a board drops by more than settling allows, with no thaw between the two measurements, there's
// a dispute, and no figure rests on them both. It doesn't matter what thaws came before.
pub proof fn no_thaw_excuses_a_later_drop(
  records: Records,
  earlier: Size,
  later: Size,
  span: Span,
) {
  require earlier < records.measurements.size, later < records.measurements.size

  spec a = records.measurements[earlier]
  spec b = records.measurements[later]

  require a.board == b.board, span.from < a.at < b.at, records.is_since_sweep(span, b)
  require not records.allowance.has_thaw_in(Span { from: a.at, to: b.at })

  // A most is rounded up, so even a millimeter less than the earlier least would leave too much.
  require (a.depth - a.tolerance - 1) * records.allowance.sure_share_without_thaws(span)
    >= (b.depth + b.tolerance) * whole_share

  claim if Season(records) returns season {
    plot = season.plot
    not plot.disputes.is_empty()
      and not (plot.trusted().has(plot.readings[earlier])
        and plot.trusted().has(plot.readings[later]))
  }

  if Season(records) returns season {
    (first, second) = (season.plot.readings[earlier], season.plot.readings[later])
    prove second.span == span and first.span == Span { from: span.from, to: a.at }
    drop_never_fits(records.allowance, first, second)
  }
}

// Where readings agree, allowing for more loss never makes a dispute, raises an advertised figure
// or lowers a most.
pub proof fn more_loss_never_narrows(strict: Records, loose: Records, window: Window) {
  require identical(loose, Records { ..strict, allowance: loose.allowance })
  require loose.allowance.covers(strict.allowance)

  claim if Season(strict) returns before
      and Season(loose) returns after
      and before.plot.disputes.is_empty() {
    after.plot.disputes.is_empty()
  }

  claim if Season(strict) returns before
      and Season(loose) returns after
      and before.plot.disputes.is_empty()
      and before.figure(window) returns :bounded(span, narrow)
      and after.figure(window) returns new_figure {
    new_figure is :bounded(new_span, wide) and new_span == span and narrow.is_within(wide)
  }

  if Season(strict) returns before
      and Season(loose) returns after
      and before.plot.disputes.is_empty() {
    prove every weather: Weather {
      if weather.fits(before.plot.readings) { weather.fits(after.plot.readings) }
    } by {
      still_fits(weather, strict, loose.allowance, before.plot.readings, after.plot.readings)
    }

    if before.figure(window) returns :bounded(span, _) {
      looser_readings_never_narrow(before.plot, after.plot, span)
    }
  }
}
