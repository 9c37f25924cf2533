// Works out when the lifts really closed, and the days for which nobody said.

pub module

import time { Date }
import zone { Zone }
import ./readings { Span }

// The hours at this position last more than 24 hours, so one of their dates is likely mistyped.
pub data TooLong { position: Size }

pub type Lifts {
  pub readonly runs: List<Span>,       // When the lifts really ran.
  pub readonly known_days: Set<Date>,  // The dates that have an opening, or are marked shut.
  closings: List<Moment>,
}
  claim every at: Moment { @closings.has(at) == @is_real_closing(at) }
  // No mistyped date keeps a lift running over the closings of the days after.
  claim every run in @runs { lasts_at_most_a_day(run) }

pub spec fn lasts_at_most_a_day(hours: Span) -> Bool {
  hours.to.micros() - hours.from.micros() <= 24 * 3600 * 1_000_000
}

// A lift stopped then, and no other ran on.
pub spec fn Lifts.is_real_closing(self, at: Moment) -> Bool {
  (any run in @runs { run.to == at }) and every run in @runs { run.to <= at or at < run.from }
}

pub spec fn Lifts.is_last_closing(self, closing: Moment, at: Moment) -> Bool {
  closing <= at and @is_real_closing(closing) and every later: Moment {
    if closing < later <= at { not @is_real_closing(later) }
  }
}

pub spec fn Lifts.never_closed_by(self, at: Moment) -> Bool {
  every earlier: Moment {
    if earlier <= at { not @is_real_closing(earlier) }
  }
}

// A window from `closing` to `at` needs to know what the lifts did on each date before its last,
// and on that one too from noon on.
pub spec fn is_needed(date: Date, closing: Moment, at: Moment, resort: Zone) -> Bool {
  end = resort.to_local(at)
  resort.to_local(closing).date.day_number() <= date.day_number() < end.date.day_number()
    or (date == end.date and end.time.hour >= 12)
}

pub spec fn Lifts.knows_days(self, closing: Moment, at: Moment, resort: Zone) -> Bool {
  every date: Date {
    if is_needed(date, closing, at, resort) { @known_days.has(date) }
  }
}

pub spec fn Lifts.is_first_unknown_day(
  self,
  date: Date,
  closing: Moment,
  at: Moment,
  resort: Zone,
) -> Bool {
  is_needed(date, closing, at, resort) and not @known_days.has(date) and every earlier: Date {
    if earlier.day_number() < date.day_number() and is_needed(earlier, closing, at, resort) {
      @known_days.has(earlier)
    }
  }
}

// The hours may be in any order, and may overlap, as those of several lifts do. A shut day cancels
// the hours that begin on that date in the resort's zone.
pub fn Lifts.new(hours: [Span], shut_days: [Date], resort: Zone) -> Lifts fails TooLong {
  claim succeeds == every span in hours { lasts_at_most_a_day(span) }
  claim if fails TooLong { position } {
    position < hours.size and not lasts_at_most_a_day(hours[position])
  }

  claim if succeeds {
    every run in result.runs {
      hours.has(run) and run.from < run.to and not shut_days.has(resort.to_local(run.from).date)
    }
  }

  claim if succeeds {
    every span in hours {
      result.runs.has(span)
        or span.from == span.to
        or shut_days.has(resort.to_local(span.from).date)
    }
  }

  claim if succeeds {
    every date: Date {
      result.known_days.has(date)
        == (shut_days.has(date) or any span in hours {
          span.from < span.to and resort.to_local(span.from).date == date
        })
    }
  }

  if hours.find_where(span => span.to - span.from > 24h) is some(position) {
    fail TooLong { position }
  }

  runs = hours.filter(span => {
    not span.is_empty() and not shut_days.has(resort.to_local(span.from).date)
  })

  closings = runs.map(run => run.to).filter(end => not is_running(runs, end))
  known_days = Set.of(runs.map(run => resort.to_local(run.from).date) + shut_days)
  Lifts { runs, known_days, closings }
}

// Returns the last time that every lift had just stopped, at or before `at`.
pub fn Lifts.last_closing(self, at: Moment) -> Moment? {
  claim if result is some(closing) { @is_last_closing(closing, at) } else { @never_closed_by(at) }

  @closings.filter(closing => closing <= at).max()
}

const noon = 12

// Returns the earliest date that an overnight window needs lift hours or a shut mark for, and has
// neither. A morning's figure doesn't wait for the hours of its own day.
pub fn Lifts.first_unknown_day(self, window: Span, resort: Zone) -> Date? {
  claim if result is some(date) {
    @is_first_unknown_day(date, window.from, window.to, resort)
  } else {
    @knows_days(window.from, window.to, resort)
  }

  end = resort.to_local(window.to)
  first = resort.to_local(window.from).date.day_number()
  for number in first..end.date.day_number() {
    invariant every earlier: Date {
      if first <= earlier.day_number() < number { @known_days.has(earlier) }
    }

    date = Date.from_day_number(number)
    if not @known_days.has(date) { return date }
  }

  if end.time.hour >= noon and not @known_days.has(end.date) { return end.date }
  none
}

fn is_running(runs: [Span], at: Moment) -> Bool { runs.any(run => run.from <= at < run.to) }
