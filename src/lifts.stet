// Works out when the lifts really closed.

pub module

import time { Date }
import zone { Zone }
import ./readings { Span }

pub type Lifts {
  pub readonly runs: List<Span>,  // When the lifts really ran.
  closings: List<Moment>,
}

// The hours may be in any order, and may overlap, as those of several lifts do. A shut day cancels
// the hours that begin on that date in the resort's zone.
pub fn Lifts.new(hours: [Span], shut_days: [Date], resort: Zone) -> Lifts {
  runs = hours.filter(span => {
    not span.is_empty() and not shut_days.has(resort.to_local(span.from).date)
  })

  closings = runs.map(run => run.to).filter(end => not is_running(runs, end))
  Lifts { runs, closings }
}

// Returns the last time that every lift had just stopped, at or before `at`.
pub fn Lifts.last_closing(self, at: Moment) -> Moment? {
  @closings.filter(closing => closing <= at).max()
}

fn is_running(runs: [Span], at: Moment) -> Bool { runs.any(run => run.from <= at < run.to) }
