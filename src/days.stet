// Works out where a daily window starts.

pub module

import zone { Zone }

const micros_per_second = 1_000_000
const micros_per_day = 86_400 * micros_per_second

// What the resort's clocks show at a moment, as a count of microseconds.
pub spec fn clock_time(resort: Zone, at: Moment) -> Int {
  at.micros() + resort.offset_at(at).seconds * micros_per_second
}

pub spec fn is_in_two_days_before(moment: Moment, at: Moment) -> Bool {
  at.micros() - 2 * micros_per_day <= moment.micros() <= at.micros()
}

// In the two days before `at`, the clocks changed at most once, and by no more than a day. A Zone
// can be made with any changes at all, so the claims have to ask for this.
pub spec fn has_ordinary_clocks(resort: Zone, at: Moment) -> Bool {
  earlier = resort.offset_at(at - 48h).seconds
  later = resort.offset_at(at).seconds
  at - (at - 48h) == 48h and -86_400 <= later - earlier <= 86_400 and any change: Moment {
    every moment: Moment {
      if is_in_two_days_before(moment, at) {
        resort.offset_at(moment).seconds == if moment < change { earlier } else { later }
      }
    }
  }
}

pub spec fn is_day_before(from: Moment, at: Moment, resort: Zone) -> Bool {
  same_time = clock_time(resort, at) - micros_per_day
  unchanged_time = from.micros() + resort.offset_at(at - 48h).seconds * micros_per_second

  // If the clocks skipped the time, the window starts when they would have shown it.
  (clock_time(resort, from) == same_time or unchanged_time == same_time)
    and is_in_two_days_before(from, at)
    and every moment: Moment {
      if is_in_two_days_before(moment, at) {
        // The window starts at the same clock time, unless the clocks skipped that.
        (if clock_time(resort, moment) == same_time { clock_time(resort, from) == same_time })
          // It takes in no earlier clock time, whose snow belongs to the day before.
          and (if from == moment { clock_time(resort, moment) >= same_time })
          and (if from < moment { clock_time(resort, moment) > same_time })
      }
    }
}

// Goes by the clock, so that each daily window starts where the last one ended when the clocks
// change. If the clock time was skipped or shown twice, this is the later moment that it could
// mean.
pub fn day_before(at: Moment, resort: Zone) -> Moment {
  claim result <= at
  claim if has_ordinary_clocks(resort, at) { is_day_before(result, at, resort) }

  clock_change = resort.offset_at(at).seconds - resort.offset_at(at - 24h).seconds
  min(at - 24h + Duration.from_seconds(clock_change), at)  // The clocks may skip a whole day.
}
