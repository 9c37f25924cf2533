// How much of its snow a board may have lost, by settling or in a thaw.

pub module

import ./readings { Millimeters, Reading, Share, Span, Thawed, share_time, whole_share }

pub type Percent = Int where 0 <= it <= 99

// A board may have lost `rate` percent of what fell on it for each day since its sweep, and `limit`
// percent at most.
pub data Settling { rate: Percent, limit: Percent }

// What the forecaster allows for. Every board may have lost any amount during a thaw.
pub data Allowance { settling: Settling? = none, thaws: List<Span> = [] }

// A reading of a board that was swept at the span's start, with all that the board may have lost.
pub fn Allowance.reading(
  self,
  take board: Text,
  span: Span,
  depth: Millimeters,
  tolerance: Millimeters,
) -> Reading {
  Reading { span, depth, tolerance, share_left: @share_left(span), board, thawed: @thawed(span) }
}

// How much of the snow that fell in the span is sure to be left after settling, on a board that was
// swept at its start. It takes no account of thaws.
pub fn Allowance.share_left(self, span: Span) -> Share {
  claim result == @sure_share_without_thaws(span)

  settling = @settling else return whole_share
  hours = (span.to - span.from).micros().ceil_div(1h.micros())
  whole_share - min(settling.rate * hours, settling.limit * 24)
}

// Returns none if no thaw overlaps the span.
pub fn Allowance.thawed(self, span: Span) -> Thawed? {
  claim @is_thawed(result, span)

  last_end = try @thaws.filter(thaw => thaw.overlaps(span)).map(thaw => thaw.to).max()
  Thawed { until: min(last_end, span.to) }
}

pub spec fn hours_begun(span: Span) -> Int {
  (span.to.micros() - span.from.micros() + 3_599_999_999) / 3_600_000_000
}

pub spec fn Allowance.has_thaw_in(self, span: Span) -> Bool {
  any thaw in @thaws { share_time(thaw, span) }
}

pub spec fn Allowance.sure_share_without_thaws(self, span: Span) -> Int {
  settling = @settling else return 2400
  max(2400 - settling.rate * hours_begun(span), 24 * (100 - settling.limit))
}

pub spec fn Allowance.is_thawed(self, thawed: Thawed?, span: Span) -> Bool {
  known = thawed else return not @has_thaw_in(span)
  (any thaw in @thaws {
    share_time(thaw, span) and min(thaw.to, span.to) == known.until
  })
    and every thaw in @thaws {
      if share_time(thaw, span) { min(thaw.to, span.to) <= known.until }
    }
}

// The reading allows for just the loss that this does.
pub spec fn Allowance.is_applied_to(self, reading: Reading) -> Bool {
  reading.share_left == @sure_share_without_thaws(reading.span)
    and @is_thawed(reading.thawed, reading.span)
}

// A board that holds this much of what fell in the span has lost no more than is allowed.
pub spec fn Allowance.permits(self, span: Span, fallen: Int, held: Int) -> Bool {
  lost = fallen - held
  if not 0 <= held <= fallen { return false }
  if @has_thaw_in(span) { return true }
  settling = @settling else return lost == 0
  100 * 24 * lost <= fallen * settling.rate * hours_begun(span)
    and 100 * lost <= fallen * settling.limit
}

// A board that held `before` at the end of `earlier`, and `after` at the end of `later`, lost no
// more between them than is allowed. Both spans start at its sweep.
pub spec fn Allowance.permits_drop(
  self,
  earlier: Span,
  later: Span,
  before: Int,
  after: Int,
) -> Bool {
  if @is_between_thaws(earlier, later) {
    before * @sure_share_without_thaws(later) <= after * whole_share
  }
}

// A thaw overlaps the earlier span, and none overlaps the time from its end to the later one's.
pub spec fn Allowance.is_between_thaws(self, earlier: Span, later: Span) -> Bool {
  earlier.to < later.to
    and @has_thaw_in(earlier)
    and not @has_thaw_in(Span { from: earlier.to, to: later.to })
}

pub proof fn permitted_loss_fits(allowance: Allowance, reading: Reading, fallen: Int, held: Int) {
  require allowance.is_applied_to(reading)
  require allowance.permits(reading.span, fallen, held), held <= reading.depth + reading.tolerance
  claim if reading.most_fallen() is some(most) { fallen <= most }
}

// Neither the rate nor the limit is lower, and each of the other's thaws is inside one of these.
pub spec fn Allowance.covers(self, stricter: Allowance) -> Bool {
  (if stricter.settling is some(less) {
    @settling is some(more) and more.rate >= less.rate and more.limit >= less.limit
  })
    and every thaw in stricter.thaws {
      any longer in @thaws { thaw.is_inside(longer) }
    }
}

pub proof fn share_never_grows(
  stricter: Allowance,
  shorter: Span,
  looser: Allowance,
  longer: Span,
) {
  require looser.covers(stricter), shorter.is_inside(longer)
  claim looser.sure_share_without_thaws(longer)
    <= stricter.sure_share_without_thaws(shorter)
    <= whole_share
  claim if stricter.has_thaw_in(shorter) { looser.has_thaw_in(longer) }
}
