// What a reading says about the snow that fell.

pub module

// A thousand kilometers. The limit is only there to keep sums of depths from overflowing.
pub const max_millimeters = 1_000_000_000

pub type Millimeters = Int where 0 <= it <= max_millimeters

// The time from `from` up to `to`. Two spans that meet at a moment don't overlap.
pub data Span { from: Moment, to: Moment } where from <= to

pub fn Span.is_empty(self) -> Bool { @from == @to }

pub fn Span.overlaps(self, other: Span) -> Bool { max(@from, other.from) < min(@to, other.to) }

pub fn Span.contains(self, inner: Span) -> Bool { @from <= inner.from and inner.to <= @to }

// Shares count 24ths of a percent, so that an hour of a whole percent a day isn't rounded.
pub const whole_share = 2400

pub type Share = Int where 0 < it <= whole_share

// Thaws overlap a reading's span. The last of them ended at `until`, or the span did if that's
// sooner.
pub data Thawed { until: Moment }

// Says that a board held `depth` of the snow that fell in `span`, give or take `tolerance`.
pub data Reading {
  span: Span,
  depth: Millimeters,
  tolerance: Millimeters,
  share_left: Share = whole_share,  // How much of what fell is sure to be left after settling.
  board: Text? = none,              // Without it, the reading takes part in no rise or drop.
  thawed: Thawed? = none,           // With it, the board may have lost any amount.
  counts_rises: Bool = true,        // False leaves it out of rises, and changes nothing else.
} where span.from < span.to

pub fn Reading.least(self) -> Int { max(@depth - @tolerance, 0) }

pub fn Reading.most_on_board(self) -> Int { @depth + @tolerance }

// The most that could have fallen, or none if the board may have lost any amount.
pub fn Reading.most(self) -> Int? {
  claim result == @most_fallen()

  if @thawed is not none { return none }
  @most_without_thaws()
}

// The most that the reading would have if there had been no thaws.
pub fn Reading.most_without_thaws(self) -> Int {
  claim result == @most_fallen_without_thaws()

  (@most_on_board() * whole_share).ceil_div(@share_left)
}

pub fn Reading.may_have_lost_snow(self) -> Bool { @share_left < whole_share or @thawed is not none }

pub fn Reading.board_name(self) -> Str {
  if @board is some(name) { name } else { "" }
}

pub fn Reading.without_rises(self) -> Reading { Reading { ..self, counts_rises: false } }

// A pile is the snow on one board from one sweep to the next.
pub fn Reading.shares_pile(self, other: Reading) -> Bool {
  @board is not none and @board == other.board and @span.from == other.span.from
}

// A spell is the part of a pile's time from the end of one thaw to the start of the next.
pub fn Reading.shares_spell(self, other: Reading) -> Bool {
  @shares_pile(other)
    and @thawed is some(mine)
    and other.thawed is some(theirs)
    and mine.until == theirs.until
}

// The rest defines the words of the claims. A Weather is any way at all that snow could fall: any
// number of falls, each of some millimeters at some microsecond.
pub spec data Fall { at: Int, depth: Int }
pub spec data Weather { falls: List<Fall> }

pub spec fn share_time(a: Span, b: Span) -> Bool {
  a.from < a.to and b.from < b.to and a.from < b.to and b.from < a.to
}

pub spec fn Span.is_inside(self, outer: Span) -> Bool { outer.from <= @from and @to <= outer.to }

pub spec fn Weather.fallen_before(self, time: Int) -> Int {
  @falls.sum(fall => if fall.at < time { fall.depth } else { 0 })
}

pub spec fn Weather.snow_in(self, span: Span) -> Int {
  @fallen_before(span.to.micros()) - @fallen_before(span.from.micros())
}

pub spec fn Weather.only_adds(self) -> Bool {
  every fall in @falls { fall.depth >= 0 }
}

pub spec fn Reading.most_fallen(self) -> Int? {
  opaque
  if @thawed is not none { return none }
  @most_fallen_without_thaws()
}

// The depth and tolerance, divided by the share that's sure to be left, and rounded up.
pub spec fn Reading.most_fallen_without_thaws(self) -> Int {
  opaque
  ((@depth + @tolerance) * whole_share + @share_left - 1) / @share_left
}

pub spec fn Weather.allows(self, reading: Reading) -> Bool {
  snow = @snow_in(reading.span)
  snow >= reading.depth - reading.tolerance
    and if reading.most_fallen() is some(most) { snow <= most }
}

pub spec fn in_same_pile(a: Reading, b: Reading) -> Bool {
  a.board is not none and a.board == b.board and a.span.from == b.span.from
}

pub spec fn Reading.can_rise(self) -> Bool { @counts_rises and @board is not none }

pub spec fn Reading.leads_to(self, later: Reading) -> Bool {
  in_same_pile(self, later) and @counts_rises and later.counts_rises and @span.to <= later.span.to
}

pub spec fn least_rise(earlier: Reading, later: Reading) -> Int {
  max(later.depth - later.tolerance, 0) - (earlier.depth + earlier.tolerance)
}

pub spec fn Weather.snow_between(self, earlier: Reading, later: Reading) -> Int {
  @fallen_before(later.span.to.micros()) - @fallen_before(earlier.span.to.micros())
}

pub spec fn Weather.allows_rise(self, earlier: Reading, later: Reading) -> Bool {
  if earlier.leads_to(later) { @snow_between(earlier, later) >= least_rise(earlier, later) }
}

pub spec fn in_same_spell(a: Reading, b: Reading) -> Bool {
  in_same_pile(a, b)
    and a.thawed is some(first)
    and b.thawed is some(second)
    and first.until == second.until
}

// A thawed board lost more than settling allows, with no thaw between the two readings.
pub spec fn is_drop(earlier: Reading, later: Reading) -> Bool {
  in_same_spell(earlier, later)
    and earlier.span.to < later.span.to
    and max(earlier.depth - earlier.tolerance, 0) > later.most_fallen_without_thaws()
}

pub spec fn has_no_drop(readings: [Reading]) -> Bool {
  every earlier in readings {
    every later in readings { not is_drop(earlier, later) }
  }
}

// Snow only adds up, each reading allows for what fell, and no board gained more than fell. Nothing
// fits readings that have a drop.
pub spec fn Weather.fits(self, readings: [Reading]) -> Bool {
  @only_adds()
    and has_no_drop(readings)
    and (every reading in readings { @allows(reading) })
    and every earlier in readings {
      every later in readings { @allows_rise(earlier, later) }
    }
}

// The readings are consistent: they could all be right.
pub spec fn agree(readings: [Reading]) -> Bool {
  any weather: Weather { weather.fits(readings) }
}

pub spec fn agree_without_rises(readings: [Reading]) -> Bool {
  any weather: Weather {
    weather.only_adds() and every reading in readings { weather.allows(reading) }
  }
}

pub spec data Group { readings: List<Reading> }

// Some of `all` could be right without this reading, but not with it.
pub spec fn takes_part_in_contradiction(reading: Reading, all: [Reading]) -> Bool {
  any others: Group {
    (every other in others.readings { all.has(other) })
      and agree(others.readings)
      and not agree(others.readings + [reading])
  }
}

// It's one of the readings, or a copy from another board that takes part in no rise or drop.
pub spec fn Reading.repeats_one_of(self, readings: [Reading]) -> Bool {
  readings.has(self)
    or (not @counts_rises
      and @thawed is none
      and any other in readings { other == Reading { ..self, board: other.board } })
}

// `more` has all of the readings, and each that it adds is a repeat or is consistent.
pub spec fn adds_no_contradiction(more: [Reading], readings: [Reading]) -> Bool {
  (every reading in readings { more.has(reading) }) and every reading in more {
    reading.repeats_one_of(readings) or not takes_part_in_contradiction(reading, more)
  }
}

pub spec fn could_be_as_little(readings: [Reading], window: Span, amount: Int) -> Bool {
  any weather: Weather { weather.fits(readings) and weather.snow_in(window) <= amount }
}

pub spec fn could_be_as_much(readings: [Reading], window: Span, amount: Int) -> Bool {
  any weather: Weather { weather.fits(readings) and weather.snow_in(window) >= amount }
}

pub spec fn are_positions(positions: [Size], readings: [Reading]) -> Bool {
  every position in positions { position < readings.size }
}

pub spec fn picked(readings: [Reading], positions: [Size]) -> [Reading] {
  require are_positions(positions, readings)

  positions.map(position => readings[position])
}

pub spec fn total_least(readings: [Reading]) -> Int {
  readings.sum(reading => max(reading.depth - reading.tolerance, 0))
}

pub spec fn all_have_a_most(readings: [Reading]) -> Bool {
  every reading in readings { reading.most_fallen() is not none }
}

// It only means something if they all have a most.
pub spec fn total_most(readings: [Reading]) -> Int {
  readings.sum(reading => reading.most_fallen() else 0)
}

pub spec fn Weather.total_snow(self, readings: [Reading]) -> Int {
  readings.sum(reading => @snow_in(reading.span))
}

// The readings of a rise.
pub spec data Pair { earlier: Reading, later: Reading }

pub spec fn total_least_rise(rises: [Pair]) -> Int {
  rises.sum(rise => least_rise(rise.earlier, rise.later))
}

pub spec fn Weather.total_between(self, rises: [Pair]) -> Int {
  rises.sum(rise => @snow_between(rise.earlier, rise.later))
}

// The deep readings and the rises need more snow than the shallow readings allow, and yet in any
// weather the shallow ones get at least as much.
pub spec fn contradict(deep: [Reading], rises: [Pair], shallow: [Reading]) -> Bool {
  all_have_a_most(shallow)
    and (every rise in rises { rise.earlier.leads_to(rise.later) })
    and total_least(deep) + total_least_rise(rises) > total_most(shallow)
    and every weather: Weather {
      if weather.only_adds() {
        weather.total_snow(deep) + weather.total_between(rises) <= weather.total_snow(shallow)
      }
    }
}

pub proof fn smaller_share_allows_more(weather: Weather, strict: Reading, loose: Reading) {
  require loose.span == strict.span,
    loose.depth == strict.depth,
    loose.tolerance == strict.tolerance
  require loose.share_left <= strict.share_left, strict.thawed is none or loose.thawed is not none
  claim if weather.allows(strict) { weather.allows(loose) }
}

pub proof fn fewer_agree(more: [Reading], fewer: [Reading]) {
  require every reading in fewer { more.has(reading) }
  claim if agree(more) { agree(fewer) }
}

pub proof fn repeats_agree(readings: [Reading], repeats: [Reading]) {
  require agree(readings), every reading in repeats { reading.repeats_one_of(readings) }
  claim agree(repeats)
}

pub proof fn consistent_readings_fit_in(kept: [Reading], added: [Reading], all: [Reading]) {
  require agree(kept), every reading in kept { all.has(reading) }
  require every reading in added {
    all.has(reading) and not takes_part_in_contradiction(reading, all)
  }

  claim agree(kept + added)

  if added.last() is some(last) {
    earlier = added[..added.size - 1]
    consistent_readings_fit_in(kept, earlier, all)
  }
}

pub proof fn contradiction_rules_out(
  deep: [Reading],
  rises: [Pair],
  shallow: [Reading],
  readings: [Reading],
) {
  require contradict(deep, rises, shallow)
  require every rise in rises { readings.has(rise.earlier) and readings.has(rise.later) }
  require every reading in deep { readings.has(reading) }
  require every reading in shallow { readings.has(reading) }
  claim not agree(readings)

  prove every weather: Weather { not weather.fits(readings) } by {
    totals_bound_snow(weather, deep)
    if weather.fits(readings) { rises_bound_snow(weather, rises) }
    totals_bound_snow(weather, shallow)  // So the deep ones would get more snow than these.
  }
}

proof fn totals_bound_snow(weather: Weather, readings: [Reading]) {
  claim if weather.fits(readings) {
    total_least(readings) <= weather.total_snow(readings)
      and if all_have_a_most(readings) { weather.total_snow(readings) <= total_most(readings) }
  }
}

proof fn rises_bound_snow(weather: Weather, rises: [Pair]) {
  require every rise in rises {
    rise.earlier.leads_to(rise.later) and weather.allows_rise(rise.earlier, rise.later)
  }

  claim total_least_rise(rises) <= weather.total_between(rises)
}
