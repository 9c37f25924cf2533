// What a reading says about the snow that fell.

pub module

// A thousand kilometers. The limit is only there to keep sums of depths from overflowing.
pub const max_millimeters = 1_000_000_000

pub type Millimeters = Int where 0 <= it <= max_millimeters

// The time from `from` up to `to`. Two spans that meet at a moment don't overlap.
pub data Span { from: Moment, to: Moment } where from <= to

pub fn Span.is_empty(self) -> Bool { @from == @to }

pub fn Span.overlaps(self, other: Span) -> Bool { max(@from, other.from) < min(@to, other.to) }

// Says that `depth` of snow fell in `span`, give or take `tolerance`.
pub data Reading { span: Span, depth: Millimeters, tolerance: Millimeters }
  where span.from < span.to

pub fn Reading.least(self) -> Int { max(@depth - @tolerance, 0) }

pub fn Reading.most(self) -> Int { @depth + @tolerance }

// The rest defines the words of the claims. A Weather is any way at all that snow could fall: any
// number of falls, each of some millimeters at some microsecond.
pub spec data Fall { at: Int, depth: Int }
pub spec data Weather { falls: List<Fall> }

pub spec fn Weather.fallen_before(self, time: Int) -> Int {
  @falls.sum(fall => if fall.at < time { fall.depth } else { 0 })
}

pub spec fn Weather.snow_in(self, span: Span) -> Int {
  @fallen_before(span.to.micros()) - @fallen_before(span.from.micros())
}

// Snow only adds up, and each reading is within its tolerance of what fell.
pub spec fn Weather.fits(self, readings: [Reading]) -> Bool {
  (every fall in @falls { fall.depth >= 0 }) and every reading in readings {
    -reading.tolerance <= @snow_in(reading.span) - reading.depth <= reading.tolerance
  }
}

pub spec fn could_be_as_little(readings: [Reading], window: Span, amount: Int) -> Bool {
  any weather: Weather { weather.fits(readings) and weather.snow_in(window) <= amount }
}

pub spec fn could_be_as_much(readings: [Reading], window: Span, amount: Int) -> Bool {
  any weather: Weather { weather.fits(readings) and weather.snow_in(window) >= amount }
}
