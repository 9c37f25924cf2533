// What a reading says about the snow that fell.

pub module

// A thousand kilometers. The limit is only there to keep sums of depths from overflowing.
pub const max_millimeters = 1_000_000_000

pub type Millimeters = Int where 0 <= it <= max_millimeters

// The time from `from` up to `to`. Two spans that meet at a moment don't overlap.
pub data Span { from: Moment, to: Moment } where from <= to

pub fn Span.is_empty(self) -> Bool { @from == @to }

pub fn Span.overlaps(self, other: Span) -> Bool { max(@from, other.from) < min(@to, other.to) }

// Says that `depth` of snow fell in `span`, give or take `tolerance`.
pub data Reading { span: Span, depth: Millimeters, tolerance: Millimeters }
  where span.from < span.to

pub fn Reading.least(self) -> Int { max(@depth - @tolerance, 0) }

pub fn Reading.most(self) -> Int { @depth + @tolerance }
