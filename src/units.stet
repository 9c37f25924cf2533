// The units that a resort may advertise in.

pub module

// `tenths` is the unit's length in tenths of a millimeter, which makes an inch exact.
pub table Unit | symbol: Str | tenths: Int {
  millimeters  | "mm"        | 10
  centimeters  | "cm"        | 100
  inches       | "in"        | 254
}

pub type Amount =
  | whole(Int, Unit)
  | trace  // Some snow, but less than one of the unit.

Amount is Shown {
  fn text(self) -> Text {
    match self {
      :whole(count, unit) => "{count} {unit.symbol}"
      :trace => "trace"
    }
  }
}

// Rounds down, even where the next whole unit is nearer, since that much may not have fallen.
pub fn Unit.amount(self, millimeters: Int) -> Amount {
  claim result.is_rounded_down_from(millimeters, self)

  count = (millimeters * 10).floor_div(@tenths)
  if count == 0 and millimeters > 0 { :trace } else { :whole(count, self) }
}

// The rest defines the words of the claims. Lengths are in micrometers, and don't use the table.
pub spec fn Unit.micrometers(self) -> Int {
  match self {
    :millimeters => 1000
    :centimeters => 10_000
    :inches => 25_400
  }
}

// The amount is no more than the figure, and less than one unit short of it. It's 0 only if the
// figure is.
pub spec fn Amount.is_rounded_down_from(self, millimeters: Int, unit: Unit) -> Bool {
  match self {
    :whole(count, given) => given == unit
      and 0 <= 1000 * millimeters - count * unit.micrometers() < unit.micrometers()
      and (count == 0) == (millimeters == 0)
    :trace => 0 < 1000 * millimeters < unit.micrometers()
  }
}

// This many millimeters of snow bear out what a guest was told.
pub spec fn Amount.is_met_by(self, millimeters: Int) -> Bool {
  match self {
    :whole(count, unit) => count * unit.micrometers() <= 1000 * millimeters
    :trace => millimeters > 0
  }
}

// A trace is more than 0, and less than 1 of any unit.
pub spec fn Amount.rank(self) -> Int {
  match self {
    :whole(count, unit) => count * unit.micrometers()
    :trace => 1
  }
}

pub proof fn more_snow_never_advertises_less(unit: Unit, less: Int, more: Int) {
  require less <= more
  claim unit.amount(less).rank() <= unit.amount(more).rank()
}
