// A slow model of a tiny plot, which tries every way that the snow could have fallen.
import ./losses { Percent }
import ./readings { Reading }
import ./samples { reading }

pub const hour_count = 5

// One more than any drawn reading allows, so only an hour that nothing measured can have this much.
const plenty = 5

pub type Hour = Int where 0 <= it <= hour_count
pub type Depth = Int where 0 <= it <= 3
pub type Tolerance = Int where 0 <= it <= 1

pub data Drawn { from: Hour, to: Hour, depth: Depth, tolerance: Tolerance } where from < to

pub fn Drawn.reading(self) -> Reading { reading(@from, @to, @depth, @tolerance) }

// The snow in each hour.
pub type Weather = [u8; hour_count]

fn snow(weather: Weather, from: Int, to: Int) -> Int { weather[from..to].sum(fell => Int(fell)) }

pub fn Drawn.allows(self, weather: Weather) -> Bool {
  (snow(weather, @from, @to) - @depth).abs() <= @tolerance
}

// Every weather that all of the readings allow.
pub fn possible_weathers(drawn: [Drawn]) -> List<Weather> {
  var weathers = List<Weather>()
  for number in 0..(plenty + 1).pow(hour_count) {
    var weather: Weather = [0; hour_count], digits = number
    for at in 0..hour_count {
      weather[at] = u8(digits % (plenty + 1))
      digits /= plenty + 1
    }

    if drawn.all(one => one.allows(weather)) { weathers.push(weather) }
  }

  weathers
}

// Whether some of the others could be right without this reading, but not with it. Each number
// stands for a group of the others, with a bit for each.
pub fn Drawn.takes_part_in_contradiction(self, others: [Drawn]) -> Bool {
  var without = Set<Int>(), along_with = Set<Int>()
  for weather in possible_weathers([]) {
    var allowed = 0
    for at, other in others {
      if other.allows(weather) { allowed |= 1 << at }
    }

    without.add(allowed)
    if @allows(weather) { along_with.add(allowed) }
  }

  without.any(group => not along_with.any(larger => (larger & group) == group))
}

pub fn least_and_most(weathers: [Weather], from: Int, to: Int) -> (Int, Int?) {
  totals = weathers.map(weather => snow(weather, from, to))
  least = totals.min() else panic("some weather is possible")
  is_unlimited = weathers.any(weather => weather[from..to].has(plenty))
  (least, if is_unlimited { none } else { totals.max() })
}

pub type VisitHour = Int where 1 <= it <= hour_count

// However it has settled in five hours, its most is less than `plenty`.
pub data Visit { is_new: Bool, at: VisitHour, depth: Depth, tolerance: Tolerance }
  where depth + tolerance <= 3

// A logbook that allows for loss. Two boards are swept at hour 0, and the new one once more.
pub data DrawnLog {
  visits: [Visit; 5],
  second_sweep: Hour,
  rate: Percent,
  limit: Percent,
  thaw: (Hour, Hour),
}

pub fn DrawnLog.swept_before(self, visit: Visit) -> Int {
  if visit.is_new and @second_sweep < visit.at { @second_sweep } else { 0 }
}

pub fn DrawnLog.thaw_hours(self) -> (Int, Int) { (min(@thaw.0, @thaw.1), max(@thaw.0, @thaw.1)) }

pub fn DrawnLog.allows(self, visit: Visit, weather: Weather) -> Bool {
  from = @swept_before(visit)
  fell = snow(weather, from, visit.at)
  if fell < visit.depth - visit.tolerance { return false }

  @thaws_between(from, visit.at) or @has_room_for(fell, visit)
}

fn DrawnLog.thaws_between(self, from: Int, to: Int) -> Bool {
  (thaw_from, thaw_to) = @thaw_hours()
  for hour in from..to {
    if thaw_from <= hour < thaw_to { return true }
  }

  false
}

// The most is rounded up, so a millimeter less has to leave less than may be on the board.
fn DrawnLog.has_room_for(self, snow: Int, visit: Visit) -> Bool {
  percent_lost = min(F64(@rate * (visit.at - @swept_before(visit))) / 24.0, F64(@limit))
  F64(snow - 1) * (100.0 - percent_lost) < F64(visit.depth + visit.tolerance) * 100.0
}

// Whether one of the visits found less on a thawed board than an earlier one left room for.
pub fn DrawnLog.has_drop(self, visits: [Visit]) -> Bool {
  visits.any(earlier => visits.any(later => {
    earlier.is_new == later.is_new
      and @swept_before(earlier) == @swept_before(later)
      and earlier.at < later.at
      and @thaws_between(@swept_before(earlier), earlier.at)
      and not @thaws_between(earlier.at, later.at)
      and not @has_room_for(earlier.depth - earlier.tolerance, later)
  }))
}

fn DrawnLog.allows_rise(self, earlier: Visit, later: Visit, weather: Weather) -> Bool {
  if earlier.is_new != later.is_new or @swept_before(earlier) != @swept_before(later) {
    return true
  }

  if (later.at, later.depth) < (earlier.at, earlier.depth) { return true }
  snow(weather, earlier.at, later.at)
    >= max(later.depth - later.tolerance, 0) - earlier.depth - earlier.tolerance
}

// Those of the weathers that these visits allow, and every two of them.
pub fn DrawnLog.fitting(self, weathers: [Weather], visits: [Visit]) -> List<Weather> {
  if @has_drop(visits) { return [] }

  weathers.filter(
    weather => visits.all(
      visit => @allows(visit, weather) and visits.all(later => @allows_rise(visit, later, weather))
    )
  )
}
