// A slow model of a tiny plot, which tries every way that the snow could have fallen.
import ./readings { Reading }
import ./samples { reading }

pub const hour_count = 5

// One more than any drawn reading allows, so only an hour that nothing measured can have this much.
const plenty = 5

pub type Hour = Int where 0 <= it <= hour_count
pub type Depth = Int where 0 <= it <= 3
pub type Tolerance = Int where 0 <= it <= 1

pub data Drawn { from: Hour, to: Hour, depth: Depth, tolerance: Tolerance } where from < to

pub fn Drawn.reading(self) -> Reading { reading(@from, @to, @depth, @tolerance) }

// The snow in each hour.
pub type Weather = [u8; hour_count]

fn snow(weather: Weather, from: Int, to: Int) -> Int { weather[from..to].sum(fell => Int(fell)) }

pub fn Drawn.allows(self, weather: Weather) -> Bool {
  (snow(weather, @from, @to) - @depth).abs() <= @tolerance
}

// Every weather that all of the readings allow.
pub fn possible_weathers(drawn: [Drawn]) -> List<Weather> {
  var weathers = List<Weather>()
  for number in 0..(plenty + 1).pow(hour_count) {
    var weather: Weather = [0; hour_count], digits = number
    for at in 0..hour_count {
      weather[at] = u8(digits % (plenty + 1))
      digits /= plenty + 1
    }

    if drawn.all(one => one.allows(weather)) { weathers.push(weather) }
  }

  weathers
}

// Whether some of the others could be right without this reading, but not with it. Each number
// stands for a group of the others, with a bit for each.
pub fn Drawn.takes_part_in_contradiction(self, others: [Drawn]) -> Bool {
  var without = Set<Int>(), along_with = Set<Int>()
  for weather in possible_weathers([]) {
    var allowed = 0
    for at, other in others {
      if other.allows(weather) { allowed |= 1 << at }
    }

    without.add(allowed)
    if @allows(weather) { along_with.add(allowed) }
  }

  without.any(group => not along_with.any(larger => (larger & group) == group))
}

pub fn least_and_most(weathers: [Weather], from: Int, to: Int) -> (Int, Int?) {
  totals = weathers.map(weather => snow(weather, from, to))
  least = totals.min() else panic("some weather is possible")
  is_unlimited = weathers.any(weather => weather[from..to].has(plenty))
  (least, if is_unlimited { none } else { totals.max() })
}
