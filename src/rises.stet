// A board gains depth only from snowfall, so two of its readings since the same sweep prove that
// some snow fell between them, whatever it lost.

pub module

part proofs/rises

import ./readings { Pair, Reading, Span, Weather, are_positions, in_same_pile, picked }
import ./series { Series }

// Two readings of one pile, by their positions. Of two at the same moment, the deeper is the later.
pub data Rise { earlier: Size, later: Size }

pub fn Rise.span(self, readings: [Reading]) -> Span {
  Span { from: readings[@earlier].span.to, to: readings[@later].span.to }
}

// The least snow that fell between the two.
pub fn Rise.least(self, readings: [Reading]) -> Int {
  readings[@later].least() - readings[@earlier].most_on_board()
}

// The positions of the readings that can take part in a rise, a pile at a time, and earliest first.
pub fn in_piles(readings: [Reading]) -> List<Size> {
  claim are_piled(result, readings)

  Series.pile.positions_in(readings)
}

pub spec fn are_among(rises: [Rise], readings: [Reading]) -> Bool {
  every rise in rises { rise.earlier < readings.size and rise.later < readings.size }
}

pub spec fn paired(readings: [Reading], rises: [Rise]) -> [Pair] {
  require are_among(rises, readings)

  rises.map(rise => Pair { earlier: readings[rise.earlier], later: readings[rise.later] })
}

// Each pile's readings come together, in order of time and then of depth.
pub spec fn is_in_pile_order(piled: [Reading]) -> Bool {
  (every reading in piled { reading.can_rise() }) and every later in 0..piled.size {
    every earlier in 0..later {
      (a, b) = (piled[earlier], piled[later])
      if in_same_pile(a, b) {
        in_same_pile(piled[later - 1], b)
          and (a.span.to < b.span.to or (a.span.to == b.span.to and a.depth <= b.depth))
      }
    }
  }
}

pub spec fn are_piled(positions: [Size], readings: [Reading]) -> Bool {
  are_positions(positions, readings)
    and is_in_pile_order(picked(readings, positions))
    and every reading in readings {
      not reading.can_rise() or picked(readings, positions).has(reading)
    }
}

// A floor is all the snow that had fallen by a reading's time, and wasn't on its board.
pub spec fn is_floor(floors: [Int], at: Int, weather: Weather, piled: [Reading]) -> Bool {
  if not 0 <= at < min(floors.size, piled.size) { return false }
  reading = piled[at]
  on_board = weather.fallen_before(reading.span.to.micros()) - floors[at]
  max(reading.depth - reading.tolerance, 0) <= on_board <= reading.depth + reading.tolerance
    and if at > 0 and in_same_pile(piled[at - 1], reading) { floors[at - 1] <= floors[at] }
}

pub spec fn are_floors(floors: [Int], weather: Weather, piled: [Reading]) -> Bool {
  floors.size == piled.size and every at in 0..piled.size { is_floor(floors, at, weather, piled) }
}
