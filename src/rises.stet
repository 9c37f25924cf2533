// A board gains depth only from snowfall, so two of its readings since the same sweep prove that
// some snow fell between them, whatever it lost.

pub module

import ./readings { Pair, Reading, Span }

// Two readings of one pile, by their positions. Of two at the same moment, the deeper is the later.
pub data Rise { earlier: Size, later: Size }

pub fn Rise.span(self, readings: [Reading]) -> Span {
  Span { from: readings[@earlier].span.to, to: readings[@later].span.to }
}

// The least snow that fell between the two.
pub fn Rise.least(self, readings: [Reading]) -> Int {
  readings[@later].least() - readings[@earlier].most_on_board()
}

// The positions of the readings that name their board, a pile at a time, and earliest first.
pub fn in_piles(readings: [Reading]) -> List<Size> {
  var order = List<Size>()
  for position, reading in readings {
    if reading.board is not none { order.push(position) }
  }

  order.sort_by(position => {
    reading = readings[position]
    (reading.span.from, reading.board_name(), reading.span.to, reading.depth)
  })

  order
}

pub spec fn are_among(rises: [Rise], readings: [Reading]) -> Bool {
  every rise in rises { rise.earlier < readings.size and rise.later < readings.size }
}

pub spec fn paired(readings: [Reading], rises: [Rise]) -> [Pair] {
  require are_among(rises, readings)

  rises.map(rise => Pair { earlier: readings[rise.earlier], later: readings[rise.later] })
}
