// Puts each board's readings in order, so that rises and drops can be found in one pass.
import ./readings { Reading, are_positions, in_same_pile, in_same_spell }

// A run of readings that are compared with each other.
pub type Series =
  | pile   // A board's readings from one sweep to the next, which may rise.
  | spell  // Those of a pile from one thaw to the next, which may drop.

// The positions of the readings that are in such a series, one series at a time, and earliest
// first. Of two at the same moment the shallower comes first, so they may make a rise but never a
// drop.
pub fn Series.positions_in(self, readings: [Reading]) -> List<Size> {
  claim are_positions(result, readings), @is_order_of(result, readings)
  claim every member in result { @joins(readings[member], readings[member]) }
  claim every position, reading in readings { not @joins(reading, reading) or result.has(position) }

  var order = List<Size>()
  for position, reading in readings {
    invariant every done in 0..position {
      not @joins(readings[done], readings[done]) or order.has(done)
    }

    invariant every member in order {
      member < readings.size and @joins(readings[member], readings[member])
    }

    if @takes(reading) { order.push(position) }
  }

  order.sort_by(position => {
    reading = readings[position]
    (reading.span.from, reading.board_name(), @start_of(reading), reading.span.to, reading.depth)
  })

  order
}

fn Series.takes(self, reading: Reading) -> Bool {
  reading.board is not none and match self {
    :pile => reading.counts_rises
    :spell => reading.thawed is not none
  }
}

fn Series.start_of(self, reading: Reading) -> Moment {
  match self {
    :pile => reading.span.from
    :spell => reading.thawed?.until else reading.span.from
  }
}

// The two readings are in the same series. A reading that's in none doesn't even join itself.
pub spec fn Series.joins(self, a: Reading, b: Reading) -> Bool {
  match self {
    :pile => in_same_pile(a, b) and a.counts_rises and b.counts_rises
    :spell => in_same_spell(a, b)
  }
}

// The readings of each series come together, in order of time and then of depth.
pub spec fn Series.is_order_of(self, order: [Size], readings: [Reading]) -> Bool {
  are_positions(order, readings) and every later in 0..order.size {
    every earlier in 0..later {
      (a, b) = (readings[order[earlier]], readings[order[later]])
      if @joins(a, b) {
        @joins(readings[order[later - 1]], b)
          and (a.span.to < b.span.to or (a.span.to == b.span.to and a.depth <= b.depth))
      }
    }
  }
}
