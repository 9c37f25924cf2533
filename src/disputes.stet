// What contradictions and disputes are, and what makes them fair. search.stet finds them.

pub module

import ./readings {
  Group, Reading, Span, agree, agree_without_rises, are_positions, contradict, is_drop, picked,
  total_least, total_least_rise, total_most,
}
import ./rises { Rise, are_among, paired }

// Readings that can't all be right, by their positions. The spans of the shallow ones cover those
// of the deep ones and the rises, which need more snow than the shallow ones allow.
//
// In a drop, there's just one deep reading, and the shallow one is a later reading of its board.
// Both come after a thaw, and the shallow one allows only the most that it would without thaws.
pub data Contradiction {
  deep: List<Size>,
  shallow: List<Size>,
  rises: List<Rise> = [],  // In order of time.
  is_drop: Bool = false,
}

pub fn Contradiction.positions(self) -> List<Size> {
  claim result == @named()

  @deep + @shallow + @rises.map(rise => rise.earlier) + @rises.map(rise => rise.later)
}

pub spec fn Contradiction.named(self) -> [Size] {
  opaque
  @deep + @shallow + @rises.map(rise => rise.earlier) + @rises.map(rise => rise.later)
}

// When its first deep reading starts, or else its first rise.
pub fn Contradiction.start(self, readings: [Reading]) -> Moment {
  if @deep.first() is some(first) {
    readings[first].span.from
  } else {
    @rises[0].span(readings).from
  }
}

// The least snow that the deep readings and the rises add up to.
pub fn Contradiction.needed(self, readings: [Reading]) -> Int {
  claim if are_positions(@deep, readings) and are_among(@rises, readings) {
    result == total_least(picked(readings, @deep)) + total_least_rise(paired(readings, @rises))
  }

  @deep.sum(position => readings[position].least()) + @rises.sum(rise => rise.least(readings))
}

// The most snow that the shallow readings add up to.
pub fn Contradiction.allowed(self, readings: [Reading]) -> Int {
  claim if are_positions(@shallow, readings) and not @is_drop {
    result == total_most(picked(readings, @shallow))
  }

  claim if @is_real(readings) and @is_drop {
    result == readings[@shallow[0]].most_fallen_without_thaws()
  }

  @shallow.sum(position => @room_in(readings[position]))
}

// The most snow that one of the shallow readings allows.
pub fn Contradiction.room_in(self, reading: Reading) -> Int {
  if @is_drop { return reading.most_without_thaws() }
  reading.most() else panic("a shallow reading has a most")
}

pub spec fn Contradiction.is_real(self, readings: [Reading]) -> Bool {
  are_positions(@deep, readings)
    and are_positions(@shallow, readings)
    and are_among(@rises, readings)
    and if @is_drop {
      @deep.size == 1
        and @shallow.size == 1
        and @rises.is_empty()
        and is_drop(readings[@deep[0]], readings[@shallow[0]])
    } else {
      contradict(picked(readings, @deep), paired(readings, @rises), picked(readings, @shallow))
    }
}

pub spec fn Contradiction.names(self, position: Int) -> Bool {
  any named in @named() { named == position }
}

// Without any one of its readings, the others agree.
pub spec fn Contradiction.is_minimal(self, readings: [Reading]) -> Bool {
  every spare in @named() { @needs(spare, readings) }
}

pub spec fn Contradiction.needs(self, spare: Int, readings: [Reading]) -> Bool {
  others = @named().filter(position => position != spare)
  are_positions(others, readings) and agree(picked(readings, others))
}

// It has no rises, or else its readings would agree without any.
pub spec fn Contradiction.needs_its_rises(self, readings: [Reading]) -> Bool {
  @rises.is_empty()
    or (are_positions(@named(), readings) and agree_without_rises(picked(readings, @named())))
}

pub spec fn Contradiction.is_fair(self, readings: [Reading]) -> Bool {
  opaque
  @is_real(readings) and @is_minimal(readings) and @needs_its_rises(readings)
}

// A stretch of time whose readings can't all be right, or several that overlap.
//
// Each contradiction needs every one of its readings, and no two share one. They're all wholly
// inside the span, and without them the others that are wholly inside it agree. It has rises only
// if its readings would agree without any.
pub data Dispute { span: Span, contradictions: List<Contradiction> }

pub spec fn Dispute.is_justified(self, readings: [Reading]) -> Bool {
  @contradictions.size > 0 and @names_enough(readings) and every found in @contradictions {
    found.is_fair(readings) and every position in found.named() {
      position < readings.size and readings[position].span.is_inside(@span)
    }
  }
}

// The readings inside it that it doesn't name could all be right.
pub spec fn Dispute.names_enough(self, readings: [Reading]) -> Bool {
  any others: Group {
    agree(others.readings) and every position, reading in readings {
      not reading.span.is_inside(@span)
        or (any found in @contradictions { found.names(position) })
        or others.readings.has(reading)
    }
  }
}

pub spec fn is_named(position: Int, disputes: [Dispute]) -> Bool {
  any dispute in disputes {
    any found in dispute.contradictions { found.names(position) }
  }
}
