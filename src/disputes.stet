// What a dispute is, and what makes it a fair one. search.stet finds them.

pub module

import ./readings { Group, Reading, Span, agree }
import ./timeline

pub type Contradiction = timeline.Contradiction

// A stretch of time whose readings can't all be right, or several that overlap.
//
// Each contradiction needs every one of its readings, and no two share one. They're all wholly
// inside the span, and without them the others that are wholly inside it agree. It has rises only
// if its readings would agree without any.
pub data Dispute { span: Span, contradictions: List<Contradiction> }

pub spec fn Dispute.is_justified(self, readings: [Reading]) -> Bool {
  @contradictions.size > 0 and @names_enough(readings) and every found in @contradictions {
    found.is_fair(readings) and every position in found.named() {
      position < readings.size and readings[position].span.is_inside(@span)
    }
  }
}

// The readings inside it that it doesn't name could all be right.
pub spec fn Dispute.names_enough(self, readings: [Reading]) -> Bool {
  any others: Group {
    agree(others.readings) and every position, reading in readings {
      not reading.span.is_inside(@span)
        or (any found in @contradictions { found.names(position) })
        or others.readings.has(reading)
    }
  }
}

pub spec fn is_named(position: Int, disputes: [Dispute]) -> Bool {
  any dispute in disputes {
    any found in dispute.contradictions { found.names(position) }
  }
}
