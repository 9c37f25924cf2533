// Finds the readings that contradict each other, and the stretches of time that they put in doubt.

pub module

import ./readings { Reading, Span }
import ./timeline { Timeline }

pub type Contradiction = timeline.Contradiction

// A chain of overlapping readings that can't all be right. No other reading overlaps its span, so
// none depends on how it's settled.
//
// Each contradiction needs every one of its readings, and no two share one. Without the readings
// that they name, the rest of the chain agrees.
pub data Dispute { span: Span, contradictions: List<Contradiction> }

// Returns the disputes in order of time.
pub fn find(readings: [Reading]) -> List<Dispute> {
  var disputes = List<Dispute>()
  for chain in chains(readings) {
    contradictions = name_contradictions(readings, chain.positions)
    if not contradictions.is_empty() { disputes.push(Dispute { span: chain.span, contradictions }) }
  }

  disputes
}

data Chain { span: Span, positions: List<Size> }

// Splits the readings at each moment that none of them crosses.
fn chains(readings: [Reading]) -> List<Chain> {
  var found = List<Chain>()
  for position in in_fixed_order(readings, List.filled_by(readings.size, position => position)) {
    span = readings[position].span
    if edit found.last() is some(chain) and chain.span.overlaps(span) {
      chain.span = Span { from: chain.span.from, to: max(chain.span.to, span.to) }
      chain.positions.push(position)
    } else {
      found.push(Chain { span, positions: [position] })
    }
  }

  found
}

// Sorts by time, and breaks every tie, so that the order of the log doesn't decide who is named.
fn in_fixed_order(readings: [Reading], positions: [Size]) -> List<Size> {
  positions.sorted_by(position => {
    reading = readings[position]
    (reading.span.from, reading.span.to, reading.depth, reading.tolerance)
  })
}

fn name_contradictions(readings: [Reading], chain: [Size]) -> List<Contradiction> {
  var named = List<Contradiction>(), unnamed = copy chain
  loop {
    found = contradictions_among(readings, unnamed).map(rough => smallest_within(readings, rough))
    if found.is_empty() { break }
    taken = Set.of(found.flat_map(contradiction => contradiction.positions()))
    unnamed.retain(position => not taken.has(position))
    named.append(found)
  }

  named.sorted_by(contradiction => readings[contradiction.deep[0]].span.from)
}

// Leaves out each reading that the others contradict one another without.
fn smallest_within(readings: [Reading], rough: Contradiction) -> Contradiction {
  var smallest = copy rough
  for suspect in in_fixed_order(readings, rough.positions()) {
    if not smallest.positions().has(suspect) { continue }
    others = in_fixed_order(readings, smallest.positions().filter(position => position != suspect))
    if contradictions_among(readings, others).first() is some(smaller) { smallest = smaller }
  }

  smallest
}

// Returns some of the contradictions among the chosen readings, or none if they all agree.
fn contradictions_among(readings: [Reading], chosen: [Size]) -> List<Contradiction> {
  _ = Timeline.new(chosen.map(position => readings[position])) catch inconsistent {
    return inconsistent.contradictions.map(found => Contradiction {
      deep: found.deep.map(at => chosen[at]),
      shallow: found.shallow.map(at => chosen[at]),
    })
  }

  []
}
