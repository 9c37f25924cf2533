// Finds the readings that contradict each other, and the stretches of time that they put in doubt.

pub module

part proofs/chains, proofs/disputes

import ./readings { Reading, Span, Weather, agree, agree_apart, are_positions, picked, share_time }
import ./timeline { Timeline }

pub type Contradiction = timeline.Contradiction

// A chain of overlapping readings that can't all be right. No other reading overlaps its span, so
// none depends on how it's settled.
//
// Each contradiction needs every one of its readings, and no two share one. Without the readings
// that they name, the rest of the chain agrees.
pub data Dispute { span: Span, contradictions: List<Contradiction> }

pub spec fn Dispute.is_justified(self, readings: [Reading]) -> Bool {
  is_whole_chain(@span, readings) and @contradictions.size > 0 and every found in @contradictions {
    found.is_real(readings)
      and found.is_minimal(readings)
      and every position in found.deep + found.shallow {
        position < readings.size and readings[position].span.is_inside(@span)
      }
  }
}

// No reading crosses either end of the span, and some reading crosses each moment between them.
pub spec fn is_whole_chain(span: Span, readings: [Reading]) -> Bool {
  is_unbroken(span, readings) and every reading in readings {
    reading.span.is_inside(span) or not share_time(span, reading.span)
  }
}

pub spec fn is_unbroken(span: Span, readings: [Reading]) -> Bool {
  span.from < span.to and every moment: Moment {
    if span.from < moment < span.to {
      any reading in readings { reading.span.from < moment < reading.span.to }
    }
  }
}

pub spec fn is_named(position: Int, disputes: [Dispute]) -> Bool {
  any dispute in disputes {
    any found in dispute.contradictions { found.names(position) }
  }
}

// The readings that no contradiction names could all be right.
pub spec fn the_rest_agree(readings: [Reading], disputes: [Dispute]) -> Bool {
  any weather: Weather {
    weather.only_adds() and every position, reading in readings {
      is_named(position, disputes) or weather.allows(reading)
    }
  }
}

// Returns the disputes in order of time.
pub fn find(readings: [Reading]) -> List<Dispute> {
  claim every dispute in result { dispute.is_justified(readings) }
  claim the_rest_agree(readings, result)
  claim every at in 1..result.size { result[at - 1].span.to <= result[at].span.from }

  var disputes = List<Dispute>()
  all_chains = chains(readings)
  spec var believed: [Reading] = []
  for done, chain in all_chains {
    invariant every dispute in disputes { dispute.is_justified(readings) }
    invariant if disputes.last() is some(last) {
      every later in all_chains[done..] { last.span.to <= later.span.from }
    }

    // The unnamed readings so far agree, and no chain that's left overlaps them.
    invariant agree(believed)
    invariant every reading in believed {
      every later in all_chains[done..] { reading.span.to <= later.span.from }
    }

    proof chain_is_whole(all_chains, done, readings)
    contradictions = name_contradictions(readings, chain.positions)
    spec unnamed = picked(readings, left_unnamed(chain.positions, contradictions))
    proof agree_apart(believed, unnamed, chain.span)
    spec believed = believed + unnamed
    if not contradictions.is_empty() { disputes.push(Dispute { span: chain.span, contradictions }) }
  }

  proof believed_are_the_rest(all_chains, readings, disputes, believed)

  disputes
}

data Chain { span: Span, positions: List<Size> }

// Splits the readings at each moment that none of them crosses.
fn chains(readings: [Reading]) -> List<Chain> {
  claim are_chains(result, readings)
  claim every position in 0..readings.size { is_in_a_chain(position, result) }

  var found = List<Chain>()
  order = in_fixed_order(readings, List.filled_by(readings.size, position => position))
  for done, position in order {
    invariant every earlier in order[..done] { is_in_a_chain(earlier, found) }
    invariant if found.last() is some(last) {
      every later in order[done..] { last.span.from <= readings[later].span.from }
    }

    span = readings[position].span
    if edit found.last() is some(chain) and chain.span.overlaps(span) {
      chain.span = Span { from: chain.span.from, to: max(chain.span.to, span.to) }
      chain.positions.push(position)
    } else {
      found.push(Chain { span, positions: [position] })
    }
  }

  found
}

// Sorts by time, and breaks every tie, so that the order of the log doesn't decide who is named.
fn in_fixed_order(readings: [Reading], positions: [Size]) -> List<Size> {
  proved require are_positions(positions, readings)
  claim is_permutation(result, positions), are_positions(result, readings)
  claim every later in 0..result.size {
    every earlier in 0..later {
      readings[result[earlier]].span.from <= readings[result[later]].span.from
    }
  }

  positions.sorted_by(position => {
    reading = readings[position]
    (reading.span.from, reading.span.to, reading.depth, reading.tolerance)
  })
}

fn name_contradictions(readings: [Reading], chain: [Size]) -> List<Contradiction> {
  proved require are_positions(chain, readings)
  claim every found in result {
    found.is_real(readings) and found.is_minimal(readings) and is_among(found, chain)
  }

  claim agree(picked(readings, left_unnamed(chain, result)))

  var named = List<Contradiction>(), unnamed = copy chain
  loop {
    invariant every found in named {
      found.is_real(readings) and found.is_minimal(readings) and is_among(found, chain)
    }

    invariant every position in unnamed { chain.has(position) }
    invariant every position in chain {
      unnamed.has(position) or any found in named { found.names(position) }
    }

    found = contradictions_among(readings, unnamed).map(rough => smallest_within(readings, rough))
    if found.is_empty() { break }

    // The proof takes a long search without this step.
    prove every one in found { is_among(one, unnamed) }

    taken = Set.of(found.flat_map(contradiction => contradiction.positions()))
    unnamed.retain(position => not taken.has(position))
    named.append(found)
  }

  in_order = named.sorted_by(contradiction => readings[contradiction.deep[0]].span.from)
  proof fewer_positions_agree(readings, unnamed, left_unnamed(chain, in_order))
  in_order
}

// Leaves out each reading that the others contradict one another without.
fn smallest_within(readings: [Reading], rough: Contradiction) -> Contradiction {
  proved require rough.is_real(readings)
  claim result.is_real(readings) and result.is_minimal(readings)
  claim is_among(result, rough.deep + rough.shallow)

  var smallest = copy rough
  suspects = in_fixed_order(readings, rough.positions())
  for done, suspect in suspects {
    invariant smallest.is_real(readings) and is_among(smallest, rough.deep + rough.shallow)
    invariant every earlier in suspects[..done] {
      if smallest.names(earlier) { smallest.needs(earlier, readings) }
    }

    if not smallest.positions().has(suspect) { continue }
    others = in_fixed_order(readings, smallest.positions().filter(position => position != suspect))
    if contradictions_among(readings, others).first() is some(smaller) {
      prove every earlier in suspects[..done] {
        if smaller.names(earlier) { smaller.needs(earlier, readings) }
      } by {
        still_needs(smallest, smaller, earlier, readings)
      }

      smallest = smaller
    } else {
      proof fewer_positions_agree(
        readings,
        others,
        (smallest.deep + smallest.shallow).filter(position => position != suspect),
      )
    }
  }

  smallest
}

// Returns some of the contradictions among the chosen readings, or none if they all agree.
fn contradictions_among(readings: [Reading], chosen: [Size]) -> List<Contradiction> {
  proved require are_positions(chosen, readings)
  claim result.is_empty() == agree(picked(readings, chosen))
  claim every found in result { found.is_real(readings) and is_among(found, chosen) }

  _ = Timeline.new(chosen.map(position => readings[position])) catch inconsistent {
    all = inconsistent.contradictions.map(found => renumbered(found, chosen))
    prove every at, found in all { found.is_real(readings) and is_among(found, chosen) } by {
      among_chosen = inconsistent.contradictions[at]

      // Each side has the same readings as before.
      prove picked(readings, found.deep) == picked(picked(readings, chosen), among_chosen.deep)
        and picked(readings, found.shallow)
          == picked(picked(readings, chosen), among_chosen.shallow)
    }

    return all
  }

  []
}

// Turns positions among the chosen readings into positions among them all.
fn renumbered(found: Contradiction, chosen: [Size]) -> Contradiction {
  Contradiction {
    deep: found.deep.map(at => chosen[at]),
    shallow: found.shallow.map(at => chosen[at]),
  }
}
