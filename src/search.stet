// Finds the readings that contradict each other, and the stretches of time that they put in doubt.
part proofs/search

import ./disputes { Contradiction, Dispute }
import ./groups
import ./readings {
  Reading, Span, Weather, agree, agree_without_rises, total_least, total_most, are_positions,
  picked,
}
import ./rises { Rise, paired }
import ./stretches { Stretches, are_stretches, stretch_disagrees }
import ./timeline { Timeline }

// The stretches inside the span fill it, and one of them crosses each moment between its ends.
pub spec fn is_unbroken(span: Span, parts: [Span]) -> Bool {
  span.from < span.to and every moment: Moment {
    if span.from <= moment < span.to {
      any part in parts {
        part.is_inside(span)
          and (part.from < moment or moment == span.from == part.from)
          and moment < part.to
      }
    }
  }
}

// Parts that overlap are joined into one span, and those that only touch aren't.
pub spec fn are_joined(spans: [Span], parts: [Span]) -> Bool {
  (every span in spans { is_unbroken(span, parts) })
    and (every part in parts {
      any span in spans { part.is_inside(span) }
    })
    and every at in 1..spans.size { spans[at - 1].to <= spans[at].from }
}

pub spec fn are_disputes_of(disputes: [Dispute], readings: [Reading]) -> Bool {
  any found: Stretches {
    are_stretches(found.spans, readings)
      and are_joined(disputes.map(dispute => dispute.span), found.spans)
  }
}

// Returns the disputes in order of time.
pub fn find_disputes(readings: [Reading]) -> List<Dispute> {
  claim are_disputes_of(result, readings)
  claim every dispute in result { dispute.is_justified(readings) }

  order = in_fixed_order(readings, List.filled_by(readings.size, position => position))
  var disputes = List<Dispute>()
  found = stretches.find(readings)
  prove every stretch in found { stretch.from < stretch.to } by {
    stretch_disagrees(stretch, found, readings)
  }

  spans = joined(found)
  for done, span in spans {
    invariant disputes.map(dispute => dispute.span) == spans[..done]

    inside = order.filter(position => span.contains(readings[position].span))
    dispute = Dispute { span, contradictions: name_contradictions(readings, inside) }
    proof is_named_fairly(dispute, inside, found, readings)
    disputes.push(dispute)
  }

  disputes
}

fn joined(parts: [Span]) -> List<Span> {
  proved require every part in parts { part.from < part.to }
  claim are_joined(result, parts)

  var spans = List<Span>()
  in_order = parts.sorted_by(part => part.from)
  for done, part in in_order {
    invariant every earlier in in_order[..done] {
      any span in spans { earlier.is_inside(span) }
    }

    invariant if spans.last() is some(last) {
      every later in in_order[done..] { last.from <= later.from }
    }

    if edit spans.last() is some(last) and last.overlaps(part) {
      last = Span { from: last.from, to: max(last.to, part.to) }
    } else {
      spans.push(part)
    }
  }

  spans
}

// Sorts by time, and breaks ties, so that the order of the log doesn't decide who is named.
// Readings that differ only in their boards, and count no rises, say the same thing and keep their
// order.
fn in_fixed_order(readings: [Reading], positions: [Size]) -> List<Size> {
  proved require are_positions(positions, readings)
  claim is_permutation(result, positions), are_positions(result, readings)
  claim every later in 0..result.size {
    every earlier in 0..later {
      readings[result[earlier]].span.from <= readings[result[later]].span.from
    }
  }

  positions.sorted_by(position => {
    reading = readings[position]
    board = if reading.counts_rises { reading.board_name() } else { "" }
    (reading.span.from, reading.span.to, reading.depth, reading.tolerance, board)
  })
}

// Searches small groups of the readings first, which leaves little for the search of them all.
fn name_contradictions(readings: [Reading], inside: [Size]) -> List<Contradiction> {
  proved require are_positions(inside, readings)
  claim every found in result { found.is_fair(readings) and is_among(found, inside) }
  claim agree(picked(readings, left_unnamed(inside, result)))

  var named = List<Contradiction>(), taken = Set<Size>()
  for group in groups.to_search(readings, inside) {
    invariant every found in named { found.is_fair(readings) and is_among(found, inside) }
    invariant every position in inside {
      if taken.has(position) {
        any found in named { found.names(position) }
      }
    }

    free = group.filter(position => not taken.has(position))
    found = name_until_agreed(readings, in_fixed_order(readings, free))
    taken.extend(found.flat_map(contradiction => contradiction.positions()))
    named.append(found)
  }

  rest = inside.filter(position => not taken.has(position))
  last = name_until_agreed(readings, rest)
  proof both_name_enough(named, last, rest, inside, readings)
  named.append(last)

  spec as_found = named
  named.sort_by(contradiction => contradiction.start(readings))
  proof order_names_the_same(as_found, named, inside, readings)
  named
}

// Names contradictions that share no reading, until the rest of the chosen readings agree.
fn name_until_agreed(readings: [Reading], chosen: [Size]) -> List<Contradiction> {
  proved require are_positions(chosen, readings)
  claim every found in result { found.is_fair(readings) and is_among(found, chosen) }
  claim agree(picked(readings, left_unnamed(chosen, result)))

  var named = List<Contradiction>(), unnamed = copy chosen
  loop {
    // Each chosen reading is either still to be searched, or in a fair contradiction.
    invariant every found in named { found.is_fair(readings) and is_among(found, chosen) }
    invariant every position in unnamed { chosen.has(position) }
    invariant every position in chosen {
      unnamed.has(position) or any found in named { found.names(position) }
    }

    found = contradictions_among(readings, unnamed).map(rough => refined(readings, rough))
    if found.is_empty() { break }

    // The proof takes a long search without this step.
    prove every one in found { is_among(one, unnamed) }

    taken = Set.of(found.flat_map(contradiction => contradiction.positions()))
    prove every position in unnamed {
      if taken.has(position) {
        any one in found { one.names(position) }
      }
    }

    unnamed.retain(position => not taken.has(position))
    named.append(found)
  }

  proof fewer_positions_agree(readings, unnamed, left_unnamed(chosen, named))
  named
}

fn refined(readings: [Reading], rough: Contradiction) -> Contradiction {
  proved require rough.is_real(readings)
  claim result.is_fair(readings), is_among(result, rough.named())

  plainest(readings, smallest_within(readings, shortened(readings, rough)))
}

// Leaves out whole groups of readings that the others contradict one another without. A rough
// contradiction may have a thousand readings and need two, and each try takes a search.
fn shortened(readings: [Reading], rough: Contradiction) -> Contradiction {
  proved require rough.is_real(readings)
  claim result.is_real(readings), is_among(result, rough.named())

  var shortest = copy rough
  for group in groups.to_leave_out(in_fixed_order(readings, rough.positions())) {
    invariant shortest.is_real(readings) and is_among(shortest, rough.named())

    left_out = Set.of(group)
    suspects = shortest.positions()
    others = in_fixed_order(readings, suspects.filter(position => not left_out.has(position)))
    if others.size == suspects.size { continue }
    if contradictions_among(readings, others).first() is some(shorter) { shortest = shorter }
  }

  shortest
}

// Leaves out each reading that the others contradict one another without.
fn smallest_within(readings: [Reading], rough: Contradiction) -> Contradiction {
  proved require rough.is_real(readings)
  claim result.is_real(readings) and result.is_minimal(readings)
  claim is_among(result, rough.named())

  var smallest = copy rough
  suspects = in_fixed_order(readings, rough.positions())
  for done, suspect in suspects {
    invariant smallest.is_real(readings) and is_among(smallest, rough.named())
    invariant every earlier in suspects[..done] {
      if smallest.names(earlier) { smallest.needs(earlier, readings) }
    }

    if not smallest.positions().has(suspect) { continue }
    others = in_fixed_order(readings, smallest.positions().filter(position => position != suspect))
    if contradictions_among(readings, others).first() is some(smaller) {
      prove every earlier in suspects[..done] {
        if smaller.names(earlier) { smaller.needs(earlier, readings) }
      } by {
        still_needs(smallest, smaller, earlier, readings)
      }

      smallest = smaller
    } else {
      proof fewer_positions_agree(
        readings,
        others,
        smallest.named().filter(position => position != suspect),
      )
    }
  }

  smallest
}

// Explains the same readings without rises, if they contradict each other even so.
fn plainest(readings: [Reading], take found: Contradiction) -> Contradiction {
  proved require found.is_real(readings), found.is_minimal(readings)
  claim result.is_fair(readings), is_among(result, (old found).named())

  if found.rises.is_empty() { return found }

  spec alone = as_searched(readings, false)
  chosen = in_fixed_order(readings, found.positions())
  if contradictions_among(readings, chosen, with_rises: false).first() is some(plain) {
    proof holds_with_rises(plain, alone, readings)
    prove every spare in plain.named() { plain.needs(spare, readings) } by {
      still_needs(found, plain, spare, readings)
    }

    return plain
  }

  proof agree_without_their_rises(found.named(), chosen, alone, readings)
  found
}

// Returns some of the contradictions among the chosen readings, or none if they all agree.
fn contradictions_among(
  readings: [Reading],
  chosen: [Size],
  with_rises: Bool = true,
) -> List<Contradiction> {
  spec searched = as_searched(readings, with_rises)

  proved require are_positions(chosen, readings)
  claim result.is_empty() == agree(picked(searched, chosen))
  claim every found in result { found.is_real(searched) and is_among(found, chosen) }

  copies = chosen.map(position => if with_rises {
    readings[position]
  } else {
    readings[position].without_rises()
  })

  prove copies == picked(searched, chosen)
  _ = Timeline.new(copies) catch inconsistent {
    all = inconsistent.contradictions.map(found => renumbered(found, chosen))
    prove every at, found in all { found.is_real(searched) and is_among(found, chosen) } by {
      among_chosen = inconsistent.contradictions[at]

      // Each side has the same readings as before.
      prove picked(searched, found.deep) == picked(picked(searched, chosen), among_chosen.deep)
        and picked(searched, found.shallow)
          == picked(picked(searched, chosen), among_chosen.shallow)
        and paired(searched, found.rises) == paired(picked(searched, chosen), among_chosen.rises)
      prove found.is_drop == among_chosen.is_drop
      if found.is_drop {
        prove searched[found.deep[0]] == picked(searched, chosen)[among_chosen.deep[0]]
          and searched[found.shallow[0]] == picked(searched, chosen)[among_chosen.shallow[0]]
      }

      prove found.is_real(searched)
    }

    return all
  }

  []
}

// Turns positions among the chosen readings into positions among them all.
fn renumbered(found: Contradiction, chosen: [Size]) -> Contradiction {
  Contradiction {
    deep: found.deep.map(at => chosen[at]),
    shallow: found.shallow.map(at => chosen[at]),
    rises: found.rises.map(rise => Rise {
      earlier: chosen[rise.earlier],
      later: chosen[rise.later],
    }),
    is_drop: found.is_drop,
  }
}
