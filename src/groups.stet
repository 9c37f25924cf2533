// Proposes groups of readings to search for contradictions, or to leave out of one.
//
// A search takes time for every reading that it's given, and may find just one contradiction. A bad
// board can make thousands, so most have to be found among far fewer readings than a season has.
// The groups affect only the speed, and which contradictions are named.
import random
import ./readings { Reading }

// This many readings are quick to search, or to leave out one at a time.
const few = 32

// Returns groups of the chosen positions that are likely to hold whole contradictions, smallest
// first. If there are only a few positions, there are no groups.
pub fn to_search(readings: [Reading], chosen: [Size]) -> List<List<Size>> {
  claim every group in result {
    every position in group { chosen.has(position) }
  }

  // Boards that disagree with each other do so in readings that end at about the same time.
  by_end = chosen.sorted_by(position => readings[position].span.to)

  // A board may disagree with itself months apart, but then many pairs of its readings show that.
  // Taking every nth reading could fall into step with the patrol's routine, and miss them all.
  var scattered = copy chosen, rng = random.new(0)
  rng.shuffle(edit scattered)

  var groups = List<List<Size>>(), size = few
  while size < chosen.size {
    groups.append(runs_of(size, by_end) + runs_of(size, scattered))
    size *= 2
  }

  groups
}

// Returns the halves of the positions, then the quarters, and so on until they'd have only a few.
pub fn to_leave_out(positions: [Size]) -> List<List<Size>> {
  var groups = List<List<Size>>(), size = positions.size.ceil_div(2)
  while size >= few {
    groups.append(runs_of(size, positions))
    size = size.ceil_div(2)
  }

  groups
}

fn runs_of(size: Int, positions: [Size]) -> List<List<Size>> {
  claim every run in result {
    every position in run { positions.has(position) }
  }

  positions.chunks(size).map(run => copy run)
}
