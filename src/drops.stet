// A reading whose span overlaps a thaw has no most, so it can't check other boards. But until the
// next thaw its board only settles, so it can still check that board's earlier readings.

import ./disputes { Contradiction }
import ./readings { Reading, are_positions, has_no_drop, in_same_spell, is_drop }
import ./series { Series }

// Returns one of the drops among the readings, if there are any.
pub fn find(readings: [Reading]) -> Contradiction? {
  claim if result is some(drop) {
    drop.is_drop and drop.is_real(readings)
  } else {
    has_no_drop(readings)
  }

  order = Series.spell.positions_in(readings)
  var deepest: Size? = none
  for done, position in order {
    invariant if deepest is some(at) {
      is_deepest_so_far(at, order[..done], readings)
    } else {
      done == 0
    }

    invariant every later in 0..done {
      every earlier in 0..later {
        not is_drop(readings[order[earlier]], readings[order[later]])
      }
    }

    reading = readings[position]
    if deepest is some(earlier) and readings[earlier].shares_spell(reading) {
      least = readings[earlier].least()
      if least > reading.most_without_thaws() {
        return Contradiction { deep: [earlier], shallow: [position], is_drop: true }
      }

      if least > reading.least() { continue }
    }

    deepest = position
  }

  none
}

// It's in the spell of the last reading that's done, and none that's done there has a higher least.
spec fn is_deepest_so_far(deepest: Size, done: [Size], readings: [Reading]) -> Bool {
  last = done.last() else return false
  are_positions(done, readings)
    and done.has(deepest)
    and (deepest == last or in_same_spell(readings[deepest], readings[last]))
    and every other in done {
      if in_same_spell(readings[other], readings[last]) {
        readings[other].least() <= readings[deepest].least()
      }
    }
}
