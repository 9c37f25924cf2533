# Notes

## Rules that must always hold
1. The advertised figure never exceeds what the readings prove, in any unit. It's rounded down, by
   less than one of its units, so of two windows the one with more millimeters never advertises
   less. A trace is more than 0, and less than 1 of the unit.
2. The bounds are whole millimeters, and they are the least and the most that could have fallen by
   the readings that overlap no dispute: if those are right, the truth is never outside the bounds,
   and they're no wider than those readings and their rises force them to be.
3. Adding a reading that takes part in no contradiction never widens a figure or takes it away.
4. Each dispute names contradictory readings that are wholly inside it, and enough that the others
   wholly inside it agree. Readings that agree are never called contradictory. No figure uses a
   reading that overlaps a dispute. A rise takes both of its readings: it's inside a stretch only if
   both are, and no figure uses it if either overlaps a dispute.
5. If just one reading is wrong, and there's a dispute, no figure uses that reading.
6. A reading counts just the snow since its own board was last swept.
7. When the lifts stay shut all day, snow since closing counts from the last real closing.
8. An overnight figure has lift hours or a shut mark for each whole day that it takes in, and for
   the day on which it ends, if that's at noon or later.
9. If the readings are within tolerance, and no board loses more than the logbook allows, there's no
   dispute, and the snow that fell is within every window's bounds.
10. Where readings agree, allowing for more loss never makes a dispute, raises an advertised figure
    or lowers a most.
11. A thaw never excuses a drop between two readings that both come after it. The logbook allows no
    greater loss there than settling does.
12. The unit changes nothing in a report but its "advertise" column, and line endings change nothing
    at all.

## Other rules

### Refusals
- A reading with no earlier sweep is reported before a board that's never read, whose first sweep is
  the first by line, not by time. Lift hours that last too long come after both, and are refused
  even on a shut day.
- A depth or a tolerance is from 0 to 1,000,000,000 mm. A fraction is refused and not rounded.
- A unit is written in lower case, so `advertise CM` is refused.
- A local time that the clocks skip is refused, and one that they show twice needs its offset. A
  date with no time of day is refused where a time is expected.

### Loss
- A `settle` whose rate or limit is 0 allows no loss, and a second one is still refused.
- The time that a board has had to settle is elapsed time, whatever the clocks do.
- Thaws may overlap each other, or lie outside every reading.

### Disputes
- Readings whose tolerances just touch agree.
- A stretch's length is elapsed time, whatever the clocks do.
- A reading of 0 ± 0 mm has a most of 0 mm however much it may have settled, so it's cited without
  "before settling".
- A dispute's contradictions are listed by the start of the first line on their "At least" side,
  which may be a rise.
- Since no reading is named twice, mending one contradiction can bring another to light.

### Windows
- A window of no length has exactly 0 mm, even in a dispute. So does an overnight window that ends
  at the very moment of closing, unless it needs lift hours for that day and has none.
- An overnight window with no earlier closing says so, even if its day has no lift hours.
- Lift hours of no length are no run, and no opening.
- A date that the clocks skipped altogether has no opening, so an overnight window across it needs
  it marked shut. A daily window that would start on it is empty.
