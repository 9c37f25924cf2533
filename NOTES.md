# Notes

## Open questions
- **How much should a contradiction hold back?** Nobody can tell from the log which reading is the
  wrong one, so no figure is given for a window that overlaps the contradictory readings, or any
  reading that's chained to them by overlaps. If the boards are never all swept at the same time,
  that chain is the whole log, until the forecaster corrects a reading or strikes it out. A
  sound reading that links a window to such a chain gets that window held back too, so rule 3 is
  taken to mean a reading that agrees with the undisputed ones and overlaps no dispute.
- **Does snow settle?** The spec doesn't say, so depths are taken to add up: a board that's left for
  two days holds what two daily boards would. The tolerance has to allow for settling and wind.
- **Is a day without lift hours a shut day?** It's taken to be one. So hours that were left out by
  mistake make the overnight window start too early. The report shows where each window starts.
- **What if lift hours run far into a shut day?** A shut day cancels just the hours that begin on
  it, so that night skiing can end after midnight. Hours from the 4th at 09:00 to the 5th at 16:00
  therefore close on the 5th even if it's shut, and hours that run right through it give no closing
  before it. Such hours could be cut off at midnight, or the logbook could be refused.
- **Should a board that's swept but never read be refused?** It's accepted, since it may just have
  been set out. But names have to match exactly, so `sweep New` doesn't clear the board `new`. Its
  next reading then counts from the sweep before, and a figure can be too high with no dispute.

## Rules that must always hold
1. The advertised figure never exceeds what the readings prove.
2. The bounds are whole millimeters, and they are the least and the most that could have fallen:
   the truth is never outside them, and they're no wider than the readings force them to be.
3. Adding a consistent reading never widens the bounds.
4. Contradictory readings are named, and no figure rests on them. Readings that agree are never
   called contradictory.
5. When the lifts stay shut all day, snow since closing counts from the last real closing.
6. A reading counts just the snow since its own board was last swept.

## Other rules
- A board that's read and swept at the same moment was read first, whichever line comes first.
- A reading with no earlier sweep of its board is refused, and so is the whole logbook.
- A depth or a tolerance is from 0 to 1,000,000,000 mm. A fraction is refused and not rounded.
- Readings whose tolerances just touch agree.
- No reading is named in two contradictions, and enough are named that the rest agree. So mending
  one contradiction can bring another to light. The order of the lines doesn't change which are
  named, except among readings with the same span, depth and tolerance.
- A window of no length has exactly 0 mm, even in a dispute. So does an overnight window that ends
  at the very moment of closing.
- An overnight window that ends while the lifts are running still starts at the closing before.
- A stop in the middle of the day is a closing, if no lift runs on. Hours of no length are no run.
- A daily window is 23 or 25 hours long when the clocks change by an hour. If they skipped its
  clock time on the day before, it starts as much later as they jumped, so 02:30 becomes 03:30. If
  they showed that time twice, it starts at the second. If they skipped the whole day, it's empty.
- A local time that the clocks skip is refused, and one that they show twice needs its offset. A
  date with no time of day is refused where a time is expected.
