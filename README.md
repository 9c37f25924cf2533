# Honest Snowfall Windows

A Stet library, with a small command, that works out overnight, daily and storm snowfall from boards
that were measured at irregular times. For each window it gives the least and the most that could
have fallen, in whole millimeters. The least is the figure to advertise. It assumes nothing about
when the snow fell between two visits, and it names readings that contradict each other.

Snow is taken not to settle, so a board that's left for two days holds what two daily boards would.
The tolerance has to allow for settling and wind.

## The command

    stet build
    tmp/main examples/january.log

prints

    window     from              to                advertise  could have fallen
    overnight  2027-01-04T16:00  2027-01-05T06:00     140 mm  140 to 215 mm
    overnight  2027-01-04T16:00  2027-01-06T06:00     290 mm  290 to 370 mm
    daily      2027-01-05T06:00  2027-01-06T06:00     145 mm  145 to 155 mm
    storm      2027-01-04T06:00  2027-01-06T06:00     400 mm  400 to 415 mm
    storm      2027-01-04T06:00  2027-01-06T12:00     400 mm  400 mm or more

The last window has no most, because nothing measured its last six hours.

The command reads a logbook from the named file, or from standard input. Each line has one entry,
and `#` starts a comment. The zone comes first, and the rest may be in any order.

| Entry | Meaning |
|-|-|
| `zone America/Denver` | The resort's time zone |
| `sweep BOARD TIME` | The board was cleared, or set out clean |
| `read BOARD TIME DEPTH TOLERANCE` | The snow on the board, in whole millimeters. It doesn't clear the board |
| `lifts OPEN CLOSE` | Lift hours. They may overlap, and are refused if they last more than 24 elapsed hours |
| `shut DATE` | The lifts stayed shut all day, whatever hours begin on that date. Hours from the day before may still end after midnight |
| `overnight TIME` | A window from the last real closing up to TIME |
| `daily TIME` | A window from the same clock time on the day before up to TIME |
| `storm FROM TO` | A window between any two times |

A time is local, as in `2027-01-05T06:00`, unless it ends with an offset such as `-07:00`.

Board names have to match exactly. A logbook in which a board is swept but never read is refused,
since that's what a mistyped name looks like. So keep a new board's sweep under `#` until its first
reading, and strike out its sweeps if you strike out its only reading. A sweep that was forgotten
can't be noticed, and can make a figure too high.

An overnight window needs to know what the lifts did. Every local date from that of the last closing
through the day before the window ends must have a lift opening on it, or be marked shut. Otherwise
its row has no start and no figure, and says `unknown: no lift hours for 2027-01-07` with the
earliest such date, even if the window is disputed too. That doesn't change the exit code.

### Readings that contradict each other

The program takes the shortest stretch of time whose readings (those wholly inside it) can't all be
right, and the earliest on a tie. It sets those readings aside, and repeats until the rest agree.
Each stretch is a *dispute*. Stretches that overlap join into one, and those that only touch don't.

A window that overlaps a dispute gets no figure, and no figure uses a reading that overlaps one,
until the mistake is corrected or struck out with `#`. With a typing mistake in the example,

    sed 's/330 10/130 10/' examples/january.log | tmp/main

ends with

    No figure can use the readings from 2027-01-04T06:00 to 2027-01-05T16:00.
      At least 205 mm fell according to
        line 9: board new, 210 ± 5 mm from 2027-01-04T14:30 to 2027-01-05T06:00
      but there's room for at most 140 mm in
        line 11: board storm, 130 ± 10 mm from 2027-01-04T06:00 to 2027-01-05T16:00

If there's a dispute and just one reading is wrong, no figure uses it. Where several readings are
wrong, one can escape, since the readings that would show it up may have been set aside. A wrong
reading that contradicts nothing can't be noticed at all.

### Exit codes and speed

The exit code is 0 if the readings agree, 1 if some don't, 2 if the input can't be used, 3 if
output was lost, and 141 if the output's pipe was closed.

A season of 4,000 readings takes about a tenth of a second, even with a few typos. Time grows with
the readings times the windows, so ten unbroken years in one logbook take about ten seconds. It also
grows with the square of a contradiction's readings, so one that needs all 4,000 takes 5 to 10
seconds.

## The library

The library is the folder src/, and not the whole project. From your own project, run

    stet add PATH/TO/THIS/PROJECT/src ski/snowfall

[examples/overnight.stet](examples/overnight.stet) is a whole program to start from. In your copy,
import `ski/snowfall` for `/src/snowfall`, `ski/snowfall/boards` for `/src/boards`, and so on. Put
the sweeps, measurements and lift hours in a `snowfall.Records`, and then:

    season = Season(records)
    figure = season.figure(:overnight(morning))  // :bounded(span, bounds), or why there are none.
    figure.advertised()                          // The millimeters to publish, if there are any.
    season.plot.disputes                         // The contradictions, by position in the measurements.

`Season(records)` fails with `boards.NeverSwept`, `boards.NeverRead` or `lifts.TooLong`, which give
the entry's position in its list. A window with no bounds is `:disputed(span)`, `:no_closing` or
`:no_lift_hours(date)`.

If your readings already have their spans, use `Plot(readings).bounds(span)` from src/plot.stet.

## What's proved, and what's tested

Readings *agree* if some snowfall is within the tolerance of every one. A reading is *consistent* if
it takes part in no contradiction: any others that agree without it agree with it too. It's
*undisputed* if it overlaps no dispute. The proofs count snow in whole millimeters, and cover the
library's calls that return, for any records.

Proved about figures:
- The advertised figure is never more than fell, however the snow was spread over time, provided
  that the undisputed readings are within their tolerances. It's all that those readings prove.
- The bounds are exact. Every snowfall that fits the undisputed readings is within them, and no
  narrower bounds would do.
- A window gets no bounds just when it overlaps a dispute, or is overnight and has no earlier
  closing or lacks a day's lift hours.
- Adding consistent readings to a plot, or consistent measurements to a season's records, never
  widens a window's bounds or takes them away, even if they overlap a dispute. Sweeps may be added
  too, if each earlier measurement still counts from the same one. A reading that does take part in
  a contradiction may widen figures, take them away or restore them.
- If just one reading is wrong, and there's a dispute, no figure uses that reading.

Proved about disputes:
- There's a dispute just when the readings don't agree.
- The disputes are just the stretches that the rule above takes, joined where they overlap, and are
  listed in order of time.
- Each dispute names a contradiction. It names only readings that are wholly inside it, and enough
  that the others wholly inside it agree.
- Each contradiction is real: its deep readings add up to more than its shallow ones allow, though
  the shallow ones get at least as much of any snowfall. `needed` and `allowed` are those totals.
- Without any one of a contradiction's readings, its others agree.
- The undisputed readings agree, and no figure rests on a reading that's named.

Proved about times:
- Each reading counts from the last sweep of its own board.
- Records are refused just when a measurement has no such sweep, a board is swept but never read, or
  some lift hours last more than 24 hours.
- An overnight window starts at the last moment when a lift stopped and no other ran on. The hours
  that begin on a shut day don't count.
- An overnight window has a figure only if every date from its closing's through the day before its
  end has an opening or a shut mark. Otherwise the earliest that has neither is named.
- A daily window starts when the resort's clocks last showed the same time on the day before, and
  takes in no earlier clock time. If they skipped that time, it starts when they would have shown
  it. The proof asks that the clocks changed at most once in the last two days, and by at most a
  day.

Only tested:
- That no reading is named twice, and that the order of the lines doesn't change which are named.
- That going by those dates keeps every whole day with no hours and no shut mark out of an overnight
  figure, even as the clocks change.
- That each real time zone meets the condition above, from 1800 to 2100.
- The command: reading the logbook, the exit code and writing the report, including which totals
  and lines it prints for a contradiction.
- That the program finishes and doesn't crash, on damaged input and on two years of readings.
- That it names a few typos in a season of 4,000 readings in good time, and a season-long
  contradiction too, for patrol routines drawn at random.

The bounds and the disputes are also compared with a model that tries every snowfall on a tiny plot,
and the stretches with a search that tries every one.

Checked at run time: overflow, indexes, and that no span ends before it starts.
