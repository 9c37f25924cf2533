# Honest Snowfall Windows

A Stet library, with a small command, that works out overnight, daily and storm snowfall from boards
that were measured at irregular times. For each window it gives the least and the most that could
have fallen, in whole millimeters. The least is the figure to advertise. It assumes nothing about
when the snow fell between two visits, and it names readings that contradict each other.

## The command

    stet build
    tmp/main examples/january.log

prints

    window     from              to                advertise  could have fallen
    overnight  2027-01-04T16:00  2027-01-05T06:00     140 mm  140 to 215 mm
    overnight  2027-01-04T16:00  2027-01-06T06:00     290 mm  290 to 370 mm
    daily      2027-01-05T06:00  2027-01-06T06:00     145 mm  145 to 155 mm
    storm      2027-01-04T06:00  2027-01-06T06:00     400 mm  400 to 415 mm
    storm      2027-01-04T06:00  2027-01-06T12:00     400 mm  400 mm or more

The last window has no most, because nothing measured its last six hours.

The command reads a logbook from the named file, or from standard input. Each line has one entry,
and `#` starts a comment. The zone comes first, and the rest may be in any order.

| Entry | Meaning |
|-|-|
| `zone America/Denver` | The resort's time zone |
| `sweep BOARD TIME` | The board was cleared, or set out clean |
| `read BOARD TIME DEPTH TOLERANCE` | The snow on the board, in whole millimeters. It doesn't clear the board |
| `lifts OPEN CLOSE` | Lift hours. They may overlap |
| `shut DATE` | The lifts stayed shut all day, whatever hours begin on that date |
| `overnight TIME` | A window from the last real closing up to TIME |
| `daily TIME` | A window from the same clock time on the day before up to TIME |
| `storm FROM TO` | A window between any two times |

A time is local, as in `2027-01-05T06:00`, unless it ends with an offset such as `-07:00`.

If readings can't all be right, the windows that depend on them get no figure until one is corrected
or struck out with `#`. With a typing mistake in the example,

    sed 's/330 10/130 10/' examples/january.log | tmp/main

ends with

    No figure can use the readings from 2027-01-04T06:00 to 2027-01-06T06:00.
      At least 205 mm fell according to
        line 9: board new, 210 ± 5 mm from 2027-01-04T14:30 to 2027-01-05T06:00
      but there's room for at most 140 mm in
        line 11: board storm, 130 ± 10 mm from 2027-01-04T06:00 to 2027-01-05T16:00

The exit code is 0 if the readings agree, 1 if some don't, 2 if the input can't be used, 3 if
output was lost, and 141 if the output's pipe was closed.

A season of 4,000 readings that agree takes under a tenth of a second. Time grows with the readings
times the windows, so ten unbroken years in one logbook take about ten seconds. It also grows with
the square of the readings that are named, so naming all 4,000 takes 5 to 10 seconds.

## The library

The library is the folder src/, and not the whole project. From your own project, run

    stet add PATH/TO/THIS/PROJECT/src ski/snowfall

[examples/overnight.stet](examples/overnight.stet) is a whole program to start from. In your copy,
import `ski/snowfall` for `/src/snowfall`, `ski/snowfall/boards` for `/src/boards`, and so on. Put
the sweeps, measurements and lift hours in a `snowfall.Records`, and then:

    season = Season(records)
    figure = season.figure(:overnight(morning))  // :bounded(span, bounds), :disputed(span) or :no_closing
    figure.advertised()                          // The millimeters to publish, if there are any.
    season.plot.disputes                         // The contradictions, by position in the measurements.

If your readings already have their spans, use `Plot(readings).bounds(span)` from src/plot.stet.

## What's proved, and what's tested

Readings *agree* if some snowfall is within the tolerance of every one. The proofs count snow in
whole millimeters, and cover the library's calls that return, for any records.

Proved about figures:
- The advertised figure is never more than fell, however the snow was spread over time, provided
  that the undisputed readings are within their tolerances. It's all that those readings prove.
- The bounds are exact. Every snowfall that fits the undisputed readings is within them, and no
  narrower bounds would do.
- A window gets no bounds just when it overlaps a dispute, or is overnight with no earlier closing.
- Adding readings to a plot, or measurements to a season's records, never widens a window's bounds.
  Sweeps may be added too, if each earlier measurement still counts from the same one.
- Nor does it take the bounds away, if the new readings agree with the undisputed ones and overlap
  no dispute. A reading that does overlap one can get more windows held back, even if it's right.

Proved about disputes:
- There's a dispute just when the readings don't agree.
- A dispute covers exactly one chain of overlapping readings, and names a contradiction in it.
  Disputes are listed in order of time.
- Each contradiction is real: its deep readings add up to more than its shallow ones allow, though
  the shallow ones get at least as much of any snowfall. `needed` and `allowed` are those totals.
- Without any one of a contradiction's readings, its others agree.
- The readings that aren't named agree, and no figure rests on one that is.

Proved about times:
- Each reading counts from the last sweep of its own board, and records are refused only if a
  measurement has no such sweep.
- An overnight window starts at the last moment when a lift stopped and no other ran on. The hours
  that begin on a shut day don't count.
- A daily window starts when the resort's clocks last showed the same time on the day before, and
  takes in no earlier clock time. If they skipped that time, it starts when they would have shown
  it. The proof asks that the clocks changed at most once in the last two days, and by at most a
  day.

Only tested:
- That no reading is named twice, and that the order of the lines doesn't change which are named.
- That each real time zone meets the condition above, from 1800 to 2100.
- The command: reading the logbook, the exit code and writing the report, including which totals
  and lines it prints for a contradiction.
- That the program finishes and doesn't crash, on damaged input and on two years of readings.
- That it names a season-long contradiction in good time, for patrol routines drawn at random.

The bounds and the disputes are also compared with a model that tries every snowfall on a tiny plot.

Checked at run time: overflow, indexes, and that no span ends before it starts.
