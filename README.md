# Honest Snowfall Windows

A ski resort advertises the snow since its lifts closed, but its patrollers measure their snow
boards whenever they can. This program takes their logbook, and works out the least and the most
that could have fallen overnight, in a day or in a storm. The least is the figure to advertise,
because the readings prove it. If some readings contradict each other, the program names them.

It's a Stet library, with a small command that drives it.

## A first report

This logbook is [examples/morning.log](examples/morning.log):

    zone America/Denver
    lifts 2027-01-04T09:00 2027-01-04T16:00

    # One board is swept clean, and then read twice, give or take 5 mm.
    sweep new 2027-01-04T14:30
    read  new 2027-01-04T19:00  60 5
    read  new 2027-01-05T06:00 210 5

    overnight 2027-01-05T06:00

Build the command, and run it on that file:

    stet build
    tmp/main examples/morning.log

It prints this report:

    window     from              to                advertise  could have fallen
    overnight  2027-01-04T16:00  2027-01-05T06:00     140 mm  140 to 215 mm

The lifts closed at 16:00, and nobody read the board until 19:00. The snow that it had by then may
all have fallen before closing, so the resort can advertise only what the board gained afterward.
That's at least 205 mm less 65 mm. The program never guesses when snow fell between two visits.

[examples/january.log](examples/january.log) is a longer logbook, with two boards, a shut day and
every kind of window. A row such as `400 mm or more` has no most, because part of its window wasn't
measured.

It's proved that the library never advertises more than fell, so long as the logbook is right and
no board gains more than fell. Reading the logbook and writing the report are only tested. The
[last section](#whats-proved-and-whats-only-tested) has the details. Read the [warnings](#warnings)
before you publish a figure.

## Running the command

The command reads a logbook from the file that you name, or else from standard input. Its exit code
is 0 if the readings agree, 1 if some don't, 2 if the input can't be used, 3 if output was lost, and
141 if the output's pipe was closed.

A season of 4,000 readings takes about a tenth of a second. It can take a few seconds if a board is
wrong for months, and up to 20 if a single contradiction needs every reading. The time grows with
the readings times the windows, so keep a separate logbook for each season.

## Writing a logbook

Each line has one entry, and `#` starts a comment. The zone comes first, and the rest may be in any
order. A line may end with a line feed, a carriage return, or a carriage return and a line feed.

| Entry | Meaning |
|-|-|
| `zone America/Denver` | The resort's time zone |
| `sweep BOARD TIME` | The board was cleared, or set out clean |
| `read BOARD TIME DEPTH TOLERANCE` | The snow on the board, in whole millimeters. It doesn't clear the board |
| `lifts OPEN CLOSE` | Lift hours. They may overlap, and are refused if they last more than 24 elapsed hours |
| `shut DATE` | The lifts stayed shut all day, whatever hours begin on that date. Hours from the day before may still end after midnight |
| `settle RATE LIMIT` | A board may have lost up to RATE percent of what fell on it for each day since its sweep, and LIMIT percent at most. Both are whole numbers from 0 to 99. There may be just one, and it covers every reading |
| `thaw FROM TO` | Every board may have lost any amount between these times |
| `advertise UNIT` | The unit to advertise in: `mm`, `cm` or `in`. There may be just one, and it covers every window. Without it, the unit is `mm` |
| `overnight TIME` | A window from the last real closing up to TIME |
| `daily TIME` | A window from the same clock time on the day before up to TIME |
| `storm FROM TO` | A window between any two times |

A time is local, as in `2027-01-05T06:00`, unless it ends with an offset such as `-07:00`, `-0700`
or `Z`. An hour with no minutes is refused, on the clock or in the offset, as in `T16`, `T16-00` or
`T06:00-00`.

### Boards

A reading counts the snow since its board was last swept. A board that's read and swept at the same
moment was read first, whichever line comes first. A logbook is refused if a reading has no earlier
sweep.

Board names have to match exactly. A logbook in which a board is swept but never read is refused
too, since that's what a mistyped name looks like. So keep a new board's sweep under `#` until its
first reading, and strike out its sweeps if you strike out its only reading.

### Windows

An overnight window starts at the last real closing, which is the last moment when a lift stopped
and no other ran on. That may be a stop in the middle of the day, and the lifts may be running again
when the window ends.

An overnight window needs to know what the lifts did. Every local date from that of the last closing
through the day before the window ends must have a lift opening on it, or be marked shut. So must
the day on which it ends, if that's at noon or later by the resort's clocks. Otherwise its row has
no start and no figure, and says `unknown: no lift hours for 2027-01-07` with the earliest such
date, even if the window is disputed too. That doesn't change the exit code.

A daily window is 23 or 25 hours long when the clocks change by an hour. If they skipped its clock
time on the day before, it starts as much later as they jumped, so 02:30 becomes 03:30. If they
showed that time twice, it starts at the second.

### Advertising in centimeters or inches

[examples/inches.log](examples/inches.log) says `advertise in`, so
`tmp/main examples/inches.log` prints this report:

    window     from              to                advertise  could have fallen
    overnight  2027-01-11T16:00  2027-01-12T06:00       9 in  250 to 260 mm
    daily      2027-01-11T06:00  2027-01-12T06:00      10 in  270 to 290 mm
    storm      2027-01-11T06:00  2027-01-11T16:00      trace  20 to 30 mm

An inch is exactly 25.4 mm. **A figure is always rounded down** to a whole number of the unit, even
where the next is nearer. 250 mm is 9.8 inches, and the readings don't prove that 10 fell. A figure
that's above 0 but less than one unit is a `trace`, and 0 mm is `0 cm` or `0 in`.

Only the "advertise" column changes. Depths, tolerances, bounds and contradictions stay in
millimeters.

### Snow that settles or thaws

Figures are for the snow as it fell. Boards are taken to lose none of it, unless the logbook has a
`settle` or a `thaw`.

In [examples/settling.log](examples/settling.log), a board that's swept at each visit gathers 380 mm
in 36 hours, and the storm board beside it reads 330 ± 10. That would be a contradiction, but the
logbook says `settle 10 30`, so `tmp/main examples/settling.log` prints this report:

    window     from              to                advertise  could have fallen
    overnight  2027-01-05T16:00  2027-01-06T06:00     125 mm  125 to 144 mm
    daily      2027-01-05T06:00  2027-01-06T06:00     220 mm  220 to 254 mm
    storm      2027-01-04T18:00  2027-01-06T06:00     365 mm  365 to 400 mm

A reading's least is still its depth less its tolerance. Its most is its depth plus its tolerance,
divided by the share that's sure to be left, and rounded up. The time since the sweep is rounded up
to whole hours. Here the storm board may have lost 15%, so 320 to 400 mm fell on it. A reading whose
span overlaps a thaw has no most. Touching isn't overlapping, and a thaw of no length does nothing.

A board gains depth only from snowfall, so any two of its readings since the same sweep prove a
*rise*: at least the later one's least, less the earlier one's depth and tolerance, fell between
them. 500 ± 10 at closing and 650 ± 10 next morning advertise 130 mm, whatever the board lost. Of
two readings at the same moment, the deeper counts as the later.

A thaw doesn't excuse a *drop* that comes after it. Take two readings of a board, at different times
since the same sweep, where a thaw overlaps the earlier one's span and none overlaps the time
between them. They contradict each other if the earlier one's least is above the most that the later
would have without thaws. That narrows no bounds.

## When readings contradict each other

The program takes the shortest stretch of time whose readings (those wholly inside it) can't all be
right, and the earliest on a tie. It sets those readings aside, and repeats until the rest agree.
Each stretch is a *dispute*. Stretches that overlap join into one, and those that only touch don't.

A window that overlaps a dispute gets no figure, and no figure uses a reading that overlaps one,
until the mistake is corrected or struck out with `#`. This puts a typo in an example:

    sed 's/330 10/130 10/' examples/january.log | tmp/main

Its report ends with these lines:

    No figure can use the readings from 2027-01-04T06:00 to 2027-01-05T16:00.
      At least 205 mm fell according to
        line 9: board new, 210 ± 5 mm from 2027-01-04T14:30 to 2027-01-05T06:00
      but there's room for at most 140 mm in
        line 11: board storm, 130 ± 10 mm from 2027-01-04T06:00 to 2027-01-05T16:00

Where a board may have settled, its line on the "room for" side ends like `, or 400 mm before
settling`, and the total uses that. Rises are cited only if the readings would agree without any,
and look like this:

      At least 130 mm fell according to
        lines 5 and 8: board storm, up by at least 130 mm from 2027-01-05T16:00 to 2027-01-06T06:00

If both readings are from the same moment, the other side is `but no time passed`. A rise is inside
a stretch only if both of its readings are, and no figure uses it if either overlaps a dispute.

A drop after a thaw is named as a pair:

      At least 490 mm lay on the board according to
        line 5: board storm, 500 ± 10 mm from 2027-01-01T06:00 to 2027-01-04T06:00
      but with no thaw since, there's room for at most 60 mm in
        line 6: board storm, 50 ± 10 mm from 2027-01-01T06:00 to 2027-01-04T16:00

## Warnings

The program can only check readings against each other, so some mistakes give a wrong figure with no
complaint.

Each of these can go unnoticed:
- A wrong reading that contradicts nothing can't be noticed. Where several readings are wrong, one
  can escape, since the readings that would show it up may have been set aside.
- A sweep that's missing from the logbook, or logged but not done, can make a figure too high.
- A reading of `0 0` at the moment of a sweep says that nothing fell since the sweep before. Don't
  log one for a board that has just been cleared.
- A logbook that's cut short in its last number is accepted, so `110 25` can become `110 2`.
- An overnight window that ends before noon can't notice that its own day's hours are missing.
- Hours that open just after midnight count as that day's, and would hide that the day's real hours
  are missing. So enter night skiing as one entry, and don't split it at midnight.
- Snow that's blown onto a board counts as snowfall, unless the tolerance covers it.

Allowing for loss weakens the checks, so allow for no more than the boards really lose:
- An allowance can hide a typo. The wrong reading may then contradict nothing, and make a figure too
  high.
- With settling or a thaw, a sensor's jitter beyond its tolerance adds up as snowfall, since each
  rise counts and the dips between them pass as loss.
- With settling, an old board hardly checks a new one, since it may have lost as much as the new one
  gained.
- A thawed board checks only its own readings. It has no most until it's swept, so it can't show
  that another board reads too high.
- A thaw may be any length, so a mistyped date turns checks off for all the time that it covers.

A report may also say less than you expect:
- A figure of 0 means that no snow is proved, and not that the night was dry. A reading that's a
  minute late can cause it, since all of its snow may have fallen in that minute. The last column
  shows how much could have fallen.
- A dispute reaches back to the sweep, so one board that's never swept again can withhold the whole
  season.

## Using the library

The library is the folder src/, and not the whole project. Add it from your own project:

    stet add PATH/TO/THIS/PROJECT/src ski/snowfall

[examples/overnight.stet](examples/overnight.stet) is a whole program to start from. In your copy,
import `ski/snowfall` for `/src/snowfall`, `ski/snowfall/boards` for `/src/boards`, and so on. Put
the sweeps, measurements and lift hours in a `snowfall.Records`, and then:

    season = Season(records)
    figure = season.figure(:overnight(morning))  // :bounded(span, bounds), or why there are none.
    figure.advertised()                          // The millimeters to publish, if there are any.
    figure.advertised_in(:inches)              // The same, rounded down to a unit.
    season.plot.disputes                         // The contradictions, by position in the measurements.

`Season(records)` fails with `boards.NeverSwept`, `boards.NeverRead` or `lifts.TooLong`, which give
the entry's position in its list. A window with no bounds is `:disputed(span)`, `:no_closing` or
`:no_lift_hours(date)`.

The units are `:millimeters`, `:centimeters` and `:inches`, from src/units.stet. An amount in one is
`:whole(count, unit)` or `:trace`, and `"{amount}"` writes it as the report does.

To allow for loss, give the records an allowance from src/losses.stet:

    allowance: Allowance { settling: Settling { rate: 10, limit: 30 }, thaws: [warm_afternoon] }

A contradiction has `deep` readings and `rises` on one side, and `shallow` readings on the other. If
`is_drop` is true, it has just the earlier reading of a drop as deep, and the later as shallow.

If your readings already have their spans, use `Plot(readings).bounds(span)` from src/plot.stet. To
allow for loss there, make each with `allowance.reading(board, span, depth, tolerance)`. That's the
same as naming its `board`, and setting its `share_left` to `allowance.share_left(span)` and its
`thawed` to `allowance.thawed(span)`. If you set them yourself, set all three: `share_left` allows
only for settling, `thawed` allows only for thaws, and rises and drops need the board.
`reading.most()` is none after a thaw.

## What's proved, and what's only tested

The proofs are about the library's answers, for any records, with snow counted in whole millimeters.
They take the sweeps, times and lift hours as they were logged. To check them, run `stet prove`, and
to run the tests, run `stet test --scripts`.

The rules below use four words:
- A snowfall *fits* some readings if it could have given them all: each board got between its
  reading's least and most, and at least as much fell as each rise shows. None fits readings that
  have a drop after a thaw.
- Readings *agree* if some snowfall fits them.
- A reading is *consistent* if it takes part in no contradiction, even one that the report doesn't
  name. So a true reading that shows up a wrong one isn't consistent.
- A reading is *undisputed* if it overlaps no dispute.

### Proved about figures

- If the snow that fell fits the undisputed readings, the advertised figure is never more than fell,
  however the snow was spread over time. In millimeters, it's all that those readings prove.
- The bounds are exact. Every snowfall that fits the undisputed readings is within them, and no
  narrower bounds would do.
- A window gets no bounds just when it overlaps a dispute, or is overnight and has no earlier
  closing or lacks a day's lift hours.
- Adding consistent readings never widens a window's bounds or takes them away, even if they overlap
  a dispute. Sweeps may be added too, if each reading that was there still counts from the same
  sweep. A reading that isn't consistent may widen figures, take them away or restore them.
- If just one reading is wrong, and there's a dispute, no figure uses that reading.

### Proved about units

- In every unit, the advertised figure is never more than fell, on the same condition as above. A
  trace is advertised only if some snow fell.
- A window has a figure in every unit or in none. It's the figure in millimeters, rounded down to a
  whole unit. It's a trace just when the millimeters are above 0 and under one unit.
- Of two figures, the one with more millimeters never advertises less. A trace counts as between 0
  and 1.
- The unit changes nothing in a report but its "advertise" column. That's proved for the cells of
  each window's row, and only tested for the rest of the report and the exit code.

### Proved about loss

- Each reading's most follows the rules above for settling and thaws, and the rise between any two
  readings of a board since the same sweep counts.
- Take two readings of a board since the same sweep, with some time and no thaw between them. If the
  earlier one's least is above the most that the later would have without thaws, there's a dispute
  and no figure uses them both, whatever thaws came before.
- If the readings are within tolerance, no board loses more than the records allow and none gains
  more than fell, there's no dispute, and the snow that fell is within every window's bounds. From
  one thaw to the next, a board may lose only the share of its depth that settling allows since its
  sweep.
- Where readings agree, a higher rate or limit, or more or longer thaws, never make a dispute, take
  a figure away, raise an advertised figure or lower a most.

### Proved about disputes

- There's a dispute just when the readings don't agree.
- The disputes are just the stretches that the rule above takes, joined where they overlap, and are
  listed in order of time.
- Each dispute names a contradiction. It names only readings that are wholly inside it, and enough
  that the others wholly inside it agree.
- Each contradiction is real. Its "At least" side adds up to more than its "room for" side allows,
  though any snow that counts on the first side counts on the second too, or else it's a drop after
  a thaw. The library's `needed` and `allowed` are those totals.
- Without any one of a contradiction's readings, its others agree. It has rises only if its readings
  would agree without any.
- The undisputed readings agree, and no figure rests on a reading that's named.

### Proved about times

- Each reading counts from the last sweep of its own board.
- Records are refused just when a measurement has no such sweep, a board is swept but never read, or
  some lift hours last more than 24 hours.
- An overnight window starts at the last moment when a lift stopped and no other ran on. The hours
  that begin on a shut day don't count.
- An overnight window has a figure only if each date has a lift opening or a shut mark, from the day
  of the closing through the day before the window ends, and that day too if it ends at noon or
  later. Otherwise the earliest that has neither is named.
- A daily window starts when the resort's clocks last showed the same time on the day before. If
  they skipped that time, it starts when they would have shown it. This is proved where the clocks
  changed at most once in the last two days, and by at most a day.

### Only tested

- The command reads the logbook, writes the report and chooses its exit code as this page says. That
  includes each amount and its unit, and the totals and lines of a contradiction.
- An hour with no minutes is refused, and line endings never change a report.
- No reading is named twice, and the order of the lines doesn't change which are named, except among
  readings with the same span, depth and tolerance.
- A contradiction's rises are in order of time.
- An overnight figure takes in no whole day without lift hours or a shut mark, even as the clocks
  change. The proof goes by dates alone.
- Each real time zone meets the condition for daily windows, from 1800 to 2100.
- The program finishes and doesn't crash, on damaged input and on two years of readings.
- It stays within a limit on CPU time for seasons with a few typos, with a season-long contradiction
  in a patrol routine drawn at random, or with one board that has any of eight kinds of fault. The
  typos are tried with settling and thaws too, and a board that's left unswept for up to a season.

The bounds and the disputes are also compared with a model that tries every snowfall on a tiny plot,
with loss and without, and the stretches with a search that tries every one.

As it runs, the program checks for overflow, for an index out of range, and for a span that ends
before it starts.
