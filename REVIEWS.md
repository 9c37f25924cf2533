# Reviews

## 2027-01-07, at ec8f4bf

One bug, which is about speed. No wrong figure and no crash was found.

### Bug: a season takes minutes if a board melts out with no thaw in the logbook

A season stake stands beside a board that's swept at each visit. Both are read every hour, as a
sensor or a camera would. The stake melts to nothing over the last 80 days, and nobody has entered a
`thaw`. This writes the logbook, which has 8,016 readings and one window:

    from datetime import datetime, timedelta
    at = lambda h: f"{datetime(2026, 11, 15) + timedelta(hours=h):%Y-%m-%dT%H:%M}"
    fell = lambda h: h // 120 * 240 + min(h % 120, 24) * 10  # 240 mm on every fifth day
    step, end, melt = 1, 167 * 24, 80 * 24
    print(f"zone UTC\nsweep stake {at(0)}\ndaily {at(end)}")
    for h in range(step, end + 1, step):
        print(f"sweep new {at(h - step)}\nread new {at(h)} {fell(h) - fell(h - step)} 5")
        print(f"read stake {at(h)} {round(fell(h) * min(1, (end - h) / melt))} 5")

**The right answer** is the dispute and its contradictions, with exit code 1, within seconds. That
report is how the forecaster learns that a thaw is missing. README.md's slowest case for a season of
4,000 readings is 5 to 10 seconds, or twice that with settling, and its advice is to keep a logbook
for each season, as this one does.

**What the program did:**

| Read every | Readings | As it is | With `settle 10 30` |
|-|-|-|-|
| hour | 8,016 | no output after 9 minutes, when I stopped it | 230 s |
| 2 hours (`step` is 2) | 4,008 | 54 s | 28 s |
| 12 hours | 668 | 0.5 s | not tried |

Up to three ran at once, on four cores. The 54-second report has one dispute, with 849
contradictions. With `thaw 2027-02-10T00:00 2027-05-01T00:00`, the hourly logbook takes 0.2 s. A
season with random storms, uneven visits and 4,012 readings took 59 s, so it isn't the regular
pattern. A melt of 30 days takes 6 s at 4,008 readings, and 38 s at 8,016.

### Gaps for the owner to decide

README.md or NOTES.md allows each of these, so they aren't bugs, but each can publish a wrong figure.
Times are in January 2027, and the lifts closed on the 4th at 16:00. All but the last two exit with
0 and give no warning.

1. **One thaw stops a board's readings from checking each other, until it's swept.** After a thaw on
   the 3rd, a board reads 500 on the morning of the 4th, 50 at closing (a typo for 500) and 500 next
   morning, all ± 10. The overnight figure is 430 mm, though none fell, and no thaw lies between the
   500 and the 50. Without the thaw, it's a dispute.
2. **A reading of 0 at the moment of a sweep counts from the sweep before.** A board that was last
   swept at 06:00 is swept at 16:00, and the patroller logs `0 0` for the clean board at 16:00. That
   says that no snow fell all day. With a storm board at 200 ± 5 from 06:00 to 06:00, the overnight
   figure is 195 mm. With the sweep at 15:59, it's 0 mm.
3. **Missing lift hours go unnoticed on the day that an overnight window ends.** With the hours for
   the 5th left out, `overnight 2027-01-05T22:00` counts from the 4th, and advertises 300 mm. With
   them, it's 5 mm. They also go unnoticed if night skiing is logged in two parts, since
   `lifts 2027-01-05T00:00 2027-01-05T01:00` counts as that day's opening.
4. **A sweep that's missing from the logbook, or logged but not done, inflates a figure.** A board
   reads 10 ± 5 at closing, beside a storm board at 200 ± 5 from 06:00 to 06:00. If its sweep at
   14:00 is left out, the overnight figure is 180 mm and not 0 mm.
5. **A second wrong reading can escape.** A storm board rightly reads 300 at closing and 330 next
   morning. The swept board has two typos, 30 for 300 and then 90 for 30, all ± 5. The first is
   disputed, and the night is advertised as 85 mm, though the storm board allows 40 mm at most.
6. **One board that's never swept can withhold the whole season.** Its disputes reach back to its
   sweep, so the melt in the logbook above takes away December's figures too.

Also, a lone carriage return doesn't end a line. examples/january.log with those as its line endings
gives an empty table and exit code 0, since its first comment swallows the rest.

Rounding down in centimeters and inches, where the ticket says the nearest, is still the open
question in NOTES.md. It follows SPEC.md, so I don't count it as a bug.

### What I tried

- 40,000 random logbooks against a separate model written from README.md, in six zones, mostly across
  clock changes, with settling, thaws, lift hours, shut days and every unit. 17,192 had disputes.
  Every row, dispute and exit code matched. Each contradiction added up and needed all its readings,
  and shuffling the lines didn't change which were named.
- 600 random seasons of about 4,000 readings, with boards that settle, melt, read high, are noisy or
  have typos. Four took over 6 s, and the three slowest of those had a board that melts out.
- 15,000 damaged or cut copies of the examples. None crashed or hung.
- Odd times, zones, numbers and units, years 0000 and 9999, CRLF, the same entries twice, a link, a
  folder, and the report piped back in.
- The library from a new project, as README.md says, with an allowance, each unit and a bare `Plot`.

## 2027-01-07, at 3d57c3e

A second review, which looked where the first didn't. One bug, which is about speed, and may be the
same as the one above. That one hasn't been fixed. No wrong figure and no crash was found.

### Bug: a season also takes minutes if a sensor dies, or a board's sweeps aren't logged

Nothing has to melt, so there's no thaw to enter. In the script above, set `step` to 2 or 1, and put
one of these in place of its last line. In the first, the stake's sensor dies after 50 days, and
reports 0 from then on. In the second, the board is swept every week, and nobody logs that.

    print(f"read stake {at(h)} {fell(h) if h <= 50 * 24 else 0} 5")
    print(f"read stake {at(h)} {fell(h) - fell((h - 1) // 168 * 168)} 5")

**The right answer** is the dispute and its contradictions, with exit code 1, within seconds.
README.md's slowest case for 4,000 readings is 5 to 10 seconds, or twice that with settling. With a
stake that reads true, 8,016 readings with settling take 0.2 s.

**What the program did,** with up to four running at once on four cores:

| Fault | Readings | As it is | With `settle 10 30` |
|-|-|-|-|
| Dead sensor | 4,008 | 65 s | 103 s |
| Dead sensor | 8,016 | no output after 280 s, when I stopped it | the same |
| Sweeps not logged | 4,008 | 3 s | 4 s |
| Sweeps not logged | 8,016 | 29 s | 105 s |

Run alone, the 65-second case takes 45 s. With random storms and 4,008 readings, the dead sensor took
72 s. With those storms and `settle 10 80`, the missing sweeps took 60 s, and with a sensor that gives
its distance to the snow, and not the depth, there was no output after 100 s.

### More gaps for the owner to decide

The documents allow each of these, so they aren't bugs. Each exits with 0 and gives no warning. As
above, the lifts closed on January 4th at 16:00, and the figure is for `overnight 2027-01-05T06:00`.
Tolerances are ± 5 unless they're given.

7. **With settling or a thaw, a sensor's jitter adds up as snowfall.** A stake that was swept on the
   1st is read every ten minutes through a dry night, and shows 990 and 1010 by turns. It ends at
   990, as it began. With `settle 10 30`, or a thaw on the 2nd, the figure is **420 mm**, since each
   of the 42 rises counts. Even 994 and 1006, just 1 mm outside the tolerance, give 84 mm. With no
   allowance, both are disputes. README.md warns of one typo, but not that errors add up.
8. **With settling, an old board hardly checks a new one.** Wind puts 200 mm on the swept board,
   while a board that was swept on the 1st reads 600 both at closing and next morning. That's a
   dispute, but with `settle 10 30` the figure is 195 mm. In the same way, a lone board that reads
   540, then 450 at closing (a typo), and then 540 advertises 80 mm.
9. **A thaw may be any length, so a mistyped date turns the checks off.** Two boards that were swept
   at closing read 500 (a typo) and 50. With `thaw 2027-01-02T10:00 2027-01-02T14:00`, that's a
   dispute. If the thaw's end is typed as `2027-02-02T14:00`, the figure is 495 mm. Lift hours are
   refused for the same slip.
10. **A hyphen for the colon is read as an offset.** `2027-01-04T16-00` is taken as 16:00 in UTC,
    which is 09:00 in Denver. As the end of lift hours that began at 08:30, it added the day's 200 mm
    to the night, and turned 15 mm into 210 mm. The row does show 09:00 as its start.
11. **A logbook that's cut short in its last number is accepted.** A last reading of `110 25`, cut to
    `110 2` with no line ending, turned 85 mm into 108 mm.
12. **A reading that's a minute late advertises nothing.** A board that was swept at closing reads
    400 at 06:01. The figure is `0 cm`, beside "0 to 405 mm". That follows SPEC.md, but whoever takes
    only the "advertise" column can't tell it from a night that's known to be dry.

### What I tried

- 69 seasons for speed: 23 kinds of routine or season-long fault, each plain, with settling and with
  a thaw. The faults included the wrong unit, a stuck, dead, late or noisy sensor, and missing
  sweeps. Apart from those above, none took over 8 s.
- 30,000 random logbooks with up to 12 boards and 858 entries, with many ties and readings at the
  same moment. None crashed or hung. The 7,386 that were built from a known snowfall had no dispute,
  and it was within every bound. In the 15,488 with disputes, no reading was named twice, no rise was
  0 or less, contradictions and rises were in order, and shuffling the lines didn't change the report,
  apart from line numbers and board names.
- The library at the first and last `Moment`, with an endless thaw, the greatest depth, an empty
  board name, no records at all, and 2,000 readings at one moment.
- 37 ways of writing a time, 8 of writing a date, and odd zone names.
- A closed input, output or error stream, a full disk, a pipe as the file, odd file names, UTF-16,
  Latin-1, trailing zero bytes, and two logbooks joined.
