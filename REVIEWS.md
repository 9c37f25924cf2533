# Reviews

## 2027-01-07, at ec8f4bf

One bug, which is about speed. No wrong figure and no crash was found.

### Bug: a season takes minutes if a board melts out with no thaw in the logbook

A season stake stands beside a board that's swept at each visit. Both are read every hour, as a
sensor or a camera would. The stake melts to nothing over the last 80 days, and nobody has entered a
`thaw`. This writes the logbook, which has 8,016 readings and one window:

    from datetime import datetime, timedelta
    at = lambda h: f"{datetime(2026, 11, 15) + timedelta(hours=h):%Y-%m-%dT%H:%M}"
    fell = lambda h: h // 120 * 240 + min(h % 120, 24) * 10  # 240 mm on every fifth day
    step, end, melt = 1, 167 * 24, 80 * 24
    print(f"zone UTC\nsweep stake {at(0)}\ndaily {at(end)}")
    for h in range(step, end + 1, step):
        print(f"sweep new {at(h - step)}\nread new {at(h)} {fell(h) - fell(h - step)} 5")
        print(f"read stake {at(h)} {round(fell(h) * min(1, (end - h) / melt))} 5")

**The right answer** is the dispute and its contradictions, with exit code 1, within seconds. That
report is how the forecaster learns that a thaw is missing. README.md's slowest case for a season of
4,000 readings is 5 to 10 seconds, or twice that with settling, and its advice is to keep a logbook
for each season, as this one does.

**What the program did:**

| Read every | Readings | As it is | With `settle 10 30` |
|-|-|-|-|
| hour | 8,016 | no output after 9 minutes, when I stopped it | 230 s |
| 2 hours (`step` is 2) | 4,008 | 54 s | 28 s |
| 12 hours | 668 | 0.5 s | not tried |

Up to three ran at once, on four cores. The 54-second report has one dispute, with 849
contradictions. With `thaw 2027-02-10T00:00 2027-05-01T00:00`, the hourly logbook takes 0.2 s. A
season with random storms, uneven visits and 4,012 readings took 59 s, so it isn't the regular
pattern. A melt of 30 days takes 6 s at 4,008 readings, and 38 s at 8,016.

### Gaps for the owner to decide

README.md or NOTES.md allows each of these, so they aren't bugs, but each can publish a wrong figure.
Times are in January 2027, and the lifts closed on the 4th at 16:00. All but the last two exit with
0 and give no warning.

1. **One thaw stops a board's readings from checking each other, until it's swept.** After a thaw on
   the 3rd, a board reads 500 on the morning of the 4th, 50 at closing (a typo for 500) and 500 next
   morning, all ± 10. The overnight figure is 430 mm, though none fell, and no thaw lies between the
   500 and the 50. Without the thaw, it's a dispute.
2. **A reading of 0 at the moment of a sweep counts from the sweep before.** A board that was last
   swept at 06:00 is swept at 16:00, and the patroller logs `0 0` for the clean board at 16:00. That
   says that no snow fell all day. With a storm board at 200 ± 5 from 06:00 to 06:00, the overnight
   figure is 195 mm. With the sweep at 15:59, it's 0 mm.
3. **Missing lift hours go unnoticed on the day that an overnight window ends.** With the hours for
   the 5th left out, `overnight 2027-01-05T22:00` counts from the 4th, and advertises 300 mm. With
   them, it's 5 mm. They also go unnoticed if night skiing is logged in two parts, since
   `lifts 2027-01-05T00:00 2027-01-05T01:00` counts as that day's opening.
4. **A sweep that's missing from the logbook, or logged but not done, inflates a figure.** A board
   reads 10 ± 5 at closing, beside a storm board at 200 ± 5 from 06:00 to 06:00. If its sweep at
   14:00 is left out, the overnight figure is 180 mm and not 0 mm.
5. **A second wrong reading can escape.** A storm board rightly reads 300 at closing and 330 next
   morning. The swept board has two typos, 30 for 300 and then 90 for 30, all ± 5. The first is
   disputed, and the night is advertised as 85 mm, though the storm board allows 40 mm at most.
6. **One board that's never swept can withhold the whole season.** Its disputes reach back to its
   sweep, so the melt in the logbook above takes away December's figures too.

Also, a lone carriage return doesn't end a line. examples/january.log with those as its line endings
gives an empty table and exit code 0, since its first comment swallows the rest.

Rounding down in centimeters and inches, where the ticket says the nearest, is still the open
question in NOTES.md. It follows SPEC.md, so I don't count it as a bug.

### What I tried

- 40,000 random logbooks against a separate model written from README.md, in six zones, mostly across
  clock changes, with settling, thaws, lift hours, shut days and every unit. 17,192 had disputes.
  Every row, dispute and exit code matched. Each contradiction added up and needed all its readings,
  and shuffling the lines didn't change which were named.
- 600 random seasons of about 4,000 readings, with boards that settle, melt, read high, are noisy or
  have typos. Four took over 6 s, and the three slowest of those had a board that melts out.
- 15,000 damaged or cut copies of the examples. None crashed or hung.
- Odd times, zones, numbers and units, years 0000 and 9999, CRLF, the same entries twice, a link, a
  folder, and the report piped back in.
- The library from a new project, as README.md says, with an allowance, each unit and a bare `Plot`.
