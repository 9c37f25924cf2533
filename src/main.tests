// These tests run the real main on a simulated machine.
import tasks
import server/scenarios { CommandResult, run_command, start_command }

const january: Str = embed "../examples/january.log"
const settling: Str = embed "../examples/settling.log"
const inches: Str = embed "../examples/inches.log"

fn with_tool(scene: fn()) {
  scenarios.run(main, autostart: false, files: [("january.log", january)], scene)
}

// Runs the command once, with this logbook as its standard input.
pub fn run_on(logbook: Str) -> CommandResult {
  var ended = CommandResult {}
  with_tool(() => { ended = run_command("", input: logbook) })
  ended
}

// The three ways that a run can end.
pub fn agreed(stdout: Str) -> CommandResult { CommandResult { stdout } }

pub fn disputed(stdout: Str) -> CommandResult {
  CommandResult { exit_code: 1, stdout, stderr: "snowfall: some readings contradict each other\n" }
}

pub fn refusal(message: Str) -> CommandResult {
  CommandResult { exit_code: 2, stderr: "snowfall: {message}\n" }
}

// What the command prints below its table.
pub fn disputes_in(logbook: Str) -> Text { run_on(logbook).stdout.cut_text("\n\n").1 else "" }

test "the example's figures, as worked out by hand" with scenarios {
  stdout = """
    window     from              to                advertise  could have fallen
    overnight  2027-01-04T16:00  2027-01-05T06:00     140 mm  140 to 215 mm
    overnight  2027-01-04T16:00  2027-01-06T06:00     290 mm  290 to 370 mm
    daily      2027-01-05T06:00  2027-01-06T06:00     145 mm  145 to 155 mm
    storm      2027-01-04T06:00  2027-01-06T06:00     400 mm  400 to 415 mm
    storm      2027-01-04T06:00  2027-01-06T12:00     400 mm  400 mm or more

    """

  with_tool(() => {
    expect run_command("january.log") == agreed(stdout)
    expect run_command("", input: january) == agreed(stdout)
  })
}

test "contradictory readings are named, and other windows still get figures" with scenarios {
  input = """
    zone UTC
    sweep a 2027-01-01T06:00
    sweep b 2027-01-01T06:00
    read a 2027-01-01T18:00 90 5
    read b 2027-01-02T06:00 40 5
    sweep b 2027-01-02T06:00
    read b 2027-01-03T06:00 25 5
    daily 2027-01-02T06:00
    daily 2027-01-03T06:00
    overnight 2027-01-03T06:00
    """

  stdout = """
    window     from              to                advertise  could have fallen
    daily      2027-01-01T06:00  2027-01-02T06:00          -  unknown: the readings contradict each other
    daily      2027-01-02T06:00  2027-01-03T06:00      20 mm  20 to 30 mm
    overnight  -                 2027-01-03T06:00          -  unknown: the lifts hadn't closed yet

    No figure can use the readings from 2027-01-01T06:00 to 2027-01-02T06:00.
      At least 85 mm fell according to
        line 4: board a, 90 ± 5 mm from 2027-01-01T06:00 to 2027-01-01T18:00
      but there's room for at most 45 mm in
        line 5: board b, 40 ± 5 mm from 2027-01-01T06:00 to 2027-01-02T06:00

    """

  expect run_on(input) == disputed(stdout)
}

test "a contradiction's totals add up every reading on each side" with scenarios {
  input = """
    zone UTC
    sweep a 2027-01-01T00:00
    sweep b 2027-01-01T00:00
    read a 2027-01-01T10:00 40 5
    sweep a 2027-01-01T10:00
    read b 2027-01-01T14:00 41 2
    sweep b 2027-01-01T14:00
    read a 2027-01-02T00:00 80 3
    read b 2027-01-02T00:00 50 4
    """

  explanation = """
    No figure can use the readings from 2027-01-01T00:00 to 2027-01-02T00:00.
      At least 112 mm fell according to
        line 4: board a, 40 ± 5 mm from 2027-01-01T00:00 to 2027-01-01T10:00
        line 8: board a, 80 ± 3 mm from 2027-01-01T10:00 to 2027-01-02T00:00
      but there's room for at most 97 mm in
        line 6: board b, 41 ± 2 mm from 2027-01-01T00:00 to 2027-01-01T14:00
        line 9: board b, 50 ± 4 mm from 2027-01-01T14:00 to 2027-01-02T00:00

    """

  expect disputes_in(input) == explanation
}

test "every dispute is reported, earliest first and in the resort's time" with scenarios {
  input = """
    zone Asia/Tokyo
    sweep a 2027-01-02T06:00
    read a 2027-01-02T12:00 30 0
    read a 2027-01-02T18:00 20 0
    sweep b\u{1b} 2027-01-01T06:00
    read b\u{1b} 2027-01-01T12:00 9 1
    read b\u{1b} 2027-01-01T18:00 5 2
    """

  explanations = """
    No figure can use the readings from 2027-01-01T06:00 to 2027-01-01T18:00.
      At least 8 mm fell according to
        line 6: board b\u{fffd}, 9 ± 1 mm from 2027-01-01T06:00 to 2027-01-01T12:00
      but there's room for at most 7 mm in
        line 7: board b\u{fffd}, 5 ± 2 mm from 2027-01-01T06:00 to 2027-01-01T18:00

    No figure can use the readings from 2027-01-02T06:00 to 2027-01-02T18:00.
      At least 30 mm fell according to
        line 3: board a, 30 ± 0 mm from 2027-01-02T06:00 to 2027-01-02T12:00
      but there's room for at most 20 mm in
        line 4: board a, 20 ± 0 mm from 2027-01-02T06:00 to 2027-01-02T18:00

    """

  expect disputes_in(input) == explanations
}

test "a correct reading that overlaps a dispute takes no figure away" with scenarios {
  input = """
    zone America/Denver
    sweep a 2027-01-05T00:00
    sweep b 2027-01-05T00:00
    read a 2027-01-05T06:00 100 5
    read b 2027-01-05T06:00 20 5
    sweep a 2027-01-05T12:00
    read a 2027-01-05T18:00 50 5
    sweep c 2027-01-05T05:00
    read c 2027-01-05T13:00 10 5
    storm 2027-01-05T12:00 2027-01-05T18:00
    storm 2027-01-05T06:00 2027-01-05T12:00
    storm 2027-01-05T05:00 2027-01-05T18:00
    """

  stdout = """
    window  from              to                advertise  could have fallen
    storm   2027-01-05T12:00  2027-01-05T18:00      45 mm  45 to 55 mm
    storm   2027-01-05T06:00  2027-01-05T12:00       0 mm  0 mm or more
    storm   2027-01-05T05:00  2027-01-05T18:00          -  unknown: the readings contradict each other

    No figure can use the readings from 2027-01-05T00:00 to 2027-01-05T06:00.
      At least 95 mm fell according to
        line 4: board a, 100 ± 5 mm from 2027-01-05T00:00 to 2027-01-05T06:00
      but there's room for at most 25 mm in
        line 5: board b, 20 ± 5 mm from 2027-01-05T00:00 to 2027-01-05T06:00

    """

  expect run_on(input) == disputed(stdout)
}

test "a typo holds back only its own day, though the boards are swept in turn" with scenarios {
  input = """
    zone America/Denver
    # The boards are swept in turn, and 960 is a slip for 60.
    sweep new 2027-01-04T16:00
    sweep day 2027-01-04T06:15
    read new 2027-01-05T06:00 80 5
    sweep new 2027-01-05T06:00
    read day 2027-01-05T06:15 100 5
    sweep day 2027-01-05T06:15
    read new 2027-01-05T16:00 10 5
    sweep new 2027-01-05T16:00
    read new 2027-01-06T06:00 960 5
    sweep new 2027-01-06T06:00
    read day 2027-01-06T06:15 70 5
    sweep day 2027-01-06T06:15
    read new 2027-01-06T16:00 0 5
    sweep new 2027-01-06T16:00
    read new 2027-01-07T06:00 120 5
    read day 2027-01-07T06:15 120 5
    lifts 2027-01-04T09:00 2027-01-04T16:00
    lifts 2027-01-05T09:00 2027-01-05T16:00
    lifts 2027-01-06T09:00 2027-01-06T16:00
    overnight 2027-01-05T06:00
    overnight 2027-01-06T06:00
    overnight 2027-01-07T06:00
    """

  stdout = """
    window     from              to                advertise  could have fallen
    overnight  2027-01-04T16:00  2027-01-05T06:00      75 mm  75 to 85 mm
    overnight  2027-01-05T16:00  2027-01-06T06:00          -  unknown: the readings contradict each other
    overnight  2027-01-06T16:00  2027-01-07T06:00     115 mm  115 to 125 mm

    No figure can use the readings from 2027-01-05T06:15 to 2027-01-06T06:15.
      At least 955 mm fell according to
        line 11: board new, 960 ± 5 mm from 2027-01-05T16:00 to 2027-01-06T06:00
      but there's room for at most 75 mm in
        line 13: board day, 70 ± 5 mm from 2027-01-05T06:15 to 2027-01-06T06:15

    """

  expect run_on(input) == disputed(stdout)
}

test "the earlier of two equal stretches is disputed, and those that touch stay apart"
    with scenarios {
  input = """
    zone America/Denver
    # Board a contradicts b and c, over twelve hours each. The earlier stretch is disputed.
    # The next one, of d and e, only touches it.
    sweep a 2027-01-05T06:00
    read a 2027-01-05T12:00 300 5
    sweep b 2027-01-05T00:00
    read b 2027-01-05T12:00 40 5
    sweep c 2027-01-05T06:00
    read c 2027-01-05T18:00 50 5
    sweep d 2027-01-04T18:00
    read d 2027-01-05T00:00 90 5
    sweep e 2027-01-04T18:00
    read e 2027-01-05T00:00 10 5
    sweep a 2027-01-05T12:00
    read a 2027-01-05T18:00 25 5
    storm 2027-01-05T12:00 2027-01-05T18:00
    storm 2027-01-05T00:00 2027-01-05T06:00
    """

  stdout = """
    window  from              to                advertise  could have fallen
    storm   2027-01-05T12:00  2027-01-05T18:00      20 mm  20 to 30 mm
    storm   2027-01-05T00:00  2027-01-05T06:00          -  unknown: the readings contradict each other

    No figure can use the readings from 2027-01-04T18:00 to 2027-01-05T00:00.
      At least 85 mm fell according to
        line 11: board d, 90 ± 5 mm from 2027-01-04T18:00 to 2027-01-05T00:00
      but there's room for at most 15 mm in
        line 13: board e, 10 ± 5 mm from 2027-01-04T18:00 to 2027-01-05T00:00

    No figure can use the readings from 2027-01-05T00:00 to 2027-01-05T12:00.
      At least 295 mm fell according to
        line 5: board a, 300 ± 5 mm from 2027-01-05T06:00 to 2027-01-05T12:00
      but there's room for at most 45 mm in
        line 7: board b, 40 ± 5 mm from 2027-01-05T00:00 to 2027-01-05T12:00

    """

  expect run_on(input) == disputed(stdout)
}

test "stretches that overlap join into one dispute" with scenarios {
  input = """
    zone America/Denver
    # Once a and b are set aside, the storm board still contradicts the 400.
    sweep a 2027-01-04T06:00
    sweep b 2027-01-04T06:00
    read a 2027-01-04T12:00 100 5
    read b 2027-01-04T12:00 20 5
    sweep storm 2027-01-04T06:00
    read storm 2027-01-06T06:00 150 10
    sweep a 2027-01-05T16:00
    read a 2027-01-06T06:00 400 5
    sweep a 2027-01-06T06:00
    read a 2027-01-07T06:00 30 5
    sweep b 2027-01-06T05:00
    read b 2027-01-07T06:00 30 2
    storm 2027-01-05T16:00 2027-01-06T06:00
    daily 2027-01-07T06:00
    """

  stdout = """
    window  from              to                advertise  could have fallen
    storm   2027-01-05T16:00  2027-01-06T06:00          -  unknown: the readings contradict each other
    daily   2027-01-06T06:00  2027-01-07T06:00      25 mm  25 to 35 mm

    No figure can use the readings from 2027-01-04T06:00 to 2027-01-06T06:00.
      At least 95 mm fell according to
        line 5: board a, 100 ± 5 mm from 2027-01-04T06:00 to 2027-01-04T12:00
      but there's room for at most 25 mm in
        line 6: board b, 20 ± 5 mm from 2027-01-04T06:00 to 2027-01-04T12:00
      At least 395 mm fell according to
        line 10: board a, 400 ± 5 mm from 2027-01-05T16:00 to 2027-01-06T06:00
      but there's room for at most 160 mm in
        line 8: board storm, 150 ± 10 mm from 2027-01-04T06:00 to 2027-01-06T06:00

    """

  expect run_on(input) == disputed(stdout)
}

test "each of several shut days is passed over, even as the clocks change" with scenarios {
  input = """
    zone America/Denver
    sweep a 2027-03-12T16:00
    read a 2027-03-13T06:00 100 0
    read a 2027-03-14T06:00 130 0
    read a 2027-03-15T06:00 135 0
    lifts 2027-03-12T09:00 2027-03-12T16:00
    lifts 2027-03-13T09:00 2027-03-13T16:00
    lifts 2027-03-14T09:00 2027-03-14T16:00
    shut 2027-03-13
    shut 2027-03-14
    overnight 2027-03-15T06:00
    daily 2027-03-14T06:00
    """

  stdout = """
    window     from              to                advertise  could have fallen
    overnight  2027-03-12T16:00  2027-03-15T06:00     135 mm  135 to 135 mm
    daily      2027-03-13T06:00  2027-03-14T06:00      30 mm  30 to 30 mm

    """

  expect run_on(input) == agreed(stdout)
}

test "an overnight window gives no figure across a day with no hours and no shut mark"
    with scenarios {
  input = """
    zone America/Denver
    sweep new 2027-01-04T16:00
    read new 2027-01-05T06:00 90 5
    read new 2027-01-05T16:00 200 5
    read new 2027-01-06T06:00 230 5
    read new 2027-01-08T06:00 260 5
    lifts 2027-01-04T09:00 2027-01-04T16:00
    shut 2027-01-05
    overnight 2027-01-05T06:00
    overnight 2027-01-06T06:00
    overnight 2027-01-07T06:00
    overnight 2027-01-08T06:00
    daily 2027-01-06T06:00
    """

  stdout = """
    window     from              to                advertise  could have fallen
    overnight  2027-01-04T16:00  2027-01-05T06:00      85 mm  85 to 95 mm
    overnight  2027-01-04T16:00  2027-01-06T06:00     225 mm  225 to 235 mm
    overnight  -                 2027-01-07T06:00          -  unknown: no lift hours for 2027-01-06
    overnight  -                 2027-01-08T06:00          -  unknown: no lift hours for 2027-01-06
    daily      2027-01-05T06:00  2027-01-06T06:00     130 mm  130 to 150 mm

    """

  expect run_on(input) == agreed(stdout)
}

test "an overnight window that ends at noon or later needs that day's lift hours" with scenarios {
  input = """
    zone America/Denver
    lifts 2027-01-04T08:30 2027-01-04T16:00
    sweep new 2027-01-04T16:00
    read new 2027-01-05T16:00 300 5
    sweep new 2027-01-05T16:00
    read new 2027-01-05T22:00 10 5
    overnight 2027-01-04T22:00
    overnight 2027-01-05T11:59
    overnight 2027-01-05T12:00
    overnight 2027-01-05T22:00
    daily 2027-01-05T22:00
    """

  stdout = """
    window     from              to                advertise  could have fallen
    overnight  2027-01-04T16:00  2027-01-04T22:00       0 mm  0 to 305 mm
    overnight  2027-01-04T16:00  2027-01-05T11:59       0 mm  0 to 305 mm
    overnight  -                 2027-01-05T12:00          -  unknown: no lift hours for 2027-01-05
    overnight  -                 2027-01-05T22:00          -  unknown: no lift hours for 2027-01-05
    daily      2027-01-04T22:00  2027-01-05T22:00       5 mm  5 to 320 mm

    """

  expect run_on(input) == agreed(stdout)
}

test "an evening has a figure once its day has lift hours or a shut mark" with scenarios {
  input = """
    zone America/Denver
    lifts 2027-01-04T08:30 2027-01-04T16:00
    advertise in
    sweep new 2027-01-04T16:00
    read new 2027-01-05T16:00 300 5
    sweep new 2027-01-05T16:00
    read new 2027-01-05T22:00 10 5
    shut 2027-01-05
    lifts 2027-01-06T08:30 2027-01-06T16:00-0700
    sweep new 2027-01-06T23:00Z
    read new 2027-01-06T22:00:00 30 5
    overnight 2027-01-05T22:00
    overnight 2027-01-06T22:00-07:00
    """

  stdout = """
    window     from              to                advertise  could have fallen
    overnight  2027-01-04T16:00  2027-01-05T22:00      11 in  300 to 320 mm
    overnight  2027-01-06T16:00  2027-01-06T22:00      trace  25 to 35 mm

    """

  expect run_on(input) == agreed(stdout)
}

test "night skiing past midnight doesn't count as the next day's hours" with scenarios {
  input = """
    zone America/Denver
    # A race of just 24 hours, and then night skiing into a shut day.
    lifts 2027-01-03T09:00 2027-01-04T09:00
    lifts 2027-01-04T09:00 2027-01-05T01:00
    shut 2027-01-05
    lifts 2027-01-06T09:00 2027-01-07T01:00
    sweep new 2027-01-05T01:00
    read new 2027-01-06T06:00 70 5
    sweep new 2027-01-07T01:00
    read new 2027-01-07T06:00 20 5
    read new 2027-01-08T06:00 150 5
    overnight 2027-01-06T06:00
    overnight 2027-01-07T06:00
    overnight 2027-01-08T06:00
    """

  stdout = """
    window     from              to                advertise  could have fallen
    overnight  2027-01-05T01:00  2027-01-06T06:00      65 mm  65 to 75 mm
    overnight  2027-01-07T01:00  2027-01-07T06:00      15 mm  15 to 25 mm
    overnight  -                 2027-01-08T06:00          -  unknown: no lift hours for 2027-01-07

    """

  expect run_on(input) == agreed(stdout)
}

test "a storm board that has settled agrees with the daily boards" with scenarios {
  stdout = """
    window     from              to                advertise  could have fallen
    overnight  2027-01-05T16:00  2027-01-06T06:00     125 mm  125 to 144 mm
    daily      2027-01-05T06:00  2027-01-06T06:00     220 mm  220 to 254 mm
    storm      2027-01-04T18:00  2027-01-06T06:00     365 mm  365 to 400 mm

    """

  expect run_on(settling) == agreed(stdout)
}

test "settling goes by elapsed hours, rounded up, wherever its entry stands" with scenarios {
  input = """
    zone America/Denver
    sweep a 2027-03-01T06:00
    read a 2027-03-02T18:00 330 10
    sweep a 2027-03-02T18:00
    read a 2027-03-04T06:01 330 10
    sweep a 2027-03-04T06:01
    read a 2027-03-13T06:00 690 10
    sweep a 2027-03-13T06:00
    read a 2027-03-14T07:00 890 10
    sweep a 2027-03-14T07:00
    read a 2027-03-15T07:00 0 0
    storm 2027-03-01T06:00 2027-03-02T18:00
    storm 2027-03-02T18:00 2027-03-04T06:01
    storm 2027-03-04T06:01 2027-03-13T06:00
    storm 2027-03-13T06:00 2027-03-14T07:00
    daily 2027-03-15T07:00
    settle 10 30
    """

  stdout = """
    window  from              to                advertise  could have fallen
    storm   2027-03-01T06:00  2027-03-02T18:00     320 mm  320 to 400 mm
    storm   2027-03-02T18:00  2027-03-04T06:01     320 mm  320 to 402 mm
    storm   2027-03-04T06:01  2027-03-13T06:00     680 mm  680 to 1000 mm
    storm   2027-03-13T06:00  2027-03-14T07:00     880 mm  880 to 1000 mm
    daily   2027-03-14T07:00  2027-03-15T07:00       0 mm  0 to 0 mm

    """

  expect run_on(input) == agreed(stdout)
}

test "a reading's room is what it was before settling" with scenarios {
  input = """
    zone UTC
    settle 10 30
    sweep new 2027-01-04T18:00
    sweep storm 2027-01-04T18:00
    read new 2027-01-05T06:00 210 5
    sweep new 2027-01-05T06:00
    read new 2027-01-06T06:00 201 5
    sweep new 2027-01-06T06:00
    read storm 2027-01-06T06:00 330 10
    read new 2027-01-07T06:00 85 5
    daily 2027-01-06T06:00
    daily 2027-01-07T06:00
    """

  stdout = """
    window  from              to                advertise  could have fallen
    daily   2027-01-05T06:00  2027-01-06T06:00          -  unknown: the readings contradict each other
    daily   2027-01-06T06:00  2027-01-07T06:00      80 mm  80 to 100 mm

    No figure can use the readings from 2027-01-04T18:00 to 2027-01-06T06:00.
      At least 401 mm fell according to
        line 5: board new, 210 ± 5 mm from 2027-01-04T18:00 to 2027-01-05T06:00
        line 7: board new, 201 ± 5 mm from 2027-01-05T06:00 to 2027-01-06T06:00
      but there's room for at most 400 mm in
        line 9: board storm, 330 ± 10 mm from 2027-01-04T18:00 to 2027-01-06T06:00, or 400 mm before settling

    """

  expect run_on(input) == disputed(stdout)
}

test "a reading whose most hasn't grown is cited as usual" with scenarios {
  input = """
    zone UTC
    settle 10 30
    sweep a 2027-01-01T00:00
    read a 2027-01-01T10:00 40 5
    read a 2027-01-02T00:00 0 0
    """

  explanation = """
    No figure can use the readings from 2027-01-01T00:00 to 2027-01-02T00:00.
      At least 35 mm fell according to
        line 4: board a, 40 ± 5 mm from 2027-01-01T00:00 to 2027-01-01T10:00
      but there's room for at most 0 mm in
        line 5: board a, 0 ± 0 mm from 2027-01-01T00:00 to 2027-01-02T00:00

    """

  expect disputes_in(input) == explanation
}

test "a settling board's rise is advertised" with scenarios {
  input = """
    zone America/Denver
    settle 10 30
    sweep storm 2027-01-02T06:00
    read storm 2027-01-05T06:00 540 10
    read storm 2027-01-05T16:00 500 10
    read storm 2027-01-05T23:00 570 40
    read storm 2027-01-06T06:00 650 10
    lifts 2027-01-05T09:00 2027-01-05T16:00
    overnight 2027-01-06T06:00
    daily 2027-01-06T06:00
    storm 2027-01-02T06:00 2027-01-06T06:00
    """

  stdout = """
    window     from              to                advertise  could have fallen
    overnight  2027-01-05T16:00  2027-01-06T06:00     130 mm  130 to 413 mm
    daily      2027-01-05T06:00  2027-01-06T06:00     130 mm  130 to 413 mm
    storm      2027-01-02T06:00  2027-01-06T06:00     660 mm  660 to 943 mm

    """

  expect run_on(input) == agreed(stdout)
}

test "a thaw takes away a reading's most, and leaves its least and its rises" with scenarios {
  input = """
    zone Europe/Zurich
    thaw 2027-04-02T06:00 2027-04-02T15:00
    thaw 2027-04-03T12:00 2027-04-03T12:00
    sweep day 2027-04-01T06:00
    sweep storm 2027-04-01T06:00
    read day 2027-04-02T06:00 200 5
    sweep day 2027-04-02T06:00
    read storm 2027-04-02T16:00 40 5
    read day 2027-04-03T06:00 60 5
    read storm 2027-04-03T06:00 130 5
    sweep day 2027-04-03T06:00
    read day 2027-04-04T06:00 30 5
    lifts 2027-04-02T09:00 2027-04-02T16:00
    daily 2027-04-02T06:00
    daily 2027-04-03T06:00
    overnight 2027-04-03T06:00
    daily 2027-04-04T06:00
    storm 2027-04-01T06:00 2027-04-04T06:00
    """

  stdout = """
    window     from              to                advertise  could have fallen
    daily      2027-04-01T06:00  2027-04-02T06:00     195 mm  195 to 205 mm
    daily      2027-04-02T06:00  2027-04-03T06:00      80 mm  80 mm or more
    overnight  2027-04-02T16:00  2027-04-03T06:00      80 mm  80 mm or more
    daily      2027-04-03T06:00  2027-04-04T06:00      25 mm  25 to 35 mm
    storm      2027-04-01T06:00  2027-04-04T06:00     300 mm  300 mm or more

    """

  expect run_on(input) == agreed(stdout)
}

test "a thaw doesn't excuse a drop that came after it" with scenarios {
  input = """
    zone America/Denver
    lifts 2027-01-04T08:30 2027-01-04T16:00
    sweep storm 2027-01-01T06:00
    thaw 2027-01-03T10:00 2027-01-03T14:00
    read storm 2027-01-04T06:00 500 10
    read storm 2027-01-04T16:00 50 10
    read storm 2027-01-05T06:00 500 10
    overnight 2027-01-05T06:00
    """

  stdout = """
    window     from              to                advertise  could have fallen
    overnight  2027-01-04T16:00  2027-01-05T06:00       0 mm  0 mm or more

    No figure can use the readings from 2027-01-01T06:00 to 2027-01-04T16:00.
      At least 490 mm lay on the board according to
        line 5: board storm, 500 ± 10 mm from 2027-01-01T06:00 to 2027-01-04T06:00
      but with no thaw since, there's room for at most 60 mm in
        line 6: board storm, 50 ± 10 mm from 2027-01-01T06:00 to 2027-01-04T16:00

    """

  expect run_on(input) == disputed(stdout)
}

test "after a thaw, a board may still lose all that settling allows" with scenarios {
  input = """
    zone America/Denver
    lifts 2027-01-04T08:30 2027-01-04T16:00
    settle 10 30
    advertise cm
    sweep storm 2027-01-01T06:00
    read storm 2027-01-03T06:00 900 10
    thaw 2027-01-03T10:00 2027-01-03T14:00
    read storm 2027-01-04T06:00 510 10
    read storm 2027-01-04T16:00 340 10
    read storm 2027-01-05T06:00 508 10
    overnight 2027-01-05T06:00
    """

  stdout = """
    window     from              to                advertise  could have fallen
    overnight  2027-01-04T16:00  2027-01-05T06:00      14 cm  148 mm or more

    """

  expect run_on(input) == agreed(stdout)
}

test "a drop after a thaw is cited with its room before settling" with scenarios {
  input = """
    zone America/Denver
    lifts 2027-01-04T08:30 2027-01-04T16:00
    settle 10 30
    sweep storm 2027-01-01T06:00
    thaw 2027-01-03T10:00 2027-01-04T06:00
    read storm 2027-01-04T06:00 510 10
    read storm 2027-01-04T16:00 339 10
    read storm 2027-01-05T06:00 508 10
    sweep new 2027-01-04T16:00
    read new 2027-01-05T06:00 20 5
    overnight 2027-01-05T06:00
    daily 2027-01-05T06:00
    """

  stdout = """
    window     from              to                advertise  could have fallen
    overnight  2027-01-04T16:00  2027-01-05T06:00      15 mm  15 to 27 mm
    daily      2027-01-04T06:00  2027-01-05T06:00          -  unknown: the readings contradict each other

    No figure can use the readings from 2027-01-01T06:00 to 2027-01-04T16:00.
      At least 500 mm lay on the board according to
        line 6: board storm, 510 ± 10 mm from 2027-01-01T06:00 to 2027-01-04T06:00
      but with no thaw since, there's room for at most 499 mm in
        line 7: board storm, 339 ± 10 mm from 2027-01-01T06:00 to 2027-01-04T16:00, or 499 mm before settling

    """

  expect run_on(input) == disputed(stdout)
}

test "a rise that another board has no room for is cited" with scenarios {
  input = """
    zone UTC
    settle 10 30
    sweep storm 2027-01-02T06:00
    sweep new 2027-01-05T16:00
    read storm 2027-01-05T16:00 500 10
    read new 2027-01-06T06:00 60 5
    sweep new 2027-01-06T06:00
    read storm 2027-01-06T06:00 650 10
    read new 2027-01-07T06:00 85 5
    read storm 2027-01-07T06:00 760 10
    daily 2027-01-04T06:00
    daily 2027-01-06T06:00
    daily 2027-01-07T06:00
    """

  stdout = """
    window  from              to                advertise  could have fallen
    daily   2027-01-03T06:00  2027-01-04T06:00          -  unknown: the readings contradict each other
    daily   2027-01-05T06:00  2027-01-06T06:00          -  unknown: the readings contradict each other
    daily   2027-01-06T06:00  2027-01-07T06:00      80 mm  80 to 100 mm

    No figure can use the readings from 2027-01-02T06:00 to 2027-01-06T06:00.
      At least 130 mm fell according to
        lines 5 and 8: board storm, up by at least 130 mm from 2027-01-05T16:00 to 2027-01-06T06:00
      but there's room for at most 70 mm in
        line 6: board new, 60 ± 5 mm from 2027-01-05T16:00 to 2027-01-06T06:00, or 70 mm before settling

    """

  expect run_on(input) == disputed(stdout)
}

test "a rise between readings at the same moment is cited" with scenarios {
  input = """
    zone UTC
    settle 10 30
    sweep storm 2027-01-02T06:00
    read storm 2027-01-05T06:00 420 10
    read storm 2027-01-05T06:00 300 10
    sweep storm 2027-01-05T06:00
    read storm 2027-01-06T06:00 90 9
    read storm 2027-01-06T06:00 108 9
    daily 2027-01-05T06:00
    daily 2027-01-06T06:00
    """

  stdout = """
    window  from              to                advertise  could have fallen
    daily   2027-01-04T06:00  2027-01-05T06:00          -  unknown: the readings contradict each other
    daily   2027-01-05T06:00  2027-01-06T06:00      99 mm  99 to 110 mm

    No figure can use the readings from 2027-01-02T06:00 to 2027-01-05T06:00.
      At least 100 mm fell according to
        lines 5 and 4: board storm, up by at least 100 mm from 2027-01-05T06:00 to 2027-01-05T06:00
      but no time passed

    """

  expect run_on(input) == disputed(stdout)
}

test "rises come after the deep readings, in order of time" with scenarios {
  input = """
    zone UTC
    thaw 2027-01-01T00:00 2027-01-01T06:00
    sweep a 2027-01-01T00:00
    sweep b\u{1b} 2027-01-01T00:00
    read a 2027-01-01T14:00 250 5
    read a 2027-01-01T12:00 200 5
    read b\u{1b} 2027-01-01T08:00 100 0
    read b\u{1b} 2027-01-01T10:00 130 0
    sweep c 2027-01-01T15:00
    read c 2027-01-01T16:00 20 0
    sweep d 2027-01-01T07:00
    read d 2027-01-01T17:00 80 5
    """

  explanation = """
    No figure can use the readings from 2027-01-01T00:00 to 2027-01-01T17:00.
      At least 90 mm fell according to
        line 10: board c, 20 ± 0 mm from 2027-01-01T15:00 to 2027-01-01T16:00
        lines 7 and 8: board b\u{fffd}, up by at least 30 mm from 2027-01-01T08:00 to 2027-01-01T10:00
        lines 6 and 5: board a, up by at least 40 mm from 2027-01-01T12:00 to 2027-01-01T14:00
      but there's room for at most 85 mm in
        line 12: board d, 80 ± 5 mm from 2027-01-01T07:00 to 2027-01-01T17:00

    """

  expect disputes_in(input) == explanation
}

test "figures are advertised in centimeters" with scenarios {
  input = """
    zone Europe/Zurich
    advertise cm
    sweep new 2027-01-11T06:00
    read new 2027-01-11T16:00 67 5
    sweep new 2027-01-11T16:00
    read new 2027-01-12T06:00 148 5
    lifts 2027-01-11T09:00 2027-01-11T16:00
    overnight 2027-01-12T06:00
    daily 2027-01-12T06:00
    storm 2027-01-11T06:00 2027-01-12T12:00
    """

  stdout = """
    window     from              to                advertise  could have fallen
    overnight  2027-01-11T16:00  2027-01-12T06:00      14 cm  143 to 153 mm
    daily      2027-01-11T06:00  2027-01-12T06:00      20 cm  205 to 225 mm
    storm      2027-01-11T06:00  2027-01-12T12:00      20 cm  205 mm or more

    """

  expect run_on(input) == agreed(stdout)
}

test "the unit covers the windows before its entry too" with scenarios {
  input = """
    zone America/Denver
    sweep new 2027-01-11T06:00
    read new 2027-01-11T16:00 132 5
    sweep new 2027-01-11T16:00
    read new 2027-01-12T06:00 267 5
    lifts 2027-01-11T09:00 2027-01-11T16:00
    overnight 2027-01-12T06:00
    daily 2027-01-12T06:00
    storm 2027-01-11T06:00 2027-01-11T16:00
    advertise in
    """

  stdout = """
    window     from              to                advertise  could have fallen
    overnight  2027-01-11T16:00  2027-01-12T06:00      10 in  262 to 272 mm
    daily      2027-01-11T06:00  2027-01-12T06:00      15 in  389 to 409 mm
    storm      2027-01-11T06:00  2027-01-11T16:00       5 in  127 to 137 mm

    """

  expect run_on(input) == agreed(stdout)
}

test "a trace, no snow and no figure are told apart" with scenarios {
  input = """
    zone America/Denver
    advertise in
    sweep new 2027-01-10T16:00
    read new 2027-01-11T06:00 0 0
    sweep new 2027-01-11T06:00
    read new 2027-01-11T16:00 20 2
    sweep new 2027-01-11T16:00
    read new 2027-01-12T06:00 10 2
    lifts 2027-01-10T09:00 2027-01-10T16:00
    lifts 2027-01-11T09:00 2027-01-11T16:00
    overnight 2027-01-10T06:00
    overnight 2027-01-11T06:00
    overnight 2027-01-12T06:00
    daily 2027-01-12T06:00
    storm 2027-01-11T08:00 2027-01-11T12:00
    overnight 2027-01-13T06:00
    """

  stdout = """
    window     from              to                advertise  could have fallen
    overnight  -                 2027-01-10T06:00          -  unknown: the lifts hadn't closed yet
    overnight  2027-01-10T16:00  2027-01-11T06:00       0 in  0 to 0 mm
    overnight  2027-01-11T16:00  2027-01-12T06:00      trace  8 to 12 mm
    daily      2027-01-11T06:00  2027-01-12T06:00       1 in  26 to 34 mm
    storm      2027-01-11T08:00  2027-01-11T12:00       0 in  0 to 22 mm
    overnight  -                 2027-01-13T06:00          -  unknown: no lift hours for 2027-01-12

    """

  expect run_on(input) == agreed(stdout)
}

test "a contradiction stays in millimeters" with scenarios {
  input = """
    zone America/Denver
    settle 10 30
    advertise cm
    sweep new 2027-01-04T18:00
    sweep storm 2027-01-04T18:00
    read new 2027-01-05T06:00 155 5
    sweep new 2027-01-05T06:00
    read storm 2027-01-05T06:00 50 10
    read new 2027-01-05T16:00 6 5
    sweep new 2027-01-05T16:00
    read new 2027-01-06T06:00 137 5
    lifts 2027-01-04T09:00 2027-01-04T16:00
    lifts 2027-01-05T09:00 2027-01-05T16:00
    overnight 2027-01-05T06:00
    overnight 2027-01-06T06:00
    storm 2027-01-05T06:00 2027-01-05T16:00
    """

  stdout = """
    window     from              to                advertise  could have fallen
    overnight  2027-01-04T16:00  2027-01-05T06:00          -  unknown: the readings contradict each other
    overnight  2027-01-05T16:00  2027-01-06T06:00      13 cm  132 to 151 mm
    storm      2027-01-05T06:00  2027-01-05T16:00      trace  1 to 12 mm

    No figure can use the readings from 2027-01-04T18:00 to 2027-01-05T06:00.
      At least 150 mm fell according to
        line 6: board new, 155 ± 5 mm from 2027-01-04T18:00 to 2027-01-05T06:00
      but there's room for at most 64 mm in
        line 8: board storm, 50 ± 10 mm from 2027-01-04T18:00 to 2027-01-05T06:00, or 64 mm before settling

    """

  expect run_on(input) == disputed(stdout)
}

test "millimeters may be named as the unit" with scenarios {
  input = """
    zone America/Denver
    advertise mm
    sweep new 2027-01-11T06:00
    read new 2027-01-11T16:00 6 5
    sweep new 2027-01-11T16:00
    read new 2027-01-12T06:00 148 5
    storm 2027-01-11T06:00 2027-01-11T16:00
    daily 2027-01-12T06:00
    """

  stdout = """
    window  from              to                advertise  could have fallen
    storm   2027-01-11T06:00  2027-01-11T16:00       1 mm  1 to 11 mm
    daily   2027-01-11T06:00  2027-01-12T06:00     144 mm  144 to 164 mm

    """

  expect run_on(input) == agreed(stdout)
}

test "the example in inches advertises no more than is proved" with scenarios {
  stdout = """
    window     from              to                advertise  could have fallen
    overnight  2027-01-11T16:00  2027-01-12T06:00       9 in  250 to 260 mm
    daily      2027-01-11T06:00  2027-01-12T06:00      10 in  270 to 290 mm
    storm      2027-01-11T06:00  2027-01-11T16:00      trace  20 to 30 mm

    """

  expect run_on(inches) == agreed(stdout)
}

test "a lone carriage return ends a line and its comment, and is counted" with scenarios {
  lines: List<Text> = [
    "# January\r",
    "zone America/Denver\r\n",
    "lifts 2027-01-04T08:30 2027-01-04T16:00\r\n",
    "sweep new 2027-01-04T16:00  # at closing\r",
    "read new 2027-01-05T06:00 100 5\r\r",
    "sweep storm 2027-01-04T16:00\n",
    "read storm 2027-01-05T06:00 50 5\r",
    "overnight 2027-01-05T06:00\r",
  ]

  stdout = """
    window     from              to                advertise  could have fallen
    overnight  2027-01-04T16:00  2027-01-05T06:00          -  unknown: the readings contradict each other

    No figure can use the readings from 2027-01-04T16:00 to 2027-01-05T06:00.
      At least 95 mm fell according to
        line 5: board new, 100 ± 5 mm from 2027-01-04T16:00 to 2027-01-05T06:00
      but there's room for at most 55 mm in
        line 8: board storm, 50 ± 5 mm from 2027-01-04T16:00 to 2027-01-05T06:00

    """

  expect run_on(lines.join("")) == disputed(stdout)
}

table LineEnding  | text: Str {
  line_feed       | "\n"
  carriage_return | "\r"
  both            | "\r\n"
}

// The report, or the complaint with its line number.
fn outcome(text: Str) -> Text {
  book = logbook.parse(text) catch bad { return "line {bad.number}: {bad.message}" }
  report.write(book, Season(book.records))
}

test "which line endings a logbook has never changes its report" (endings: [LineEnding; 7]) {
  plain: Text =
    each(january, settling, inches, january.replace("330 10", "130 10"), "{january}snow")
  var mixed = ""
  for at, line in plain.lines() {
    mixed.add(line)

    // A line feed straight after a carriage return would join it in one ending.
    ending = endings[at % endings.size]
    mixed.add(if mixed.ends_with("\r") and ending == :line_feed { "\r\n" } else { ending.text })
  }

  expect outcome(mixed) == outcome(plain)
}

test "seconds and offsets are printed where they're needed" with scenarios {
  input = "zone America/Denver\nstorm 2026-11-01T01:30-07:00 2026-11-01T06:00:15.5"
  expect run_on(input).stdout.contains("2026-11-01T01:30-07:00  2026-11-01T06:00:15.500 ")
  expect run_on("zone UTC\nstorm 2027-01-01T06:00:00.5 2027-01-01T06:00:15").stdout
    .contains("2027-01-01T06:00:00.500  2027-01-01T06:00:15 ")
}

test "the first and last dates work" with scenarios {
  input = "zone America/Denver\ndaily 0000-01-01T00:00\nstorm 0000-01-01T00:00 9999-12-31T23:59"
  expect run_on(input).stdout.count("0 mm or more") == 2
}

test "the last evening that there is needs its lift hours too" with scenarios {
  input = "zone UTC\nlifts 9999-12-30T09:00 9999-12-30T16:00\novernight 9999-12-31T23:59"
  expect run_on(input).stdout.ends_with("no lift hours for 9999-12-31\n")
}

test "input that can't be used is refused, with nothing printed" with scenarios {
  with_tool(() => {
    expect run_command("x") == refusal(`"x": no such file or folder`)
    expect run_command("", input: "zone UTC\ndaily") == refusal("line 2: expected: daily TIME")
    expect run_command("", input: "zone UTC\n\nread a 2027-01-01T06:00 5 1")
      == refusal("line 3: board a has no sweep before this reading")

    second_unswept =
      "zone UTC\nsweep a 2027-01-01T00:00\nread a 2027-01-01T06:00 5 1\nread b 2027-01-01T06:00 5 1"
    expect run_command("", input: second_unswept)
      == refusal("line 4: board b has no sweep before this reading")

    scenarios.write_file("binary", [u8(0xff)])
    expect run_command("binary") == refusal("the logbook isn't UTF-8")
  })
}

test "a hyphen for the colon is refused" with scenarios {
  input = """
    zone America/Denver
    lifts 2027-01-04T08:30 2027-01-04T16-00
    sweep new 2027-01-04T09:00
    read new 2027-01-04T16:00 200 5
    sweep new 2027-01-04T16:00
    read new 2027-01-05T06:00 20 5
    overnight 2027-01-05T06:00
    """

  expect run_on(input) == refusal("line 2: 2027-01-04T16-00 has an hour with no minutes")
}

test "an offset with no minutes is refused" with scenarios {
  input = """
    zone America/Denver
    lifts 2027-01-04T08:30 2027-01-04T16:00
    sweep new 2027-01-04T16:00
    read new 2027-01-05T06:00-00 20 5
    overnight 2027-01-05T06:00
    """

  expect run_on(input) == refusal("line 4: 2027-01-05T06:00-00 has an hour with no minutes")
}

test "a sweep of a board that's never read is refused" with scenarios {
  input = """
    zone America/Denver
    sweep storm 2027-01-04T06:00
    sweep new 2027-01-04T06:00
    sweep New 2027-01-04T12:00
    read new 2027-01-04T16:00 40 5
    read storm 2027-01-05T06:00 100 5
    lifts 2027-01-04T09:00 2027-01-04T16:00
    overnight 2027-01-05T06:00
    """

  expect run_on(input) == refusal("line 4: board New is swept but never read")
}

test "a second settle is refused" with scenarios {
  input = """
    zone UTC
    settle 10 30
    sweep new 2027-01-04T06:00
    read new 2027-01-05T06:00 210 5
    settle 10 30
    daily 2027-01-05T06:00
    """

  expect run_on(input) == refusal("line 5: settling has been allowed for already")
}

test "a second advertise is refused, even with the same unit" with scenarios {
  input = """
    zone America/Denver
    advertise cm
    sweep new 2027-01-11T16:00
    read new 2027-01-12T06:00 148 5
    advertise cm
    daily 2027-01-12T06:00
    """

  expect run_on(input) == refusal("line 5: the unit to advertise in has been named already")
}

test "an unknown unit is refused" with scenarios {
  input = """
    zone America/Denver
    sweep new 2027-01-11T16:00
    read new 2027-01-12T06:00 148 5
    advertise ft
    daily 2027-01-12T06:00
    """

  expect run_on(input) == refusal("line 4: ft isn't mm, cm or in")
}

test "lift hours with a mistyped date are refused" with scenarios {
  input = """
    zone America/Denver
    sweep new 2027-01-03T16:00
    read new 2027-01-04T16:00 200 5
    sweep new 2027-01-04T16:00
    read new 2027-01-06T06:00 30 5
    lifts 2027-01-03T09:00 2027-01-03T16:00
    lifts 2027-01-04T09:00 2027-01-06T16:00
    shut 2027-01-05
    overnight 2027-01-06T06:00
    """

  expect run_on(input) == refusal("line 7: the lift hours last more than 24 hours")
}

test "the length of lift hours is elapsed time, whatever the clocks do" with scenarios {
  spring = "zone America/Denver\nlifts 2027-03-13T09:00 2027-03-14T10:00"
  autumn = "zone America/Denver\nlifts 2026-10-31T09:00 2026-11-01T09:00"
  expect run_on(spring).exit_code == 0
  expect run_on(autumn) == refusal("line 2: the lift hours last more than 24 hours")
}

// Changes one byte of a valid input, or truncates the input there.
test "damaged input doesn't hang or crash the program" (position: u16, new_byte: u8?) {
  var input = copy each(january, settling, inches).bytes
  index = Int(position) * 7 % input.size
  if new_byte is some(byte) { input[index] = byte } else { input.truncate(index) }
  _ = tasks.isolated(limits: tasks.Limits { cpu: :total(1s), memory: 1 << 28 }, () => {
    book = logbook.parse(input.utf8_lossy()) catch _ { return 0 }
    season = Season(book.records) catch _ { return 0 }
    report.write(book, season).size
  })
}

test "a reader that goes away ends the tool with 141" with scenarios {
  with_tool(() => {
    process = start_command("january.log")
    process.close_output()
    expect process.wait_for_exit(1m) == 141
  })
}
