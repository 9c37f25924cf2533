// The command's reports when boards may settle or thaw.
import server/scenarios
import ../main { agreed, disputed, disputes_in, run_on }

const settling: Str = embed "../../examples/settling.log"

test "a storm board that has settled agrees with the daily boards" with scenarios {
  stdout = """
    window     from              to                advertise  could have fallen
    overnight  2027-01-05T16:00  2027-01-06T06:00     125 mm  125 to 144 mm
    daily      2027-01-05T06:00  2027-01-06T06:00     220 mm  220 to 254 mm
    storm      2027-01-04T18:00  2027-01-06T06:00     365 mm  365 to 400 mm

    """

  expect run_on(settling) == agreed(stdout)
}

test "settling goes by elapsed hours, rounded up, wherever its entry stands" with scenarios {
  input = """
    zone America/Denver
    sweep a 2027-03-01T06:00
    read a 2027-03-02T18:00 330 10
    sweep a 2027-03-02T18:00
    read a 2027-03-04T06:01 330 10
    sweep a 2027-03-04T06:01
    read a 2027-03-13T06:00 690 10
    sweep a 2027-03-13T06:00
    read a 2027-03-14T07:00 890 10
    sweep a 2027-03-14T07:00
    read a 2027-03-15T07:00 0 0
    storm 2027-03-01T06:00 2027-03-02T18:00
    storm 2027-03-02T18:00 2027-03-04T06:01
    storm 2027-03-04T06:01 2027-03-13T06:00
    storm 2027-03-13T06:00 2027-03-14T07:00
    daily 2027-03-15T07:00
    settle 10 30
    """

  stdout = """
    window  from              to                advertise  could have fallen
    storm   2027-03-01T06:00  2027-03-02T18:00     320 mm  320 to 400 mm
    storm   2027-03-02T18:00  2027-03-04T06:01     320 mm  320 to 402 mm
    storm   2027-03-04T06:01  2027-03-13T06:00     680 mm  680 to 1000 mm
    storm   2027-03-13T06:00  2027-03-14T07:00     880 mm  880 to 1000 mm
    daily   2027-03-14T07:00  2027-03-15T07:00       0 mm  0 to 0 mm

    """

  expect run_on(input) == agreed(stdout)
}

test "a reading's room is what it was before settling" with scenarios {
  input = """
    zone UTC
    settle 10 30
    sweep new 2027-01-04T18:00
    sweep storm 2027-01-04T18:00
    read new 2027-01-05T06:00 210 5
    sweep new 2027-01-05T06:00
    read new 2027-01-06T06:00 201 5
    sweep new 2027-01-06T06:00
    read storm 2027-01-06T06:00 330 10
    read new 2027-01-07T06:00 85 5
    daily 2027-01-06T06:00
    daily 2027-01-07T06:00
    """

  stdout = """
    window  from              to                advertise  could have fallen
    daily   2027-01-05T06:00  2027-01-06T06:00          -  unknown: the readings contradict each other
    daily   2027-01-06T06:00  2027-01-07T06:00      80 mm  80 to 100 mm

    No figure can use the readings from 2027-01-04T18:00 to 2027-01-06T06:00.
      At least 401 mm fell according to
        line 5: board new, 210 ± 5 mm from 2027-01-04T18:00 to 2027-01-05T06:00
        line 7: board new, 201 ± 5 mm from 2027-01-05T06:00 to 2027-01-06T06:00
      but there's room for at most 400 mm in
        line 9: board storm, 330 ± 10 mm from 2027-01-04T18:00 to 2027-01-06T06:00, or 400 mm before settling

    """

  expect run_on(input) == disputed(stdout)
}

test "a reading whose most hasn't grown is cited as usual" with scenarios {
  input = """
    zone UTC
    settle 10 30
    sweep a 2027-01-01T00:00
    read a 2027-01-01T10:00 40 5
    read a 2027-01-02T00:00 0 0
    """

  explanation = """
    No figure can use the readings from 2027-01-01T00:00 to 2027-01-02T00:00.
      At least 35 mm fell according to
        line 4: board a, 40 ± 5 mm from 2027-01-01T00:00 to 2027-01-01T10:00
      but there's room for at most 0 mm in
        line 5: board a, 0 ± 0 mm from 2027-01-01T00:00 to 2027-01-02T00:00

    """

  expect disputes_in(input) == explanation
}

test "a settling board's rise is advertised" with scenarios {
  input = """
    zone America/Denver
    settle 10 30
    sweep storm 2027-01-02T06:00
    read storm 2027-01-05T06:00 540 10
    read storm 2027-01-05T16:00 500 10
    read storm 2027-01-05T23:00 570 40
    read storm 2027-01-06T06:00 650 10
    lifts 2027-01-05T09:00 2027-01-05T16:00
    overnight 2027-01-06T06:00
    daily 2027-01-06T06:00
    storm 2027-01-02T06:00 2027-01-06T06:00
    """

  stdout = """
    window     from              to                advertise  could have fallen
    overnight  2027-01-05T16:00  2027-01-06T06:00     130 mm  130 to 413 mm
    daily      2027-01-05T06:00  2027-01-06T06:00     130 mm  130 to 413 mm
    storm      2027-01-02T06:00  2027-01-06T06:00     660 mm  660 to 943 mm

    """

  expect run_on(input) == agreed(stdout)
}

test "a thaw takes away a reading's most, and leaves its least and its rises" with scenarios {
  input = """
    zone Europe/Zurich
    thaw 2027-04-02T06:00 2027-04-02T15:00
    thaw 2027-04-03T12:00 2027-04-03T12:00
    sweep day 2027-04-01T06:00
    sweep storm 2027-04-01T06:00
    read day 2027-04-02T06:00 200 5
    sweep day 2027-04-02T06:00
    read storm 2027-04-02T16:00 40 5
    read day 2027-04-03T06:00 60 5
    read storm 2027-04-03T06:00 130 5
    sweep day 2027-04-03T06:00
    read day 2027-04-04T06:00 30 5
    lifts 2027-04-02T09:00 2027-04-02T16:00
    daily 2027-04-02T06:00
    daily 2027-04-03T06:00
    overnight 2027-04-03T06:00
    daily 2027-04-04T06:00
    storm 2027-04-01T06:00 2027-04-04T06:00
    """

  stdout = """
    window     from              to                advertise  could have fallen
    daily      2027-04-01T06:00  2027-04-02T06:00     195 mm  195 to 205 mm
    daily      2027-04-02T06:00  2027-04-03T06:00      80 mm  80 mm or more
    overnight  2027-04-02T16:00  2027-04-03T06:00      80 mm  80 mm or more
    daily      2027-04-03T06:00  2027-04-04T06:00      25 mm  25 to 35 mm
    storm      2027-04-01T06:00  2027-04-04T06:00     300 mm  300 mm or more

    """

  expect run_on(input) == agreed(stdout)
}

test "a thaw doesn't excuse a drop that came after it" with scenarios {
  input = """
    zone America/Denver
    lifts 2027-01-04T08:30 2027-01-04T16:00
    sweep storm 2027-01-01T06:00
    thaw 2027-01-03T10:00 2027-01-03T14:00
    read storm 2027-01-04T06:00 500 10
    read storm 2027-01-04T16:00 50 10
    read storm 2027-01-05T06:00 500 10
    overnight 2027-01-05T06:00
    """

  stdout = """
    window     from              to                advertise  could have fallen
    overnight  2027-01-04T16:00  2027-01-05T06:00       0 mm  0 mm or more

    No figure can use the readings from 2027-01-01T06:00 to 2027-01-04T16:00.
      At least 490 mm lay on the board according to
        line 5: board storm, 500 ± 10 mm from 2027-01-01T06:00 to 2027-01-04T06:00
      but with no thaw since, there's room for at most 60 mm in
        line 6: board storm, 50 ± 10 mm from 2027-01-01T06:00 to 2027-01-04T16:00

    """

  expect run_on(input) == disputed(stdout)
}

test "after a thaw, a board may still lose all that settling allows" with scenarios {
  input = """
    zone America/Denver
    lifts 2027-01-04T08:30 2027-01-04T16:00
    settle 10 30
    advertise cm
    sweep storm 2027-01-01T06:00
    read storm 2027-01-03T06:00 900 10
    thaw 2027-01-03T10:00 2027-01-03T14:00
    read storm 2027-01-04T06:00 510 10
    read storm 2027-01-04T16:00 340 10
    read storm 2027-01-05T06:00 508 10
    overnight 2027-01-05T06:00
    """

  stdout = """
    window     from              to                advertise  could have fallen
    overnight  2027-01-04T16:00  2027-01-05T06:00      14 cm  148 mm or more

    """

  expect run_on(input) == agreed(stdout)
}

test "a drop after a thaw is cited with its room before settling" with scenarios {
  input = """
    zone America/Denver
    lifts 2027-01-04T08:30 2027-01-04T16:00
    settle 10 30
    sweep storm 2027-01-01T06:00
    thaw 2027-01-03T10:00 2027-01-04T06:00
    read storm 2027-01-04T06:00 510 10
    read storm 2027-01-04T16:00 339 10
    read storm 2027-01-05T06:00 508 10
    sweep new 2027-01-04T16:00
    read new 2027-01-05T06:00 20 5
    overnight 2027-01-05T06:00
    daily 2027-01-05T06:00
    """

  stdout = """
    window     from              to                advertise  could have fallen
    overnight  2027-01-04T16:00  2027-01-05T06:00      15 mm  15 to 27 mm
    daily      2027-01-04T06:00  2027-01-05T06:00          -  unknown: the readings contradict each other

    No figure can use the readings from 2027-01-01T06:00 to 2027-01-04T16:00.
      At least 500 mm lay on the board according to
        line 6: board storm, 510 ± 10 mm from 2027-01-01T06:00 to 2027-01-04T06:00
      but with no thaw since, there's room for at most 499 mm in
        line 7: board storm, 339 ± 10 mm from 2027-01-01T06:00 to 2027-01-04T16:00, or 499 mm before settling

    """

  expect run_on(input) == disputed(stdout)
}

test "a rise that another board has no room for is cited" with scenarios {
  input = """
    zone UTC
    settle 10 30
    sweep storm 2027-01-02T06:00
    sweep new 2027-01-05T16:00
    read storm 2027-01-05T16:00 500 10
    read new 2027-01-06T06:00 60 5
    sweep new 2027-01-06T06:00
    read storm 2027-01-06T06:00 650 10
    read new 2027-01-07T06:00 85 5
    read storm 2027-01-07T06:00 760 10
    daily 2027-01-04T06:00
    daily 2027-01-06T06:00
    daily 2027-01-07T06:00
    """

  stdout = """
    window  from              to                advertise  could have fallen
    daily   2027-01-03T06:00  2027-01-04T06:00          -  unknown: the readings contradict each other
    daily   2027-01-05T06:00  2027-01-06T06:00          -  unknown: the readings contradict each other
    daily   2027-01-06T06:00  2027-01-07T06:00      80 mm  80 to 100 mm

    No figure can use the readings from 2027-01-02T06:00 to 2027-01-06T06:00.
      At least 130 mm fell according to
        lines 5 and 8: board storm, up by at least 130 mm from 2027-01-05T16:00 to 2027-01-06T06:00
      but there's room for at most 70 mm in
        line 6: board new, 60 ± 5 mm from 2027-01-05T16:00 to 2027-01-06T06:00, or 70 mm before settling

    """

  expect run_on(input) == disputed(stdout)
}

test "a rise between readings at the same moment is cited" with scenarios {
  input = """
    zone UTC
    settle 10 30
    sweep storm 2027-01-02T06:00
    read storm 2027-01-05T06:00 420 10
    read storm 2027-01-05T06:00 300 10
    sweep storm 2027-01-05T06:00
    read storm 2027-01-06T06:00 90 9
    read storm 2027-01-06T06:00 108 9
    daily 2027-01-05T06:00
    daily 2027-01-06T06:00
    """

  stdout = """
    window  from              to                advertise  could have fallen
    daily   2027-01-04T06:00  2027-01-05T06:00          -  unknown: the readings contradict each other
    daily   2027-01-05T06:00  2027-01-06T06:00      99 mm  99 to 110 mm

    No figure can use the readings from 2027-01-02T06:00 to 2027-01-05T06:00.
      At least 100 mm fell according to
        lines 5 and 4: board storm, up by at least 100 mm from 2027-01-05T06:00 to 2027-01-05T06:00
      but no time passed

    """

  expect run_on(input) == disputed(stdout)
}

test "rises come after the deep readings, in order of time" with scenarios {
  input = """
    zone UTC
    thaw 2027-01-01T00:00 2027-01-01T06:00
    sweep a 2027-01-01T00:00
    sweep b\u{1b} 2027-01-01T00:00
    read a 2027-01-01T14:00 250 5
    read a 2027-01-01T12:00 200 5
    read b\u{1b} 2027-01-01T08:00 100 0
    read b\u{1b} 2027-01-01T10:00 130 0
    sweep c 2027-01-01T15:00
    read c 2027-01-01T16:00 20 0
    sweep d 2027-01-01T07:00
    read d 2027-01-01T17:00 80 5
    """

  explanation = """
    No figure can use the readings from 2027-01-01T00:00 to 2027-01-01T17:00.
      At least 90 mm fell according to
        line 10: board c, 20 ± 0 mm from 2027-01-01T15:00 to 2027-01-01T16:00
        lines 7 and 8: board b\u{fffd}, up by at least 30 mm from 2027-01-01T08:00 to 2027-01-01T10:00
        lines 6 and 5: board a, up by at least 40 mm from 2027-01-01T12:00 to 2027-01-01T14:00
      but there's room for at most 85 mm in
        line 12: board d, 80 ± 5 mm from 2027-01-01T07:00 to 2027-01-01T17:00

    """

  expect disputes_in(input) == explanation
}

test "with settling, jitter beyond the tolerance adds up as snowfall" with scenarios {
  input = """
    zone America/Denver
    settle 10 30
    lifts 2027-01-04T09:00 2027-01-04T16:00
    sweep stake 2027-01-01T06:00
    read stake 2027-01-04T16:00 990 5
    read stake 2027-01-04T20:00 1010 5
    read stake 2027-01-05T00:00 990 5
    read stake 2027-01-05T03:00 1010 5
    read stake 2027-01-05T06:00 990 5
    overnight 2027-01-05T06:00
    """

  stdout = """
    window     from              to                advertise  could have fallen
    overnight  2027-01-04T16:00  2027-01-05T06:00      20 mm  20 to 437 mm

    """

  expect run_on(input) == agreed(stdout)
}

test "a drop that comes in steps shares a dispute with another contradiction" with scenarios {
  input = """
    zone America/Denver
    sweep storm 2027-01-01T06:00
    thaw 2027-01-02T10:00 2027-01-02T14:00
    read storm 2027-01-03T06:00 300 10
    read storm 2027-01-03T16:00 285 10
    read storm 2027-01-04T06:00 270 10
    sweep a 2027-01-03T06:00
    sweep b 2027-01-03T06:00
    read a 2027-01-03T16:00 90 5
    read b 2027-01-03T16:00 20 5
    sweep a 2027-01-04T06:00
    read a 2027-01-05T06:00 45 5
    daily 2027-01-04T06:00
    storm 2027-01-03T12:00 2027-01-03T12:00
    daily 2027-01-05T06:00
    """

  stdout = """
    window  from              to                advertise  could have fallen
    daily   2027-01-03T06:00  2027-01-04T06:00          -  unknown: the readings contradict each other
    storm   2027-01-03T12:00  2027-01-03T12:00       0 mm  0 to 0 mm
    daily   2027-01-04T06:00  2027-01-05T06:00      40 mm  40 to 50 mm

    No figure can use the readings from 2027-01-01T06:00 to 2027-01-04T06:00.
      At least 290 mm lay on the board according to
        line 4: board storm, 300 ± 10 mm from 2027-01-01T06:00 to 2027-01-03T06:00
      but with no thaw since, there's room for at most 280 mm in
        line 6: board storm, 270 ± 10 mm from 2027-01-01T06:00 to 2027-01-04T06:00
      At least 85 mm fell according to
        line 9: board a, 90 ± 5 mm from 2027-01-03T06:00 to 2027-01-03T16:00
      but there's room for at most 25 mm in
        line 10: board b, 20 ± 5 mm from 2027-01-03T06:00 to 2027-01-03T16:00

    """

  expect run_on(input) == disputed(stdout)
}

test "a second thaw excuses a drop, and a thawed board doesn't check another" with scenarios {
  input = """
    zone America/Denver
    lifts 2027-01-04T09:00 2027-01-04T16:00
    thaw 2027-01-02T10:00 2027-01-02T14:00
    thaw 2027-01-04T10:00 2027-01-04T14:00
    sweep storm 2027-01-01T06:00
    read storm 2027-01-04T06:00 500 10
    read storm 2027-01-04T16:00 50 10
    read storm 2027-01-05T06:00 80 10
    sweep new 2027-01-04T16:00
    read new 2027-01-05T06:00 200 5
    overnight 2027-01-05T06:00
    daily 2027-01-05T06:00
    """

  stdout = """
    window     from              to                advertise  could have fallen
    overnight  2027-01-04T16:00  2027-01-05T06:00     195 mm  195 to 205 mm
    daily      2027-01-04T06:00  2027-01-05T06:00     195 mm  195 mm or more

    """

  expect run_on(input) == agreed(stdout)
}
