// The command's figures, and where its windows start.
import server/scenarios
import ../main { agreed, run_on }

test "each of several shut days is passed over, even as the clocks change" with scenarios {
  input = """
    zone America/Denver
    sweep a 2027-03-12T16:00
    read a 2027-03-13T06:00 100 0
    read a 2027-03-14T06:00 130 0
    read a 2027-03-15T06:00 135 0
    lifts 2027-03-12T09:00 2027-03-12T16:00
    lifts 2027-03-13T09:00 2027-03-13T16:00
    lifts 2027-03-14T09:00 2027-03-14T16:00
    shut 2027-03-13
    shut 2027-03-14
    overnight 2027-03-15T06:00
    daily 2027-03-14T06:00
    """

  stdout = """
    window     from              to                advertise  could have fallen
    overnight  2027-03-12T16:00  2027-03-15T06:00     135 mm  135 to 135 mm
    daily      2027-03-13T06:00  2027-03-14T06:00      30 mm  30 to 30 mm

    """

  expect run_on(input) == agreed(stdout)
}

test "an overnight window gives no figure across a day with no hours and no shut mark"
    with scenarios {
  input = """
    zone America/Denver
    sweep new 2027-01-04T16:00
    read new 2027-01-05T06:00 90 5
    read new 2027-01-05T16:00 200 5
    read new 2027-01-06T06:00 230 5
    read new 2027-01-08T06:00 260 5
    lifts 2027-01-04T09:00 2027-01-04T16:00
    shut 2027-01-05
    overnight 2027-01-05T06:00
    overnight 2027-01-06T06:00
    overnight 2027-01-07T06:00
    overnight 2027-01-08T06:00
    daily 2027-01-06T06:00
    """

  stdout = """
    window     from              to                advertise  could have fallen
    overnight  2027-01-04T16:00  2027-01-05T06:00      85 mm  85 to 95 mm
    overnight  2027-01-04T16:00  2027-01-06T06:00     225 mm  225 to 235 mm
    overnight  -                 2027-01-07T06:00          -  unknown: no lift hours for 2027-01-06
    overnight  -                 2027-01-08T06:00          -  unknown: no lift hours for 2027-01-06
    daily      2027-01-05T06:00  2027-01-06T06:00     130 mm  130 to 150 mm

    """

  expect run_on(input) == agreed(stdout)
}

test "an overnight window that ends at noon or later needs that day's lift hours" with scenarios {
  input = """
    zone America/Denver
    lifts 2027-01-04T08:30 2027-01-04T16:00
    sweep new 2027-01-04T16:00
    read new 2027-01-05T16:00 300 5
    sweep new 2027-01-05T16:00
    read new 2027-01-05T22:00 10 5
    overnight 2027-01-04T22:00
    overnight 2027-01-05T11:59
    overnight 2027-01-05T12:00
    overnight 2027-01-05T22:00
    daily 2027-01-05T22:00
    """

  stdout = """
    window     from              to                advertise  could have fallen
    overnight  2027-01-04T16:00  2027-01-04T22:00       0 mm  0 to 305 mm
    overnight  2027-01-04T16:00  2027-01-05T11:59       0 mm  0 to 305 mm
    overnight  -                 2027-01-05T12:00          -  unknown: no lift hours for 2027-01-05
    overnight  -                 2027-01-05T22:00          -  unknown: no lift hours for 2027-01-05
    daily      2027-01-04T22:00  2027-01-05T22:00       5 mm  5 to 320 mm

    """

  expect run_on(input) == agreed(stdout)
}

test "an evening has a figure once its day has lift hours or a shut mark" with scenarios {
  input = """
    zone America/Denver
    lifts 2027-01-04T08:30 2027-01-04T16:00
    advertise in
    sweep new 2027-01-04T16:00
    read new 2027-01-05T16:00 300 5
    sweep new 2027-01-05T16:00
    read new 2027-01-05T22:00 10 5
    shut 2027-01-05
    lifts 2027-01-06T08:30 2027-01-06T16:00-0700
    sweep new 2027-01-06T23:00Z
    read new 2027-01-06T22:00:00 30 5
    overnight 2027-01-05T22:00
    overnight 2027-01-06T22:00-07:00
    """

  stdout = """
    window     from              to                advertise  could have fallen
    overnight  2027-01-04T16:00  2027-01-05T22:00      11 in  300 to 320 mm
    overnight  2027-01-06T16:00  2027-01-06T22:00      trace  25 to 35 mm

    """

  expect run_on(input) == agreed(stdout)
}

test "night skiing past midnight doesn't count as the next day's hours" with scenarios {
  input = """
    zone America/Denver
    # A race of just 24 hours, and then night skiing into a shut day.
    lifts 2027-01-03T09:00 2027-01-04T09:00
    lifts 2027-01-04T09:00 2027-01-05T01:00
    shut 2027-01-05
    lifts 2027-01-06T09:00 2027-01-07T01:00
    sweep new 2027-01-05T01:00
    read new 2027-01-06T06:00 70 5
    sweep new 2027-01-07T01:00
    read new 2027-01-07T06:00 20 5
    read new 2027-01-08T06:00 150 5
    overnight 2027-01-06T06:00
    overnight 2027-01-07T06:00
    overnight 2027-01-08T06:00
    """

  stdout = """
    window     from              to                advertise  could have fallen
    overnight  2027-01-05T01:00  2027-01-06T06:00      65 mm  65 to 75 mm
    overnight  2027-01-07T01:00  2027-01-07T06:00      15 mm  15 to 25 mm
    overnight  -                 2027-01-08T06:00          -  unknown: no lift hours for 2027-01-07

    """

  expect run_on(input) == agreed(stdout)
}

test "seconds and offsets are printed where they're needed" with scenarios {
  input = "zone America/Denver\nstorm 2026-11-01T01:30-07:00 2026-11-01T06:00:15.5"
  expect run_on(input).stdout.contains("2026-11-01T01:30-07:00  2026-11-01T06:00:15.500 ")
  expect run_on("zone UTC\nstorm 2027-01-01T06:00:00.5 2027-01-01T06:00:15").stdout
    .contains("2027-01-01T06:00:00.500  2027-01-01T06:00:15 ")
}

test "the first and last dates work" with scenarios {
  input = "zone America/Denver\ndaily 0000-01-01T00:00\nstorm 0000-01-01T00:00 9999-12-31T23:59"
  expect run_on(input).stdout.count("0 mm or more") == 2
}

test "the last evening that there is needs its lift hours too" with scenarios {
  input = "zone UTC\nlifts 9999-12-30T09:00 9999-12-30T16:00\novernight 9999-12-31T23:59"
  expect run_on(input).stdout.ends_with("no lift hours for 9999-12-31\n")
}

test "windows go by the clock when it changes, and a repeated time has its offset" with scenarios {
  input = """
    zone America/Denver
    sweep new 2026-10-31T06:00
    read new 2026-11-01T01:30-06:00 50 0
    read new 2026-11-01T01:30-07:00 60 0
    read new 2026-11-01T06:00 100 0
    sweep new 2027-03-13T06:00
    read new 2027-03-14T06:00 230 5
    daily 2026-11-01T06:00
    storm 2026-11-01T01:30-06:00 2026-11-01T01:30-07:00
    daily 2027-03-14T06:00
    """

  stdout = """
    window  from                    to                      advertise  could have fallen
    daily   2026-10-31T06:00        2026-11-01T06:00           100 mm  100 to 100 mm
    storm   2026-11-01T01:30-06:00  2026-11-01T01:30-07:00      10 mm  10 to 10 mm
    daily   2027-03-13T06:00        2027-03-14T06:00           225 mm  225 to 235 mm

    """

  expect run_on(input) == agreed(stdout)
}

test "a reading of 0 at a sweep says that nothing fell since the sweep before" with scenarios {
  input = """
    zone America/Denver
    lifts 2027-01-04T09:00 2027-01-04T16:00
    sweep new 2027-01-04T06:00
    sweep storm 2027-01-04T06:00
    sweep new 2027-01-04T16:00
    read new 2027-01-04T16:00 0 0
    read storm 2027-01-05T06:00 200 5
    overnight 2027-01-05T06:00
    storm 2027-01-04T06:00 2027-01-04T16:00
    """

  stdout = """
    window     from              to                advertise  could have fallen
    overnight  2027-01-04T16:00  2027-01-05T06:00     195 mm  195 to 205 mm
    storm      2027-01-04T06:00  2027-01-04T16:00       0 mm  0 to 0 mm

    """

  expect run_on(input) == agreed(stdout)
}
