// The command's reports in centimeters and inches.
import server/scenarios
import ../main { agreed, disputed, run_on }

const inches: Str = embed "../../examples/inches.log"

test "figures are advertised in centimeters" with scenarios {
  input = """
    zone Europe/Zurich
    advertise cm
    sweep new 2027-01-11T06:00
    read new 2027-01-11T16:00 67 5
    sweep new 2027-01-11T16:00
    read new 2027-01-12T06:00 148 5
    lifts 2027-01-11T09:00 2027-01-11T16:00
    overnight 2027-01-12T06:00
    daily 2027-01-12T06:00
    storm 2027-01-11T06:00 2027-01-12T12:00
    """

  stdout = """
    window     from              to                advertise  could have fallen
    overnight  2027-01-11T16:00  2027-01-12T06:00      14 cm  143 to 153 mm
    daily      2027-01-11T06:00  2027-01-12T06:00      20 cm  205 to 225 mm
    storm      2027-01-11T06:00  2027-01-12T12:00      20 cm  205 mm or more

    """

  expect run_on(input) == agreed(stdout)
}

test "the unit covers the windows before its entry too" with scenarios {
  input = """
    zone America/Denver
    sweep new 2027-01-11T06:00
    read new 2027-01-11T16:00 132 5
    sweep new 2027-01-11T16:00
    read new 2027-01-12T06:00 267 5
    lifts 2027-01-11T09:00 2027-01-11T16:00
    overnight 2027-01-12T06:00
    daily 2027-01-12T06:00
    storm 2027-01-11T06:00 2027-01-11T16:00
    advertise in
    """

  stdout = """
    window     from              to                advertise  could have fallen
    overnight  2027-01-11T16:00  2027-01-12T06:00      10 in  262 to 272 mm
    daily      2027-01-11T06:00  2027-01-12T06:00      15 in  389 to 409 mm
    storm      2027-01-11T06:00  2027-01-11T16:00       5 in  127 to 137 mm

    """

  expect run_on(input) == agreed(stdout)
}

test "a trace, no snow and no figure are told apart" with scenarios {
  input = """
    zone America/Denver
    advertise in
    sweep new 2027-01-10T16:00
    read new 2027-01-11T06:00 0 0
    sweep new 2027-01-11T06:00
    read new 2027-01-11T16:00 20 2
    sweep new 2027-01-11T16:00
    read new 2027-01-12T06:00 10 2
    lifts 2027-01-10T09:00 2027-01-10T16:00
    lifts 2027-01-11T09:00 2027-01-11T16:00
    overnight 2027-01-10T06:00
    overnight 2027-01-11T06:00
    overnight 2027-01-12T06:00
    daily 2027-01-12T06:00
    storm 2027-01-11T08:00 2027-01-11T12:00
    overnight 2027-01-13T06:00
    """

  stdout = """
    window     from              to                advertise  could have fallen
    overnight  -                 2027-01-10T06:00          -  unknown: the lifts hadn't closed yet
    overnight  2027-01-10T16:00  2027-01-11T06:00       0 in  0 to 0 mm
    overnight  2027-01-11T16:00  2027-01-12T06:00      trace  8 to 12 mm
    daily      2027-01-11T06:00  2027-01-12T06:00       1 in  26 to 34 mm
    storm      2027-01-11T08:00  2027-01-11T12:00       0 in  0 to 22 mm
    overnight  -                 2027-01-13T06:00          -  unknown: no lift hours for 2027-01-12

    """

  expect run_on(input) == agreed(stdout)
}

test "a contradiction stays in millimeters" with scenarios {
  input = """
    zone America/Denver
    settle 10 30
    advertise cm
    sweep new 2027-01-04T18:00
    sweep storm 2027-01-04T18:00
    read new 2027-01-05T06:00 155 5
    sweep new 2027-01-05T06:00
    read storm 2027-01-05T06:00 50 10
    read new 2027-01-05T16:00 6 5
    sweep new 2027-01-05T16:00
    read new 2027-01-06T06:00 137 5
    lifts 2027-01-04T09:00 2027-01-04T16:00
    lifts 2027-01-05T09:00 2027-01-05T16:00
    overnight 2027-01-05T06:00
    overnight 2027-01-06T06:00
    storm 2027-01-05T06:00 2027-01-05T16:00
    """

  stdout = """
    window     from              to                advertise  could have fallen
    overnight  2027-01-04T16:00  2027-01-05T06:00          -  unknown: the readings contradict each other
    overnight  2027-01-05T16:00  2027-01-06T06:00      13 cm  132 to 151 mm
    storm      2027-01-05T06:00  2027-01-05T16:00      trace  1 to 12 mm

    No figure can use the readings from 2027-01-04T18:00 to 2027-01-05T06:00.
      At least 150 mm fell according to
        line 6: board new, 155 ± 5 mm from 2027-01-04T18:00 to 2027-01-05T06:00
      but there's room for at most 64 mm in
        line 8: board storm, 50 ± 10 mm from 2027-01-04T18:00 to 2027-01-05T06:00, or 64 mm before settling

    """

  expect run_on(input) == disputed(stdout)
}

test "millimeters may be named as the unit" with scenarios {
  input = """
    zone America/Denver
    advertise mm
    sweep new 2027-01-11T06:00
    read new 2027-01-11T16:00 6 5
    sweep new 2027-01-11T16:00
    read new 2027-01-12T06:00 148 5
    storm 2027-01-11T06:00 2027-01-11T16:00
    daily 2027-01-12T06:00
    """

  stdout = """
    window  from              to                advertise  could have fallen
    storm   2027-01-11T06:00  2027-01-11T16:00       1 mm  1 to 11 mm
    daily   2027-01-11T06:00  2027-01-12T06:00     144 mm  144 to 164 mm

    """

  expect run_on(input) == agreed(stdout)
}

test "the example in inches advertises no more than is proved" with scenarios {
  stdout = """
    window     from              to                advertise  could have fallen
    overnight  2027-01-11T16:00  2027-01-12T06:00       9 in  250 to 260 mm
    daily      2027-01-11T06:00  2027-01-12T06:00      10 in  270 to 290 mm
    storm      2027-01-11T06:00  2027-01-11T16:00      trace  20 to 30 mm

    """

  expect run_on(inches) == agreed(stdout)
}
