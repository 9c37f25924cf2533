// The logbooks that the command refuses, and what it says about each.
import server/scenarios
import ../main { refusal, run_on }

test "a hyphen for the colon is refused" with scenarios {
  input = """
    zone America/Denver
    lifts 2027-01-04T08:30 2027-01-04T16-00
    sweep new 2027-01-04T09:00
    read new 2027-01-04T16:00 200 5
    sweep new 2027-01-04T16:00
    read new 2027-01-05T06:00 20 5
    overnight 2027-01-05T06:00
    """

  expect run_on(input) == refusal("line 2: 2027-01-04T16-00 has an hour with no minutes")
}

test "an offset with no minutes is refused" with scenarios {
  input = """
    zone America/Denver
    lifts 2027-01-04T08:30 2027-01-04T16:00
    sweep new 2027-01-04T16:00
    read new 2027-01-05T06:00-00 20 5
    overnight 2027-01-05T06:00
    """

  expect run_on(input) == refusal("line 4: 2027-01-05T06:00-00 has an hour with no minutes")
}

test "a sweep of a board that's never read is refused" with scenarios {
  input = """
    zone America/Denver
    sweep storm 2027-01-04T06:00
    sweep new 2027-01-04T06:00
    sweep New 2027-01-04T12:00
    read new 2027-01-04T16:00 40 5
    read storm 2027-01-05T06:00 100 5
    lifts 2027-01-04T09:00 2027-01-04T16:00
    overnight 2027-01-05T06:00
    """

  expect run_on(input) == refusal("line 4: board New is swept but never read")
}

test "a second settle is refused" with scenarios {
  input = """
    zone UTC
    settle 10 30
    sweep new 2027-01-04T06:00
    read new 2027-01-05T06:00 210 5
    settle 10 30
    daily 2027-01-05T06:00
    """

  expect run_on(input) == refusal("line 5: settling has been allowed for already")
}

test "a second advertise is refused, even with the same unit" with scenarios {
  input = """
    zone America/Denver
    advertise cm
    sweep new 2027-01-11T16:00
    read new 2027-01-12T06:00 148 5
    advertise cm
    daily 2027-01-12T06:00
    """

  expect run_on(input) == refusal("line 5: the unit to advertise in has been named already")
}

test "an unknown unit is refused" with scenarios {
  input = """
    zone America/Denver
    sweep new 2027-01-11T16:00
    read new 2027-01-12T06:00 148 5
    advertise ft
    daily 2027-01-12T06:00
    """

  expect run_on(input) == refusal("line 4: ft isn't mm, cm or in")
}

test "lift hours with a mistyped date are refused" with scenarios {
  input = """
    zone America/Denver
    sweep new 2027-01-03T16:00
    read new 2027-01-04T16:00 200 5
    sweep new 2027-01-04T16:00
    read new 2027-01-06T06:00 30 5
    lifts 2027-01-03T09:00 2027-01-03T16:00
    lifts 2027-01-04T09:00 2027-01-06T16:00
    shut 2027-01-05
    overnight 2027-01-06T06:00
    """

  expect run_on(input) == refusal("line 7: the lift hours last more than 24 hours")
}

test "the length of lift hours is elapsed time, whatever the clocks do" with scenarios {
  spring = "zone America/Denver\nlifts 2027-03-13T09:00 2027-03-14T10:00"
  autumn = "zone America/Denver\nlifts 2026-10-31T09:00 2026-11-01T09:00"
  expect run_on(spring).exit_code == 0
  expect run_on(autumn) == refusal("line 2: the lift hours last more than 24 hours")
}

test "a time that the clocks show twice needs its offset" with scenarios {
  input = """
    zone America/Denver
    sweep new 2026-10-31T06:00
    read new 2026-11-01T01:30 50 5
    daily 2026-11-01T06:00
    """

  expect run_on(input)
    == refusal("line 3: the clocks show 2026-11-01T01:30 twice, so add -06:00 or -07:00")
}

test "a reading at its board's first sweep is refused, before a board that's never read"
    with scenarios {
  input = """
    zone America/Denver
    sweep spare 2027-01-04T06:00
    sweep new 2027-01-04T16:00
    read new 2027-01-04T16:00 0 0
    read new 2027-01-05T06:00 80 5
    daily 2027-01-05T06:00
    """

  expect run_on(input) == refusal("line 4: board new has no sweep before this reading")
}
