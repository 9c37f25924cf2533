// What the command says about readings that contradict each other.
import server/scenarios
import ../main { disputed, disputes_in, run_on }

test "contradictory readings are named, and other windows still get figures" with scenarios {
  input = """
    zone UTC
    sweep a 2027-01-01T06:00
    sweep b 2027-01-01T06:00
    read a 2027-01-01T18:00 90 5
    read b 2027-01-02T06:00 40 5
    sweep b 2027-01-02T06:00
    read b 2027-01-03T06:00 25 5
    daily 2027-01-02T06:00
    daily 2027-01-03T06:00
    overnight 2027-01-03T06:00
    """

  stdout = """
    window     from              to                advertise  could have fallen
    daily      2027-01-01T06:00  2027-01-02T06:00          -  unknown: the readings contradict each other
    daily      2027-01-02T06:00  2027-01-03T06:00      20 mm  20 to 30 mm
    overnight  -                 2027-01-03T06:00          -  unknown: the lifts hadn't closed yet

    No figure can use the readings from 2027-01-01T06:00 to 2027-01-02T06:00.
      At least 85 mm fell according to
        line 4: board a, 90 ± 5 mm from 2027-01-01T06:00 to 2027-01-01T18:00
      but there's room for at most 45 mm in
        line 5: board b, 40 ± 5 mm from 2027-01-01T06:00 to 2027-01-02T06:00

    """

  expect run_on(input) == disputed(stdout)
}

test "a contradiction's totals add up every reading on each side" with scenarios {
  input = """
    zone UTC
    sweep a 2027-01-01T00:00
    sweep b 2027-01-01T00:00
    read a 2027-01-01T10:00 40 5
    sweep a 2027-01-01T10:00
    read b 2027-01-01T14:00 41 2
    sweep b 2027-01-01T14:00
    read a 2027-01-02T00:00 80 3
    read b 2027-01-02T00:00 50 4
    """

  explanation = """
    No figure can use the readings from 2027-01-01T00:00 to 2027-01-02T00:00.
      At least 112 mm fell according to
        line 4: board a, 40 ± 5 mm from 2027-01-01T00:00 to 2027-01-01T10:00
        line 8: board a, 80 ± 3 mm from 2027-01-01T10:00 to 2027-01-02T00:00
      but there's room for at most 97 mm in
        line 6: board b, 41 ± 2 mm from 2027-01-01T00:00 to 2027-01-01T14:00
        line 9: board b, 50 ± 4 mm from 2027-01-01T14:00 to 2027-01-02T00:00

    """

  expect disputes_in(input) == explanation
}

test "every dispute is reported, earliest first and in the resort's time" with scenarios {
  input = """
    zone Asia/Tokyo
    sweep a 2027-01-02T06:00
    read a 2027-01-02T12:00 30 0
    read a 2027-01-02T18:00 20 0
    sweep b\u{1b} 2027-01-01T06:00
    read b\u{1b} 2027-01-01T12:00 9 1
    read b\u{1b} 2027-01-01T18:00 5 2
    """

  explanations = """
    No figure can use the readings from 2027-01-01T06:00 to 2027-01-01T18:00.
      At least 8 mm fell according to
        line 6: board b\u{fffd}, 9 ± 1 mm from 2027-01-01T06:00 to 2027-01-01T12:00
      but there's room for at most 7 mm in
        line 7: board b\u{fffd}, 5 ± 2 mm from 2027-01-01T06:00 to 2027-01-01T18:00

    No figure can use the readings from 2027-01-02T06:00 to 2027-01-02T18:00.
      At least 30 mm fell according to
        line 3: board a, 30 ± 0 mm from 2027-01-02T06:00 to 2027-01-02T12:00
      but there's room for at most 20 mm in
        line 4: board a, 20 ± 0 mm from 2027-01-02T06:00 to 2027-01-02T18:00

    """

  expect disputes_in(input) == explanations
}

test "a correct reading that overlaps a dispute takes no figure away" with scenarios {
  input = """
    zone America/Denver
    sweep a 2027-01-05T00:00
    sweep b 2027-01-05T00:00
    read a 2027-01-05T06:00 100 5
    read b 2027-01-05T06:00 20 5
    sweep a 2027-01-05T12:00
    read a 2027-01-05T18:00 50 5
    sweep c 2027-01-05T05:00
    read c 2027-01-05T13:00 10 5
    storm 2027-01-05T12:00 2027-01-05T18:00
    storm 2027-01-05T06:00 2027-01-05T12:00
    storm 2027-01-05T05:00 2027-01-05T18:00
    """

  stdout = """
    window  from              to                advertise  could have fallen
    storm   2027-01-05T12:00  2027-01-05T18:00      45 mm  45 to 55 mm
    storm   2027-01-05T06:00  2027-01-05T12:00       0 mm  0 mm or more
    storm   2027-01-05T05:00  2027-01-05T18:00          -  unknown: the readings contradict each other

    No figure can use the readings from 2027-01-05T00:00 to 2027-01-05T06:00.
      At least 95 mm fell according to
        line 4: board a, 100 ± 5 mm from 2027-01-05T00:00 to 2027-01-05T06:00
      but there's room for at most 25 mm in
        line 5: board b, 20 ± 5 mm from 2027-01-05T00:00 to 2027-01-05T06:00

    """

  expect run_on(input) == disputed(stdout)
}

test "a typo holds back only its own day, though the boards are swept in turn" with scenarios {
  input = """
    zone America/Denver
    # The boards are swept in turn, and 960 is a slip for 60.
    sweep new 2027-01-04T16:00
    sweep day 2027-01-04T06:15
    read new 2027-01-05T06:00 80 5
    sweep new 2027-01-05T06:00
    read day 2027-01-05T06:15 100 5
    sweep day 2027-01-05T06:15
    read new 2027-01-05T16:00 10 5
    sweep new 2027-01-05T16:00
    read new 2027-01-06T06:00 960 5
    sweep new 2027-01-06T06:00
    read day 2027-01-06T06:15 70 5
    sweep day 2027-01-06T06:15
    read new 2027-01-06T16:00 0 5
    sweep new 2027-01-06T16:00
    read new 2027-01-07T06:00 120 5
    read day 2027-01-07T06:15 120 5
    lifts 2027-01-04T09:00 2027-01-04T16:00
    lifts 2027-01-05T09:00 2027-01-05T16:00
    lifts 2027-01-06T09:00 2027-01-06T16:00
    overnight 2027-01-05T06:00
    overnight 2027-01-06T06:00
    overnight 2027-01-07T06:00
    """

  stdout = """
    window     from              to                advertise  could have fallen
    overnight  2027-01-04T16:00  2027-01-05T06:00      75 mm  75 to 85 mm
    overnight  2027-01-05T16:00  2027-01-06T06:00          -  unknown: the readings contradict each other
    overnight  2027-01-06T16:00  2027-01-07T06:00     115 mm  115 to 125 mm

    No figure can use the readings from 2027-01-05T06:15 to 2027-01-06T06:15.
      At least 955 mm fell according to
        line 11: board new, 960 ± 5 mm from 2027-01-05T16:00 to 2027-01-06T06:00
      but there's room for at most 75 mm in
        line 13: board day, 70 ± 5 mm from 2027-01-05T06:15 to 2027-01-06T06:15

    """

  expect run_on(input) == disputed(stdout)
}

test "the earlier of two equal stretches is disputed, and those that touch stay apart"
    with scenarios {
  input = """
    zone America/Denver
    # Board a contradicts b and c, over twelve hours each. The earlier stretch is disputed.
    # The next one, of d and e, only touches it.
    sweep a 2027-01-05T06:00
    read a 2027-01-05T12:00 300 5
    sweep b 2027-01-05T00:00
    read b 2027-01-05T12:00 40 5
    sweep c 2027-01-05T06:00
    read c 2027-01-05T18:00 50 5
    sweep d 2027-01-04T18:00
    read d 2027-01-05T00:00 90 5
    sweep e 2027-01-04T18:00
    read e 2027-01-05T00:00 10 5
    sweep a 2027-01-05T12:00
    read a 2027-01-05T18:00 25 5
    storm 2027-01-05T12:00 2027-01-05T18:00
    storm 2027-01-05T00:00 2027-01-05T06:00
    """

  stdout = """
    window  from              to                advertise  could have fallen
    storm   2027-01-05T12:00  2027-01-05T18:00      20 mm  20 to 30 mm
    storm   2027-01-05T00:00  2027-01-05T06:00          -  unknown: the readings contradict each other

    No figure can use the readings from 2027-01-04T18:00 to 2027-01-05T00:00.
      At least 85 mm fell according to
        line 11: board d, 90 ± 5 mm from 2027-01-04T18:00 to 2027-01-05T00:00
      but there's room for at most 15 mm in
        line 13: board e, 10 ± 5 mm from 2027-01-04T18:00 to 2027-01-05T00:00

    No figure can use the readings from 2027-01-05T00:00 to 2027-01-05T12:00.
      At least 295 mm fell according to
        line 5: board a, 300 ± 5 mm from 2027-01-05T06:00 to 2027-01-05T12:00
      but there's room for at most 45 mm in
        line 7: board b, 40 ± 5 mm from 2027-01-05T00:00 to 2027-01-05T12:00

    """

  expect run_on(input) == disputed(stdout)
}

test "stretches that overlap join into one dispute" with scenarios {
  input = """
    zone America/Denver
    # Once a and b are set aside, the storm board still contradicts the 400.
    sweep a 2027-01-04T06:00
    sweep b 2027-01-04T06:00
    read a 2027-01-04T12:00 100 5
    read b 2027-01-04T12:00 20 5
    sweep storm 2027-01-04T06:00
    read storm 2027-01-06T06:00 150 10
    sweep a 2027-01-05T16:00
    read a 2027-01-06T06:00 400 5
    sweep a 2027-01-06T06:00
    read a 2027-01-07T06:00 30 5
    sweep b 2027-01-06T05:00
    read b 2027-01-07T06:00 30 2
    storm 2027-01-05T16:00 2027-01-06T06:00
    daily 2027-01-07T06:00
    """

  stdout = """
    window  from              to                advertise  could have fallen
    storm   2027-01-05T16:00  2027-01-06T06:00          -  unknown: the readings contradict each other
    daily   2027-01-06T06:00  2027-01-07T06:00      25 mm  25 to 35 mm

    No figure can use the readings from 2027-01-04T06:00 to 2027-01-06T06:00.
      At least 95 mm fell according to
        line 5: board a, 100 ± 5 mm from 2027-01-04T06:00 to 2027-01-04T12:00
      but there's room for at most 25 mm in
        line 6: board b, 20 ± 5 mm from 2027-01-04T06:00 to 2027-01-04T12:00
      At least 395 mm fell according to
        line 10: board a, 400 ± 5 mm from 2027-01-05T16:00 to 2027-01-06T06:00
      but there's room for at most 160 mm in
        line 8: board storm, 150 ± 10 mm from 2027-01-04T06:00 to 2027-01-06T06:00

    """

  expect run_on(input) == disputed(stdout)
}
