#!/usr/bin/env python3
"""Runs the built program on long logbooks, made by measuring a snowfall that the test knows.

The argument is the number of days, which is two years by default.
"""
import itertools
import random
import re
import sys
from collections import Counter
from datetime import datetime, timedelta
from fractions import Fraction

from harness import Clock, cited_lines, contradictions_in, run

DAYS = int(sys.argv[1]) if len(sys.argv) > 1 else 730
SEASON_DAYS = 167
STEPS_PER_DAY = 24 * 6
SWEEP_CHANCES = {"new": 0.7, "day": 0.15, "storm": 0.03}
CITATION = re.compile(r"line (\d+): board (\w+), (\d+) ± (\d+) mm from (\S+) to (\S+)")

# For a logbook of 2,000 to 4,000 readings. It's several times what the slowest of them needs.
CPU_SECONDS = 15

clock = Clock(datetime(2026, 1, 1), timedelta(minutes=10))
stamp, step_of = clock.stamp, clock.count_of
rng = random.Random(1)


# The snowfall, and logbooks that measure it.


def weather():
    is_snowing = False
    for _ in range(DAYS * STEPS_PER_DAY):
        is_snowing ^= rng.random() < 0.01
        yield rng.randrange(5) if is_snowing else 0


fallen = [0, *itertools.accumulate(weather())]


def daily_windows():
    return [f"daily {stamp(day * STEPS_PER_DAY)}" for day in range(1, min(DAYS, SEASON_DAYS + 1))]


def chained_logbook():
    """The boards are visited at different times, so the readings form one long chain."""
    lines = ["zone UTC"]
    for board, sweep_chance in SWEEP_CHANCES.items():
        swept = at = 0
        lines.append(f"sweep {board} {stamp(0)}")
        while (at := at + rng.randint(1, 36)) < len(fallen):
            tolerance = rng.choice([0, 2, 5, 10])
            depth = max(0, fallen[at] - fallen[swept] + rng.randint(-tolerance, tolerance))
            lines.append(f"read {board} {stamp(at)} {depth} {tolerance}")
            if rng.random() < sweep_chance:
                lines.append(f"sweep {board} {stamp(at)}")
                swept = at
    for day in range(1, DAYS):
        morning = day * STEPS_PER_DAY + 36
        evening = morning - 84
        lines.append(f"lifts {stamp(evening - 42)} {stamp(evening)}")
        lines.append(f"overnight {stamp(morning)}")
        lines.append(f"daily {stamp(morning)}")
    return lines


def staggered_logbook():
    """Two boards are swept ten minutes apart, so no moment of the season is clear of a reading."""
    lines = ["zone UTC"]
    for board, first in {"new": 0, "day": 1}.items():
        for at in range(first, min(DAYS - 1, SEASON_DAYS) * STEPS_PER_DAY, 12):
            lines.append(f"sweep {board} {stamp(at)}")
            lines.append(f"read {board} {stamp(at + 12)} {fallen[at + 12] - fallen[at]} 2")
    return lines + daily_windows()


def settling_logbook(days_unswept, allowance):
    """Two boards lose all that `settle 10 30` allows, and half of the rest in each thaw."""
    end = min(DAYS, SEASON_DAYS) * STEPS_PER_DAY
    thaws = range(20 * STEPS_PER_DAY + 6, end, 50 * STEPS_PER_DAY)
    lines = ["zone UTC", allowance, *(f"thaw {stamp(at)} {stamp(at + 3)}" for at in thaws)]
    draw = random.Random(days_unswept)
    for board, first, steps in [("new", 0, 12), ("storm", 1, days_unswept * STEPS_PER_DAY)]:
        for swept in range(first, end - 12, steps):
            lines.append(f"sweep {board} {stamp(swept)}")
            held = 0
            for at in range(swept + 12, min(swept + steps, end) + 1, 12):
                percent_left = 100 - min(Fraction(10 * (at - swept), STEPS_PER_DAY), 30)
                held += fallen[at] - fallen[at - 12]
                held = min(held, (fallen[at] - fallen[swept]) * Fraction(percent_left, 100))
                if any(at - 12 < thaw < at for thaw in thaws):
                    held /= 2
                depth = max(0, round(held) + draw.randint(-4, 4))
                lines.append(f"read {board} {stamp(at)} {depth} 5")
    return lines + daily_windows()


def routine_logbook(reading_count):
    """Draws a patrol's routine, and repeats it. Each board has its own times within the round."""
    period = rng.choice([3, 4, 6])
    boards = {}
    for board in "abc"[: rng.randint(2, 3)]:
        sweeps = rng.sample(range(period), rng.randint(1, 2))
        reads = rng.sample(range(period), rng.randint(1, 3))
        boards[board] = (sweeps, reads, rng.choice([0, 0, 1, 3]))
    end = period * (reading_count // sum(len(reads) for _, reads, _ in boards.values()))
    amounts = rng.choice([[10], range(20), [0, 0, 0, 40]])
    total = [0, *itertools.accumulate(rng.choices(amounts, k=end))]

    lines, read_at = ["zone UTC"], []
    for board, (sweeps, reads, tolerance) in boards.items():
        swept = None
        for at in range(end):
            if at % period in reads and swept is not None:
                lines.append(f"read {board} {stamp(at)} {total[at] - total[swept]} {tolerance}")
                read_at.append(at)
            if at % period in sweeps:
                lines.append(f"sweep {board} {stamp(at)}")
                swept = at
    return lines, stamp(min(read_at)), stamp(max(read_at))


def with_typos(lines, count, draw, mistype):
    """Returns a copy with some depths put through `mistype`, and the numbers of those lines."""
    typed = list(lines)
    typos = draw.sample([at for at, line in enumerate(lines) if line.startswith("read")], count)
    for at in typos:
        *head, depth, tolerance = lines[at].split()
        typed[at] = " ".join([*head, str(mistype(int(depth), at)), tolerance])
    return typed, {at + 1 for at in typos}


# Checks of a report.


def checked_row(row):
    _, start, end, advertised, _, least, word, most, *_ = row.split()
    most = int(most) if word == "to" else float("inf")
    truth = fallen[step_of(end)] - fallen[step_of(start)]
    assert int(advertised) == int(least) <= truth <= most, (row, truth)
    return int(least), most


def checked_rows(report):
    return [checked_row(row) for row in report.splitlines()[1:]]


def check_within(narrow, wide):
    """Checks that some window's bounds are narrower, and that none are wider."""
    assert narrow != wide
    for (least, most), (wide_least, wide_most) in zip(narrow, wide):
        assert wide_least <= least and most <= wide_most


def check_each_names_a_typo(report, typos):
    for text in contradictions_in(report):
        assert typos & set(cited_lines(text)), text


def checked_side(text, lines, sign):
    """Returns one side's total, and how many of its readings cover each step."""
    total, cover = 0, Counter()
    for number, board, depth, tolerance, start, end in CITATION.findall(text):
        assert lines[int(number) - 1] == f"read {board} {end} {depth} {tolerance}", text
        total += int(depth) + sign * int(tolerance)
        cover.update(range(step_of(start), step_of(end)))
    assert total == int(re.search(r"(\d+) mm", text)[1]), text
    return total, cover


def checked_contradictions(report, lines):
    """Checks each explanation as a forecaster would, against the logbook and by adding it up."""
    contradictions = contradictions_in(report)
    for text in contradictions:
        deep, shallow = text.split("at most")
        needed, deep_cover = checked_side(deep, lines, -1)
        allowed, shallow_cover = checked_side(shallow, lines, +1)
        assert needed > allowed and not deep_cover - shallow_cover, text
    return contradictions


def check_units(name, lines, exit_code):
    """Checks that a unit changes just the "advertise" column, and never overstates a figure."""
    plain = run(name, lines, exit_code)
    assert run(f"{name}, in mm", [*lines, "advertise mm"], exit_code) == plain
    plain_table, _, plain_disputes = plain.partition("\n\n")
    for unit, length in {"cm": 10, "in": Fraction("25.4")}.items():
        report = run(f"{name}, in {unit}", [*lines, f"advertise {unit}"], exit_code)
        table, _, disputes = report.partition("\n\n")
        assert disputes == plain_disputes
        for row, plain_row in itertools.zip_longest(table.splitlines(), plain_table.splitlines()):
            cells = re.split("  +", plain_row)
            if cells[3].endswith(" mm"):
                figure = int(cells[3].split()[0])
                cells[3] = "trace" if 0 < figure < length else f"{figure // length} {unit}"
            assert re.split("  +", row) == cells, (row, plain_row)


# The tests.


def test_a_third_board_narrows(lines):
    without_day = [line for line in lines if " day " not in line]
    three_boards = checked_rows(run("three boards", lines, 0))
    two_boards = checked_rows(run("two boards", without_day, 0))
    assert len(three_boards) == len(two_boards) == 2 * (DAYS - 1)
    check_within(three_boards, two_boards)


def test_a_mistake_a_week(true_lines):
    """Each contradiction has to name one of the mistakes, since all the other readings are true."""
    lines, typos = with_typos(true_lines, DAYS // 7, rng, lambda depth, _: depth + 1000)
    report = run("a mistake a week", lines, 1)
    assert len(checked_contradictions(report, lines)) > 0.9 * len(typos)
    check_each_names_a_typo(report, typos)


def test_a_few_typos():
    """They hold back just the days that they touch, and the other figures are still true."""
    true_lines = staggered_logbook()
    lines, typos = with_typos(true_lines, 5, random.Random(2), lambda depth, _: depth + 900)
    report = run("a few typos", lines, 1, CPU_SECONDS)
    assert len(checked_contradictions(report, lines)) == len(typos)
    rows = report.split("\n\n")[0].splitlines()[1:]
    given = [checked_row(row) for row in rows if "unknown" not in row]
    assert len(rows) - 2 * len(typos) <= len(given) < len(rows)


def test_one_long_contradiction():
    """A board that's left for half a year is wrong, so the contradiction needs every reading."""
    visits = range(0, min(DAYS, 180) * STEPS_PER_DAY, 18)
    true_lines = ["zone UTC", f"sweep season {stamp(0)}"]
    true_lines += [f"sweep new {stamp(at)}" for at in visits]
    true_lines += [f"read new {stamp(at + 18)} 3 1" for at in visits]
    for fault, depth in {"deep": 4 * len(visits) + 1, "shallow": 2 * len(visits) - 1}.items():
        lines = [*true_lines, f"read season {stamp(visits[-1] + 18)} {depth} 0"]
        [text] = checked_contradictions(run(f"one long board, too {fault}", lines, 1), lines)
        assert text.count("    line ") == len(visits) + 1


def test_boards_swept_in_turn():
    """Each is measured when the other is swept too, so the contradiction goes back and forth."""
    visits = range(0, 1000 * 24, 24)
    lines = ["zone UTC", f"sweep season {stamp(0)}"]
    for board, at in zip(itertools.cycle(["odd", "even"]), visits):
        lines.append(f"sweep {board} {stamp(at)}")
        lines.append(f"read {board} {stamp(at + 23)} 10 0")
        lines.append(f"read {board} {stamp(at + 47)} 20 0")
    lines.append(f"read season {stamp(visits[-1] + 47)} {10 * len(visits) + 11} 0")
    [text] = checked_contradictions(run("boards swept in turn", lines, 1, CPU_SECONDS), lines)
    assert len(lines) in cited_lines(text)


def test_settling(days_unswept):
    """A board that's left for weeks, or all season, has up to two million rises."""
    name = f"settling, unswept for {days_unswept} days"
    loose_lines = settling_logbook(days_unswept, "settle 20 60")
    true_lines = settling_logbook(days_unswept, "settle 10 30")
    loose = checked_rows(run(f"{name}, allowing for more", loose_lines, 0, CPU_SECONDS))
    check_within(checked_rows(run(name, true_lines, 0, CPU_SECONDS)), loose)

    lines, typos = with_typos(
        true_lines, 6, random.Random(3), lambda depth, at: depth // 10 if at % 2 else depth + 900
    )
    check_each_names_a_typo(run(f"{name}, with a few typos", lines, 1, CPU_SECONDS), typos)
    check_units(f"{name}, with a few typos", lines, 1)


def test_routine(number):
    """Whatever the routine, a season's reading that's just out of bounds is named in good time.

    It's the hardest kind to find, since it takes the whole season to show that it's wrong.
    """
    true_lines, start, end = routine_logbook(2000)
    figure = run(f"routine {number}", [*true_lines, f"storm {start} {end}"], 0, CPU_SECONDS)
    least, most = re.search(r"(\d+) (?:to (\d+) mm|mm or more)", figure).groups()
    depth = int(most) + 1 if most and number % 2 else int(least) - 1
    lines = [*true_lines, f"sweep season {start}", f"read season {end} {depth} 0"]
    report = run(f"routine {number}, with a mistake", lines, 1, CPU_SECONDS)
    [text] = checked_contradictions(report, lines)
    assert len(lines) in cited_lines(text)


def main():
    chained = chained_logbook()
    check_units("units", chained, 0)
    test_a_third_board_narrows(chained)
    test_a_mistake_a_week(chained)
    test_a_few_typos()
    test_one_long_contradiction()
    test_boards_swept_in_turn()
    for days_unswept in [3, 28, 167]:
        test_settling(days_unswept)
    for number in range(60):
        test_routine(number)


main()
