#!/usr/bin/env python3
"""Runs the built program on seasons in which one board is wrong for months.

A board that's swept at each visit reads true, and the stake beside it doesn't. That can make
thousands of contradictions, which have to be named in good time and by the usual rules.
"""
import itertools
import random
import re
from datetime import datetime, timedelta

from harness import Clock, cited_lines, contradictions_in, run

CPU_SECONDS = 10
HOURS = 167 * 24

stamp = Clock(datetime(2026, 11, 15), timedelta(hours=1)).stamp


def logbook(fallen, stake, step, allowance):
    lines = ["zone UTC", *allowance, f"sweep stake {stamp(0)}"]
    for hour in range(step, HOURS + 1, step):
        lines.append(f"sweep new {stamp(hour - step)}")
        lines.append(f"read new {stamp(hour)} {fallen[hour] - fallen[hour - step]} 5")
        lines.append(f"read stake {stamp(hour)} {stake(hour)} 5")
    return lines + [f"daily {stamp(hour)}" for hour in range(24, HOURS + 1, 24)]


def checked_report(name, lines):
    """Checks that each contradiction needs more than it has room for, and shares no reading."""
    report = run(name, lines, 1, CPU_SECONDS)
    for text in contradictions_in(report):
        assert int(text.split()[0]) > int(re.search(r"at most (\d+)", text)[1]), (name, text)
    cited = cited_lines(report)
    assert cited and len(set(cited)) == len(cited), name
    return report


def dies(fallen, day):
    return lambda hour: fallen[hour] if hour <= day * 24 else 0


def melts(fallen, days):
    return lambda hour: round(fallen[hour] * min(1, (HOURS - hour) / (days * 24)))


def is_swept_unlogged(fallen, days):
    return lambda hour: fallen[hour] - fallen[(hour - 1) // (days * 24) * (days * 24)]


# 240 mm falls on every fifth day. Each season has one dispute, from the stake's sweep to this end.
regular = [hour // 120 * 240 + min(hour % 120, 24) * 10 for hour in range(HOURS + 1)]
for fault, days, step, plain_end, settled_end in [
    (dies, 50, 2, "2027-04-30T00:00", "2027-04-30T00:00"),
    (dies, 50, 1, "2027-04-29T23:00", "2027-04-29T23:00"),
    (melts, 80, 2, "2027-05-01T00:00", "2027-05-01T00:00"),
    (melts, 80, 1, "2027-04-30T21:00", "2027-04-30T20:00"),
    (is_swept_unlogged, 7, 2, "2027-04-25T02:00", "2027-04-25T02:00"),
    (is_swept_unlogged, 7, 1, "2027-04-25T01:00", "2027-04-25T01:00"),
]:
    for allowance, end in [([], plain_end), (["settle 10 30"], settled_end)]:
        name = f"the stake {fault.__name__}, read every {step} h, allowing {allowance}"
        report = checked_report(name, logbook(regular, fault(regular, days), step, allowance))
        disputes = re.findall(r"use the readings from (\S+) to (\S+)\.", report)
        assert disputes == [(stamp(0), end)], name


def is_stuck(fallen, day):
    return lambda hour: fallen[min(hour, day * 24)]


def sinks(fallen, day):
    return lambda hour: fallen[hour] if hour <= day * 24 else fallen[hour] // 3


def gives_distance(fallen, _):
    return lambda hour: fallen[-1] - fallen[hour]


def cuts_out(fallen, percent):
    return lambda hour: 0 if rng.randrange(100) < percent else fallen[hour]


def is_scaled(fallen, percent):
    return lambda hour: fallen[hour] * percent // 100


def draw_weather():
    """Returns the snow that had fallen by each hour, in storms or in a steady drizzle."""
    heaviest, start_chance = rng.choice([(24, 0.02), (12, 0.02), (7, 1)])
    falls, is_snowing = [], False
    for _ in range(HOURS):
        is_snowing = rng.random() < (max(0.92, start_chance) if is_snowing else start_chance)
        falls.append(rng.randint(0, heaviest) if is_snowing else 0)
    return [0, *itertools.accumulate(falls)]


def named_in(report):
    return re.sub(r"lines? \d+( and \d+)?:", "", report.partition("\n\n")[2])


# Whatever is wrong with the stake, the weather and the allowance, an hourly season is quick.
rng = random.Random(1)
thaw = f"thaw {stamp(100)} {stamp(104)}"
for fault, amounts in [
    (dies, [20, 50, 80, 120]),
    (melts, [20, 50, 80, 120]),
    (is_swept_unlogged, [1, 3, 7, 14]),
    (is_stuck, [10, 30]),
    (sinks, [50, 80]),
    (gives_distance, [None]),
    (cuts_out, [30, 70]),
    (is_scaled, [400, 1000]),
]:
    for amount in amounts:
        settle = rng.choice(["settle 10 30", "settle 5 20", "settle 2 50"])
        for allowance in [[], [settle], [rng.choice(["", settle]), thaw]]:
            if thaw in allowance and fault is is_stuck:
                continue  # A thawed stake has no most, so it could be right.
            name = f"the stake {fault.__name__} ({amount}), allowing {allowance}"
            fallen = draw_weather()
            lines = logbook(fallen, fault(fallen, amount), 1, allowance)
            report = checked_report(name, lines)

    # The order of the lines doesn't change which readings are named.
    shuffled = [lines[0], *rng.sample(lines[1:], len(lines) - 1)]
    assert named_in(run(f"{name}, shuffled", shuffled, 1, CPU_SECONDS)) == named_in(report), name
