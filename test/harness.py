"""What the scripts here share: writing times, running the built program and reading its report."""
import os
import re
import resource
import signal
import subprocess
import time
from datetime import datetime


class Clock:
    """Counts time in steps of one length from a start."""

    def __init__(self, start, step):
        self.start, self.step = start, step

    def stamp(self, count):
        return (self.start + count * self.step).isoformat(timespec="minutes")

    def count_of(self, stamp):
        return (datetime.fromisoformat(stamp) - self.start) // self.step


def run(name, lines, exit_code, cpu_seconds=None):
    """Returns the report for a logbook, after checking the exit code and any limit on CPU time."""

    def limit_cpu():
        resource.setrlimit(resource.RLIMIT_CORE, (0, 0))
        resource.setrlimit(resource.RLIMIT_CPU, (cpu_seconds, cpu_seconds + 1))

    began = time.monotonic()
    done = subprocess.run(
        [os.environ["PROGRAM"]],
        input="\n".join(lines),
        capture_output=True,
        encoding="utf-8",
        preexec_fn=limit_cpu if cpu_seconds else None,
    )
    assert done.returncode != -signal.SIGXCPU, f"{name}: no answer in {cpu_seconds} s of CPU time"
    assert done.returncode == exit_code, (name, done.returncode, done.stderr)
    readings = sum(line.startswith("read") for line in lines)
    print(f"{name}: {readings} readings in {time.monotonic() - began:.2f} s")
    return done.stdout


def contradictions_in(report):
    """Returns the text of each contradiction, from the total on its "At least" side."""
    return report.split("At least ")[1:]


def cited_lines(text):
    """Returns the number of each line that's cited, alone or in a rise, as often as it's cited."""
    return [int(number) for number in re.findall(r"(?:lines?|and) (\d+)", text)]
