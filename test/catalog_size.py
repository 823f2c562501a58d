#!/usr/bin/env python3
"""Times a refresh of many satellites, and stops one midway.

The arguments are the numbers of satellites and stations. The defaults are several times a club's
needs, and `30000 5` is about the whole public catalog.
"""
import re
import signal
import sys
from pathlib import Path

from harness import deliver, element_set, is_reported, low_orbit, read, running, set_up, wait_for

satellites, stations = map(int, sys.argv[1:] or [1000, 10])
time_limit = 60 + satellites * stations / 100


def catalog(delay):
    """Mostly low orbits, with some geostationary and Molniya ones."""
    def one(number):
        node = number * 7 % 360
        if number % 50 == 0:
            return element_set(number, delay, 0.05, node, 0.0001, 1.0027)
        if number % 50 == 25:
            return element_set(number, delay, 63.4, node, 0.7, 2.006)
        return low_orbit(number, delay)
    return "".join(map(one, range(1, satellites + 1)))


def shifted_in(report):
    return {int(number) for number in re.findall(r"^shifted: SAT \((\d+)\)", report, re.MULTILINE)}


set_up(stations)
late = catalog(120)
with running() as process:
    for delay in [0, 1]:
        deliver("all", catalog(delay), time_limit)
    print(re.search(r"VmHWM.*", read(f"/proc/{process.pid}/status"))[0])
    earlier = len(read("out"))

    Path("in/all").write_text(late)
    wait_for(lambda: len(read("out")) > earlier, time_limit)
    process.terminate()
    assert process.wait(10) == -signal.SIGTERM
    before_stop = shifted_in(read("out")[earlier:])

# The next run reports the rest, and repeats nothing.
with running():
    wait_for(lambda: is_reported(late), time_limit)
    after_stop = shifted_in(read("out"))

assert not before_stop & after_stop
assert before_stop | after_stop >= {number for number in range(1, satellites + 1) if number % 50 != 0}
