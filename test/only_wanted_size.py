#!/usr/bin/env python3
"""Times a nightly copy of a whole catalog, of which only 30 satellites are wanted.

The arguments are the numbers of satellites and stations.
"""
import os
import re
import sys
import time
from pathlib import Path

from harness import deliver, low_orbit, read, running, set_up, wait_for

satellites, stations = map(int, sys.argv[1:] or [10_000, 5])
wanted = [satellites * i // 30 for i in range(1, 31)]
options = "--wanted wanted.csv --only-wanted".split()


def catalog(size, delay):
    return "".join(low_orbit(number, delay) for number in range(1, size + 1))


def numbers_in(pattern, text):
    return sorted({int(number) for number in re.findall(pattern, text)})


set_up(stations)
rows = [f"S{i},{number},10\n" for number in wanted for i in range(stations)]
Path("wanted.csv").write_text("station,satellite,least_peak\n" + "".join(rows))
with running():
    deliver("all", catalog(100, 0), 120)

Path("state/passes/notes.txt").write_text("Ours")
with running(*options) as process:
    for delay in [0, 120]:
        deliver("all", catalog(satellites, delay), 120)
    print(re.search(r"VmHWM.*", read(f"/proc/{process.pid}/status"))[0])

    assert numbers_in(r"\((\d+)\) at ", read("out")) == wanted
    assert numbers_in(r'satellite="(\d+)"', read("log")) == wanted
    assert read("log").count(f"read sets={satellites} rejected=0") == 2
    assert set(os.listdir("state/passes")) == {"notes.txt", *(f"{number:05}.txt" for number in wanted)}

began = time.monotonic()
with running(*options):
    wait_for(lambda: "info: read" in read("log"), 120)
    print(f"a start: {time.monotonic() - began:.1f} s")
    assert read("out") == ""
