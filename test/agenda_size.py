#!/usr/bin/env python3
"""Times an agenda in which every station wants every satellite, and stops an update midway.

The arguments are the numbers of satellites and stations.
"""
import re
import signal
import sys
from datetime import datetime
from pathlib import Path

from harness import deliver, low_orbit, read, running, set_up, wait_for

satellites, stations = map(int, sys.argv[1:] or [500, 5])
time_limit = 60 + satellites * stations / 50
options = "--wanted wanted.csv --turnaround 2m".split()


def check_agenda_whole():
    """It has every station, down to the last one's last line."""
    text = read("state/agenda.txt")
    assert text.count("\n\nS") == stations and text.endswith("\n"), "a reader saw part of an agenda"


def check_no_clash():
    for page in read("state/agenda.txt").split("\n\n")[1:]:
        booked = [[datetime.fromisoformat(stamp).timestamp() for stamp in times]
                  for times in re.findall(r"^  booked .*rise (\S+)Z, .* set (\S+)Z,", page, re.M)]
        assert len(booked) > 20 and "skipped" in page
        assert all(later[0] - earlier[1] >= 120 for earlier, later in zip(booked, booked[1:]))


set_up(stations)
rows = [f"S{i},{number},10\n" for number in range(1, satellites + 1) for i in range(stations)]
Path("wanted.csv").write_text("station,satellite,least_peak\n" + "".join(rows))
late = low_orbit(1, 1200)
with running(*options) as process:
    wait_for(lambda: read("state/catalog.json"))
    sets = "".join(low_orbit(number, 0) for number in range(1, satellites + 1))
    deliver("all", sets, time_limit, check_agenda_whole)
    assert read("out") == ""
    check_no_clash()

    deliver("one", low_orbit(1, 600), time_limit, check_agenda_whole)
    assert "\nunbooked: " in read("out") and "\nbooked: " in read("out")
    print(re.search(r"VmHWM.*", read(f"/proc/{process.pid}/status"))[0])
    earlier = len(read("out"))

    # The signal comes after the shifts, and most likely before the changes of booking.
    Path("in/one").write_text(late)
    wait_for(lambda: len(read("out")) > earlier, time_limit)
    process.terminate()
    assert process.wait(10) == -signal.SIGTERM
    before_stop = read("out")[earlier:]

with running(*options):
    wait_for(lambda: "info: read" in read("log"), time_limit)
    lines = (before_stop + read("out")).splitlines()
    assert len(set(lines)) == len(lines) and any(line.startswith("unbooked: ") for line in lines)
    check_no_clash()
