"""Helpers for the scripts that run the built program, $PROGRAM, in an empty folder."""
import contextlib
import os
import subprocess
import time
from datetime import datetime, timedelta, timezone
from pathlib import Path

TODAY = datetime.now(timezone.utc).replace(hour=0, minute=0, second=0, microsecond=0)


def with_checksum(body):
    assert len(body) == 68, body
    return body + str(sum(int(c) if c.isdigit() else c == "-" for c in body) % 10)


def element_set(number, delay, inclination=101.99, node=20.0, eccentricity=0.0012, motion=12.5369,
                anomaly=260.0):
    """A set whose epoch is `delay` seconds after midnight, so its satellite runs that much late."""
    epoch = TODAY + timedelta(seconds=delay)
    day = 1 + (epoch - datetime(epoch.year, 1, 1, tzinfo=timezone.utc)) / timedelta(days=1)
    line1 = f"1 {number:05}U 74089B   {epoch:%y}{day:012.8f}  .00000000  00000+0  00000+0 0  999"
    line2 = (f"2 {number:05} {inclination:8.4f} {node:8.4f} {round(eccentricity * 1e7):07}"
             f" 100.0000 {anomaly:8.4f} {motion:11.8f}10000")
    return f"SAT\n{with_checksum(line1)}\n{with_checksum(line2)}\n"


def low_orbit(number, delay):
    """A set as above, in a low orbit that differs from one number to the next."""
    node = number * 7 % 360
    return element_set(number, delay, 50 + number % 50, node, 0.001, 13 + number % 250 / 100)


def set_up(stations):
    rows = [f"S{i},{51.5 - 6 * i},{9 * i},35\n" for i in range(stations)]
    Path("stations.csv").write_text("name,latitude,longitude,altitude_m\n" + "".join(rows))
    Path("in").mkdir()


@contextlib.contextmanager
def running(*options):
    """Runs the program, with its output in the files `out` and `log`."""
    arguments = "in --stations stations.csv --state state --threshold 30s".split()
    with open("out", "w") as out, open("log", "w") as log:
        process = subprocess.Popen([os.environ["PROGRAM"], *arguments, *options], stdout=out, stderr=log)
    try:
        wait_for(lambda: "started" in read("log"))
        yield process
    finally:
        process.kill()
        process.wait()


def read(path):
    return Path(path).read_text(encoding="utf-8") if os.path.exists(path) else ""


def is_reported(text):
    """Whether the last set in the text is saved as both the newest one and the reported one."""
    return read("state/catalog.json").count(text[-140:].splitlines()[0]) == 2


def wait_for(condition, seconds=30):
    deadline = time.monotonic() + seconds
    while not condition():
        assert time.monotonic() < deadline, f"timed out, and the log ends: {read('log')[-1000:]}"
        time.sleep(0.05)


def deliver(name, text, seconds=30, meanwhile=lambda: None):
    """Copies in a file, waits until it's reported, and prints how long that took.

    `meanwhile` is called over and over during the wait.
    """
    def is_done():
        meanwhile()
        return is_reported(text)

    began = time.monotonic()
    Path("in", name).write_text(text)
    wait_for(is_done, seconds)
    print(f"{name}, with {len(text.splitlines()) // 3} sets: {time.monotonic() - began:.1f} s")
