#!/usr/bin/env python3
"""Runs the largest file that's read, and larger ones that aren't, through the built program."""
import os
import time
from pathlib import Path

from harness import deliver, element_set, is_reported, read, running, set_up, wait_for

LIMIT = 64 << 20


def logged(name):
    return [line for line in read("log").splitlines() if f'file="{name}"' in line]


def skipped(name):
    return [f'warn: skipped file="{name}" reason=it\'s too large, at over 64 MiB']


set_up(stations=2)
Path("in/padded").write_text((element_set(1, 0) + "No news.\n" * (LIMIT // 9))[:LIMIT + 1])

# The rest of the GiB is a hole, to spare the disk.
Path("in/pass.iq").write_bytes(os.urandom(LIMIT))
os.truncate("in/pass.iq", 1 << 30)

for number in [2, 3]:
    with running():
        deliver(f"set{number}", element_set(number, 0))
        assert logged("pass.iq") == skipped("pass.iq") and logged("padded") == skipped("padded")
        assert not os.path.exists("state/passes/00001.txt")

with running():
    began = time.monotonic()
    os.truncate("in/padded", LIMIT)
    wait_for(lambda: is_reported(element_set(1, 0)), 120)
    print(f"64 MiB: {time.monotonic() - began:.1f} s")
