#!/usr/bin/env python3
"""Tests the built program with real files, file events and signals."""
import os
import signal
import time
from pathlib import Path

from harness import deliver, element_set, is_reported, read, running, set_up, wait_for


set_up(stations=2)
with running() as process:
    # Other things in the folder do no harm.
    os.mkfifo("in/pipe")
    os.symlink("/dev/zero", "in/link")
    for name, size in [("disk.img", 1 << 28), ("small.img", 1 << 25)]:
        with open(f"in/{name}", "wb") as image:
            image.truncate(size)
    with open(b"in/caf\xe9\n", "wb") as odd:
        odd.write(b"\xff\xfe1 \n2 \x00")
    for _ in range(3000):
        Path("in/brief").touch()
        os.remove("in/brief")

    deliver("a", element_set(7530, 0))
    deliver("a", element_set(7530, 5))
    assert read("out") == "" and "rise" in read("state/passes/07530.txt")

    # An overwrite in place stalls with its line 1 on the old line 2. Both pass their checksums.
    better = element_set(7530, 125, node=20.01)
    with open("in/a", "r+b", buffering=0) as file:
        file.write(better[:74].encode())
        time.sleep(3)
        assert read("log").count("accepted") == 2
        file.write(better[74:].encode())
    wait_for(lambda: is_reported(better))
    assert better.splitlines()[2] in read("state/catalog.json")
    assert read("out").count("shifted: SAT (07530)") >= 10

    # A file corrects its own set, whatever its name. Ten degrees of anomaly move the passes by about
    # three minutes, on any day.
    for anomaly in [260.0, 270.0]:
        corrected = element_set(3, 0, anomaly=anomaly)
        with open(b"in/caf\xe9\n", "w") as odd:
            odd.write(corrected)
        wait_for(lambda: read("state/catalog.json").count(corrected.splitlines()[2]) == 2)
    assert "shifted: SAT (00003)" in read("out")

    # Files also arrive by a rename, as from rsync, and by a hard link.
    for number, publish in [(1, os.rename), (2, os.link)]:
        Path("in/.draft").write_text(element_set(number, 0))
        publish("in/.draft", f"in/{number}")
        wait_for(lambda: is_reported(element_set(number, 0)))

    process.terminate()
    assert process.wait(10) == -signal.SIGTERM
    assert "can't list" not in read("log")

Path("in/a").write_text(element_set(7530, 60))
with running() as process:
    wait_for(lambda: "superseded" in read("log"))
    assert is_reported(better) and read("out") == ""

    # The catalog still knows which file gave the set.
    with open(b"in/caf\xe9\n", "w") as odd:
        odd.write(element_set(3, 0, anomaly=280.0))
    wait_for(lambda: "shifted: SAT (00003)" in read("out"))

    os.rename("in", "gone")
    assert process.wait(10) == 1 and "removed or moved" in read("log")
