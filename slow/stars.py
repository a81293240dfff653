#!/usr/bin/env python3
"""Presses Ctrl-C once at each stage of saving ten million stars, whose packet is 850 MB.

Set PROGRAM to the built program's whole path."""
import os
import signal
import subprocess
import tempfile
import time
from pathlib import Path

PROGRAM = os.environ["PROGRAM"]


def sizes():
    return [os.path.getsize(f"note/{name}") for name in ["tune.wav", "packet.svg"]]


def changed_by_run(is_time):
    """Returns whether each file changed. `is_time` is given the old sizes and the seconds so far."""
    subprocess.run([PROGRAM, "old / tree"], check=True, stdout=subprocess.DEVNULL)
    old, start = sizes(), time.monotonic()
    with open("stars") as stars, subprocess.Popen([PROGRAM], stdin=stars, stdout=subprocess.DEVNULL) as run:
        while run.poll() is None and not is_time(old, time.monotonic() - start):
            time.sleep(0.001)
        run.send_signal(signal.SIGINT)

    assert run.returncode == -signal.SIGINT, run.returncode
    assert sorted(os.listdir("note")) == ["packet.svg", "tune.wav"], os.listdir("note")
    return [was != now for was, now in zip(old, sizes())]


# A program that's started in the background may inherit an ignored Ctrl-C.
signal.signal(signal.SIGINT, signal.default_int_handler)
with tempfile.TemporaryDirectory() as folder:
    os.chdir(folder)
    Path("stars").write_text("a" + "*" * 10_000_000)
    assert changed_by_run(lambda old, _: sizes()[0] != old[0]) == [True, True]
    assert changed_by_run(lambda _, seconds: seconds > 1) == [False, False]
    assert changed_by_run(lambda *_: len(os.listdir("note")) > 2) == [False, False]
