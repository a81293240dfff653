#!/usr/bin/env python3
"""Presses Ctrl-C while the built program is saving a long tune."""
import os
import signal
import subprocess
import time
from pathlib import Path


def saved():
    return {path.name: path.stat().st_size for path in Path("note").iterdir()}


subprocess.run([os.environ["PROGRAM"], "a"], check=True, stdout=subprocess.DEVNULL)
before = saved()

# A program that's started in the background may inherit an ignored Ctrl-C.
signal.signal(signal.SIGINT, signal.default_int_handler)
with subprocess.Popen([os.environ["PROGRAM"], "/" + "the bees sleep. " * 2000]) as run:
    while run.poll() is None and saved() == before:
        time.sleep(0.01)
    run.send_signal(signal.SIGINT)

assert run.returncode == -signal.SIGINT, run.returncode
assert saved() == before, saved()
