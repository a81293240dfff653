#!/usr/bin/env python3
"""Presses Ctrl-C while the built program is saving a long tune, and a large packet."""
import os
import signal
import time
from pathlib import Path

import program


def saved():
    return {path.name: path.stat().st_size for path in Path("note").iterdir()}


program.run("a")
before = saved()

# A program that's started in the background may inherit an ignored Ctrl-C.
signal.signal(signal.SIGINT, signal.default_int_handler)
with program.start("/" + "the bees sleep. " * 2000) as run:
    while run.poll() is None and saved() == before:
        time.sleep(0.01)
    run.send_signal(signal.SIGINT)

assert run.returncode == -signal.SIGINT, run.returncode
assert saved() == before, saved()

# A million stars make a short tune and a packet of 85 MB. The first press comes as soon as the tune
# has changed, and the second 0.3 s later.
program.run("old / tree")
old_size = os.path.getsize("note/tune.wav")
Path("stars").write_text("a" + "*" * 1_000_000)
with open("stars") as stars, program.start(stdin=stars) as run:
    while run.poll() is None and os.path.getsize("note/tune.wav") == old_size:
        time.sleep(0.001)
    run.send_signal(signal.SIGINT)
    time.sleep(0.3)
    run.send_signal(signal.SIGINT)

assert saved().keys() == {"tune.wav", "packet.svg"}, saved()
assert saved()["tune.wav"] == before["tune.wav"] and saved()["packet.svg"] > 80_000_000, saved()

# A run that does inherit an ignored Ctrl-C ignores it from start to end.
signal.signal(signal.SIGINT, signal.SIG_IGN)
with program.start("a") as run:
    while run.poll() is None:
        run.send_signal(signal.SIGINT)
        time.sleep(0.0005)

assert run.returncode == 0 and saved() == before, (run.returncode, saved())
