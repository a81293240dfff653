#!/usr/bin/env python3
"""Measures the memory that it takes to refuse 20 MB of text. Set PROGRAM to the built program."""
import os
import resource
import subprocess
import tempfile

SIZE = 20_000_000


def check_refused(text):
    with tempfile.TemporaryDirectory() as folder:
        run = subprocess.run([os.environ["PROGRAM"]], input=text.encode(), cwd=folder, capture_output=True)
    assert run.returncode == 2 and b"too long" in run.stderr, run
    megabytes = resource.getrusage(resource.RUSAGE_CHILDREN).ru_maxrss // 1024
    assert megabytes < 300, f"{text[:16]!r} took {megabytes} MB"


check_refused("the bees sleep. " * (SIZE // 16))
check_refused("a" + " " * SIZE + "b")
check_refused("\n" * (SIZE // 2) + "z" * (SIZE // 2))
check_refused("the bees\nsleep.\n" * (SIZE // 16))
check_refused("*\r" * (SIZE // 2))
check_refused("*\r\n\r\n" * (SIZE // 5))
check_refused(("z" * 9_999 + "\n") * (SIZE // 10_000))
