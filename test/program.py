"""Runs the built program, $PROGRAM, for the scripts beside this file."""
import os
import subprocess


def start(*arguments, stdin=None, capture=False):
    """Starts a run and doesn't wait for it. With `capture`, `communicate` returns what it printed."""
    stdout, stderr = (subprocess.PIPE, subprocess.PIPE) if capture else (subprocess.DEVNULL, None)
    return subprocess.Popen([os.environ["PROGRAM"], *arguments], stdin=stdin, stdout=stdout, stderr=stderr)


def attempt(*arguments, text=""):
    """Runs it with `text` as its standard input, and returns the exit code, the receipt and any message."""
    with start(*arguments, stdin=subprocess.PIPE, capture=True) as process:
        receipt, message = process.communicate(text.encode())
    return process.returncode, receipt.decode(), message.decode()


def run(*arguments, text=""):
    """Like `attempt`, for a run that has to succeed. Returns the receipt."""
    code, receipt, message = attempt(*arguments, text=text)
    assert code == 0, (code, message)
    return receipt
