#!/usr/bin/env python3
"""Has the built program save through links, and in a folder that's moved during the run."""
import os
import shutil
import signal
import time
from pathlib import Path

import program

NAMES = ["tune.wav", "packet.svg"]


def files(folder):
    return {path.name: path.read_bytes() for path in Path(folder).iterdir()}


def check_link(out, name, target, is_there):
    """`out` leads to the folder bed, where `name` is a link that leads by `target` to sub/real."""
    real = Path("bed/sub/real")
    real.parent.mkdir(parents=True)
    if is_there:
        real.touch(0o600)
    Path("bed/hop").symlink_to("sub/real")
    Path("bed", name).symlink_to(target)

    program.run("a", "-o", out)
    assert Path("bed", name).is_symlink() and files("bed/sub") == {"real": plain[name]}, (out, target)
    assert {saved: Path("bed", saved).read_bytes() for saved in NAMES} == plain, (out, target)
    assert real.stat().st_mode & 0o777 == (0o600 if is_there else 0o644), (out, target)
    shutil.rmtree("bed")


def check_run_fails_after(move):
    """Calls `move` while a long tune is being written below note, and returns its result."""
    with program.start("the bees / sleep. " * 800, capture=True) as run:
        while run.poll() is None and not any(Path("note").rglob(".*")):
            time.sleep(0.01)
        run.send_signal(signal.SIGSTOP)
        try:
            result = move()
        finally:
            run.send_signal(signal.SIGCONT)
        receipt, message = run.communicate()

    assert (run.returncode, receipt) == (1, b""), (run.returncode, receipt[-40:])
    assert message.startswith(b'confiscated-note: "note'), message
    return result


def check_move(folder, replace):
    """Renames `folder` during a long run, and then calls `replace`. Neither folder may change."""
    program.run("old / tree")
    old = files(folder)

    def move():
        os.rename(folder, "kept")
        replace()
        return files(folder)

    replaced = check_run_fails_after(move)
    assert files(folder) == replaced and files("kept") == old
    shutil.rmtree("kept")


check_move("note", lambda: program.run("a / e"))
check_move("note", lambda: os.mkdir("note"))

# The folder that a linked tune is in can be moved too, and then the packet has to stay as it was.
os.mkdir("note/sounds")
os.symlink("sounds/real", "note/tune.wav")
check_move("note/sounds", lambda: os.mkdir("note/sounds"))
assert "Contents: 2 bells" in Path("note/packet.svg").read_text()

os.umask(0o022)
program.run("a", "-o", "plain")
plain = files("plain")
Path("linked").symlink_to("bed")
for name in NAMES:
    for target in ["sub/real", "hop", "../bed/sub/real", Path("bed/sub/real").absolute()]:
        for out in ["bed", "linked"]:
            check_link(out, name, target, is_there=True)
            check_link(out, name, target, is_there=False)

# One file can't hold both the tune and the packet.
for links in [{"tune.wav": "packet.svg"}, {"packet.svg": "tune.wav"}, dict.fromkeys(NAMES, "both")]:
    os.mkdir("bed")
    for name, target in links.items():
        Path("bed", target).write_text("old")
        Path("bed", name).symlink_to(target)
    code, receipt, message = program.attempt("a", "-o", "bed")
    assert (code, receipt) == (1, ""), (links, code, receipt, message)
    assert set(files("bed").values()) == {b"old"}
    shutil.rmtree("bed")
