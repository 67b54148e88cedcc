#!/usr/bin/env python3
"""Kills runs of the built program, whose hidden files have to go, and nothing else with them."""
import os
import subprocess
from pathlib import Path

DUMP = b"ITEM: NUMBER OF ATOMS\n1\nITEM: BOX BOUNDS\n" + b"0 9\n" * 3
DUMP += b"ITEM: ATOMS id x y z\n1 1 2 3\n"
folder = Path("scratch")


def names():
    return set(os.listdir(folder))


def command(out):
    return [os.environ["PROGRAM"], "pack", "-", "-o", out, "--grid", "1"]


def start(out):
    """Returns a pack that's waiting for its input, and the name of its hidden file."""
    before = names()
    process = subprocess.Popen(command(out), stdin=subprocess.PIPE)
    # This is more than a pipe holds, so the pack has begun to read by the time that it's written.
    process.stdin.write(DUMP * 20_000)
    process.stdin.flush()
    [hidden] = names() - before
    return process, hidden


def check(out, other):
    runs = [start(out) for _ in range(12)] + [start(other)]
    for process, _ in runs[:9]:
        process.communicate()
    for process, _ in [runs[9], runs[11], runs[12]]:
        process.kill()
        process.communicate()

    stem = runs[0][1].removesuffix(".saving~")
    for own in ["-2.saving~.bak", "-mine.saving~", "-2"]:
        (folder / (stem + own)[:255]).write_text("mine")
    (folder / f"{stem[:-16]}0123456789abcdef-2.saving~").write_text("mine")
    (folder / f"{stem}-20.saving~").mkdir()
    (folder / f"{stem}-21.saving~").symlink_to(f"{stem}-2")

    expected = names() - {runs[9][1], runs[11][1]}
    done = subprocess.run(command(out), input=DUMP, capture_output=True)
    left = names()
    runs[10][0].communicate()
    assert (done.returncode, done.stderr, runs[10][0].returncode) == (0, b"", 0), done
    assert left == expected, left ^ expected


folder.mkdir()
check(folder / "run.ptq", folder / "run.ptq.2")
check(folder / "case.ptq", folder / "CASE.ptq")
check(folder / ("n" * 250 + "1"), folder / ("n" * 250 + "2"))
check(folder / os.fsdecode(b"\xff \xc3\xa9"), folder / os.fsdecode(b"\xfe \xc3\xa9"))

# The hidden files are beside the file that a link leads to.
os.symlink(folder / "linked.ptq", "link.ptq")
check("link.ptq", folder / "link.ptq")
