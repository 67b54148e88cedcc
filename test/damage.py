#!/usr/bin/env python3
"""Pipes damaged archives back into themselves, by each of the ways that unpack has of printing."""
import os
import subprocess
import sys
from pathlib import Path

sys.dont_write_bytecode = True
from support import ptq, try_ptq, water

INCOMPLETE = b"ERROR: this dump is incomplete, since ptq couldn't read all of its archive\n"
archive = Path("run.ptq")


def unpack_to(out):
    if out != "-o pipe":
        return try_ptq(f"unpack {archive} {out}")
    with open("piped", "wb") as piped, subprocess.Popen(["cat", "pipe"], stdout=piped):
        done = try_ptq(f"unpack {archive} {out}")
    done.stdout = Path("piped").read_bytes()
    return done


def check_run(molecule_count):
    water.write_dump("water.dump", molecule_count, 40)
    ptq(f"pack water.dump -o {archive} --grid 0.001 --stretch 10")
    whole = archive.read_bytes()
    lines = ptq(f"unpack {archive}").stdout.splitlines(keepends=True)
    for stretch in range(4):
        damaged = bytearray(whole)
        damaged[len(whole) * (2 * stretch + 1) // 8] ^= 1
        archive.write_bytes(damaged)
        printed = b"".join(lines[: len(lines) // 4 * stretch]) + (INCOMPLETE if stretch else b"")
        for out in ["", "-o /dev/stdout", "-o pipe"]:
            done = unpack_to(out)
            assert (done.returncode, done.stderr) == (1, b"ptq: the archive is damaged or cut short\n")
            assert done.stdout == printed, (molecule_count, stretch, out)
        repacked = try_ptq(f"pack - -o {archive} --grid 0.001 --every 2 --salvage", printed)
        assert repacked.returncode == 1
        assert archive.read_bytes() == damaged


os.mkfifo("pipe")
check_run(2)
check_run(2000)
