#!/usr/bin/env python3
"""Stores runs job by job with the built program, and stops appends partway."""
import os
import random
import resource
import signal
import subprocess
import sys
from pathlib import Path

sys.dont_write_bytecode = True
from support import PROGRAM, ptq, water

PACK = "--grid 0.001 --bonds water.data"
archive = Path("run.ptq")


def store(command, stdin=b""):
    """Runs a pack or an append, and returns what it printed on standard error."""
    done = ptq(command, stdin)
    assert done.stdout == b"", command
    return done.stderr.decode()


def in_one_go(frames):
    store(f"pack - -o whole.ptq {PACK}", b"".join(frames))
    return Path("whole.ptq").read_bytes()


def water_frames(molecule_count, frame_count):
    """The rows are shuffled and have no image flags, so the crossings have to be counted."""
    water.write_bonds("water.data", molecule_count)
    water.write_dump("water.dump", molecule_count, frame_count, shuffles=True)
    frames = []
    for part in Path("water.dump").read_bytes().split(b"ITEM: TIMESTEP")[1:]:
        lines = (b"ITEM: TIMESTEP" + part).splitlines()
        lines[8:] = [line.rsplit(b" ", 3)[0] for line in lines[8:]]
        frames.append(b"\n".join(lines) + b"\n")
    return frames


def check_chain(frames, jobs):
    """Each job writes the frames start..end, and is killed within the next."""
    rng = random.Random(1)
    for dump in ["job.dump", "-"]:
        command = f"pack {dump} -o {archive} {PACK}"
        for start, end in jobs:
            text = b"".join(frames[start:end]) + frames[end][: rng.randrange(1, len(frames[end]))]
            Path("job.dump").write_bytes(text)
            note = store(f"{command} --salvage", text if dump == "-" else b"")
            assert note == f"ptq: frame {end - start + 1} is unfinished, so it was left out\n", note
            assert archive.read_bytes() == in_one_go(frames[:end]), (dump, start, end)
            command = f"append {archive} {dump} --restart"


def check_stops(frames):
    before, after, job = in_one_go(frames[:40]), in_one_go(frames), b"".join(frames[35:])
    archive.write_bytes(before)
    archive.chmod(0o640)
    os.symlink(archive, "link.ptq")
    Path("job.dump").write_bytes(job)
    names = set(os.listdir())

    def limit_files():
        signal.signal(signal.SIGXFSZ, signal.SIG_IGN)
        resource.setrlimit(resource.RLIMIT_FSIZE, (len(after) - 1, len(after) - 1))

    command = [PROGRAM, "append", "--restart", archive]
    full = subprocess.run([*command, "job.dump"], preexec_fn=limit_files, capture_output=True)
    assert full.returncode == 3, full
    assert archive.read_bytes() == before and set(os.listdir()) == names

    # Each of these is waiting for the end of its input. Their unfinished copies mustn't pile up.
    for _ in range(3):
        with subprocess.Popen([*command, "-"], stdin=subprocess.PIPE) as process:
            process.stdin.write(job)
            process.stdin.flush()
            process.kill()
        assert archive.read_bytes() == before and len(set(os.listdir()) - names) == 1

    assert store("append link.ptq job.dump --restart") == ""
    assert archive.read_bytes() == after and set(os.listdir()) == names
    assert archive.stat().st_mode & 0o777 == 0o640


# Restarts begin within a stretch, at its edge and several stretches back.
check_chain(water_frames(2, 20_000), [(0, 9000), (100, 9000), (8992, 19_999)])

# From a file, these frames are read in pieces.
wide = water_frames(2000, 80)
check_chain(wide, [(0, 1), (1, 32), (32, 40), (32, 41), (39, 70), (5, 79)])
check_stops(wide)
