#!/usr/bin/env python3
"""Thins runs that the built program reads in many batches, and compares them with whole ones."""
import sys
from pathlib import Path

sys.dont_write_bytecode = True
from support import ptq


def frame(time, atom_count, has_images=False):
    """Each atom goes three tenths of the way around the box from one frame to the next."""
    rows = []
    for atom in range(atom_count):
        image, x = divmod(atom % 10 + 3 * time, 10)
        rows.append(f"{atom} {x} 1 2" + (f" {image} 0 0\n" if has_images else "\n"))
    return (
        f"ITEM: TIMESTEP\n{7 * time}\nITEM: NUMBER OF ATOMS\n{atom_count}\n"
        + "ITEM: BOX BOUNDS pp pp pp\n" + "0 10\n" * 3
        + "ITEM: ATOMS id x y z" + (" ix iy iz\n" if has_images else "\n")
        + "".join(rows)
    )


def check_run(atom_count, frame_count, strides):
    text = "".join(frame(time, atom_count) for time in range(frame_count))
    Path("run.dump").write_text(text)
    for stride in strides:
        kept = "".join(frame(time, atom_count, True) for time in range(0, frame_count, stride))
        for dump, piped in [("run.dump", b""), ("-", text.encode())]:
            ptq(f"pack {dump} -o run.ptq --grid 1 --stretch 5 --every {stride}", piped)
            assert ptq("unpack run.ptq --images").stdout.decode() == kept, (atom_count, stride, dump)


# With the longer strides, whole batches are skipped.
check_run(2, 120_000, [7, 119_999, 120_000, 1_000_000_000])

# From a file, these frames are read in pieces.
check_run(15_000, 61, [3, 20, 60, 61])
