#!/usr/bin/env python3
"""Sends long and wide runs through the built program, and checks them in exact decimals."""
import os
import sys
from decimal import Decimal

sys.dont_write_bytecode = True
from support import ptq, water


def unpack(arguments):
    return ptq(f"unpack {arguments}").stdout.decode()


def frames_of(text):
    """Returns each frame as its nine lines of heading and its rows."""
    frames = [("ITEM: TIMESTEP" + part).splitlines() for part in text.split("ITEM: TIMESTEP")[1:]]
    return [(lines[:9], lines[9:]) for lines in frames]


def check_frame(original, restored, step):
    (heading, rows), (new_heading, new_rows) = original, restored
    assert new_heading == heading and len(new_rows) == len(rows)
    low, high = map(Decimal, heading[5].split())
    for row, new_row in zip(rows, new_rows):
        words, new_words = row.split(), new_row.split()
        assert words[:3] + words[6:] == new_words[:3] + new_words[6:], (row, new_row)
        for x, new_x in zip(map(Decimal, words[3:6]), map(Decimal, new_words[3:6])):
            assert 2 * abs(new_x - x) <= step, (row, new_row)
            assert (x < low, x < high) == (new_x < low, new_x < high), (row, new_row)
            is_near_wall = 2 * min(abs(x - low), abs(x - high)) <= step
            assert new_x % step == 0 or is_near_wall, (row, new_row)


def check_run(molecule_count, frame_count, step, most_bits, shuffles=False):
    water.write_bonds("water.data", molecule_count)
    water.write_dump("water.dump", molecule_count, frame_count, shuffles)
    ptq(f"pack water.dump -o water.ptq --grid {step} --bonds water.data")
    bits = 8 * os.path.getsize("water.ptq") / (9 * molecule_count * frame_count)
    assert bits <= most_bits, bits

    with open("water.dump") as file:
        originals = frames_of(file.read())
    frames = frames_of(unpack("water.ptq"))
    assert len(frames) == frame_count
    for original, restored in zip(originals, frames):
        check_frame(original, restored, Decimal(step))

    assert frames_of(unpack(f"water.ptq --frame {frame_count}")) == frames[-1:]
    molecule = frames_of(unpack(f"water.ptq --molecule {molecule_count}"))
    assert [rows for _, rows in molecule] == [
        [row for row in rows if row.split()[1] == str(molecule_count)] for _, rows in frames
    ]


check_run(1000, 70, "0.001", most_bits=11)
check_run(200, 40, "0.03", most_bits=11, shuffles=True)

# These frames are read in pieces, each by one core, and the archive is synced as it's written.
# A new order in every frame costs about five bits for each coordinate.
check_run(4000, 70, "0.001", most_bits=17, shuffles=True)

# One frame is more than the program reads at once. With so few, the labels are most of the archive.
check_run(40_000, 2, "0.001", most_bits=34)

# Errors mustn't add up in a long run. With so few atoms, the changing box is most of the archive.
check_run(2, 40_000, "0.01", most_bits=80)

# One stretch has more rows than are printed between two checks of the output.
heading = "ITEM: NUMBER OF ATOMS\n4000\nITEM: BOX BOUNDS\n" + "0 10\n" * 3 + "ITEM: ATOMS id x y z\n"
still = heading + "".join(f"{atom} 1 2 3\n" for atom in range(4000))
text = "".join(f"ITEM: TIMESTEP\n{time}\n{still}" for time in range(1024))
with open("still.dump", "w") as file:
    file.write(text)
ptq("pack still.dump -o still.ptq --grid 1 --stretch 1024")
assert unpack("still.ptq") == text
