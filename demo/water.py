"""Makes a toy simulation of water to try ptq on.

    python3 water.py [MOLECULES [FRAMES]]

writes water.dump and water.data. The molecules wander and turn at random, and the box breathes.
"""
import math
import random
import sys


def write_bonds(path, molecule_count):
    with open(path, "w") as out:
        out.write("Toy water\n\nBonds\n\n")
        for bond in range(2 * molecule_count):
            oxygen = 3 * (bond // 2) + 1
            out.write(f"{bond + 1} 1 {oxygen} {oxygen + 1 + bond % 2}\n")


def write_dump(path, molecule_count, frame_count, shuffles=False):
    rng = random.Random(1)
    usual_width = (29.9 * molecule_count) ** (1 / 3)
    # Oxygens are in fractions of the box, and never wrapped. Arms lead to the hydrogens.
    oxygens = [[rng.random() for _ in "xyz"] for _ in range(molecule_count)]
    arms = [[rng.gauss(0, 1) for _ in "xyz"] for _ in range(2 * molecule_count)]
    with open(path, "w") as out:
        for frame in range(frame_count):
            width = usual_width + 0.02 * math.sin(frame / 10)
            oxygens = [[x + rng.gauss(0, 0.3) / width for x in oxygen] for oxygen in oxygens]
            arms = [turned(arm, rng) for arm in arms]
            rows = []
            for i, oxygen in enumerate(oxygens):
                for k, arm in enumerate([(0, 0, 0), arms[2 * i], arms[2 * i + 1]]):
                    labels = f"{3 * i + k + 1} {i + 1} {min(k, 1) + 1}"
                    rows.append(row(labels, [x * width + d for x, d in zip(oxygen, arm)], width))
            if shuffles:
                rng.shuffle(rows)
            out.write(f"ITEM: TIMESTEP\n{100 * frame}\nITEM: NUMBER OF ATOMS\n{len(rows)}\n")
            out.write("ITEM: BOX BOUNDS pp pp pp\n" + f"{-width / 2:.16e} {width / 2:.16e}\n" * 3)
            out.write("ITEM: ATOMS id mol type x y z ix iy iz\n" + "".join(rows))


def turned(arm, rng):
    moved = [x + rng.gauss(0, 0.08) for x in arm]
    scale = 0.96 / math.hypot(*moved)
    return [x * scale for x in moved]


def row(labels, position, width):
    (ix, x), (iy, y), (iz, z) = (divmod(length, width) for length in position)
    half = width / 2
    return f"{labels} {x - half:g} {y - half:g} {z - half:g} {int(ix)} {int(iy)} {int(iz)}\n"


if __name__ == "__main__":
    molecules = int(sys.argv[1]) if len(sys.argv) > 1 else 1000
    frames = int(sys.argv[2]) if len(sys.argv) > 2 else 100
    write_bonds("water.data", molecules)
    write_dump("water.dump", molecules, frames)
