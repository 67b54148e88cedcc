# ptq: particle trajectories within quota

Compresses the paths of atoms in a wraparound box, from LAMMPS text dumps. It snaps coordinates to a
grid that you choose. Then, for each group of atoms and stretch of time, it predicts them from their
last position, steady motion or a bonded partner, whichever takes the fewest bits, and bit-packs what
remains. One frame or molecule can be had without reading the rest.

    stet build -o ptq
    python3 demo/water.py    # makes a toy run: water.dump (12.6 MB) and water.data

    ./ptq pack water.dump -o water.ptq --grid 0.001 --bonds water.data    # 1.2 MB, or 5.0 by gzip
    ./ptq info water.ptq                                                  # also checks for damage
    ./ptq unpack water.ptq -o restored.dump
    ./ptq unpack water.ptq --frame 50 --molecule 7

Make a dump with `dump 1 all custom 100 run.dump id mol type x y z ix iy iz`, for example. It needs
`id`, and either `x y z` or `xu yu zu`. The box is rectangular, and may change size. The atoms may
come in a new order in each frame. Other columns are stored once, so they can't change.

| Option | |
|-|-|
| `pack --bonds FILE` | A LAMMPS data file. Without its bonds, no atom has a partner. |
| `pack --drop COLUMN` | Leaves out a column that changes, such as `vx`. |
| `pack --stretch N` | Stores N frames together, and not 32. Fewer take less memory and more disk. |
| `unpack --images` | Adds the crossings as `ix iy iz`, if the dump had only `x y z`. |

`pack -` reads standard input. The exit code is 1 for a bad dump, bonds file or archive, 2 for a bad
command line, and 3 if a file can't be read or written. src/archive.stet describes the format.

On four cores, a 2.2 GB dump of 100,000 atoms and 500 frames packs in 4 or 5 s and unpacks in 3 s.
One frame takes 0.1 s, and one molecule 0.02 s. Memory doesn't depend on a run's length, apart from a
small index: it's about 0.3 GB for those atoms, and 2.7 GB for a million.

## What's proved
These are about one coordinate or one group. Carrying them from text to archive and back is only tested.
- A coordinate that's snapped and restored is within half a grid step of where it was, and on the same
  side of every wall. One that was on the grid doesn't move.
- A remainder gives back its grid cell exactly, and goes the shorter way around the box.
- A group takes no more bytes than any offered predictor's remainders would pack into. That the
  predictors are the ones described here is only tested, against a plain model.
- The crossings that are counted between two positions are those of the shortest path. Adding them
  up over a run is only tested.

## What's only tested
- Atom order and image flags come back exactly, and errors don't grow over 40,000 frames.
- Reading and writing numbers, and bit-packing, agree with plain versions.
- A frame or a molecule matches that part of the whole run, and needs only its own chunks.
- A dump that's cut short within a frame, or is inconsistent, is refused. So is an archive that's cut
  short or has a changed byte: each part's checksum is checked whenever that part is read.
- After a kill, a power loss or a failing disk, the output is the old file or the whole new one.
