# ptq: particle trajectories within quota

Compresses the paths of atoms in a wraparound box, from LAMMPS text dumps. It snaps coordinates to a
grid that you choose. Then, for each group of atoms and stretch of time, it predicts them from their
last position, steady motion or a bonded partner, whichever takes the fewest bits, and bit-packs what
remains. One frame or molecule can be had without reading the rest.

    stet build -o ptq
    python3 demo/water.py    # makes a toy run: water.dump (12.6 MB) and water.data

    ./ptq pack water.dump -o water.ptq --grid 0.001 --bonds water.data    # 1.2 MB, or 5.0 by gzip
    ./ptq info water.ptq                                                  # also checks for damage
    ./ptq unpack water.ptq -o restored.dump
    ./ptq unpack water.ptq --frame 50 --molecule 7

Make a dump with `dump 1 all custom 100 run.dump id mol type x y z ix iy iz`, for example. It needs
`id`, and either `x y z` or `xu yu zu`. The box is rectangular, and may change size. The atoms may
come in a new order in each frame. Other columns are stored once, so they can't change.

| Option | |
|-|-|
| `pack --bonds FILE` | A LAMMPS data file. Without its bonds, no atom has a partner. |
| `pack --drop COLUMN` | Leaves out a column that changes, such as `vx`. |
| `pack --stretch N` | Stores N frames together, and not 32. Fewer take less memory and more disk. |
| `unpack --images` | Adds the crossings as `ix iy iz`, if the dump had only `x y z`. |

`pack -` reads standard input. The exit code is 1 for a bad dump, bonds file or archive, 2 for a bad
command line, and 3 if a file can't be read or written. src/archive.stet describes the format.

On four cores, with 100,000 atoms and 1,000 frames (a 4.4 GB dump that's in the system's cache):

| | In order of id | Shuffled every few frames | Memory |
|-|-|-|-|
| `pack` | 1.6 s | 2.1 s | 90 MB |
| `info` | 0.05 s | 0.07 s | 15 MB |
| `unpack -o`, which mostly waits for the disk | 2.2 s | 2.5 s | 85 MB |
| One frame | 12 ms | 17 ms | 25 MB |
| One molecule | 5 ms | 6 ms | 15 MB |

Memory doesn't depend on a run's length, apart from a small index. A million atoms take 0.6 GB.
Those times are for a regular file whose lines have the id and other labels, then `x y z` of up to
seven digits, and then any image flags. Other lines take several times as long. So do image flags
beyond 63, atoms more than three boxes away and boxes over four million steps wide, which also take
about three times the memory.

## What's proved
These are about the plain arithmetic for one coordinate or one group. Carrying them from text to
archive and back is only tested, and so are the faster versions that most coordinates go through.
- A coordinate that's snapped and restored is within half a grid step of where it was, and on the same
  side of every wall. One that was on the grid doesn't move. Ordinary lines are snapped by vector code
  and printed from tables instead. That those agree with this arithmetic is only tested.
- A remainder gives back its grid cell exactly, and goes the shorter way around the box. The quicker
  way that bonded atoms' remainders are usually added up is only tested.
- A group takes no more bytes than any offered predictor's remainders would pack into. That the
  predictors are the ones described here is only tested, against a plain model.
- The crossings that are counted between two positions are those of the shortest path. Adding them
  up over a run is only tested.

## What's only tested
- Atom order and image flags come back exactly, and errors don't grow over 40,000 frames.
- Archives and dumps are byte for byte those of a slow, plain version (src/plain.tests).
- Reading and writing numbers, and bit-packing, agree with plain versions.
- A frame or a molecule matches that part of the whole run, and needs only its own chunks.
- A dump that's cut short within a frame, or is inconsistent, is refused. So is an archive that's cut
  short or has a changed byte: each part's checksum is checked whenever that part is read.
- After a kill, a power loss or a failing disk, the output is the old file or the whole new one.
