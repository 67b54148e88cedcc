# ptq: particle trajectories within quota

ptq makes the output of a molecular simulation small enough to keep within a disk quota. It packs a
LAMMPS text dump into an archive that's a fraction of its size, and later gives you back the whole
run, one frame or one molecule.

You choose how much precision to keep, by giving the step of a grid. Every coordinate comes back within
half a step of where it was, however long the run. The order of the atoms, their labels and the number
of times that each has crossed the box's boundary come back exactly. To save space, ptq predicts each
atom from its last position, its steady motion or a bonded partner, and stores only the difference.

## Packing a run and getting it back
Run these commands in this folder. The first two build ptq and make a toy run of water, which has a
dump, water.dump, and a list of its bonds, water.data.

    stet build -o ptq
    python3 demo/water.py

    ./ptq pack water.dump -o water.ptq --grid 0.001 --bonds water.data
    ./ptq info water.ptq
    ./ptq unpack water.ptq -o restored.dump

`pack` turns the 12.6 MB dump into a 1.2 MB archive, where gzip would leave 5.0 MB. `info` checks the
archive for damage and says what's in it. `unpack` writes a dump again, with its coordinates snapped to
the grid. It can also fetch one frame or one molecule without reading the rest of the archive:

    ./ptq unpack water.ptq --frame 50 --molecule 7

That prints the frame's heading, and then the molecule's three atoms:

    ITEM: ATOMS id mol type x y z ix iy iz
    19 7 1 14.119 -10.095 -14.909 0 0 0
    20 7 2 14.163 -11.027 -15.134 0 0 0
    21 7 2 14.442 -9.391 -14.342 0 0 0

The exit code is 1 for a bad dump, bonds file or archive, 2 for a bad command line, and 3 if a file
can't be read or written.

## Packing your own run
Have LAMMPS write a dump with a command such as `dump 1 all custom 100 run.dump id mol type x y z ix iy iz`.
The dump needs an `id` column, and either `x y z` or `xu yu zu`, so scaled coordinates won't do. Its box
has to be rectangular, but may change size, and its atoms may come in a new order in each frame. Any other
column is a label that's stored just once, so you have to drop one that changes.

If the dump has image flags (`ix iy iz`) or unwrapped coordinates (`xu yu zu`), ptq keeps the crossings
that they show. If it has only `x y z`, ptq counts the crossings itself, by taking each atom to have gone
the shortest way from one frame to the next. If it has both kinds of coordinate and no image flags, drop
`x`, `y` and `z` to keep its crossings.

| Option | What it does |
|-|-|
| `pack -` | Reads the dump from standard input. |
| `pack --grid STEP` | Snaps coordinates to multiples of STEP, in the dump's units. |
| `pack --bonds FILE` | Reads bonds from a LAMMPS data file. Without them, no atom has a partner to be predicted from. |
| `pack --drop COLUMN` | Leaves out a column that changes, such as `vx`. |
| `pack --every N` | Keeps only the dump's frames 1, N+1, 2N+1 and so on. N is from 1 to 1000000000. |
| `pack --salvage` | Leaves out a last frame that's unfinished, and says so. The dump has to have a whole frame. |
| `pack --stretch N` | Stores N frames together as a *stretch*, in place of 32. Fewer take less memory and more disk. |
| `unpack -o FILE` | Writes the dump to a file, in place of standard output. |
| `unpack --frame N` | Gives just the archive's Nth frame. Frames are counted from 1, whatever their time steps are. |
| `unpack --molecule N` | Gives just the atoms whose `mol` is N. Without that column, bonds say what a molecule is. |
| `unpack --images` | Adds the crossings that ptq counted, as `ix iy iz`, if the dump had only `x y z`. |

The bonds file can be just a Bonds section. But if a line before the section gives a count, such as
`4 bonds`, it has to have exactly that many, including those to atoms that aren't in the dump. A file
that ends on a bond's line with no newline is refused too, since its last id may be cut short.

## Storing a run of several jobs
    ./ptq pack job1.dump -o run.ptq --grid 0.001 --salvage
    ./ptq append run.ptq job2.dump --salvage --restart

`append` adds a dump's frames to the end of an archive, and takes `-`, `--drop`, `--stretch` and
`--salvage` as `pack` does. The grid, bonds and molecules stay the archive's, and counted crossings go on
from its last frame. The dump needs the archive's columns, atoms and labels, and its first time step has
to be later than the archive's last. If you use the same `--stretch` throughout, you get the archive that
`pack` would have made in one go (but see Limits).

Use `--restart` for a job that redid some time steps. It first takes frames off the archive's end, for as
long as their time step is at or after the dump's first. It refuses in three cases:
- No frame would be left.
- The last frame that's added has an earlier time step than the archive's last.
- A frame that would come off has a later time step than the archive's next frame, as after a
  `reset_timestep`. A reset can't be told from an old overlap of two jobs, so both are refused. Equal time
  steps are fine.

`append` checks the archive as it copies it, and only replaces it once the copy is whole, so you need
room for both. Appends to one archive take turns. If anything else replaces, changes or removes the
archive while an append is at work or waiting for its turn, the append exits with 1 and leaves that name
alone.

## Keeping fewer frames
    ./ptq pack water.dump -o water.ptq --grid 0.001 --every 10

`--every` thins a run. It goes by a frame's place in the dump, and not by its time step, so the last frame
may be skipped. `unpack --frame`, `info` and `--stretch` count only the frames that were kept.

The skipped frames are still read. A fault in one is refused, with its number in the dump, and
`--salvage` reports an unfinished one. Crossings are counted through them, so `unpack --images` gives a
kept frame the flags that it has in the whole run, however far its atoms have gone since the last.

Only `pack` has the option, and `append` adds every frame, even to a thinned archive. But where crossings
are counted, `append` refuses to go on from a frame if the next was skipped, with or without `--restart`.
So if you mean to append later, dump image flags or `xu yu zu`, or choose an N that keeps the dump's last
frame.

## Repacking an archive
To thin an archive or give it a coarser grid, pipe it back into `pack`:

    ./ptq unpack water.ptq --images | ./ptq pack - -o water.small.ptq --grid 0.01 --bonds water.data

A thinned archive only keeps its counted crossings if you unpack it with `--images`. Each repack may add
its own half step of error, even on the same grid.

If `unpack` has printed frames, and then finds damage or can't read on, it ends with the line below.
`pack` and `append` refuse such a dump, even with `--salvage`.

    ERROR: this dump is incomplete, since ptq couldn't read all of its archive

## What's proved and what's only tested
The compiler proves these things for every input, one stage of the program at a time. The last section
says just where each proof stops.
- A coordinate that's snapped to the grid and restored is within half a step of where it was, and on the
  same side of every wall.
- The snapped coordinates, image flags and order of the atoms decode to exactly what was encoded, so no
  error builds up over a run.
- The count of crossings is right, if no atom moves as far as half the box between two frames.
- No group of atoms would take fewer bytes with another of the predictors that it's offered.
- The fast code that reads and prints the usual kind of line agrees with the general code.
- Thinning picks the right frames from each batch that's read, and a restart picks the right ones to take
  off each stretch.

Handing data from one stage to the next is only tested, so no rule is proved all the way from a dump to
an archive and back. Finding a dump's frames, salvage, reading bonds, noticing damage by checksums, saving
files and taking turns are also only tested. Most of the proofs say what a step gives if it finishes, so
they don't rule out a panic.

## Speed and memory
These were measured on four cores, with 100,000 atoms and 1,000 frames. That's a 4.4 GB dump, which was in
the system's cache.

| | In order of id | Shuffled every few frames | Memory |
|-|-|-|-|
| `pack` | 1.6 s | 2.1 s | 90 MB |
| `info` | 0.2 s | 0.3 s | 70 MB |
| `unpack -o`, which mostly waits for the disk | 2.2 s | 2.5 s | 85 MB |
| One frame | 12 ms | 17 ms | 25 MB |
| One molecule | 5 ms | 6 ms | 15 MB |

Appending 100 such frames to a 400 MB archive takes about a second, and the memory that `pack` would.
Thinning takes no longer than packing every frame, and no more memory for a larger N. Memory doesn't
depend on a run's length, apart from an index of about 45 bytes for each stretch. A million atoms take 0.6 GB.

Those times are for a regular file whose lines have the id and other labels, then `x y z` of up to
seven digits, and then any image flags. Other lines take several times as long. So do image flags
beyond 63, atoms more than three boxes away and boxes over four million steps wide, which also take
about three times the memory.

## Limits
### Crossings
- Counted crossings go the shortest way, with no warning. That's so even if the box jumps, a job is
  missing between two appends, or a dropped column such as a lone `xu` showed more.
- Where crossings are counted, the jump into an appended dump is measured from where the archive has the
  atom. If that jump is within half a step of half the box, it may count differently than in one go.
- An archive marks the frames that have a skipped one after them, and a ptq from before there were marks
  takes a marked archive to be damaged.
- An older thinned archive has no mark, so `append` goes on from any of its frames, though the ones
  that were skipped after it are gone. An atom that has moved half the box or more since that frame can
  be miscounted.

### Bonds and molecules
- Only the first Bonds section of a file is read.
- If you drop the `mol` column, each molecule has the atoms that it had in the first frame.

### The box and its walls
An atom comes back on its own side of each wall. A low wall is inside its box, and a high one is outside.
If the nearest grid point is through a wall, the atom comes back half a step short of that point.
- A box can't be wider than about 1.15e9, on any grid.
- A box that's flatter than a step, along an axis that doesn't wrap, is taken to be one step wide, so
  its atoms may come back past its high wall.
- A wall with more than nine decimal places stands for the shortest decimal that reads as the same
  64-bit float, so LAMMPS's `3.1100000000000001e+01` is 31.1. The box's other copies are measured from that.
- A coordinate with more than nine places that reads as the same float as one of the box's own walls
  stands for that wall's number.
- A wall may still have more than nine places, as 8.397980956912537 does. Atoms keep their sides of it,
  but the box's other copies are measured from it rounded up at nine, so their walls can be off by a
  billionth for each box that they're away. And if it's less than a billionth below the midpoint of two
  grid points, an atom in that sliver can't be kept: the dump is refused, and needs another grid.
- From ten million up, a wall as LAMMPS writes it has at most nine places, and is taken literally.

### Files
- ptq writes a file NAME as a hidden one, `.NAME.*.saving~`, and renames it once it's whole. Ctrl-C, SIGTERM
  and SIGHUP remove the hidden file. SIGKILL, SIGXCPU, SIGUSR1, SIGUSR2, SIGQUIT and a power loss leave it
  until the next run that writes NAME. That run first removes all such files that no run is using, but
  they may stay on a disk without locks, or in a folder that you can't list.
- package.stet lets ptq read anything, only so that it can list an output's folder for those files. Stet
  has no narrower limit that covers that folder, wherever it is.
- An `unpack` that's killed or runs out of memory can't say that its dump is incomplete. If that dump ends
  between frames, or is packed with `--salvage`, it's accepted. So it's safest to repack to another name.
- `append` last looks at its archive just before it replaces it, and a `mv` or `rm` in that instant is
  undone. On a disk without locks, so is another ptq's save. There appends don't take turns either, so
  the later to finish is refused. An older ptq takes other locks, so don't run it beside this one.
- An append that's waiting for its turn misses a replacement that comes just as the turn passes to it,
  or while it's suspended. It then goes on as if it had been started after that.
- A mix of two archives isn't noticed if they meet exactly at a section's edge and their sections have
  the same sizes, as when a copy over an older archive stops there. A checksum covers a section's bytes
  and offset, but not which archive it's from. src/archive.stet describes the format.

## The tests and proofs in detail
`stet prove --thorough` checks the proofs, and `stet test --thorough --scripts` runs the tests.

### Tests
The tests cover the jobs in the last column of the table below, and these rules:
- From a dump to an archive and back, atom order and image flags come back exactly, and errors don't
  grow over 40,000 frames.
- Archives and dumps are byte for byte those of a slow, plain version (src/plain.tests).
- Atoms keep their sides and come back the same, however the walls are written. An archive from when
  long walls were taken literally still gives what it gave.
- The scanner reads a whole frame as the parser does, and usual lines do take the fast paths.
- A frame or a molecule matches that part of the whole run, and needs only its own chunks.
- A run that's stored job by job, with or without restarts, gives the archive that it would in one go,
  apart from the limit on one jump. An older archive can be added to.
- Appends take turns, and leave alone a name that `pack`, `unpack -o`, `mv`, `cp` or `rm` has changed.
- With `--every`, the archive has just the frames that were asked for, with the whole run's crossings,
  and a fault in a skipped frame is refused. Later appends and restarts keep those crossings or are refused.
- Wherever a dump is cut, `--salvage` keeps just its whole frames, and it refuses earlier faults.
- Otherwise a dump that's inconsistent, or is cut short within a frame, is refused, even if more frames
  follow. So is an archive that's cut short or has a changed byte: each part's checksum is checked
  whenever that part is read, and `append` reads them all.
- What `unpack` prints before it finds damage or a read fails is refused by `pack` and `append`.
- A bonds file that's cut within a bond's line is refused, and so is one that doesn't match its count.
- After a kill, a power loss or a failing disk, the output is the old file or the whole new one.
  That goes for `append`'s archive too, which a refusal leaves as it was.
  Ctrl-C, SIGTERM and SIGHUP stop the work soon, and leave no unfinished file. What killed runs left
  for an output is removed by the next, and no other file is.

### Proofs
Each stage in the table has its own proof, which covers its fast code too.

A *usual line* has its labels, then `x y z` and any image flags, with single spaces and at most nine
places. A *bundle* is up to 128 atoms that are stored together, and a *chunk* is one bundle over one
stretch. A chunk's atoms that have a bonded partner are one *group*, and the rest are another.

| Stage | Proved | Where the proof stops |
|-|-|-|
| Numbers | A coordinate's text is read exactly, rounded down at nine places. What's written reads back as the same number, if it's under a billion. | |
| Lines | A usual line that the fast scanner takes gives its atom the same row, snapped coordinates and flags as the general parser does. | Other lines, finding an atom by its id in the parser, noticing a missing or repeated atom, and that storing a line leaves other atoms alone. |
| Walls | A wall or a coordinate with at most nine places is taken as it's written. If a longer coordinate is accepted, it's taken as its own number or as a wall that's the same float, and is rounded to nine places. | Finding a wall's shortest decimal, noticing that a coordinate is the same float, and choosing which way to round it. |
| The grid | A coordinate that's snapped and restored is within half a step of where it was, and on the same side of every wall. One that was on the grid doesn't move. The vector code snaps to the same cells. | Reading the box from a heading. The walls here are rounded up at nine places, and a flat box is widened (see Limits). |
| Crossings | Where they're counted from `x y z`, the count is right for a run of any length, if the atom never moved as far as half the box between frames. Being carried by a box that shrinks or shifts counts as moving. A count that doesn't fit in 32 bits is refused. For `append`, the count goes on from the stored flags, and snapping only changes it for a jump within half a step of half the box. | Deciding which dumps need counting and which axes wrap, and giving the counter each frame in turn, starting with the archive's last for `append`. A longer move is miscounted with no warning. |
| Thinning | Given how many frames came before a batch, just the dump's frames 1, N+1, 2N+1 and so on are kept from it, unchanged and in order. The dump's first is always kept, and all are if N is 1. The count of kept frames that have a skipped one after them is exact, and `append` only goes on from a frame beyond the count that it read. | Counting the frames before each batch, checking the skipped ones and counting their crossings, and keeping that count in the archive. |
| Restarts | Frames come off a stretch's end for just as long as their time step is at or after the dump's first, so none with an earlier one is lost, nor any from before a reset in that stretch. It's refused just if it would go back over such a reset, or one of the time steps that it has to compare isn't known. | Reading time steps, going back from one stretch to another, the other refusals, and copying the frames that stay. |
| Bundles | Every atom is in exactly one, and an archive in which that isn't so is refused. | That partners are bonded, that molecules stay together, and which place in a frame belongs to which atom. |
| Predictors | A group takes no more bytes than it would with any other offered predictor. Its remainders go the shorter way around the box. | Which atoms form a group, and that each predictor's formula is what its name says. A wrong formula would cost space, but not accuracy. |
| Chunks | Any span of frames decodes to exactly the cells, copies of the box, image flags and rows that were encoded, so no error can build up. That covers the bit-packing and bonded atoms' sums. A chunk is refused if any of its atoms has an impossible position in those frames, and one that was encoded from possible positions is accepted. | The file around the chunks: its index, headings, labels and checksums, and choosing which chunks to read. |
| Order | An atom that changed its place in the dump gets the row that was stored for it. Atoms are sorted by their rows, and keep their own labels. A frame is refused unless each atom that was asked for has a row to itself. | Picking out a molecule's atoms, calling those steps for each frame, and sharing its lines among cores. |
| Printing | A row is its atom's labels, restored coordinates and image flags, whether the fast code or the general code prints it. | Rows with other columns or another order of them, and grids with more than four decimal places. Their numbers are written by the proved code. |

The scanner's vector stages, and the code that divides an archive's labels among its atoms, are also
proved not to panic. What they need from their callers is proved, or else checked on every call.
