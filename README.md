# ptq: particle trajectories within quota

Compresses the paths of atoms in a wraparound box, from LAMMPS text dumps. It snaps coordinates to a
grid that you choose. Then, for each group of atoms and stretch of time, it predicts them from their
last position, steady motion or a bonded partner, whichever takes the fewest bits, and bit-packs what
remains. One frame or molecule can be had without reading the rest.

    stet build -o ptq
    python3 demo/water.py    # makes a toy run: water.dump (12.6 MB) and water.data

    ./ptq pack water.dump -o water.ptq --grid 0.001 --bonds water.data    # 1.2 MB, or 5.0 by gzip
    ./ptq info water.ptq                                                  # also checks for damage
    ./ptq unpack water.ptq -o restored.dump
    ./ptq unpack water.ptq --frame 50 --molecule 7

Make a dump with `dump 1 all custom 100 run.dump id mol type x y z ix iy iz`, for example. It needs
`id`, and either `x y z` or `xu yu zu`. The box is rectangular, and may change size. The atoms may
come in a new order in each frame. Other columns are stored once, so they can't change. If a
dump has both kinds of coordinate and no image flags, drop `x`, `y` and `z` to keep its crossings.

| Option | |
|-|-|
| `pack --bonds FILE` | A LAMMPS data file. Without its bonds, no atom has a partner. |
| `pack --drop COLUMN` | Leaves out a column that changes, such as `vx`. |
| `pack --every N` | Keeps only the dump's frames 1, N+1, 2N+1 and so on. N is from 1 to 1000000000. |
| `pack --stretch N` | Stores N frames together, and not 32. Fewer take less memory and more disk. |
| `pack --salvage` | If the dump ends partway through a frame, leaves that out and says so. There has to be a whole one. |
| `unpack --images` | Adds the crossings as `ix iy iz`, if the dump had only `x y z`. |

A bare Bonds section will do for `--bonds`. But if a line before it gives a count, such as `4 bonds`, it
has to have exactly that many, including those to atoms that aren't in the dump. A file that ends on a
bond's line with no newline is refused too, since its last id may be cut short.

`pack -` reads standard input. The exit code is 1 for a bad dump, bonds file or archive, 2 for a bad
command line, and 3 if a file can't be read or written. src/archive.stet describes the format.

If `unpack` has printed frames, and then finds damage or can't read on, it ends with the line below.
`pack` and `append` refuse such a dump, even with `--salvage`.

    ERROR: this dump is incomplete, since ptq couldn't read all of its archive

On four cores, with 100,000 atoms and 1,000 frames (a 4.4 GB dump that's in the system's cache):

| | In order of id | Shuffled every few frames | Memory |
|-|-|-|-|
| `pack` | 1.6 s | 2.1 s | 90 MB |
| `info` | 0.2 s | 0.3 s | 70 MB |
| `unpack -o`, which mostly waits for the disk | 2.2 s | 2.5 s | 85 MB |
| One frame | 12 ms | 17 ms | 25 MB |
| One molecule | 5 ms | 6 ms | 15 MB |

Memory doesn't depend on a run's length, apart from a small index. A million atoms take 0.6 GB.
Those times are for a regular file whose lines have the id and other labels, then `x y z` of up to
seven digits, and then any image flags. Other lines take several times as long. So do image flags
beyond 63, atoms more than three boxes away and boxes over four million steps wide, which also take
about three times the memory.

## Keeping fewer frames
    ./ptq pack water.dump -o water.ptq --grid 0.001 --every 10

`--every` goes by a frame's place in the dump, and not by its time step, so the last frame may be
skipped. `unpack --frame`, `info` and `--stretch` count the frames that were kept, from 1.

The skipped frames are still read. A fault in one is refused, with its number in the dump, and
`--salvage` reports an unfinished one. Crossings are counted through them, so `unpack --images` gives a
kept frame the flags that it has in the whole run, however far its atoms have gone since the last.
Thinning takes no longer than packing every frame, and memory doesn't grow with N.

Only `pack` has the option. `append` adds every frame, even to a thinned archive. But where crossings
are counted, it refuses to go on from a frame if the next was skipped, with or without `--restart`. So
to append later, dump image flags or `xu yu zu`, or choose an N that keeps the dump's last frame. The
archive has a mark for such frames, and a ptq from before there were marks takes it to be damaged.

## A run of several jobs
    ./ptq pack job1.dump -o run.ptq --grid 0.001 --salvage
    ./ptq append run.ptq job2.dump --salvage --restart

`append` adds a dump's frames to the end of an archive, and takes `-`, `--drop`, `--stretch` and
`--salvage` as `pack` does. The grid, bonds and molecules stay the archive's, and counted crossings go on
from its last frame. The dump needs the archive's columns, atoms and labels, and its first time step has
to be later than the archive's last. With the same `--stretch` throughout, the archive is the one that
`pack` would have made in one go (but see Limits).

With `--restart`, frames are first taken off the archive's end for as long as their time step is at or
after the dump's first. That's refused if no frame would be left, or if the last frame that's added has
an earlier time step than the archive's last. It's also refused if a frame that would come off has a
later time step than the archive's next frame, as after a `reset_timestep`. A reset can't be told from
an old overlap of two jobs, so both are refused. Equal time steps are fine.

`append` checks the archive as it copies it, and only replaces it once the copy is whole, so it needs
room for both. Adding 100 frames of 100,000 atoms to a 400 MB archive takes about a second, and the
memory that `pack` would. The index adds about 45 bytes of memory for each stretch.

Appends to one archive take turns. If anything else replaces, changes or removes the archive while an
append is at work or waiting for its turn, the append exits with 1 and leaves that name alone.

## Walls
An atom comes back on its own side of each wall. A low wall is inside its box, and a high one is outside.
- If the nearest grid point is through a wall, the atom comes back half a step short of it.
- A wall with more than nine decimal places stands for the shortest decimal that reads as the same
  64-bit float, so LAMMPS's `3.1100000000000001e+01` is 31.1. The box's other copies are measured from that.
- A coordinate with more than nine places that reads as the same float as one of the box's own walls
  stands for that wall's number.

## Limits
- A wall may still have more than nine places, as 8.397980956912537 does. Atoms keep their sides of it,
  but the box's other copies are measured from it rounded up at nine, so their walls can be off by a
  billionth for each box that they're away. And if it's less than a billionth below the midpoint of two
  grid points, an atom in that sliver can't be kept: the dump is refused, and needs another grid.
- A box that's flatter than a step, along an axis that doesn't wrap, is taken to be one step wide, so
  its atoms may come back past its high wall.
- From ten million up, a wall as LAMMPS writes it has at most nine places, and is taken literally.
- Where crossings are counted, the jump into an appended dump is measured from where the archive has the
  atom. If that jump is within half a step of half the box, it may count differently than in one go.
- An older thinned archive has no mark, so `append` goes on from any of its frames, though the ones
  that were skipped after it are gone. An atom that has moved half the box or more since that frame can
  be miscounted.
- An `unpack` that's killed or runs out of memory can't say that its dump is incomplete. If that ends
  between frames, or with `--salvage`, it's accepted. So it's safest to repack to another name.
- `append` last looks at its archive just before it replaces it, and a `mv` or `rm` in that instant is
  undone. On a disk without locks, so is another ptq's save. There appends don't take turns either, so
  the later to finish is refused. An older ptq takes other locks, so don't run it beside this one.
- An append that's waiting for its turn misses a replacement that comes just as the turn passes to it,
  or while it's suspended. It then goes on as if it had been started after that.
- A run that's killed leaves a hidden file, `.NAME.*.saving~`. The next run that writes NAME removes
  all of those, but they may stay on a disk without locks, or in a folder that you can't list.
- A mix of two archives isn't noticed if they meet exactly at a section's edge and their sections have
  the same sizes, as when a copy over an older archive stops there. A checksum covers a section's bytes
  and offset, but not which archive it's from.

## What's proved
Each stage in the table has its own proof, which covers its fast code too. Handing data from one stage
to the next is only tested, so no rule is proved all the way from a dump to an archive and back. Finding
a dump's frames, salvage, reading bonds and saving files are also only tested. Most of the proofs say
what a step gives if it finishes, so they don't rule out a panic.

A *usual line* has its labels, then `x y z` and any image flags, with single spaces and at most nine
places. A *bundle* is up to 128 atoms that are stored together, and a *chunk* is one bundle over one
stretch. A chunk's atoms that have a bonded partner are one *group*, and the rest are another.

| Stage | Proved | Where the proof stops |
|-|-|-|
| Numbers | A coordinate's text is read exactly, rounded down at nine places. What's written reads back as the same number, if it's under a billion. | |
| Lines | A usual line that the fast scanner takes gives its atom the same row, snapped coordinates and flags as the general parser does. | Other lines, finding an atom by its id in the parser, noticing a missing or repeated atom, and that storing a line leaves other atoms alone. |
| Walls | A wall or a coordinate with at most nine places is taken as it's written. If a longer coordinate is accepted, it's taken as its own number or as a wall that's the same float, and is rounded to nine places. | Finding a wall's shortest decimal, noticing that a coordinate is the same float, and choosing which way to round it. |
| The grid | A coordinate that's snapped and restored is within half a step of where it was, and on the same side of every wall. One that was on the grid doesn't move. The vector code snaps to the same cells. | Reading the box from a heading. The walls here are rounded up at nine places, and a flat box is widened (see Limits). |
| Crossings | Where they're counted from `x y z`, the count is right for a run of any length, if the atom never moved as far as half the box between frames. Being carried by a box that shrinks or shifts counts as moving. A count that doesn't fit in 32 bits is refused. For `append`, the count goes on from the stored flags, and snapping only changes it for a jump within half a step of half the box. | Deciding which dumps need counting and which axes wrap, and giving the counter each frame in turn, starting with the archive's last for `append`. A longer move is miscounted with no warning. |
| Thinning | Given how many frames came before a batch, just the dump's frames 1, N+1, 2N+1 and so on are kept from it, unchanged and in order. The dump's first is always kept, and all are if N is 1. The count of kept frames that have a skipped one after them is exact, and `append` only goes on from a frame beyond the count that it read. | Counting the frames before each batch, checking the skipped ones and counting their crossings, and keeping that count in the archive. |
| Restarts | Frames come off a stretch's end for just as long as their time step is at or after the dump's first, so none with an earlier one is lost, nor any from before a reset in that stretch. It's refused just if it would go back over such a reset, or one of the time steps that it has to compare isn't known. | Reading time steps, going back from one stretch to another, the other refusals, and copying the frames that stay. |
| Bundles | Every atom is in exactly one, and an archive in which that isn't so is refused. | That partners are bonded, that molecules stay together, and which place in a frame belongs to which atom. |
| Predictors | A group takes no more bytes than it would with any other offered predictor. Its remainders go the shorter way around the box. | Which atoms form a group, and that each predictor's formula is what its name says. A wrong formula would cost space, but not accuracy. |
| Chunks | Any span of frames decodes to exactly the cells, copies of the box, image flags and rows that were encoded, so no error can build up. That covers the bit-packing and bonded atoms' sums. A chunk is refused if any of its atoms has an impossible position in those frames, and one that was encoded from possible positions is accepted. | The file around the chunks: its index, headings, labels and checksums, and choosing which chunks to read. |
| Order | An atom that changed its place in the dump gets the row that was stored for it. Atoms are sorted by their rows, and keep their own labels. A frame is refused unless each atom that was asked for has a row to itself. | Picking out a molecule's atoms, calling those steps for each frame, and sharing its lines among cores. |
| Printing | A row is its atom's labels, restored coordinates and image flags, whether the fast code or the general code prints it. | Rows with other columns or another order of them, and grids with more than four decimal places. Their numbers are written by the proved code. |

The scanner's vector stages, and the code that divides an archive's labels among its atoms, are also
proved not to panic. What they need from their callers is proved, or else checked on every call.

## What's only tested
- The jobs in the last column above, and the whole way from a dump to an archive and back: atom
  order and image flags come back exactly, and errors don't grow over 40,000 frames.
- Archives and dumps are byte for byte those of a slow, plain version (src/plain.tests).
- Atoms keep their sides and come back the same, however the walls are written. An archive from when
  long walls were taken literally still gives what it gave.
- The scanner reads a whole frame as the parser does, and usual lines do take the fast paths.
- A frame or a molecule matches that part of the whole run, and needs only its own chunks.
- A run that's stored job by job, with or without restarts, gives the archive that it would in one go,
  apart from the limit on one jump. An older archive can be added to.
- Appends take turns, and leave alone a name that `pack`, `unpack -o`, `mv`, `cp` or `rm` has changed.
- With `--every`, the archive has just the frames that were asked for, with the whole run's crossings,
  and a fault in a skipped frame is refused. Later appends and restarts keep those crossings or are refused.
- Wherever a dump is cut, `--salvage` keeps just its whole frames, and it refuses earlier faults.
- Otherwise a dump that's inconsistent, or is cut short within a frame, is refused, even if more frames
  follow. So is an archive that's cut short or has a changed byte: each part's checksum is checked
  whenever that part is read, and `append` reads them all.
- What `unpack` prints before it finds damage or a read fails is refused by `pack` and `append`.
- A bonds file that's cut within a bond's line is refused, and so is one that doesn't match its count.
- After a kill, a power loss or a failing disk, the output is the old file or the whole new one.
  That goes for `append`'s archive too, which a refusal leaves as it was.
  Ctrl-C, SIGTERM and SIGHUP stop the work soon, and leave no unfinished file. What killed runs left
  for an output is removed by the next, and no other file is.
