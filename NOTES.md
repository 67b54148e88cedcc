# Notes

## Open questions about the spec
None.

## Rules that must always hold
The only exceptions are the limits that README.md gives.

1. Every coordinate comes back within half a grid step of where it was, however long the run. For one
   that stands for a wall (see README.md), that's measured from the wall.
2. My atoms come back the same whether a wall such as 31.1 is written short or as LAMMPS writes it,
   and none changes sides.
3. My atoms come back in the order that I gave them, in every frame.
4. No boundary crossing is gained or lost, even in the frames that `--every` skips, and even if I append
   later.
5. Each group uses whichever offered predictor takes the fewest bits.
6. An archive has exactly the frames that I asked for, in their order. `--salvage` keeps every whole
   frame and nothing of an unfinished one, and `--every N` keeps numbers 1, N+1, 2N+1 and so on of those.
7. A run that's stored job by job unpacks exactly as if the frames that were kept had been packed in
   one go.
8. One frame or one molecule is exactly that part of the whole run, and comes without reading it all.
9. Bad input is refused, and is never turned into wrong positions. That goes for a damaged archive, a dump
   that can't be kept faithfully, and a bonds file that gives its count and is cut short within its bonds.
10. No command costs me a file or a frame that I didn't ask it to replace. If one is refused, fails or
    is killed, the file that it was writing is either just as it was or has the whole result.
11. Archives that I already have still open, and give exactly what they gave.

## Other rules
### The grid and the box
- The grid's points are the multiples of its step, and a tie goes up. A step is from 0.00000001 to
  1000, with at most eight decimal places.
- Coordinates and walls have to be between -1e9 and 1e9, and so does the number that a wall stands for.
  Zeros at a number's end don't count as places. A coordinate only stands for a wall of its own axis.
- The box has to be from one to about a billion grid steps wide. It may be flatter along an axis that
  doesn't wrap.
- An axis wraps if its boundary is `pp` or `p`, or the box names none. It doesn't if its boundary is
  made of `f`, `s` and `m`. Any other boundary is refused.
- Coordinates are never rewrapped: one that was outside the box comes back outside it.
- Where crossings are counted, a jump of exactly half the box isn't one.

### Dumps
- Every frame has to have the first frame's atoms and columns. A dump's last line has to end with a
  newline, since otherwise its last number may have been cut short.
- A heading may begin with any items, such as `ITEM: UNITS`. One that has an item twice, or in the
  middle of a line, is refused, since that's what a restart leaves after a frame that was cut short.
  But `ITEM: ATOMS` is accepted at the end of the box's last line, and comes back on a line of its own.
- For `--salvage`, a last frame is unfinished if it ends before the newline of the last row that its
  own heading promises. It's left out whatever else is wrong with it, unless it runs into another
  heading. A last line that could belong to either counts as the unfinished frame's. Anything after a
  whole frame that can't be the start of a heading is still refused.
- Labels, time steps and the box's lines come back as they were written. Coordinates come back with no
  exponent or trailing zeros, with one space between columns, and lines end with LF.
- Messages count frames and rows from 1.

### Molecules, bonds and predictors
- Without a `mol` column, a molecule is the atoms that bonds connect, and molecules are numbered from 1
  in the order of their first atoms.
- Neither a bond between molecules nor one to an atom that isn't in the dump gives a partner.
- A bonds file's count may be on any line before its Bonds section, even the title, and may have a
  sign. If there are several, each has to be right. A file that has the wrong count and also lacks its
  last newline gets one message that says both, in which the unfinished line counts as a bond.
- Every group is offered its last position and steady motion. A group whose atoms all have a bonded
  partner is also offered the partner's position and its motion.

### Appending
- A time step is what follows `ITEM: TIMESTEP`. It may have a sign, and has to fit in 64 bits, as
  LAMMPS's do. `append` needs the dump's first and the archive's last. `--restart` also needs those of
  the frames that it takes off, the last that it keeps and the last that it adds, even with no overlap.
- An appended dump has the archive's columns in the archive's order. A `mol` column that's dropped
  isn't read.
- `append` checks every checksum, even in frames that it takes off, but only decodes the stretch that
  it goes on from. Earlier stretches keep their sizes, whatever `--stretch` is.
- Only an archive with counted crossings and a skipped frame has the mark that stops `append`. For that,
  crossings are counted whenever it has just `x y z`, even if its box doesn't wrap, since a later frame's
  may. A frame that `--salvage` left out wasn't skipped.
- `append` takes its archive to have changed if it has another size or modification time, as after
  `cp` or `touch`. A run that has waited ten seconds for a lock says so, and goes on waiting.

### Outputs and damage
- An output replaces a file of the same name, unless that's one of the inputs. `append` replaces its
  archive too, so other hard links keep the old one, and the dump can't be the archive.
- `unpack` to standard output stops at the first damaged part, after printing the stretches before it.
  Its line about an incomplete dump goes to a pipe or a device that `-o` names too. `pack` and `append`
  refuse that line even if more frames follow it.
- `unpack` refuses a chunk in which any atom has an impossible position in the frames that were asked
  for, even with `--molecule` for another atom. It also refuses a frame in which the atoms that were
  asked for don't each have a row. `info` refuses whatever `unpack` would.
