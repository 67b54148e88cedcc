# Reviews

## 2027-01-07, at 77826d2
Two bugs, both of which lose data when an archive is replaced. The examples use the water.dump that
`python3 demo/water.py` makes.

### Bugs
**1. Repacking a damaged archive in place loses frames that could still be read.** Piping an archive
back into itself is the obvious way to thin it, or coarsen its grid, when a quota is full.

    ptq pack water.dump -o run.ptq --grid 0.001
    printf X | dd of=run.ptq bs=1 seek=600000 conv=notrunc    # spoils frames 33 to 64
    ptq unpack run.ptq --frame 100                            # still works
    ptq unpack run.ptq | ptq pack - -o run.ptq --grid 0.001 --every 2

- Right: run.ptq stays as it was. By rule 6, a damaged archive "never costs me a file that I already had".
- Seen: `unpack` reports the damage, but `pack` exits with 0 and replaces run.ptq with 16 frames, all from
  the first 32. Frames 65 to 100 are gone for good. NOTES.md says that `unpack` prints the stretches before
  the damage, but gives no such limit on rule 6.

**2. An append silently destroys an archive that was packed under that name while it ran.** That takes
an append that's still running, such as one that reads a job's output from a pipe.

    head -n 3009 water.dump > first.dump; tail -n +3010 water.dump > rest.dump
    ptq pack first.dump -o run.ptq --grid 0.1
    (sleep 2; cat rest.dump) | ptq append run.ptq - &
    sleep 1; ptq pack other.dump -o run.ptq --grid 0.1    # any run with other atoms
    wait; ptq info run.ptq

- Right: run.ptq has the other run, or else that `pack` fails. One after the other, in either order, the
  two commands would leave the other run there. An append is only meant to add frames.
- Seen: both exit with 0 and say nothing. run.ptq has the 100 frames of water, and the other run is lost,
  though its `pack` had reported success.

### For the owner to decide
Each of these was seen. The grid is 0.1, and the box is 0 to 10, unless it says otherwise.
1. **Should `append` refuse or warn after `--every`, where crossings are counted?** This is NOTES.md's open
   question. An atom moves 2 along x in each step. Pack steps 0 to 9 with `--every 5` and append from
   step 10: its `ix` there is 1, and should be 2. `--restart` can even spoil a flag that was right.
   Restart from step 5 instead, and that frame's `ix` goes from 1 to 0, though it's the same frame.
2. **Should a plain `unpack` of a thinned archive warn that it leaves out the crossings?** They can't be
   worked out again from the frames that were kept. Pack steps 0 to 11 of that atom with `--every 5`, and its
   flags are 0, 1 and 2. After `unpack | pack -` without `--images`, they're 0, 0 and 0.
3. **Should crossings be counted relative to a box that shrinks or moves?** An atom that's only carried along
   can gain one, with no warning. With the box going from 0..100 to 0..60 and `x` from 90 to 54, `ix`
   becomes 1. So it does with the box going from 0..10 to -6..4 and `x` from 9 to 3. That follows NOTES.md's
   "shortest way", and takes a large change between two frames.
4. **Should `--salvage` keep a dump that has zero bytes after a whole frame,** as a crash can leave? It's
   refused, as NOTES.md says, with "its last line is cut short" and the whole frame's number. If the zeros
   begin within a row, the frames before it are salvaged.
5. **Should other signals remove an unfinished output?** SIGXCPU, SIGUSR1 and SIGUSR2, which batch
   systems send at a time limit, leave the hidden file using quota, and so does SIGQUIT. NOTES.md only
   names SIGKILL and a power loss.
6. **Should a bonds file be refused if none of its bonds is between the dump's atoms?** One from another
   system is accepted without a word. With no `mol` column, every atom is then its own molecule.
7. **Should `--molecule` work after a `mol` column that changes was dropped?** The refusal advises
   `--drop`, and `--molecule` then gives the first frame's members in every frame.

The limits that the owner has settled are as README.md gives them: a mix of two archives, a wall from ten
million up, and the drift and the rare refusal for a wall with over nine places.

### Noticed, but not bugs
- With `--stretch 1024`, a file whose frames vary in size by a few KB packs more slowly than the same bytes
  from a pipe. A drifting cluster of 5,000 atoms (9.6 GB) took 67 s, against 22 s by pipe and 17 s at the
  usual stretch. On 0.3 GB of it, `--every 10` took about 10% longer than keeping every frame.
- A 2 GB `dump local` file, which has no `ITEM: ATOMS`, took 2 GB of memory before it was refused.

### Tried, with nothing found
- 3,293 random runs against a separate model in exact decimals: 0 to 8,200 atoms, odd columns, ids and number
  formats, CRLF, shuffled rows, breathing boxes, bonds, `--every`, `--salvage`, `--frame`, `--molecule` and
  `--images`. Chains of appends and restarts gave the one-go archive byte for byte.
- Three randomly changed copies of each of those dumps, which got the same verdict by file, by pipe and
  with `--every 3`. None caused a panic.
- Two million atoms in one star or chain, a million frames, the finest grid and the edges of `--every`.
- Links, `/dev/stdout`, named pipes, a full device, a file size limit, `nohup` and swapped operands. Pipes and a
  second append that had to wait 400 s. A dump emptied or replaced, and an archive emptied, while being read.

There's still no dump from real LAMMPS here.

## 2027-01-08, at 4496634
A second review of the same code, which looked where the first didn't. It found three small bugs, none of
which loses data or gives a wrong position. The first review's two are worse, and haven't been mended.
The numbers go on from that review's, and water.dump is the same.

### Bugs
**3. A killed `pack` can leave a hidden file that later runs don't remove.** That takes two packs to one
name at once, as when a job is submitted twice, with the later one killed.

    (cat water.dump; sleep 2) | ptq pack - -o run.ptq --grid 0.001 &
    sleep 1; (cat water.dump; sleep 3) | timeout -s KILL 2 ptq pack - -o run.ptq --grid 0.001
    wait; ptq pack water.dump -o run.ptq --grid 0.001; ls -lA

- Right: no hidden file is left. NOTES.md says that "the next run with the same output removes" it.
- Seen: `.run.ptq.*-2.saving~` is still there, and stays after an `append` too. It takes 1.1 MB of quota,
  beside a 1.3 MB archive. Three larger packs that were killed together left 330 MB after two more runs.

**4. A very wide box is refused, for a reason that isn't true.** Few users will have such a box.

    head -n 3009 water.dump | sed '6c -6e8 6e8' | ptq pack - -o wide.ptq --grid 10

- Right: it's packed. Its walls are between -1e9 and 1e9 and it's 120 million steps wide, so it's within
  both of NOTES.md's limits.
- Seen: exit 1, with "the box has to be from 1 to 1073741823 grid steps wide". `--grid 1000` doesn't help.
  Walls at ±5.7e8 are accepted, and ±5.8e8 aren't.

**5. `ITEM: ATOMS` is accepted in the middle of a line.** I found no way for this to do harm.

    head -n 3009 water.dump | sed '8{N;s/\n//}' | ptq pack - -o joined.ptq --grid 0.1

- Right: exit 1. NOTES.md says that a heading with an item "in the middle of a line, is refused".
- Seen: exit 0. `unpack` puts the missing newline back.

### For the owner to decide
Each of these was seen. The grid is 0.1, and the box is 0 to 10, unless it says otherwise.

8. **Should `--restart` refuse to take off frames later than any that it adds?** It only compares the
   archive's last time step, which isn't the greatest after a `reset_timestep`. Pack steps 0, 100 … 1000
   and then 100, 200, 300, and append steps 100 to 400 with `--restart`. The archive is left with 0 to 400,
   so ten frames from before the reset are lost as well, without a word. That follows README.md.
9. **Should `unpack` and `info` refuse to print into their own archive?** `unpack run.ptq >> run.ptq` exits
   with 0, and the archive is then refused as damaged until the added text is cut off. So it is with `info`.
10. **Should the advice to `--drop` a column warn when that column has the crossings?** It does for all of
    `xu yu zu`, but not for `xu` alone or for `xsu ysu zsu`. With `x` going from 1 to 2 and `xu` from 1 to 12,
    the refusal says "--drop leaves it out". After that, `ix` is 0, though the dump showed a crossing.
11. **Should `append` warn of a gap in the time steps, where crossings are counted?** An atom starts at 1
    and moves 2 in each step. Pack steps 0 to 2, forget the job with 3 to 5, and append step 6. Its `ix` is 0,
    and should be 1. The forgotten job is then refused, even with `--restart`.
12. **Should repacking on the same grid leave every atom where it is?** With the low wall at 0.01, an `x` of
    0.02 comes back as 0.05. After `unpack | pack -` it's 0.1, which is 0.8 of a step from where it began.
    Each pack keeps its own half step.
13. **Should a second Bonds section be refused?** If two bare sections are joined, as by `cat`, the second is
    ignored without a word. With no `mol` column, `--molecule` then gives one atom of a bonded pair.
14. **Should a dump with only `ix iy` be usable,** as a slab's might be? It's refused even if both are dropped.

### Tried, with nothing found
- 11,503 random runs at the limits, checked in exact numbers: odd grids from 1e-8 to 1000, boxes from one step
  to a billion, walls near 1e9, atoms on walls and many boxes away, 64-bit ids and molecules, and 32-bit flags.
- 45,228 archives with changed bytes and mended checksums. Nothing panicked, and `info` agreed with `unpack`.
- A 5 GB archive, which was appended to and came back byte for byte, as did three million frames with
  `--stretch 1`. On 2,000 frames of 100,000 atoms, neither time nor memory grew with `--every`.
- Builds from before tuning (0e4e523) and before `--every` (85af69a), which gave the same archives and dumps.
- Ctrl-C, SIGTERM and SIGHUP sent to a whole pipeline, 270 times. The old archive always stayed.
- Appends with failing system calls: a quota that's full at a write, a sync or the rename, failed reads, and
  no locks. The archive was always the old one or the whole new one.
- A dump that's still being written, closed and non-blocking standard streams, sockets, one core, odd file
  names, options in any order, and two archives joined by `cat`.
