# Reviews

## 2027-01-07, at 77826d2
Two bugs, both of which lose data when an archive is replaced. The examples use the water.dump that
`python3 demo/water.py` makes.

### Bugs
**1. Repacking a damaged archive in place loses frames that could still be read.** Piping an archive
back into itself is the obvious way to thin it, or coarsen its grid, when a quota is full.

    ptq pack water.dump -o run.ptq --grid 0.001
    printf X | dd of=run.ptq bs=1 seek=600000 conv=notrunc    # spoils frames 33 to 64
    ptq unpack run.ptq --frame 100                            # still works
    ptq unpack run.ptq | ptq pack - -o run.ptq --grid 0.001 --every 2

- Right: run.ptq stays as it was. By rule 6, a damaged archive "never costs me a file that I already had".
- Seen: `unpack` reports the damage, but `pack` exits with 0 and replaces run.ptq with 16 frames, all from
  the first 32. Frames 65 to 100 are gone for good. NOTES.md says that `unpack` prints the stretches before
  the damage, but gives no such limit on rule 6.

**2. An append silently destroys an archive that was packed under that name while it ran.** That takes
an append that's still running, such as one that reads a job's output from a pipe.

    head -n 3009 water.dump > first.dump; tail -n +3010 water.dump > rest.dump
    ptq pack first.dump -o run.ptq --grid 0.1
    (sleep 2; cat rest.dump) | ptq append run.ptq - &
    sleep 1; ptq pack other.dump -o run.ptq --grid 0.1    # any run with other atoms
    wait; ptq info run.ptq

- Right: run.ptq has the other run, or else that `pack` fails. One after the other, in either order, the
  two commands would leave the other run there. An append is only meant to add frames.
- Seen: both exit with 0 and say nothing. run.ptq has the 100 frames of water, and the other run is lost,
  though its `pack` had reported success.

### For the owner to decide
Each of these was seen. The grid is 0.1, and the box is 0 to 10, unless it says otherwise.
1. **Should `append` refuse or warn after `--every`, where crossings are counted?** This is NOTES.md's open
   question. An atom moves 2 along x in each step. Pack steps 0 to 9 with `--every 5` and append from
   step 10: its `ix` there is 1, and should be 2. `--restart` can even spoil a flag that was right.
   Restart from step 5 instead, and that frame's `ix` goes from 1 to 0, though it's the same frame.
2. **Should a plain `unpack` of a thinned archive warn that it leaves out the crossings?** They can't be
   worked out again from the frames that were kept. Pack steps 0 to 11 of that atom with `--every 5`, and its
   flags are 0, 1 and 2. After `unpack | pack -` without `--images`, they're 0, 0 and 0.
3. **Should crossings be counted relative to a box that shrinks or moves?** An atom that's only carried along
   can gain one, with no warning. With the box going from 0..100 to 0..60 and `x` from 90 to 54, `ix`
   becomes 1. So it does with the box going from 0..10 to -6..4 and `x` from 9 to 3. That follows NOTES.md's
   "shortest way", and takes a large change between two frames.
4. **Should `--salvage` keep a dump that has zero bytes after a whole frame,** as a crash can leave? It's
   refused, as NOTES.md says, with "its last line is cut short" and the whole frame's number. If the zeros
   begin within a row, the frames before it are salvaged.
5. **Should other signals remove an unfinished output?** SIGXCPU, SIGUSR1 and SIGUSR2, which batch
   systems send at a time limit, leave the hidden file using quota, and so does SIGQUIT. NOTES.md only
   names SIGKILL and a power loss.
6. **Should a bonds file be refused if none of its bonds is between the dump's atoms?** One from another
   system is accepted without a word. With no `mol` column, every atom is then its own molecule.
7. **Should `--molecule` work after a `mol` column that changes was dropped?** The refusal advises
   `--drop`, and `--molecule` then gives the first frame's members in every frame.

The limits that the owner has settled are as README.md gives them: a mix of two archives, a wall from ten
million up, and the drift and the rare refusal for a wall with over nine places.

### Noticed, but not bugs
- With `--stretch 1024`, a file whose frames vary in size by a few KB packs more slowly than the same bytes
  from a pipe. A drifting cluster of 5,000 atoms (9.6 GB) took 67 s, against 22 s by pipe and 17 s at the
  usual stretch. On 0.3 GB of it, `--every 10` took about 10% longer than keeping every frame.
- A 2 GB `dump local` file, which has no `ITEM: ATOMS`, took 2 GB of memory before it was refused.

### Tried, with nothing found
- 3,293 random runs against a separate model in exact decimals: 0 to 8,200 atoms, odd columns, ids and number
  formats, CRLF, shuffled rows, breathing boxes, bonds, `--every`, `--salvage`, `--frame`, `--molecule` and
  `--images`. Chains of appends and restarts gave the one-go archive byte for byte.
- Three randomly changed copies of each of those dumps, which got the same verdict by file, by pipe and
  with `--every 3`. None caused a panic.
- Two million atoms in one star or chain, a million frames, the finest grid and the edges of `--every`.
- Links, `/dev/stdout`, named pipes, a full device, a file size limit, `nohup` and swapped operands. Pipes and a
  second append that had to wait 400 s. A dump emptied or replaced, and an archive emptied, while being read.

There's still no dump from real LAMMPS here.
