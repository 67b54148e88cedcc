# Notes

## Open questions about the spec
- **Which file format?** The spec names none. The program reads and writes LAMMPS text dumps, since
  they have the box, the molecules and the boundary crossings in them, and takes bonds from a LAMMPS
  data file. The box has to be rectangular.
- **What if snapping would carry an atom through a wall?** That would add a crossing that never
  happened. Such an atom comes back half a step short of the grid point, on its own side of the wall.
- **Which predictors are offered?** Every group is offered its last position and steady motion. A
  group whose atoms all have a bonded partner is also offered the partner's position and its motion.

## Rules that must always hold
1. Every coordinate comes back within half a grid step of where it was, however long the run.
2. My atoms come back in the order that I gave them, in every frame.
3. No boundary crossing is gained or lost.
4. Each group uses whichever offered predictor takes the fewest bits.
5. One frame or one molecule is exactly that part of the whole run, and comes without reading it all.
6. A damaged archive, or a dump that can't be kept faithfully, is refused. It's never turned into
   wrong positions, and never costs me a file that I already had.
