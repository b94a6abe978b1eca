# Notes

## Rules that must always hold
1. The energy never rises from one accepted step to the next.
2. A mesh with a collapsed or inside-out triangle is refused, and no step makes one, from the flat
   pattern to the saved shape. If no such way to the places is found, the run is refused.
   - A triangle has collapsed if its height in the mesh is at most 1/10,000 of its longest side, or
     if a step leaves it 1/1,000 of its flat area.
   - A step turns a triangle inside out if it turns its face by a right angle or more, or folds it
     through a neighbor, even for a moment as the points move in straight lines. Any amount of
     turning is fine if it's spread over several steps.
   - Rounding by `--decimals` counts as one more step. Neither that nor the places may leave two
     neighboring triangles within 1/10,000 of a radian of shut, as they are if their far corners are
     given one place.
3. A piece that could fall or spin is refused, and I'm told which one it is. That's judged by where
   its pins are held. Two pins, or one straight row of them, are too few, even if the row is level.
4. A run is only called settled if the forces on every free point balance, and the pulls on the pins
   add up to the weight. Their sum, as a vector, is within 1/10,000 of it, whatever the tolerance.
   That's for the whole cloth, and not for each piece.
5. A pinned point never moves: in every saved shape, settled or not, rounded or not, each pin is
   exactly at its place, to the last digit.
6. The same input always gives the same drape, even where the cloth could topple either way.
7. Taut cloth is as stiff as I said, in every direction, whichever way its mesh runs. In ordinary
   fabrics and with edges of 10 to 40 mm, a band's sag and inward pull are within 5% of theory, and
   a hanging strip lengthens as a rod does, to within 10%.
8. Cloth is as stiff to bend as I said, whichever way a regular mesh runs. In the examples' fabric,
   with about 20 triangles or more along the overhang, the cantilever test gives 40° to 46° on nearly
   equilateral triangles, halved squares, and halved oblongs up to five to one.
9. Cloth whose places fit its flat pattern, each to within a millimeter, is hung without a snarl,
   wherever the pattern lies.
10. `--decimals N` changes only the coordinates in drape.obj, and none by more than half a unit of the
    Nth decimal. The exit code, the summary, pins.csv and energy.csv are the same as without it.

## Other rules
### Reading the input
- Weight and both stiffnesses have to be above zero.
- Sizes and figures that would overflow a float from the start are refused. So are places that are so
  far from the pattern that rounding would distort a triangle by 1/10,000 of its height.
- If an option other than `--pins` or `--places` is given twice, the last one counts. A second
  `--places` is refused even if it names the same file.
- Textures, normals and groups in the mesh are ignored, and aren't copied to the draped shape.
- Triangles that overlap without sharing an edge count as a collision, and are ignored.
- The triangles that are named as inside out are those in the minority in their piece. Only the first
  flaw in a mesh is reported.
- Cloth that meets at a single point is two pieces, and each needs its own pins. A pin at the shared
  point counts for both.
- Pins are in one line if they're within 1/10,000 of their piece's size of it.
- In a file of places, a row of empty cells counts as blank, and spaces around a cell are ignored. A
  point that's listed twice is refused even if both rows agree.

### Hanging the cloth
- Separate pieces may go different ways to their places.
- Places count as fitting the pattern if it can be moved as a board to within 2 mm of them, as a root
  mean square, or within about a third of an edge if that's more. The cloth is then still flat at
  step 0, apart from what the difference bends it.
- A panel or strip that falls over a straight band of pins hangs as far below them as when it starts
  out leaning, to within 5% of its free length. That's in ordinary fabrics, with edges of 10 to
  50 mm, and for a free length of over about eight bending lengths.
- README.md's tablecloth settles by default in a few seconds at most, with every point of its hem at
  least 0.17 m below the table.
- A run has stalled after 60 tries in a row that don't lower the energy. Tries that follow a stiffer
  cloth, as it falls over its pins, don't count.
- A shape only counts as toppling if it would tip over with more than 1/100 of the force that tips
  an upturned pendulum as long as the whole mesh. So a strip that's 0.2% too tall may be left standing.

### The results
- In the greatest stretch, a strain that's within rounding error of zero counts as none, and two that
  are within rounding error of each other are a tie.
- `--decimals` rounds the exact value that was computed. So 0.125 is a tie at two decimals, and gives
  0.13. But 0.15 is held as 0.14999999999999999…, and gives 0.1 at one. A point that keeps its digits
  has no exponent either, and there's no warning that it wasn't rounded.
- A run replaces any earlier results in its folder.
