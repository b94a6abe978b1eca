# Notes

## Open questions
- Should a short strip that falls over hang as low as one that leaned? The ticket allows 5% of its
  free length. But real cloth arches higher over upright pins than over leaning ones. So a strip
  that's under about 8 bending lengths, or 15 cm in the examples' fabric, can miss that with no tuck
  in it. For now it keeps its arch.
- Is rule 11's range of droops meant for every fabric? It holds for the ticket's. One that's ten times
  as stiff to stretch droops 37° on the bias with 20 triangles, since the jagged band of pins stiffens
  the first of them, and needs about 40. For now README.md says so.

## Rules that must always hold
1. The energy never rises from one accepted step to the next.
2. A mesh with a collapsed or inside-out triangle is refused, and no step makes one, from the flat
   pattern to the saved shape. If no such way to the places is found, the run is refused.
3. A piece that could fall or spin is refused, and I'm told which one it is. That's judged by
   where its pins are held.
4. A run is only called settled if the forces on every free point balance.
5. A pinned point never moves: in every saved shape, settled or not, each pin is exactly at its
   place, to the last digit.
6. The pulls on the pins of a settled cloth add up to its weight: their sum, as a vector, is within
   1/10,000 of it, whatever the tolerance. That's for the whole cloth, and not for each piece.
7. The same input always gives the same drape, even where the cloth could topple either way.
8. Taut cloth is as stiff as I said, in every direction, whichever way its mesh runs. In ordinary
   fabrics and with edges of 10 to 40 mm, a band's sag and inward pull are within 5% of theory, and
   a hanging strip lengthens as a rod does, to within 10%.
9. With `--decimals N`, no saved coordinate is more than half a unit of the Nth decimal from the
   computed one.
10. The exit code, the summary, pins.csv and energy.csv are the same with `--decimals` as without it.
11. Cloth is as stiff to bend as I said, whichever way a regular mesh runs. With about 20 triangles
    or more along the overhang, the cantilever test gives 40° to 46° on nearly equilateral triangles,
    halved squares, and halved oblongs up to five to one.
12. Cloth whose places fit its flat pattern, each to within a millimeter, is hung without a snarl,
    wherever the pattern lies.

## Other rules
- Two pins, or one straight row of them, are too few, even if the row is level.
- Cloth that meets at a single point is two pieces, and each needs its own pins. A pin at the shared
  point counts for both.
- A step turns a triangle inside out if it turns its face by a right angle or more, or folds it
  through a neighbor, even for a moment as the points move in straight lines. Any amount of turning
  is fine if it's spread over several steps.
- The stretch energy may be more than springs, and is measured across whole triangles.
- Cloth gives way when it's pushed. README.md's tablecloth settles by default in a few seconds at
  most, with every point of its hem at least 0.17 m below the table.
- Ordinary curtains, swags and skirts get to their places, wherever the pattern lies and whichever
  way it faces. Separate pieces may go different ways.
- A panel or strip that falls over a straight band of pins hangs straight, however steeply it stood.
  In ordinary fabrics, with edges of 10 to 50 mm, its hem hangs as far below the pins as when it
  starts out leaning, to within 5% of its free length.
- Gathered cloth hangs in folds, and doesn't just shrink.
- Places count as fitting the pattern if it can be moved as a board to within 2 mm of them, as a root
  mean square, or within about a third of an edge if that's more. The cloth is then still flat at
  step 0, apart from what the difference bends it.
- Placing pins just where they lie gives the drape that `--pins` gives.
- In a file of places, a row of empty cells counts as blank, and spaces around a cell are ignored. A
  point that's listed twice is refused even if both rows agree.
- The far corners of two triangles that share an edge may not be given one place.
- Places are refused if they leave two neighboring triangles within 1/10,000 of a radian of shut, or
  are so far from the pattern that rounding would distort a triangle by 1/10,000 of its height.
- In the greatest stretch, a strain that's within rounding error of zero counts as none, and two that
  are within rounding error of each other are a tie.
- `--decimals` rounds the exact value that was computed. So 0.125 is a tie at two decimals, and gives
  0.13. But 0.15 is held as 0.14999999999999999…, and gives 0.1 at one.
- `--decimals` leaves a pin all its digits, and the corners of a triangle that rounding would harm.
  It gives no warning of that.
- For rule 2, rounding counts as one more step, which also may not leave two neighboring triangles
  within 1/10,000 of a radian of shut. With `--decimals`, even a coordinate that keeps its digits has
  no exponent.
- Weight and both stiffnesses have to be above zero.
- A second `--places` is refused, even if it names the same file. If an option other than that or
  `--pins` is given twice, the last one counts.
- In the input, a distance of up to 1/10,000 of a piece's size counts as none, in deciding whether
  it's flat and whether its pins are in line. A triangle has collapsed if its height is at most
  1/10,000 of its longest side.
- During a run, a triangle has collapsed at 1/1,000 of its flat area.
- The triangles that are named as inside out are those in the minority in their piece. Only the
  first flaw in a mesh is reported, but every piece with too few pins is.
- A mesh is refused if a point is in no triangle, or two triangles lie on the same side of an edge
  that they share. Other overlaps count as collisions, and are ignored.
- Sizes and figures that would overflow a float from the start are refused.
- Textures, normals and groups in the mesh are ignored, and aren't copied to the draped shape.
- A run has stalled after 60 tries in a row that don't lower the energy. Tries that follow a stiffer
  cloth, as it falls over its pins, don't count.
- A shape only counts as toppling if it would tip over with more than 1/100 of the force that tips
  an upturned pendulum as long as the whole mesh. So a strip that's 0.2% too tall may be left standing.
- A run replaces earlier results in its folder, but never its own mesh or file of places. A refused
  run leaves them.
