# Notes

## Open questions
- **Are two pins, or one straight row of them, too few?** The cloth can still spin about that line,
  so it's refused, even though gravity would bring a curtain on a level rod to rest. One more pin
  off the line is enough.
- **Is cloth that meets at a single point one piece?** It could spin about that point, so it counts
  as two pieces, and each needs its own pins. A pin at the shared point counts for both.
- **When has a triangle in space "turned inside out"?** Here, when one step turns its face by a
  right angle or more, or folds it through a neighbor. Any amount of turning is fine if it's spread
  over several steps.

## Rules that must always hold
1. The energy never rises from one accepted step to the next.
2. A mesh with a collapsed or inside-out triangle is refused, and no accepted step makes one.
3. A piece that could fall or spin is refused, and I'm told which one it is.
4. A run is only called settled if the forces on every free point balance.
5. A pinned point never moves.
6. The pulls on the pins of a settled cloth add up to its weight.
