# Reviews

## 2027-01-07, at 763c069

### Bug: a flat panel is hung with a snarl in it, and called settled
A panel of 0.6 by 1.2 m is held flat on a wall, by its two top corners and by seven pins across its
middle. The places are just as far apart as the points are in the pattern. The two meshes here are
the same pattern, lying on the floor and standing against the wall.

    awk 'BEGIN { for (r = 0; r <= 24; r++) for (c = 0; c <= 12; c++) print "v", c / 20, r / 20, 0
      for (r = 0; r < 24; r++) for (c = 0; c < 12; c++) { a = r * 13 + c + 1
        print "f", a, a + 1, a + 13; print "f", a + 1, a + 14, a + 13 } }' > floor.obj
    awk '$1 == "v" { $4 = 2 - $3; $3 = 0 } 1' floor.obj > wall.obj
    awk 'BEGIN { print "point,x,y,z\n1,0,0,2\n13,0.6,0,2"
      for (c = 0; c <= 12; c += 2) print 157 + c "," c / 20 ",0,1.4" }' > places.csv
    for mesh in floor wall; do
      tmp/main $mesh.obj --places places.csv --weight 150 --stretch 2000 --bending 10 --out $mesh
    done

**The right answer** for both is a panel that hangs flat, as `wall.obj` does. Nothing is gathered or
pulled, and NOTES.md has ordinary curtains get to their places "wherever the pattern lies and
whichever way it faces". README.md allows a kink of a few percent at sharp pleats or tight waves, and
there are none here. It also says that the greatest stretch shows when places are too far apart.

**What it did:** both runs exit with 0, and say "settled". The cloth weighs 1.059 N.

| Mesh | Greatest stretch | Pull on pin 1 | Shape |
|-|-|-|-|
| `wall.obj` | 0.4351% | 0.30 N | flat |
| `floor.obj` | **44.19%** | **30.9 N** | doubled back on itself above the middle pins, and pulled tight |

So the shape is wrong, a pull is 100 times too large, and she'd conclude that her places don't fit.
- `wall.obj` gives the same 44.19% once every place is raised by 1 mm.
- `floor.obj` gives 44% in three other fabrics too, from 40 to 400 g/m².
- It happened in 3 of 16 panels that were held in this way, with other sizes and diagonals.
- It happened in 6 of 1,600 flat sheets with three to six scattered pins, which showed 13% to 40%.

### For the owner to decide
README.md or NOTES.md names each of these, but the run exits with 0 and gives no warning.
- **`--decimals` leaves pins long,** though the ticket rounds every coordinate. At `--decimals 4`, 116
  of the tablecloth's points still have more decimals than that. Should pins be rounded too?
  This is the first open question in NOTES.md.
- **`--decimals` may round hardly anything.** At `--decimals 1`, 469 of the curtain's 484 points have
  more than one decimal. At 2, the ticket's centimeter, 26 of 92 drapes had a free point left long.
  Should it say how many? This bears on the second open question.
- **Gathered cloth can shrink by much more than a tenth.** A swag of 1 by 0.6 m, with its ends
  gathered to 0.3 m and hung 0.75 m apart, loses 28% of its area in a light fabric (40, 500, 0.5)
  with edges of 50 mm. It loses 7% at 25 mm, and 2% at 12.5 mm. Should the summary give the area?
- **A kink spoils the pulls too,** and README.md only mentions the stretch. Knife pleats whose places
  fit the top edge exactly showed 4.7% of stretch, and 32 N on one pin of a cloth that weighs 2.5 N.

### What else was tried, and found sound
- About 850 curtains, waves, pleats, tie-backs, swags, skirts, flags and toppling sheets, in fabrics
  from 40 to 400 g/m², many of them with the pattern turned at random. None was refused, and the
  energy never rose. Only two stalled, and said so: a 1 mm swatch, and a pattern that lay 1,000 km away.
- Taut bands on meshes of random points, polar meshes with slivers, 100 pieces at once, and
  stiffnesses up to 1e7 N/m. A gathered curtain of 10,201 points took 88 s.
- `--decimals` on 200 of those runs, in exact arithmetic: the half unit, the digits, the pins, no
  inverted triangle, and the same summary, pulls and history.
- Odd options and figures, meshes and places that were malformed or cut short, other line endings,
  pipes, links, results that would replace an input, and four runs at once into one folder.

## 2027-01-07, at ac655dd

The code is as it was for the review above, so its bug still stands. This one looked elsewhere.

### Bug: cloth that falls over is left with tucks in it, and called settled
A panel of 0.6 by 1.2 m stands upright, and is pinned along its bottom two rows. It needs no
`--places`. The second mesh is the same panel, leaning at 53° to the floor.

    awk 'BEGIN { for (r = 0; r <= 24; r++) for (c = 0; c <= 12; c++) print "v", c / 20, 0, r / 20
      for (r = 0; r < 24; r++) for (c = 0; c < 12; c++) { a = r * 13 + c + 1
        print "f", a, a + 1, a + 13; print "f", a + 1, a + 14, a + 13 } }' > upright.obj
    awk '$1 == "v" { $3 = 0.6 * $4; $4 = 0.8 * $4 } 1' upright.obj > leaning.obj
    for mesh in upright leaning; do
      tmp/main $mesh.obj --pins 1-26 --weight 150 --stretch 2000 --bending 10 --out $mesh
      grep '^v' $mesh/drape.obj | tail -13    # the hem
    done

**The right answer** is that it curls over at the pins and hangs straight down, with its hem near
z = -1.10. Nothing else holds it, and SPEC.md says that cloth that curls over is fine. The program
finds that shape, with 0.15 J less energy, if `--places` puts the same pins 1 mm higher. README.md
warns that cloth has several ways to hang and that a snarl can balance, but no real panel hangs
like this one.

**What it did:** all three runs exit with 0, and say "settled". The cloth weighs 1.059 N.

| Run | z of the hem | Greatest pull | Shape |
|-|-|-|-|
| `leaning.obj` | -1.11 | 0.10 N | straight |
| `upright.obj`, placed 1 mm higher | -1.09 | 0.11 N | straight |
| `upright.obj` | **-0.91 to -0.93** | **1.29 N** | three tight tucks run slantwise across it |

So the hem is 18 cm too high, and one pin bears more than the whole cloth's weight. Nothing in
the summary hints at it.
- Panels and strips of three fabrics, with edges of 10 to 50 mm, hung over a tenth short in 10 of 24
  upright runs, and at worst a third. So did 8 of 24 at 80°, and none of 72 at 60° or less.
- With the pins across the middle of the panel, the upper half did the same in 5 of 6 runs.
- A finer mesh doesn't cure it, and is slow. With edges of 12.5 mm (4,753 points), the upright panel
  took **6 minutes** and 3,680 steps, and its hem was 5 to 11 cm too high. The leaning one took 17 s.

### For the owner to decide
README.md or NOTES.md names each of these, but the run exits with 0 and gives no warning.
- **Bending depends on the mesh far more than README.md's figures suggest.** They are 25% too much
  sag for halved squares, and 3° to 5° too little droop for very uneven triangles. But this strip of
  halved squares, with its diagonals along it, droops **20°** in the cantilever test that should give
  43°. It acts as a fabric nearly three times as stiff, and a finer mesh is no better. With its
  diagonals across it, it gives 43°. Halved oblongs, five times as wide as long, give 54° to 58°.
  Should bending be as stiff as she said on any mesh, as stretch is by rule 8?

      awk 'BEGIN { for (i = -2; i <= 38; i++) for (j = 0; j <= 26; j++)
          if ((i + j) % 2 == 0) { print "v", i / 1000, j / 1000, 0; n[i, j] = ++k }
        for (i = -1; i < 38; i++) for (j = 0; j <= 26; j++) if ((i + j) % 2) {
          if (j < 26) print "f", n[i - 1, j], n[i + 1, j], n[i, j + 1]
          if (j > 0) print "f", n[i + 1, j], n[i - 1, j], n[i, j - 1] } }' > bias.obj
      tmp/main bias.obj --pins 1-41 --weight 150 --stretch 2000 --bending 10 --out bias
      grep '^v' bias/drape.obj | tail -1 | awk '{ print atan2(-$4, $2) * 57.3, "degrees" }'

- **The standard drape test depends on the mesh too,** even with even triangles. A 30 cm disc of the
  examples' fabric, pinned over its middle 18 cm, has a drape coefficient of 0.50, 0.65 and 0.71
  with edges of 15, 7.5 and 3.75 mm. Should README.md say how fine a mesh has to be?
- **A second `--places` drops the first,** though a second `--pins` adds to the first. With the
  curtain's hooks split between two files, it settles on four of its seven hooks. Should the files
  be joined, or the run refused?

### What else was tried, and found sound
- About 500 flared, pegged, gathered and tilted skirts. Each hung downward. The oval waists were
  too tight in places, and the greatest stretch showed that.
- 320 hammocks, canopies and curtains on bay, corner, arched and sloping rails, some on meshes of
  random points. All settled, with at most 5% of stretch.
- 400 ribbons, rings, frames, fringes, spirals and sheets held by `--pins`, each facing two ways.
  None stalled. Only those that stood steeply differed by over 5% in energy.
- 60 strips that topple at once, `--decimals` on 22,801 points, a mistyped place, tolerances from 0.9
  to 1e-14, places on standard input, a name that isn't UTF-8, and a link or a folder in a result's way.
