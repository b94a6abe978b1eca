# Reviews

## 2027-01-07, at 763c069

### Bug: a flat panel is hung with a snarl in it, and called settled
A panel of 0.6 by 1.2 m is held flat on a wall, by its two top corners and by seven pins across its
middle. The places are just as far apart as the points are in the pattern. The two meshes here are
the same pattern, lying on the floor and standing against the wall.

    awk 'BEGIN { for (r = 0; r <= 24; r++) for (c = 0; c <= 12; c++) print "v", c / 20, r / 20, 0
      for (r = 0; r < 24; r++) for (c = 0; c < 12; c++) { a = r * 13 + c + 1
        print "f", a, a + 1, a + 13; print "f", a + 1, a + 14, a + 13 } }' > floor.obj
    awk '$1 == "v" { $4 = 2 - $3; $3 = 0 } 1' floor.obj > wall.obj
    awk 'BEGIN { print "point,x,y,z\n1,0,0,2\n13,0.6,0,2"
      for (c = 0; c <= 12; c += 2) print 157 + c "," c / 20 ",0,1.4" }' > places.csv
    for mesh in floor wall; do
      tmp/main $mesh.obj --places places.csv --weight 150 --stretch 2000 --bending 10 --out $mesh
    done

**The right answer** for both is a panel that hangs flat, as `wall.obj` does. Nothing is gathered or
pulled, and NOTES.md has ordinary curtains get to their places "wherever the pattern lies and
whichever way it faces". README.md allows a kink of a few percent at sharp pleats or tight waves, and
there are none here. It also says that the greatest stretch shows when places are too far apart.

**What it did:** both runs exit with 0, and say "settled". The cloth weighs 1.059 N.

| Mesh | Greatest stretch | Pull on pin 1 | Shape |
|-|-|-|-|
| `wall.obj` | 0.4351% | 0.30 N | flat |
| `floor.obj` | **44.19%** | **30.9 N** | doubled back on itself above the middle pins, and pulled tight |

So the shape is wrong, a pull is 100 times too large, and she'd conclude that her places don't fit.
- `wall.obj` gives the same 44.19% once every place is raised by 1 mm.
- `floor.obj` gives 44% in three other fabrics too, from 40 to 400 g/m².
- It happened in 3 of 16 panels that were held in this way, with other sizes and diagonals.
- It happened in 6 of 1,600 flat sheets with three to six scattered pins, which showed 13% to 40%.

### For the owner to decide
README.md or NOTES.md names each of these, but the run exits with 0 and gives no warning.
- **`--decimals` leaves pins long,** though the ticket rounds every coordinate. At `--decimals 4`, 116
  of the tablecloth's points still have more decimals than that. Should pins be rounded too?
  This is the first open question in NOTES.md.
- **`--decimals` may round hardly anything.** At `--decimals 1`, 469 of the curtain's 484 points have
  more than one decimal. At 2, the ticket's centimeter, 26 of 92 drapes had a free point left long.
  Should it say how many? This bears on the second open question.
- **Gathered cloth can shrink by much more than a tenth.** A swag of 1 by 0.6 m, with its ends
  gathered to 0.3 m and hung 0.75 m apart, loses 28% of its area in a light fabric (40, 500, 0.5)
  with edges of 50 mm. It loses 7% at 25 mm, and 2% at 12.5 mm. Should the summary give the area?
- **A kink spoils the pulls too,** and README.md only mentions the stretch. Knife pleats whose places
  fit the top edge exactly showed 4.7% of stretch, and 32 N on one pin of a cloth that weighs 2.5 N.

### What else was tried, and found sound
- About 850 curtains, waves, pleats, tie-backs, swags, skirts, flags and toppling sheets, in fabrics
  from 40 to 400 g/m², many of them with the pattern turned at random. None was refused, and the
  energy never rose. Only two stalled, and said so: a 1 mm swatch, and a pattern that lay 1,000 km away.
- Taut bands on meshes of random points, polar meshes with slivers, 100 pieces at once, and
  stiffnesses up to 1e7 N/m. A gathered curtain of 10,201 points took 88 s.
- `--decimals` on 200 of those runs, in exact arithmetic: the half unit, the digits, the pins, no
  inverted triangle, and the same summary, pulls and history.
- Odd options and figures, meshes and places that were malformed or cut short, other line endings,
  pipes, links, results that would replace an input, and four runs at once into one folder.
