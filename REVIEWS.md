# Reviews

## 2027-01-06, at 3711c23
One bug, which is slowness. I saw no wrong verdict, wrong figure or panic.

### Bug: a flat face with a wavy outline takes minutes
**Input.** The end of a corrugated roof sheet, as extruding its profile gives: one exactly flat face, 0.8 mm thick and 12.7 m wide, with 4,000 corners. It's 4 m under the nearest limit.

    awk -v n=4000 'BEGIN {
      for (i = 0; i < n; i++) {
        k = i < n / 2 ? i : n - 1 - i
        z = 104 + 0.009 * sin(k * 3.14159265 / 6) - (i < n / 2 ? 0 : 0.0008)
        printf "v %.6f 4 %.6f\n", 4 + k * 0.076 / 12, z
      }
      printf "f"; for (i = 1; i <= n; i++) printf " %d", i; print ""
    }' > sheet.obj
    tmp/main examples/bent.lot sheet.obj

**Right answer.** PASS, with a clearance of 4.0800, within seconds. README.md says that a face may have any number of corners and inward bends, and warns of slowness only for one that's out of flat and near a limit. The same surface as 1,999 four-sided faces gets that report in 0.2 seconds, and a round face with 4,000 corners takes 5.

**What it did.** It gave that report after 7 minutes 26 seconds, with no output until then. It takes 7 seconds for `n=1000`, and 55 for `n=2000`. A whole sheet has two such ends.

### For the owner to decide
Each of these follows README.md or NOTES.md, but could hurt a user. In the first five, a solid that should fail gets exit code 0 and no warning.
1. **Both unit options are forgotten.** A dormer in meters passes by 6.0000 against a lot in feet, and fails by 3.1234 with the options. The ticket asks that this stay.
2. **`--up y` is forgotten.** A gable that fails by 1.0000 passes by 13.0000, at z -8. A building that's wholly under the ground gets no warning.
3. **The building file is cut short.** The first 10 lines of examples/house.obj give `PASS house`, though most of its vertices are then unused.
4. **The lot file is cut short.** Losing a last `on east` makes an allowance cover every line, which turned FAIL into ALLOWED. A last `slope 6:12` that's cut to `6:1` turned FAIL into PASS. NOTES.md names this gap only for the building file.
5. **Two OBJ files are joined with `cat`.** The second one's faces then name the first one's vertices, and its own are ignored as unused. A 60 m tower passed with a shed's figures.
6. **A side crosses the neighbor's land.** On examples/bent.lot, the triangle (9, 19, 101), (19, 9, 101), (5, 5, 101) passes with no warning, since its corners are in the lot.
7. **An unused vertex can change the exit code,** which bears on the open question in NOTES.md. Take the 12 by 30 lot from examples.jsonl, an allowance of `height any length 6.0002`, and the face (2, 8, 6), (4, 6, 6.0001), (4, 14, 6), (2, 12, 6). It's refused with 2. Add `v 0 0 0.00000000`, and it's ALLOWED with 0. Neither answer is unsafe.

### What else I tried
- 3,600 drawn lots, many with inward bends or sloping ground. On each: stretches against a separate numerical model, for being too long; faces against their pieces; and a building in a random pairing of units, half with `--up y`, against the one in the lot's unit. All agreed.
- On those lots, a four-sided face that's out of flat, often right at a limit or an allowance's height or length. Whenever it got a verdict, both its cuts got the same one.
- Byte order marks, CR LF, odd spaces, names that look like escapes, odd numbers and slopes, and missing, empty, unknown and repeated options. Of a repeated option, the last is used.
- Files that are swapped, empty, doubled or piped in, and a full disk for the report.
- 50,000 faces on 20 lines: 12 seconds as one solid, and 18 as 50,000 solids.

## 2027-01-06, at e4d8232
A second review of the same code, which looked where the first didn't. One more bug, which refuses valid buildings. I saw no wrong verdict, wrong penetration or panic.

### Bug: a narrow L-shaped face that's flat to within 0.0001 is refused as not flat
**Input.** The top of a parapet on two sides of a roof, 0.2 m wide and 20 m each way, rising 1 in 12 and rounded to four places. Save it as parapet.obj, and run `tmp/main examples/bent.lot parapet.obj`.

    v 5 5 103
    v 25 5 104.6667
    v 25 5.2 104.6667
    v 5.2 5.2 103.0167
    v 5.2 25 103.0167
    v 5 25 103
    f 1 2 3 4 5 6

**Right answer.** PASS, with a clearance of 3.7749. README.md lets a face be 0.001 out of flat, and every corner is on the plane z = 103 + (x - 5) / 12, or less than 0.00004 above it. All four of its cuts into triangles get that answer, and so do its halves, `f 1 2 3 4` and `f 1 4 5 6`.

**What it did.** It gave no report, exit code 2, and `parapet.obj:7: this face isn't flat to within 0.001, so split it into triangles`. The same shape was refused at every whole-degree turn in plan from 1 to 89. So was one that's 2 mm wide and written to six places.

**Its warnings and allowances go wrong too.** Keep that outline and lot, and make the face level but for its second corner:
- At 103, with that corner at 103.0001, it's refused likewise, though no two heights differ by more than 0.0001.
- With that corner at 103.00001, it passes, but warns that the figure may be 0.0003 further off. No cut could move it by more than 0.00001, so it needs no warning.
- At 109.3, with that corner at 109.30001, add `allowance a height any length 10.005` and `solid building` to the lot. It's refused, because it "may exceed an allowance's length". It should be ALLOWED, as all four cuts are. They use 10.0000 of the west line, and README.md's estimate for a leeway of 0.00001 adds only about 0.0005.

### For the owner to decide
These follow README.md or NOTES.md, but could hurt a user.
1. **An allowance can cover more than was meant, with no warning.** Take a 12 by 30 lot on level ground at 0, with `start 3 slope 1:1` all around, and an allowance of `height any length 5` for `solid chimney`. Under `o chimney` put the face (1, 10, 8), (2, 10, 8), (2, 11, 8), and under `o dormer` the face (2, 15, 7), (3, 15, 7), (2, 17, 7). The dormer fails by 2.0000. Change its heading to `g dormer`, or to a second `o chimney`, and it becomes part of the chimney, which is ALLOWED with exit code 0.
2. **An out-of-flat face above many of the lot's corners takes minutes.** README.md gives 3 seconds for 200 corners above one. I drew a round lot of radius 30 with `start 10 slope 30deg`, and a round roof of radius 30.3 with 200 corners, every third at 10 and the rest at 9.999999. It took 48 seconds with 20 lot lines, and over 3 minutes with 50. Few real roofs would overhang a whole lot, so I don't count it as a bug.

### What else I tried
- 6,000 lots and faces on a 5 by 5 grid, so that corners are often in line, sides touch, and limits tie. They had roofs and walls, sloping ground, and slopes from `0deg` to `89deg`. A separate model agreed on which outlines are refused (1,739 cases), and for the rest on the verdict, the figure, the line named in a tie, each `through` row's figure, and the warning about a corner outside the lot.
- 6,000 copies of the example files, with an allowance, and with a few bytes damaged. Each gave a report, or a refusal that names the file.
- Gables, bargeboards and door frames, turned through 89 angles and rounded to four, five and six places. None was refused.
- Slopes at the ends of their range, such as `1e-400deg`, `89.0000001deg` (refused) and `1e400:1e-400`.
- A lot with 2,000 lines and 100 faces: 3 seconds. 5,000 allowances with a solid each, through 20 lines: 2 seconds.
- 50,000 faces on 20 lines: 8 seconds at survey coordinates near 6,000,000, and 27 to 30 when they're rounded out of flat and under an allowance's length.

## 2027-01-07, at f5fd215
A third review of the same code, which looked where the other two didn't. Two more bugs, both with faces that rounding has put out of flat: one is slowness, and one is a wrong warning. I saw no wrong verdict, wrong penetration or panic.

### Bug: a curved roof around an inward bend takes minutes once it's lowered to pass
**Input.** A C-shaped roof that rises 1 in 48, as one face with 2,000 corners, rounded to four places. It curves 240 degrees around the neighbor's corner in examples/bent.lot, from 3 to 7 m away, so it's above none of the lot's corners. With `down=0` it fails by 2.4131, in under a second. Lower it by that figure, as an architect would:

    awk -v n=2000 -v down=2.4131 'BEGIN {
      for (i = 0; i < n; i++) {
        k = i < n / 2 ? i : n - 1 - i; r = i < n / 2 ? 7 : 3
        a = (105 + 240 * k / (n / 2 - 1)) * 3.14159265 / 180
        x = 12 + r * cos(a); y = 12 + r * sin(a)
        printf "v %.4f %.4f %.4f\n", x, y, 107 - down - x / 48
      }
      printf "f"; for (i = 1; i <= n; i++) printf " %d", i; print ""
    }' > curved.obj
    tmp/main examples/bent.lot curved.obj

**Right answer.** PASS, with a clearance of 0.0000, within seconds. README.md gives about 3 seconds for 1,000 corners near a limit, and warns of more only for a face that's "right above a corner of the lot". A roof like it that curves only 150 degrees takes 4 seconds for 1,000. The same corners as 999 four-sided faces get that verdict and figure in 0.1 seconds.

**What it did.** It gave that report after 5 minutes 16 seconds, with no output until then. It takes 6 seconds for `n=500`, and 49 for `n=1000`.

### Bug: a steep limit on a distant line makes the out-of-flat warning wildly wrong
**Input.** A gable wall, turned 20 degrees in plan and rounded to four places, 18 m from the street:

    v 5 18 100
    v 8.7588 19.3681 100
    v 8.7588 19.3681 103
    v 6.4095 18.513 104.5
    v 5 18 103
    f 1 2 3 4 5

Check it against examples/bent.lot, with the street's `60deg` changed to `1000000:1`. Every line needs a limit, and `90deg` is refused, so that's a natural way to say that the street has none.

**Right answer.** PASS, with a clearance of 3.9458 under `neighbor west`, and no warning, or one of a few 0.0001s. README.md says that the warning tells by how much another cut could change the penetration. All five cuts get 3.9458, and the street's limit is millions of meters above the wall.

**What it did.** It gave that verdict and figure, but warned that "the figure may be 100.0001 further off". That's 25 times the clearance, so the report seems to say that the wall may not pass at all.
- The warning is 0.0003 on the lot as it is, 0.0059 with `89deg`, and 0.1001 with `1000:1`.
- A retaining wall does it too. With the street left at `60deg`, but its ground stepping up 1 m over a line 0.001 long, it's 0.1002.
- It also costs time, for faces that are nowhere near a limit. An arched wall with 2,000 corners and a clearance of 5 m takes 37 seconds with `1000000:1`, and under 1 without. A dome of 50,000 faces on 20 lines takes 41 seconds, and 12 without.

### For the owner to decide
These follow the ticket or NOTES.md, but could hurt a user.
1. **A building that's drawn from the wrong origin exits with 0.** Add 100 to each x in examples/house.obj, and the house that failed passes by 70.4333, wholly outside the lot. The report warns of a corner outside, but a script that reads the exit code or the count of failures sees a pass.
2. **A lot in millimeters refuses ordinary rounding.** The gable above, in meters, is refused as not flat against bent.lot written in millimeters, with `--lot-unit mm --building-unit m`. It's accepted against the same lot in meters. The ticket asks that the 0.001 be in the lot's unit, which is then a micron.

### What else I tried
- 8,000 triangles on a small grid, with `--lines`, so that they often touch a limit, run parallel to it or stand on a line. Their 23,000 `through` rows stayed the same when the triangle was split in four, and when both files were mirrored, turned and moved to survey coordinates. A separate model found no stretch too long.
- 4,000 pairs of out-of-flat roofs and walls, with four to six corners, that share an allowance at an inward bend. I compared each with every pair of their cuts, unless it was refused for a length's estimate (208). No verdict differed, and no figure moved by more than its warning. One of the other 89 refusals was needless, where the length was also too close to call.
- Files reached through links, a slow named pipe, a folder, odd file names, the report piped back in, closed standard streams, and more mistakes on the command line.
- A 50,000-face dome from the bottom up and from the top down (13 seconds each), and written with full doubles, with and without conversion (20). A lot and a face whose numbers have nearly 5,000 digits: 2 seconds.
