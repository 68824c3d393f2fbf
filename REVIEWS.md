# Reviews

## 2027-01-06, at 3711c23
One bug, which is slowness. I saw no wrong verdict, wrong figure or panic.

### Bug: a flat face with a wavy outline takes minutes
**Input.** The end of a corrugated roof sheet, as extruding its profile gives: one exactly flat face, 0.8 mm thick and 12.7 m wide, with 4,000 corners. It's 4 m under the nearest limit.

    awk -v n=4000 'BEGIN {
      for (i = 0; i < n; i++) {
        k = i < n / 2 ? i : n - 1 - i
        z = 104 + 0.009 * sin(k * 3.14159265 / 6) - (i < n / 2 ? 0 : 0.0008)
        printf "v %.6f 4 %.6f\n", 4 + k * 0.076 / 12, z
      }
      printf "f"; for (i = 1; i <= n; i++) printf " %d", i; print ""
    }' > sheet.obj
    tmp/main examples/bent.lot sheet.obj

**Right answer.** PASS, with a clearance of 4.0800, within seconds. README.md says that a face may have any number of corners and inward bends, and warns of slowness only for one that's out of flat and near a limit. The same surface as 1,999 four-sided faces gets that report in 0.2 seconds, and a round face with 4,000 corners takes 5.

**What it did.** It gave that report after 7 minutes 26 seconds, with no output until then. It takes 7 seconds for `n=1000`, and 55 for `n=2000`. A whole sheet has two such ends.

### For the owner to decide
Each of these follows README.md or NOTES.md, but could hurt a user. In the first five, a solid that should fail gets exit code 0 and no warning.
1. **Both unit options are forgotten.** A dormer in meters passes by 6.0000 against a lot in feet, and fails by 3.1234 with the options. The ticket asks that this stay.
2. **`--up y` is forgotten.** A gable that fails by 1.0000 passes by 13.0000, at z -8. A building that's wholly under the ground gets no warning.
3. **The building file is cut short.** The first 10 lines of examples/house.obj give `PASS house`, though most of its vertices are then unused.
4. **The lot file is cut short.** Losing a last `on east` makes an allowance cover every line, which turned FAIL into ALLOWED. A last `slope 6:12` that's cut to `6:1` turned FAIL into PASS. NOTES.md names this gap only for the building file.
5. **Two OBJ files are joined with `cat`.** The second one's faces then name the first one's vertices, and its own are ignored as unused. A 60 m tower passed with a shed's figures.
6. **A side crosses the neighbor's land.** On examples/bent.lot, the triangle (9, 19, 101), (19, 9, 101), (5, 5, 101) passes with no warning, since its corners are in the lot.
7. **An unused vertex can change the exit code,** which bears on the open question in NOTES.md. Take the 12 by 30 lot from examples.jsonl, an allowance of `height any length 6.0002`, and the face (2, 8, 6), (4, 6, 6.0001), (4, 14, 6), (2, 12, 6). It's refused with 2. Add `v 0 0 0.00000000`, and it's ALLOWED with 0. Neither answer is unsafe.

### What else I tried
- 3,600 drawn lots, many with inward bends or sloping ground. On each: stretches against a separate numerical model, for being too long; faces against their pieces; and a building in a random pairing of units, half with `--up y`, against the one in the lot's unit. All agreed.
- On those lots, a four-sided face that's out of flat, often right at a limit or an allowance's height or length. Whenever it got a verdict, both its cuts got the same one.
- Byte order marks, CR LF, odd spaces, names that look like escapes, odd numbers and slopes, and missing, empty, unknown and repeated options. Of a repeated option, the last is used.
- Files that are swapped, empty, doubled or piped in, and a full disk for the report.
- 50,000 faces on 20 lines: 12 seconds as one solid, and 18 as 50,000 solids.
