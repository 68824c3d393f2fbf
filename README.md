# daylight

Checks a proposed building against the daylight planes that rise from its lot's lines. For each solid, it says whether it passes, how far it pokes through at worst, where, and which lot line is responsible. It checks every point of every face, and not only the corners.

Build it with `stet build`, which writes tmp/main. In this example, every corner of the house passes, but the middle of a wall is too near an inward bend in the lot:

    $ tmp/main examples/bent.lot examples/house.obj
    FAIL house
      greatest penetration  0.6716
      at                    x 10.0000, y 10.0000, z 107.0000
      lot line              neighbor south

    PASS shed
      least clearance       3.4666
      at                    x 26.0000, y 8.0000, z 104.0000
      lot line              east

    Solids that fail: 1 of 2.
    Figures are within 0.0001 of the true ones, on the safe side.

It exits with 0 if every solid passes, 1 if any fails, 2 if the command or a file can't be used, and 3 if the report can't be written.

**The tolerance is 0.0001** of your unit of length. A penetration is rounded up, and a clearance down. The verdict has no tolerance: a roof that touches a limit passes, and one that's above it by any amount fails. An angle other than 0 or 45 degrees is first lowered by about a part in 10^13, so a roof that's drawn right on such a limit may fail.

## The files
Use the same unit, origin and height datum in both. Numbers are decimals, such as `12.5` or `1e-3`, and are read exactly. A word that begins with `#` starts a comment.

**The lot** lists its corners in order, either way around. After each comes the line that leads to the next corner, or back to the first.

    corner 0 0 ground 100
    line street start 9 slope 60deg
    corner 30 0 ground 100.4
    line east side start 3 slope 6:12
    corner 10 40 ground 101
    line west side start 3 slope 45deg

`start` is the limit's height above the ground at the line. `slope` is RISE:RUN, or an angle from `0deg` to `89deg`. At any point, a line's limit is the ground's height at the nearest point of that line, plus `start`, plus the slope times the distance in plan. The lowest limit governs.

**The building** is a Wavefront OBJ file, which most CAD programs export. `v X Y Z` is a vertex, `f 1 2 3 4` is a face by its vertices' numbers, and `o NAME` begins a solid. If there's no `o`, groups (`g`) are the solids. z is up. For a file in which y is up, add `--up y`.

A face may have any number of corners, and inward bends. One that crosses itself, or is more than 0.001 out of flat, is refused with its line number.

A face that's slightly out of flat, as rounding leaves many, makes a different surface for each way of cutting it into triangles between its corners. If a solid would pass with one cut and fail with another, that face is refused too. Split it into triangles, to say which you mean. The figure, its tolerance and the place are for one cut. If another could change the penetration by 0.0001 or more, a warning says by how much. Without a warning, another cut's figure can still differ by 0.0001, either way.

The time grows with faces times lot lines. 50,000 four-sided faces on a lot with 20 lines take about 8 seconds, or ten times that if any number has hundreds of places, as `1e-308` does. A face that's out of flat, and so near a limit that its cut could matter, takes about 3 seconds for 1,000 corners. If it's also right above a corner of the lot, it takes that long for 200, and eight times as long for twice as many.

## What's proved, and what's tested
The program uses whole numbers of any size, so nothing is rounded until the report. Whenever it gives a report, these are **proved**:
- **The limits are the lot file's.** Each line has one, which begins at its start above the ground at both its corners, and rises by its RISE:RUN. The lot and the building are measured in one unit, which holds every number exactly. For the lot's numbers, that's checked on every call.
- **Every face in the file is searched,** in the solid that it's written for, with the vertices that it names. No solid has any other face, and no curve or loose line is skipped.
- **A face's triangles cover it.** They have every point of its sides, and if it's flat, every point inside it. The inside of each triangle is inside the face's outline, if the face has any area. That last part relies on a check, made on every call, that the last triangle turns the same way as the rest.
- **A solid fails if any point of its triangles is above any limit,** and passes otherwise. No point is further above than the figure. So no point of a flat face is above a limit while its solid passes.
- **The place** is a point of those triangles, rounded to four places. That point is above the named line's limit by the figure, to within the tolerance.
- **Splitting changes nothing.** Two sets of triangles with the same points get the same verdict and figure.
- **What's printed is what was found:** PASS or FAIL, the figure, the place, the line and the number that fail. The exit code is 0 if all pass and 1 if not, unless the report can't be written. A file that's refused gives 2, and no report.

The proofs take the rule from `Limit.is_exceeded_at` in src/limit.stet, and a face's points from `is_on_face` in src/region.stet. They don't say that a report is ever given.

These are **only tested**:
- That valid files are accepted, that malformed ones are refused with the right line, and that the program finishes without a panic. That includes telling whether an outline touches itself, whether a face is flat or has any area, and whether damaged text could hide a corner or a face.
- Reading a number from its digits, and turning an angle into a ratio. Every half degree is compared with an exact series.
- That a face and its pieces get triangles with just the same points, and that the triangles of a face with no area stay on it.
- Faces that are out of flat. The proofs cover their sides and the one cut that's searched. That they're refused exactly when another cut would change the verdict, and how far it could move the figure, is compared with trying every cut.
- Which line is named in a tie, when a warning is given, and that different names are printed differently.

Drawn lots and buildings, with faces of up to ten corners, also go through the whole program. Each report is compared with a separate model, and a face's report with that of its pieces.
