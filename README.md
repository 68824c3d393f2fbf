# daylight

Checks a proposed building against the daylight planes that rise from its lot's lines. For each solid, it says whether it passes, how far it pokes through at worst, where, and which lot line is responsible. Allowances can let a dormer or a chimney through, up to a height and a length. It checks every point of every face, and not only the corners.

Build it with `stet build`, which writes tmp/main. In this example, every corner of the house passes, but the middle of a wall is too near an inward bend in the lot:

    $ tmp/main examples/bent.lot examples/house.obj
    FAIL house
      greatest penetration  0.6716
      at                    x 10.0000, y 10.0000, z 107.0000
      lot line              neighbor south

    PASS shed
      least clearance       3.4666
      at                    x 26.0000, y 8.0000, z 104.0000
      lot line              east

    Solids that fail: 1 of 2.
    Figures are within 0.0001 of the true ones, on the safe side.

It exits with 0 if every solid passes or is allowed, 1 if any fails, 2 if the command or a file can't be used, and 3 if the report can't be written.

**The tolerance is 0.0001** of the lot's unit of length. A penetration is rounded up, and a clearance down. The verdict has no tolerance: a roof that touches a limit passes, and one that's above it by any amount fails, unless it's allowed. An angle other than 0 or 45 degrees is first lowered by about a part in 10^13, so a roof that's drawn right on such a limit may fail.

## The files
Use the same origin and height datum in both, and the same unit unless you [name each one's](#units). Numbers are decimals, such as `12.5` or `1e-3`, and are read exactly. A word that begins with `#` starts a comment.

**The lot** lists its corners in order, either way around. After each comes the line that leads to the next corner, or back to the first.

    corner 0 0 ground 100
    line street start 9 slope 60deg
    corner 30 0 ground 100.4
    line east side start 3 slope 6:12
    corner 10 40 ground 101
    line west side start 3 slope 45deg

`start` is the limit's height above the ground at the line. `slope` is RISE:RUN, or an angle from `0deg` to `89deg`. At any point, a line's limit is the ground's height at the nearest point of that line, plus `start`, plus the slope times the distance in plan. The lowest limit governs.

**The building** is a Wavefront OBJ file, which most CAD programs export. `v X Y Z` is a vertex, `f 1 2 3 4` is a face by its vertices' numbers, and `o NAME` begins a solid. If there's no `o`, groups (`g`) are the solids. z is up. For a file in which y is up, add `--up y`.

Every vertex has to be used by a face, of any solid. Otherwise the file is refused, with the line of the first that isn't, since it may have been joined to another or cut short. A malformed line or face is reported first. A file that's cut short may still go unnoticed, if the faces that are left use all the vertices that are left.

A face may have any number of corners, and inward bends. One that crosses itself, or is more than 0.001 out of flat, is refused with its line number.

A face is out of flat by the gap between the closest two parallel planes that hold its corners, whatever its outline. A refusal goes by a safe estimate, which is never less than that gap, and less than twice it. So a face that's within 0.0005 of flat is never refused as more than 0.001 out. Warnings and leeways go by the least distance between two such planes along the axis that the face most nearly faces, rounded up to the finest place in either file.

A face that's slightly out of flat, as rounding leaves many, makes a different surface for each way of cutting it into triangles between its corners. If a solid would pass with one cut and fail with another, that face is refused too. Split it into triangles, to say which you mean. The figure, its tolerance and the place are for one cut. If another could change the penetration by 0.0001 or more, a warning says by how much. Without a warning, another cut's figure can still differ by 0.0001, either way.

That warning is a safe estimate: the greatest of the faces' [leeways](#allowances). It goes by the lot line that's named, and any other whose limit a wall is about as near to. A line whose limit is far above the solid adds nothing to it, however steep that limit or its ground is.

The time grows with faces times lot lines. 50,000 four-sided faces on a lot with 20 lines take about 8 seconds, or ten times that if any number has hundreds of places, as `1e-308` does. One face with 4,000 corners takes from under a second to about 10, by its outline. A face that's out of flat, and so near a limit that its cut could matter, takes about 3 seconds for 1,000 corners, or for 200 if it's also right above a corner of the lot. Either takes up to eight times as long for twice as many.

## Units
If the building is drawn in another unit than the lot, name both:

    tmp/main a.lot a.obj --lot-unit ft --building-unit in

Each takes `mm`, `cm`, `m`, `in` or `ft`. An inch is 25.4 mm, and a foot is 12 inches. One option without the other, or an unknown unit, is refused with exit code 2. With neither, the files are taken to share a unit, and nothing checks that they do.

All three coordinates of each vertex are converted, so the report and the exit code are those that the building would get if it were written in the lot's unit. Nothing is rounded, even where the decimal never ends, as for 1 inch in feet. So a roof that touches a limit still passes.

Everything else is in the lot's unit: the whole lot file with its allowances, the report with its four places, and the 0.001 by which a face may be out of flat. The report names no unit. The options work with `--up y` and `--lines`.

Converting can add about two thirds to the time, so the 50,000 faces above take up to about 14 seconds. Naming the same unit for both adds none.

## Allowances
They come at the end of the lot file:

    allowance side dormers height 1.5 length 4.5
    solid front dormer
    solid back dormer
    on west

Either number may be `any`. Each `solid` names a solid that the allowance covers, spelled as in the building file, even past a `#`. Each `on` names a lot line that it covers, and with no `on` it covers all.

A point's *position* is its distance in plan along a line, from the corner that's written before that line. It may be negative, or past the other end. A solid's *stretches* on a line are the positions of all its points above that line's limit, even where another limit is lower. Their ends are rounded outward to four places, and any that then touch or overlap are joined. An allowance's *length used* on a line is the total of all its solids' stretches there, joined likewise, whatever their verdicts.

A solid that pokes through is **ALLOWED** if, on every line that it pokes through, an allowance covers it, its true penetration is at most that height, and the length used is at most that length. Otherwise it fails.

    ALLOWED front dormer
      greatest penetration  1.0000
      at                    x 2.0000, y 10.0000, z 6.0000
      lot line              west
      through               west by 1.0000: 19.0000 to 21.0000

    FAIL back dormer
      greatest penetration  3.0000
      at                    x 2.0000, y 11.0000, z 8.0000
      lot line              west
      through               west by 3.0000: 17.5000 to 20.5000 (too high)

    ALLOWANCE side dormers
      length used           west: 3.5000 of 4.5000

A solid that an allowance names gets a `through` row for each line that it pokes through, with any reasons for failing there: `too high`, `too long`, both, or `not allowed here`. **`--lines`** gives all other solids these rows too, without reasons. Each allowance's block has a row for each covered line that its solids poke through, or else `none`. The permitted length is rounded down.

The lot file is refused, with its line number, for a name that matches no solid or lot line, a solid that's covered twice on one line, a negative number, a repeated allowance name, an allowance with no solid, a `solid` or `on` before any allowance, or a corner or a line after one.

**A face that's out of flat** is refused if its cut could change any solid's verdict. For a height, or a line that isn't covered, that's decided exactly. A length gets a safe estimate, from the face's *leeway*. For a roof, that's how far out of flat it is, measured upward. For a wall, which faces more nearly along x or y than up, it's that distance in plan, times the limit's slope and the ground's, each rounded up to a whole number and then added.
- At most, the face uses the stretches that it has with the limit lowered by its leeway, but none if no cut pokes through, and none beyond its corners.
- At least, it uses the stretches of its sides, and those that it has with the limit raised by its leeway.
- A wall's stretches are also widened for the first, and narrowed for the second, by how far it's out of flat.

If the permitted length is between the two totals, and some solid's verdict depends on it, the face that tips the total is refused. The rows are for the one cut that's searched.

Each line that's poked through adds time, and the lines share your processor's cores. 50,000 faces that all poke through one line take about 10 seconds. If they all poke through 20 lines, it's 20 to 40 seconds on four cores.

## What's proved, and what's tested
The program uses whole numbers of any size, so no coordinate is rounded until the report. It cuts each face into triangles, and searches those. Whenever it gives a report, these are **proved**:
- **The limits are the lot file's.** Each line has one, which begins at its start above the ground at both its corners, and rises by its RISE:RUN. No decimal place of either file is lost. For the lot's numbers, that's checked on every call.
- **Units are converted exactly.** Each coordinate is the one that's written, times the size of the building's unit over that of the lot's. Without the options, or with one unit for both, it's as written. The report's last decimal place is 0.0001 of the lot's unit.
- **The allowances are the lot file's.** Each has its height and length, and covers just the solids that it names, on just its lines.
- **Every face in the file is searched,** in the solid that it's written for, with the vertices that it names. No solid has any other face, and no curve or loose line is skipped.
- **Every vertex in the file is used** by one of those faces.
- **A face's triangles cover it.** They have every point of its sides, and if it's flat, every point inside it. The inside of each triangle is inside the face's outline, if the face has any area. That last part relies on a check, made on every call, that the last triangle turns the same way as the rest.
- **A solid is PASS exactly when no point of its triangles is above any limit.** No point is further above than the figure. So no point of a flat face is above a limit while its solid passes.
- **The place** is a point of those triangles, rounded to four places. That point is above the named line's limit by the figure, or below it for a PASS, to within the tolerance.
- **A solid's stretches hold every point of its triangles that's above that line's limit.** If an allowance names it or `--lines` is given, it has a row for just the lines that it pokes through, each with its penetration rounded up to within the tolerance. A library's square roots, which round the ends, are checked on every call.
- **A solid is ALLOWED only within both limits on every line that it pokes through.** An allowance covers it there, no point is more than that height above the limit, and all that the allowance's solids have above the limit fits in stretches that add up to no more than that length.
- **The reasons are exact.** `too high` is given just when a point is further through than the height, and `too long` just when the length used is more than the length. A length used has the stretches of just that allowance's solids, with no gap filled and no overlap counted twice.
- **Splitting changes neither the figure nor whether a solid is PASS,** for two sets of triangles with the same points.
- **What's printed is what was found:** the verdict, the figure, the place, the line, the `through` rows, the allowances' blocks and the number that fail. The exit code is 0 if none fails and 1 if any does, unless the report can't be written.

It's also proved that a refused file, an unknown unit, or one unit option without the other gives exit code 2 and no report.

The proofs take the rule from `Limit.is_exceeded_at` in src/limit.stet, a face's points from `is_on_face` in src/region.stet, and a position from `Stretch.holds` in src/stretch.stet. They don't say that a report is ever given, or how soon.

These are **only tested**:
- That valid files are accepted, that malformed ones are refused with the right line, and that the program finishes without a panic. That includes telling whether an outline touches itself, whether a face is flat or has any area, and whether damaged text could hide a corner or a face.
- Reading the command line, such as which unit is the lot's and which is the building's.
- Reading a number from its digits, and turning an angle into a ratio. Every half degree is compared with an exact series.
- The five units' sizes, and that a converted building gets the very same report as one that's written in the lot's unit, down to its places, warnings and refusals.
- That a face and its pieces get triangles with just the same points, and that the triangles of a face with no area stay on it.
- That a solid within its allowance is ALLOWED, and isn't counted as failing. The proofs only rule out allowing too much.
- That a stretch, and so a length used, is no longer than rounding makes it.
- That splitting a face, or reordering the solids, never turns ALLOWED into FAIL or back.
- Faces that are out of flat. The proofs cover their sides and the one cut that's searched. How far out of flat they are is compared with trying every pair of planes. When they're refused, how far another cut could move the figure, and that the estimates of a length are safe, are compared with trying every cut.
- Which line is named in a tie, when a warning is given, and that different names are printed differently.

Drawn lots, allowances and buildings, with faces of up to ten corners, also go through the whole program. Each report is compared with a separate model, and a face's report with that of its pieces.
