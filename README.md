# daylight

Some zoning rules protect a neighbor's sunlight with a *daylight plane*, which is a height limit that starts above a lot line and slopes up over the lot. This command checks a proposed building against those limits. For each solid in the building, it says whether it passes, how far it pokes through at worst, where that is, and which lot line is responsible. It checks every point of every face, and not only the corners.

## A first run
Build the program with `stet build`, which writes tmp/main. Then give it a lot file and a building file. In this example, every corner of the house passes, but the middle of a wall is too near an inward bend in the lot:

    $ tmp/main examples/bent.lot examples/house.obj
    FAIL house
      greatest penetration  0.6716
      at                    x 10.0000, y 10.0000, z 107.0000
      lot line              neighbor south

    PASS shed
      least clearance       3.4666
      at                    x 26.0000, y 8.0000, z 104.0000
      lot line              east

    Solids that fail: 1 of 2.
    Figures are within 0.0001 of the true ones, on the safe side.

The program exits with 0 if every solid passes or is [allowed](#allowances), 1 if any fails, 2 if the command or a file can't be used, and 3 if the report can't be written.

**The tolerance is 0.0001** of the lot's unit of length. A penetration is rounded up, and a clearance is rounded down. The verdict has no tolerance: a roof that touches a limit passes, and one that's above it by any amount fails, unless it's allowed.

## The files
Use the same origin and height datum in both files, and the same unit unless you [name each one's](#units). Numbers are decimals, such as `12.5` or `1e-3`, and are read exactly. A word that begins with `#` starts a comment.

### The lot
The lot file lists the lot's corners in order, either way around. After each comes the line that leads to the next corner, or back to the first.

    $ cat examples/bent.lot
    # An L-shaped lot, in meters. The neighbor's corner juts in at (12, 12).
    corner 0 0 ground 100
    line street start 9 slope 60deg
    corner 30 0 ground 100.4
    line east start 3 slope 45deg
    corner 30 12 ground 100.5
    line neighbor south start 3 slope 1:1
    corner 12 12 ground 100.5
    line neighbor west start 3 slope 1:1
    corner 12 30 ground 101
    line rear start 3 slope 1:1
    corner 0 30 ground 100.6
    line west start 4 slope 1:1

`start` is the limit's height above the ground at the line. `slope` is RISE:RUN, such as `6:12`, or an angle from `0deg` to `89deg`. At any point, a line's limit is the ground's height at the nearest point of that line, plus `start`, plus the slope times the distance in plan. The lowest limit governs.

An angle other than 0 or 45 degrees is first lowered by about a part in 10^13, so a roof that's drawn right on such a limit may fail.

### The building
The building is a Wavefront OBJ file, which most CAD programs export. `v X Y Z` is a vertex, `f 1 2 3 4` is a face by its vertices' numbers, and `o NAME` begins a solid. If there's no `o`, groups (`g`) are the solids. The z axis points up. For a file in which y is up, add `--up y`.

A face may have any number of corners, and inward bends. One that crosses itself, or is too far [out of flat](#faces-that-are-out-of-flat), is refused with its line number.

Every vertex has to be used by a face, of any solid. Otherwise the file is refused, with the line of the first that isn't, since it may have been joined to another or cut short. A malformed line or face is reported first. A file that's cut short may still go unnoticed, if the faces that are left use all the vertices that are left.

## Units
If the building is drawn in another unit than the lot, name both:

    $ tmp/main examples/feet.lot examples/inches.obj --lot-unit ft --building-unit in
    FAIL roof
      greatest penetration  0.7500
      at                    x 5.5000, y 25.0000, z 16.2500
      lot line              west

    Solids that fail: 1 of 1.
    Figures are within 0.0001 of the true ones, on the safe side.

Each option takes `mm`, `cm`, `m`, `in` or `ft`. An inch is 25.4 mm, and a foot is 12 inches. One option without the other, or an unknown unit, is refused with exit code 2. With neither, the files are taken to share a unit, and nothing checks that they do.

All three coordinates of each vertex are converted, so the report and the exit code are those that the building would get if it were written in the lot's unit. Nothing is rounded, even where the decimal never ends, as for 1 inch in feet. So a roof that touches a limit still passes.

Everything else is in the lot's unit: the whole lot file with its allowances, the report with its four places, and the 0.001 by which a face may be out of flat. The report names no unit. The options work with `--up y` and `--lines`.

## Where a solid pokes through
Add `--lines` to give each solid a `through` row for each line whose limit it pokes through. The row says by how much, and where along that line.

    $ tmp/main examples/bent.lot examples/house.obj --lines | grep through
      through               neighbor south by 0.6716: 18.5422 to 21.4578
      through               neighbor west by 0.6716: -3.4578 to -0.5422

A point's *position* is its distance in plan along a line, from the corner that's written before that line. It may be negative, or past the other end. A solid's *stretches* on a line are the positions of all its points above that line's limit, even where another limit is lower. Their ends are rounded outward to four places, and any that then touch or overlap are joined.

## Allowances
An allowance lets solids such as dormers or chimneys through a limit, up to a height and a length. Allowances come at the end of the lot file:

    $ tail -n 4 examples/dormers.lot
    allowance side dormers height 1.5 length 4.5
    solid front dormer
    solid back dormer
    on west

Either number may be `any`. Each `solid` names a solid that the allowance covers, spelled as in the building file, even past a `#`. Each `on` names a lot line that it covers, and with no `on` it covers all.

An allowance's *length used* on a line is the total of all its solids' stretches there, whatever their verdicts, with any overlap counted once. A solid that pokes through is **ALLOWED** if, on every line that it pokes through, an allowance covers it, its true penetration is at most that height, and the length used is at most that length. Otherwise it fails.

    $ tmp/main examples/dormers.lot examples/dormers.obj
    ALLOWED front dormer
      greatest penetration  1.0000
      at                    x 2.0000, y 10.0000, z 6.0000
      lot line              west
      through               west by 1.0000: 19.0000 to 21.0000

    FAIL back dormer
      greatest penetration  3.0000
      at                    x 2.0000, y 11.0000, z 8.0000
      lot line              west
      through               west by 3.0000: 17.5000 to 20.5000 (too high)

    ALLOWANCE side dormers
      length used           west: 3.5000 of 4.5000

    Solids that fail: 1 of 2.
    Figures are within 0.0001 of the true ones, on the safe side.
    A length used is a sum of stretches whose ends are rounded outward.

A solid that an allowance names gets its `through` rows even without `--lines`. Only such a solid's rows give reasons for failing, which are `too high`, `too long`, both, or `not allowed here`. Each allowance's block has a row for each covered line that its solids poke through, or else says `none`. The permitted length is rounded down.

The lot file is refused, with its line number, for a name that matches no solid or lot line, a solid that's covered twice on one line, a negative number, a repeated allowance name, an allowance with no solid, a `solid` or `on` before any allowance, or a corner or a line after one.

## Faces that are out of flat
Rounding leaves many faces slightly out of flat. A face is out of flat by the gap between the closest two parallel planes that hold its corners, whatever its outline. One that's more than 0.001 out is refused. That refusal goes by a safe estimate, which is never less than the gap, and is less than twice it. So a face that's within 0.0005 of flat is never refused as more than 0.001 out.

**Cuts.** A *cut* is a way of splitting a face into triangles between its corners. A face that's out of flat makes a different surface for each cut, and the program searches only one of them. The figure, its tolerance, the place and the `through` rows are for that one. If another cut could change any solid's verdict, the face is refused. Split it into triangles yourself, to say which you mean. That's decided exactly for whether a solid passes, for an allowance's height, and for a line that an allowance doesn't cover. An allowance's length gets the estimate below.

**Leeway.** A face's *leeway* is a safe estimate of how far another cut could change its penetration. It starts from the least distance between two parallel planes that hold the corners, measured along the axis that the face most nearly faces, and rounded up to the finest place in either file. For a roof, that distance is the leeway. For a wall, which faces more nearly along x or y than up, it's multiplied by the sum of the limit's slope and the ground's, each rounded up to a whole number.

**The warning.** If another cut could change a solid's penetration by 0.0001 or more, a warning gives the greatest of its faces' leeways. That goes by the lot line that's named, and any other whose limit a wall is about as near to. A line whose limit is far above the solid adds nothing to it, however steep that limit or its ground is. Without a warning, another cut's figure can still differ by 0.0001, either way.

**An allowance's length.** The length that a face uses is taken to be between two estimates:
- At most, the face uses the stretches that it has with the limit lowered by its leeway, but none if no cut pokes through, and none beyond its corners.
- At least, it uses the stretches of its sides, and those that it has with the limit raised by its leeway.

A wall's stretches are also widened for the first, and narrowed for the second, by how far it's out of flat. If the permitted length is between the two totals, and some solid's verdict depends on it, the face that tips the total is refused.

## How long it takes
The time grows with the number of faces times the number of lot lines.
- 50,000 four-sided faces on a lot with 20 lines take about 8 seconds, or ten times that if any number has hundreds of places, as `1e-308` does.
- Converting units can add about two thirds, so those faces take up to about 14 seconds. Naming the same unit for both files adds nothing.
- With allowances or `--lines`, each line that's poked through adds time, and the lines share your processor's cores. 50,000 faces that all poke through one line take about 10 seconds. If they all poke through 20 lines, they take 20 to 40 seconds on four cores.
- One face with 4,000 corners takes from under a second to about 10, depending on its outline.
- A face that's out of flat, and so near a limit that its cut could matter, takes about 3 seconds for 1,000 corners, or for 200 if it's also right above a corner of the lot. Either takes up to eight times as long for twice as many.

## What's proved
The program uses whole numbers of any size, so no coordinate is rounded until the report. It cuts each face into triangles, and searches those. Whenever it gives a report, the following are proved:
- **The limits are the lot file's.** Each line has one, which begins at its start above the ground at both its corners, and rises by its RISE:RUN. No decimal place of either file is lost. For the lot's numbers, that's checked on every call.
- **Units are converted exactly.** Each coordinate is the one that's written, times the size of the building's unit over that of the lot's. Without the options, or with one unit for both, it's as written. The report's last decimal place is 0.0001 of the lot's unit.
- **The allowances are the lot file's.** Each has its height and length, and covers just the solids that it names, on just its lines.
- **Every face in the file is searched,** in the solid that it's written for, with the vertices that it names. No solid has any other face, and no curve or loose line is skipped.
- **Every vertex in the file is used** by one of those faces.
- **A face's triangles cover it.** They have every point of its sides, and if it's flat, every point inside it. The inside of each triangle is inside the face's outline, if the face has any area. That last part relies on a check, made on every call, that the last triangle turns the same way as the rest.
- **A solid is PASS exactly when no point of its triangles is above any limit.** No point is further above than the figure. So no point of a flat face is above a limit while its solid passes.
- **The place** is a point of those triangles, rounded to four places. That point is above the named line's limit by the figure, or below it for a PASS, to within the tolerance.
- **A solid's stretches hold every point of its triangles that's above that line's limit.** If an allowance names it or `--lines` is given, it has a row for just the lines that it pokes through, each with its penetration rounded up to within the tolerance. A library's square roots, which round the ends, are checked on every call.
- **A solid is ALLOWED only within both limits on every line that it pokes through.** An allowance covers it there, no point is more than that height above the limit, and all that the allowance's solids have above the limit fits in stretches that add up to no more than that length.
- **The reasons are exact.** `too high` is given just when a point is further through than the height, and `too long` just when the length used is more than the length. A length used has the stretches of just that allowance's solids, with no gap filled and no overlap counted twice.
- **Splitting changes neither the figure nor whether a solid is PASS,** for two sets of triangles with the same points.
- **What's printed is what was found:** the verdict, the figure, the place, the line, the `through` rows, the allowances' blocks and the number that fail. The exit code is 0 if none fails and 1 if any does, unless the report can't be written.

It's also proved that a refused file, an unknown unit, or one unit option without the other gives exit code 2 and no report.

The proofs take the rule from `Limit.is_exceeded_at` in src/limit.stet, a face's points from `is_on_face` in src/region.stet, and a position from `Stretch.holds` in src/stretch.stet. They don't say that a report is ever given, or how soon.

## What's only tested
- Tests check that valid files are accepted, that malformed ones are refused with the right line, and that the program finishes without a panic. That includes telling whether an outline touches itself, whether a face is flat or has any area, and whether damaged text could hide a corner or a face.
- They check how the command line is read, such as which unit is the lot's and which is the building's.
- They check reading a number from its digits, and turning an angle into a ratio. Every half degree is compared with an exact series.
- They check the five units' sizes, and that a converted building gets the very same report as one that's written in the lot's unit, down to its places, warnings and refusals.
- They check that a face and its pieces get triangles with just the same points, and that the triangles of a face with no area stay on it.
- They check that a solid within its allowance is ALLOWED, and isn't counted as failing. The proofs only rule out allowing too much.
- They check that a stretch, and so a length used, is no longer than rounding makes it.
- They check that splitting a face, or reordering the solids, never turns ALLOWED into FAIL or back.
- They check which line is named in a tie, when a warning is given, and that different names are printed differently.
- For a face that's out of flat, the proofs cover only its sides and the one cut that's searched. Tests compare how far out of flat it is with trying every pair of planes. They compare its refusal, its leeway and the estimates of its length with trying every cut.

Random lots, allowances and buildings, with faces of up to ten corners, also go through the whole program. Each report is compared with a separate model, and a face's report is compared with that of its pieces.

## Working on it
`stet prove` proves the claims, and `stet test --scripts` runs the tests. NOTES.md has the rules that must always hold, and the smaller ones that this page leaves out.

src/lot.stet and src/building.stet read the files, src/inspection.stet runs the check, src/report.stet says what makes a report true, and src/wording.stet prints it. The tests in src/command/ run the whole program, with a file for each subject. The scripts in test/ run the built program on large inputs, and on this page's examples.
