# daylight

Checks a proposed building against the daylight planes that rise from its lot's lines. For each solid, it says whether it passes, how far it pokes through at worst, where, and which lot line is responsible. It checks every point of every face, and not only the corners.

Build it with `stet build`, which writes tmp/main. In this example, every corner of the house passes, but the middle of a wall is too near an inward bend in the lot:

    $ tmp/main examples/bent.lot examples/house.obj
    FAIL house
      greatest penetration  0.6716
      at                    x 10.0000, y 10.0000, z 107.0000
      lot line              neighbor south

    PASS shed
      least clearance       3.4666
      at                    x 26.0000, y 8.0000, z 104.0000
      lot line              east

    Solids that fail: 1 of 2.
    Figures are within 0.0001 of the true ones, on the safe side.

It exits with 0 if every solid passes, 1 if any fails, 2 if the command or a file can't be used, and 3 if the report can't be written.

**The tolerance is 0.0001** of your unit of length. A penetration is rounded up, and a clearance down. The verdict has no tolerance: a roof that touches a limit passes, and one that's above it by any amount fails.

## The files
Use the same unit, origin and height datum in both. Numbers are decimals, such as `12.5` or `1e-3`, and are read exactly. A word that begins with `#` starts a comment.

**The lot** lists its corners in order, either way around. After each comes the line that leads to the next corner, or back to the first.

    corner 0 0 ground 100
    line street start 9 slope 60deg
    corner 30 0 ground 100.4
    line east side start 3 slope 6:12
    corner 10 40 ground 101
    line west side start 3 slope 45deg

`start` is the limit's height above the ground at the line. `slope` is RISE:RUN, or an angle from `0deg` to `89deg`. At any point, a line's limit is the ground's height at the nearest point of that line, plus `start`, plus the slope times the distance in plan. The lowest limit governs.

**The building** is a Wavefront OBJ file, which most CAD programs export. `v X Y Z` is a vertex, `f 1 2 3 4` is a face by its vertices' numbers, and `o NAME` begins a solid. If there's no `o`, groups (`g`) are the solids. z is up. For a file in which y is up, add `--up y`.

A face may have any number of corners, and inward bends. One that crosses itself, or is more than 0.001 out of flat, is refused with its line number.

A face that's slightly out of flat, as rounding leaves many, makes a different surface for each way of cutting it into triangles between its corners. If a solid would pass with one cut and fail with another, that face is refused too. Split it into triangles, to say which you mean. The figure and the place are for one cut. If another could change the figure by 0.0001 or more, a warning says by how much.

The time grows with faces times lot lines. 50,000 four-sided faces on a lot with 20 lines take about 8 seconds.

## What's proved, and what's tested
The search uses whole numbers of any size, so nothing in it is rounded. For any limits and any triangles, it's **proved** that when the search finishes:
- A solid fails if any point of any triangle is above any limit, and passes otherwise.
- No point is further above a limit than the figure that's found.
- The point that's found is on the solid, and is above the named line's limit by that figure, to within the tolerance.
- Two sets of triangles that have the same points, such as a face and its pieces, get the same verdict and the same figure.

The rule that those proofs use is `Limit.is_exceeded_at`, in src/limit.stet.

These are **only tested**: reading the two files and refusing malformed ones, turning the lot into limits and an angle into a ratio, cutting faces into triangles, which line is named in a tie, the warning about corners outside the lot, printing the report and choosing the exit code, and that the search finishes. The search is also compared with a plain model, on generated shapes.
