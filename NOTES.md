# Notes

## What must always hold
1. A solid that pokes through anywhere is never PASS, however slightly, and even if all its corners pass. It's ALLOWED only within both of an allowance's limits on every line that it pokes through, and otherwise fails.
2. A roof that pokes through nowhere passes.
3. The penetration that's reported is never less than the true one, and is less than 0.0001 more.
4. The place that's reported is on the solid, and pokes through the named line's limit by that much.
5. A solid's stretches on a line hold every one of its points that's above that limit.
6. Splitting a face into smaller pieces, or reordering the solids, never changes a verdict that's given. No cut of a face that's out of flat moves the penetration by more than its warning says.
7. A file that's malformed, or a building with a vertex that no face uses, gets an error that says where, and never a verdict.
8. Every length in the report is in the lot's unit. A building in another unit gets the report and the exit code that it would if it were written in the lot's, and any other building isn't converted at all.
9. A face that's within 0.0005 of flat is never refused as more than 0.001 out.

## Other rules

### Both files
- A line ends with LF or CR LF. Any other kind of line break in the middle of a line is refused, and so is a zero byte.
- A number may have up to 5,000 digits, and an exponent from -400 to 400. That's as it's written, before any conversion.
- Names are compared byte for byte. The report shows a control character in one as an escape such as `\u{1b}`, and a byte that isn't UTF-8 as one such as `\x{e4}`.
- A unit's name has to be in lower case. Mistakes in the units are reported before either file is read.

### The lot
- A lot is refused if its lines cross or touch, a corner is repeated, two lines share a name, or a start or a slope is negative.
- The ground runs straight along each lot line.
- A slope that's a bare number is refused, since 45 could be an angle or a ratio.
- An angle's ratio, once it's lowered, is cut to 15 places, and the figures are for that ratio.

### The building
- Objects or groups with the same name are one solid, and faces with no name are the solid "building". A name runs to the end of its line, even past a `#`.
- A solid needn't be closed, and its faces may meet anywhere or point either way. Only the faces that are listed are checked.
- A face with no area is checked as a line or a point. A face that touches itself, such as one with a bridge to a hole, is refused.
- A face uses a vertex by its number, so a second vertex at the same place needs a use of its own.
- OBJ statements that could hold other geometry, such as curves, loose lines and points, are refused and not skipped. So are continued lines, an object with no faces, and a building with none.
- An object with no faces isn't a malformed line. So in a file that's cut short among an object's vertices, the first unused vertex is reported, and not the object.
- Textures and normals are ignored, unless they could hide something. A corner may have only two whole numbers after its slashes, and a `vt`, `vn` or `s` only three values.
- With `--up y`, the file's (x, y, z) is the lot's (x, -z, y), and the report uses the lot's axes.

### The report
- If several lot lines give the same figure, as two often do at an inward bend, the first in the lot file is named.
- If many points are within the tolerance of the greatest penetration, any may be the place, and splitting a face may change which.
- Splitting a face at points that aren't exactly on it, such as rounded ones, makes a slightly different roof.
- A part that overhangs the lot has the same limits, rising with the distance from each line. A solid with a corner outside the lot gets a warning, which doesn't change its verdict. A side can cross a neighbor's land, at an inward bend, without one.
- A solid's warning about a corner outside the lot comes before the one about a face that isn't flat, and both come after its `through` rows.

### Allowances
- Naming a line twice in one allowance is the same as naming it once. Naming a solid twice there is refused.
- A `solid` line can't have a comment, since its name runs to the end. An `allowance` or an `on` can, and its name's words may be spaced in any way, as a line's may.
- A `solid` that matches nothing is only reported once the building file has been read without a mistake.
- A stretch may have no length, as for a wall that's square to the line. It's still listed, and is within a length of 0.

### Faces that are out of flat
- Seen along the axis that a face most nearly faces, a cut's triangles have to stay inside it, but may be slivers with no area.
- That axis is the one along which the face's outline shows the most area. But a dent can tip a narrow outline. So if its corners aren't within 0.001 of flat in the direction that shows the most area of all, it's the axis along which two planes that hold them can be closest.
- Rules 3, 4 and 5 are about the one cut that's searched, which can depend on the corner that's written first. Another cut's stretches may differ with no warning, though never by enough to change a verdict.
- An allowance's height counts toward the finest place, which a leeway is rounded up to. A converted coordinate is taken as written with the fewest places that hold it. If one has no end, as 1 inch in feet hasn't, that finest place is divided by 254 for a lot in inches, or 3,048 for one in feet.
- The warning is the greatest leeway of any of a solid's faces under the named line, however far that face is from it. A wall's leeway under another line counts too if the wall, moved along its axis by up to how far it's out of flat, would be further through that limit than the figure.
