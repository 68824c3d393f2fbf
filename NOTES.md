# Notes

## Open questions about the spec
- **Is an object with no faces a malformed line?** It's taken not to be. So in a file that's cut short among an object's vertices, the first unused vertex is reported, and not the object.

## What must always hold
1. A solid that pokes through anywhere is never PASS, however slightly, and even if all its corners pass. It's ALLOWED only within both of an allowance's limits on every line that it pokes through, and otherwise fails.
2. A roof that pokes through nowhere passes.
3. The penetration that's reported is never less than the true one, and is less than 0.0001 more.
4. The place that's reported is on the solid, and pokes through the named line's limit by that much.
5. Splitting a face into smaller pieces, or reordering the solids, never changes a verdict.
6. A file that's malformed gets an error that says where, and never a verdict.
7. A solid's stretches on a line hold every one of its points that's above that limit.
8. Every length in the report is in the lot's unit. A building in another unit gets the report and the exit code that it would if it were written in the lot's.
9. Without `--lot-unit` and `--building-unit`, or with the same unit for both, nothing is converted, so the options cost no time and change no answer.
10. A building with a vertex that no face uses never gets a verdict.
11. A face that's within 0.0005 of flat is never refused as more than 0.001 out.
12. No cut of a face changes a verdict that's given, or moves the penetration by more than its warning says.

## Other rules
- A unit's name has to be in lower case. Mistakes in the units are reported before either file is read.
- Naming a line twice in one allowance is the same as naming it once. Naming a solid twice there is refused.
- A face that's out of flat gets the stretches of the cut that's searched, as it does its figure. Another cut's may differ with no warning, though never by enough to change a verdict.
- A stretch may have no length, as for a wall that's square to the line. It's still listed, and is within a length of 0.
- A `solid` line can't have a comment, since its name runs to the end. An `allowance` or an `on` can, and its name's words may be spaced in any way, as a line's may.
- A `solid` that matches nothing is only reported once the building file has been read without a mistake.
- An out-of-flat face's leeway is rounded up to the finest place in either file. A converted coordinate is taken as written with the fewest places that hold it. If one has no end, as 1 inch in feet hasn't, it's still not rounded, and that finest place is divided by 254 for a lot in inches, or 3,048 for one in feet.
- An allowance's height counts toward how finely lengths are measured. So one with more than four places can make the warning about an out-of-flat face more exact, as any such number in either file can.
- The ground runs straight along each lot line, and a limit starts above the nearest point of that line.
- A part that overhangs the lot has the same limits, rising with the distance from each line. A side can cross a neighbor's land, at an inward bend, without a warning.
- A face uses a vertex by its number, so a second vertex at the same place needs a use of its own.
- A face that's slightly out of flat has a different surface for each *cut*, which is a way of splitting it into triangles between its corners. Seen along the axis that the face most nearly faces, they have to stay inside it, but may be slivers with no area. A solid gets a verdict only if all cuts agree. Rules 3, 4 and 7 are about the one cut that's searched, which can depend on the corner that's written first.
- The axis that a face most nearly faces is the one along which its outline shows the most area. But a dent can tip a narrow outline. So if its corners aren't within 0.001 of flat in the direction that shows the most area of all, it's the axis along which two planes that hold them can be closest.
- The warning is the greatest leeway of any of a solid's faces under the named line, however far that face is from it. A wall's leeway under another line counts too if the wall, moved along its axis by up to how far it's out of flat, would be further through that limit than the figure.
- If several lot lines give the same figure, as two often do at an inward bend, the first in the lot file is named.
- The place is a point whose penetration is within the tolerance of the greatest. Its coordinates are rounded to four places. If many points qualify, splitting a face may change which is shown.
- Splitting a face at points that aren't exactly on it, such as rounded ones, makes a slightly different roof.
- A solid needn't be closed, and its faces may meet anywhere or point either way. Only the faces that are listed are checked.
- A face with no area is checked as a line or a point. A face that touches itself, such as one with a bridge to a hole, is refused.
- OBJ statements that could hold other geometry, such as curves, loose lines and points, are refused and not skipped. So are continued lines, an object with no faces, and a building with none.
- A line ends with LF or CR LF. In either file, any other kind of line break in the middle of a line is refused, and so is a zero byte.
- Textures and normals are ignored, unless they could hide something. A corner may have only two whole numbers after its slashes, and a `vt`, `vn` or `s` only three values.
- Objects or groups with the same name are one solid, and faces with no name are the solid "building". A name runs to the end of its line, even past a `#`.
- Names are compared byte for byte. The report shows a control character in one as an escape such as `\u{1b}`, and a byte that isn't UTF-8 as one such as `\x{e4}`.
- With `--up y`, the file's (x, y, z) is the lot's (x, -z, y), and the report uses the lot's axes.
- A solid with a corner outside the lot gets a warning, which doesn't change its verdict.
- A lot is refused if its lines cross or touch, a corner is repeated, two lines share a name, or a start or a slope is negative.
- A slope that's a bare number is refused, since 45 could be an angle or a ratio.
- An angle other than 0 or 45 degrees has no exact ratio. Its ratio is lowered by about a part in 10^13 and cut to 15 places, so rounding never lets a roof pass, and the figures are for that ratio.
- A number may have up to 5,000 digits, and an exponent from -400 to 400. That's as it's written, before any conversion.
