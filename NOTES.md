# Notes

## Open questions about the spec
- **How high is the ground between two corners?** The spec gives it only at the corners. We take it to run straight along each lot line, and a limit starts above the nearest point of that line.
- **Does a roof that just touches a limit pass?** Yes. Only a point that's strictly above one fails.
- **What about a part that overhangs the lot?** The spec's rule doesn't mention sides, so the same limits apply there, rising with the distance from each line. Only a corner outside the lot gets a warning, so a side can cross a neighbor's land, at an inward bend, without one.
- **Should a file that may be cut short be refused?** OBJ has no mark for its end, so if what's left is well formed, it's checked as it stands. Vertices that no face uses could be taken as a sign, but they're ignored.
- **Where is a face that's slightly out of flat?** It has a different surface for each *cut*, which is a way of splitting it into triangles between its corners. Seen along the axis that the face most nearly faces, they have to stay inside it, but may be slivers with no area. A solid gets a verdict only if all its cuts agree. Otherwise no verdict could keep rules 1, 2 and 5, so the face is refused. Rules 3 and 4 are about the one cut that's searched.
- **Which cut's figure should such a face get?** It gets one cut's, which can depend on the corner that's written first. Another cut may be up to 0.0001 worse with no warning, or more with one, though the report ends with "on the safe side". Giving the worst cut's figure would end that, but would be slower.
- **Are two objects with one name two solids?** We take them as one, which fails if either does. So a part that passes gets no verdict of its own.

## What must always hold
1. A roof that pokes through anywhere fails, however slightly, and even if all its corners pass.
2. A roof that pokes through nowhere passes.
3. The penetration that's reported is never less than the true one, and is less than 0.0001 more.
4. The place that's reported is on the solid, and pokes through the named line's limit by that much.
5. Splitting a face into smaller pieces never changes the verdict.
6. A file that's malformed gets an error that says where, and never a verdict.

## Other rules
- If several lot lines give the same figure, as two often do at an inward bend, the first in the lot file is named.
- The place is a point whose penetration is within the tolerance of the greatest. Its coordinates are rounded to four places. If many points qualify, splitting a face may change which is shown.
- Splitting a face at points that aren't exactly on it, such as rounded ones, makes a slightly different roof.
- A solid needn't be closed, and its faces may meet anywhere or point either way. Only the faces that are listed are checked.
- A face with no area is checked as a line or a point. A face that touches itself, such as one with a bridge to a hole, is refused.
- OBJ statements that could hold other geometry, such as curves, loose lines and points, are refused and not skipped. So are continued lines, an object with no faces, and a building with none.
- A line ends with LF or CR LF. In either file, any other kind of line break in the middle of a line is refused, and so is a zero byte.
- Textures and normals are ignored, unless they could hide something. A corner may have only two whole numbers after its slashes, and a `vt`, `vn` or `s` only three values.
- Objects or groups with the same name are one solid, and faces with no name are the solid "building". A name runs to the end of its line, even past a `#`.
- Names are compared byte for byte. The report shows a control character in one as an escape such as `\u{1b}`, and a byte that isn't UTF-8 as one such as `\x{e4}`.
- With `--up y`, the file's (x, y, z) is the lot's (x, -z, y), and the report uses the lot's axes.
- A solid with a corner outside the lot gets a warning, which doesn't change its verdict.
- A lot is refused if its lines cross or touch, a corner is repeated, two lines share a name, or a start or a slope is negative.
- A slope that's a bare number is refused, since 45 could be an angle or a ratio.
- An angle other than 0 or 45 degrees has no exact ratio. Its ratio is lowered by about a part in 10^13 and cut to 15 places, so rounding never lets a roof pass, and the figures are for that ratio.
- A number may have up to 5,000 digits, and an exponent from -400 to 400.
