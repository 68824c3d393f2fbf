# Notes

## Open questions about the spec
- **How high is the ground between two corners?** The spec gives it only at the corners. We take it to run straight along each lot line, and a limit starts above the nearest point of that line.
- **Does a roof that just touches a limit pass?** Yes. Only a point that's strictly above one fails.
- **What about a part that overhangs the lot?** The spec's rule doesn't mention sides, so the same limits apply there, rising with the distance from each line.

## What must always hold
1. A roof that pokes through anywhere fails, however slightly, and even if all its corners pass.
2. A roof that pokes through nowhere passes.
3. The penetration that's reported is never less than the true one, and is less than 0.0001 more.
4. The place that's reported is on the solid, and pokes through the named line's limit by that much.
5. Splitting a face into smaller pieces never changes the verdict.
6. A file that's malformed gets an error that says where, and never a verdict.
