#!/bin/sh
# Runs the built program, $PROGRAM, on faces that have many corners, are out of flat by rounding, and
# are so near a limit that their cuts have to be compared. Each takes a few seconds at most.
set -eu

cat > lot <<'END'
corner 0 0 ground 0
line south start 3 slope 1:3
corner 100 0 ground 0
line east start 50 slope 1:1
corner 100 60 ground 0
line bend south start 3 slope 1:3
corner 60 60 ground 0
line bend west start 3 slope 1:3
corner 60 100 ground 0
line north start 50 slope 1:1
corner 0 100 ground 0
line west start 50 slope 1:1
END

# Checks one face, for which the awk code $3 sets x, y and z from the corner's number, i, or angle, t.
expect_exit() {
  awk 'BEGIN {
    n = 600; pi = 4 * atan2(1, 1)
    for (i = 0; i < n; i++) { t = 2 * pi * i / n; '"$3"'; printf "v %.6f %.6f %.6f\n", x, y, z }
    printf "f"
    for (i = 1; i <= n; i++) printf " %d", i
    print ""
  }' > face.obj

  code=0
  timeout 30 "$PROGRAM" lot face.obj > out 2>&1 || code=$?
  [ "$code" = "$1" ] || { echo "$2: expected exit code $1, but got $code: $(cat out)"; exit 1; }
}

disc='x = 40 + 9 * cos(t); y = int(20e6 + 9e6 * sin(t)) / 1e6'
expect_exit 0 'a round roof just under a limit' "$disc; z = int(1e6 * (3 + y / 3)) / 1e6"
expect_exit 1 'a round roof that rounding puts through' "$disc; z = 3 + y / 3"

# From here on, every other corner is moved a little.
wobble='0.0004 * (i % 2)'
expect_exit 0 'a steep roof whose top is near a limit' "$disc; z = 12.6666 + y - 29 - $wobble"
expect_exit 0 'a round wall' "x = 40 + 9 * cos(t); y = 20 + $wobble; z = 0.6666 + 9 * sin(t)"

# A band from 6 to 12 away from the bend, which curves around it. The angle a is 0 at its middle.
band='r = i < n / 2 ? 6 : 12; a = (i < n / 2 ? i : n - 1 - i) / 150 - 1
  x = 60 - r * cos(a + pi / 4); y = 60 - r * sin(a + pi / 4)'
expect_exit 0 'a roof around a bend' "$band; z = 3.1999 + 0.3 * r * cos(a) - $wobble"

# This one's plane is just through along its middle, but the corners there are dented.
expect_exit 2 'a roof that only a diagonal puts through' \
  "$band; z = 3.0001 + r * cos(a) / 3 - (a * a < 0.0005 ? 0.0008 : 0)"
grep -qF "by how it's cut" out
