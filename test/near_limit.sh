#!/bin/sh
# Checks faces that have many corners, are out of flat by rounding, and are so near a limit that
# their cuts have to be compared. Each takes a few seconds at most.
. "$(dirname "$0")/helpers.sh"

cat > lot <<'END'
corner 0 0 ground 0
line south start 3 slope 1:3
corner 100 0 ground 0
line east start 50 slope 1:1
corner 100 60 ground 0
line bend south start 3 slope 1:3
corner 60 60 ground 0
line bend west start 3 slope 1:3
corner 60 100 ground 0
line north start 50 slope 1:1
corner 0 100 ground 0
line west start 50 slope 1:1
END

# check_face CODE NAME AWK_CODE
# The awk code sets x, y and z from the corner's number, i, or its angle, t.
check_face() {
  echo "$2"
  one_face 600 6 "t = 2 * pi * i / n; $3" > face.obj
  expect_exit "$1" 30s lot face.obj
}

disc='x = 40 + 9 * cos(t); y = int(20e6 + 9e6 * sin(t)) / 1e6'
check_face 0 'a round roof just under a limit' "$disc; z = int(1e6 * (3 + y / 3)) / 1e6"
check_face 1 'a round roof that rounding puts through' "$disc; z = 3 + y / 3"

# From here on, every other corner is moved a little.
wobble='0.0004 * (i % 2)'
check_face 0 'a steep roof whose top is near a limit' "$disc; z = 12.6666 + y - 29 - $wobble"
check_face 0 'a round wall' "x = 40 + 9 * cos(t); y = 20 + $wobble; z = 0.6666 + 9 * sin(t)"

# A band from 6 to 12 away from the bend, which curves around it. The angle a is 0 at its middle.
band='r = i < n / 2 ? 6 : 12; a = (i < n / 2 ? i : n - 1 - i) / 150 - 1
  x = 60 - r * cos(a + pi / 4); y = 60 - r * sin(a + pi / 4)'
check_face 0 'a roof around a bend' "$band; z = 3.1999 + 0.3 * r * cos(a) - $wobble"

# This one's plane is just through along its middle, but the corners there are dented.
check_face 2 'a roof that only a diagonal puts through' \
  "$band; z = 3.0001 + r * cos(a) / 3 - (a * a < 0.0005 ? 0.0008 : 0)"
expect_text err "by how it's cut"
