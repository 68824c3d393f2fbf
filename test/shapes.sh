#!/bin/sh
# Runs the built program, $PROGRAM, on single faces that have many corners and awkward outlines.
# None is above a corner of the lot, so each takes a few seconds at most.
set -eu

# This is examples/bent.lot, whose inward bend is at (12, 12).
cat > lot <<'END'
corner 0 0 ground 100
line street start 9 slope 60deg
corner 30 0 ground 100.4
line east start 3 slope 45deg
corner 30 12 ground 100.5
line neighbor south start 3 slope 1:1
corner 12 12 ground 100.5
line neighbor west start 3 slope 1:1
corner 12 30 ground 101
line rear start 3 slope 1:1
corner 0 30 ground 100.6
line west start 4 slope 1:1
END

# Checks a band with $2 corners, which go out along one side and back along the other. The awk code
# $3 sets x, y and z from `back`, which is 0 or 1, and from how far out a corner is, as the count k or
# the fraction t. They're rounded to $places places.
check() {
  name=$1
  awk -v n="$2" -v number="%.${places}f" 'BEGIN {
    pi = 4 * atan2(1, 1)
    for (i = 0; i < n; i++) {
      back = i >= n / 2; k = back ? n - 1 - i : i; t = k / (n / 2 - 1)
      '"$3"'
      printf "v " number " " number " " number "\n", x, y, z
    }
    printf "f"
    for (i = 1; i <= n; i++) printf " %d", i
    print ""
  }' > face.obj

  code=0
  timeout 30 "$PROGRAM" lot face.obj > out 2>&1 || code=$?
  [ "$code" -le 2 ] || { echo "$name: exit code $code: $(cat out)"; exit 1; }
}

expect_text() {
  grep -qF -- "$1" out || { echo "$name: expected '$1', but got: $(cat out)"; exit 1; }
}

places=6
curved='r = back ? 3 : 7; a = (105 + 240 * t) * pi / 180
  x = sprintf(number, 12 + r * cos(a)); y = 12 + r * sin(a); z = 104.58682735 - x / 48'
check 'a curved roof that just passes' 1000 "$curved"
expect_text 'least clearance       0.0000'
check 'the same with fewer corners' 700 "$curved"
expect_text 'least clearance       0.0000'
expect_text 'x 14.8978, y 11.2235, z 104.2765'

# Checks a band, and then moves it up or down until the cut that's searched just passes, so that its
# other cuts are compared.
check_at_limit() {
  check "$@"
  lift=$(awk '/least clearance/ { print $3 } /greatest penetration/ { print -$3 }' out)
  check "$1" "$2" "$3; z += $lift"
}

# Arcs and spirals around the bend, as roofs and steep enough to be walls. With four places, each is
# out of flat by more than it clears.
places=4
around_bend() {
  check_at_limit "tilt $1, sweep $2, growth $3" 1000 "
    r = 2 + $3 * t + (back ? 0 : 1.5); a = (100 + $2 * t) * pi / 180
    x = 12 + r * cos(a); y = 12 + r * sin(a); z = 104 + $1 * (12 - x) - y / 48"
  expect_text "$4"
}

passes='least clearance       0.0000'
undecided="passes or fails by how it's cut"
around_bend 0.021 200 0 "$passes"
around_bend 0.021 350 0 "$undecided"
around_bend 0.021 800 5 "$undecided"
around_bend 2.1 200 0 "$passes"
around_bend 2.1 350 0 "$passes"
around_bend 2.1 800 5 "$passes"

# The end of a corrugated sheet, which is exactly flat and 4 under the limit.
places=6
sheet='x = 4 + k * 0.076 / 12; y = 4; z = 104 + 0.009 * sin(k * pi / 6) - 0.0008 * back'
for corners in 1500 4000; do
  check "a corrugated sheet with $corners corners" $corners "$sheet"
  expect_text 'least clearance       4.0800'
  expect_text 'x 4.0000, y 4.0000, z 104.0000'
done

# Level faces, in which few corners can be cut off at a time. The limit is lowest above (4, 4).
level() {
  check "$1" 4000 "z = 104; $2"
  expect_text 'least clearance       4.0800'
}

level 'a zigzag' 'x = 4 + 4 * t; y = 4 + k % 2 + 0.001 * back'
level 'a comb' 'x = 4 + 4 * t; y = back ? 5 + k % 2 : 4'
level 'a coil' 'r = 2 - 1.9 * t - 0.01 * back; a = 100 * pi * t
  x = 6 - r * cos(a); y = 4 + r * sin(a)'
