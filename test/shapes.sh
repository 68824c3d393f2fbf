#!/bin/sh
# Checks single faces that have many corners and awkward outlines. None is above a corner of the
# lot, so each takes a few seconds at most.
. "$(dirname "$0")/helpers.sh"

# Its inward bend is at (12, 12).
cp "$examples/bent.lot" lot

# check_band CODE NAME CORNERS PLACES AWK_CODE
# The corners go out along one side of a band and back along the other. The awk code sets x, y and z
# from `back`, which is 0 or 1, and from how far out a corner is, as the count k or the fraction t.
check_band() {
  echo "$2"
  one_face "$3" "$4" "back = i >= n / 2; k = back ? n - 1 - i : i; t = k / (n / 2 - 1)
    $5" > face.obj
  expect_exit "$1" 30s lot face.obj
}

curved='r = back ? 3 : 7; a = (105 + 240 * t) * pi / 180
  x = sprintf(number, 12 + r * cos(a)); y = 12 + r * sin(a); z = 104.58682735 - x / 48'
check_band 0 'a curved roof that just passes' 1000 6 "$curved"
expect_text out 'least clearance       0.0000'
check_band 0 'the same with fewer corners' 700 6 "$curved"
expect_text out 'least clearance       0.0000'
expect_text out 'x 14.8978, y 11.2235, z 104.2765'

# around_bend TILT SWEEP GROWTH FIRST_CODE OUTCOME
# An arc or a spiral around the bend, as a roof or steep enough to be a wall. Where it's drawn, it
# exits with FIRST_CODE. It's then moved up or down by that figure, so that the cut that's searched
# just passes. With four places, it's out of flat by more than it clears, so its other cuts are
# compared. OUTCOME is `passes` if they all do, or `refused` if any fails.
around_bend() {
  name="tilt $1, sweep $2, growth $3"
  shape="r = 2 + $3 * t + (back ? 0 : 1.5); a = (100 + $2 * t) * pi / 180
    x = 12 + r * cos(a); y = 12 + r * sin(a); z = 104 + $1 * (12 - x) - y / 48"
  check_band "$4" "$name" 1000 4 "$shape"
  lift=$(awk '/least clearance/ { print $3 } /greatest penetration/ { print -$3 }' out)
  if [ "$5" = passes ]; then
    check_band 0 "$name, at the limit" 1000 4 "$shape; z += $lift"
    expect_text out 'least clearance       0.0000'
  else
    check_band 2 "$name, at the limit" 1000 4 "$shape; z += $lift"
    expect_text err "passes or fails by how it's cut"
  fi
}

around_bend 0.021 200 0 0 passes
around_bend 0.021 350 0 1 refused
around_bend 0.021 800 5 1 refused
around_bend 2.1 200 0 1 passes
around_bend 2.1 350 0 1 passes
around_bend 2.1 800 5 1 passes

# The end of a corrugated sheet, which is exactly flat and 4 under the limit.
sheet='x = 4 + k * 0.076 / 12; y = 4; z = 104 + 0.009 * sin(k * pi / 6) - 0.0008 * back'
for corners in 1500 4000; do
  check_band 0 "a corrugated sheet with $corners corners" $corners 6 "$sheet"
  expect_text out 'least clearance       4.0800'
  expect_text out 'x 4.0000, y 4.0000, z 104.0000'
done

# Level faces, in which few corners can be cut off at a time. The limit is lowest above (4, 4).
level() {
  check_band 0 "$1" 4000 6 "z = 104; $2"
  expect_text out 'least clearance       4.0800'
}

level 'a zigzag' 'x = 4 + 4 * t; y = 4 + k % 2 + 0.001 * back'
level 'a comb' 'x = 4 + 4 * t; y = back ? 5 + k % 2 : 4'
level 'a coil' 'r = 2 - 1.9 * t - 0.01 * back; a = 100 * pi * t
  x = 6 - r * cos(a); y = 4 + r * sin(a)'
