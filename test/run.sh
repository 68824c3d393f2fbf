#!/bin/sh
# Runs the built program, $PROGRAM, on a large building. It starts in an empty folder.
set -eu

expect_exit() {
  expected_code=$1
  shift
  code=0
  "$PROGRAM" "$@" > out 2> err || code=$?
  if [ "$code" != "$expected_code" ]; then
    echo "$*: expected exit code $expected_code, but got $code: $(cat out err)"
    exit 1
  fi
}

expect_text() {
  grep -qF -- "$2" "$1" || { echo "expected '$2' in $1, but got: $(cat "$1")"; exit 1; }
}

# An L-shaped lot in survey coordinates, whose inward bend is at (500040, 4000040).
cat > lot <<'END'
corner 500000 4000000 ground 0
line south start 50 slope 1:1
corner 500080 4000000 ground 0
line east start 50 slope 1:1
corner 500080 4000040 ground 0
line bend south start 3 slope 1:1
corner 500040 4000040 ground 0
line bend west start 3 slope 1:1
corner 500040 4000080 ground 0
line north start 50 slope 1:1
corner 500000 4000080 ground 0
line west start 50 slope 1:1
END

# Writes a flat roof at the height $2, in $1 by $1 pieces. One edge passes 5 from the bend, where the
# limit is 8, and the nearest point is never a piece's corner.
roof() {
  awk -v n="$1" -v height="$2" 'BEGIN {
    for (i = 0; i <= n; i++) for (j = 0; j <= n; j++) {
      along = -2.01 + 4 * i / n; back = 4 * j / n
      printf "v %.6f %.6f %s\n", 500037 + 4 * along - 3 * back, 4000036 - 3 * along - 4 * back, height
    }
    for (i = 0; i < n; i++) for (j = 0; j < n; j++) {
      k = i * (n + 1) + j + 1
      print "f", k, k + 1, k + n + 2, k + n + 1
    }
  }' > roof.obj
}

for pieces in 1 160; do
  roof $pieces 8
  expect_exit 0 lot roof.obj
  expect_text out 'least clearance       0.0000'

  roof $pieces 8.000000001
  expect_exit 1 lot roof.obj
  expect_text out 'greatest penetration  0.0001'
  expect_text out 'x 500037.0000, y 4000036.0000, z 8.0000'
done

# A tilted disc with 1,000 corners, which rounding leaves out of flat. Trying each way to cut it
# would take far too long, and isn't needed, since it's well clear.
awk 'BEGIN {
  for (i = 0; i < 1000; i++) {
    angle = i * 8 * atan2(1, 1) / 1000
    printf "v %.6f %.6f %.6f\n", 500020 + 9 * cos(angle), 4000020 + 9 * sin(angle), 5 + cos(angle + 1)
  }
  printf "f"
  for (i = 1; i <= 1000; i++) printf " %d", i
  print ""
}' > disc.obj
expect_exit 0 lot disc.obj

if [ -w /dev/full ]; then
  code=0
  "$PROGRAM" lot disc.obj > /dev/full 2> err || code=$?
  [ "$code" = 3 ] || { echo "expected exit code 3 for a lost report, but got $code"; exit 1; }
fi

expect_exit 2 lot missing
expect_text err 'no such file or folder'
