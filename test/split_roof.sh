#!/bin/sh
# Checks a roof that just touches a limit, or is barely through it, whole and in 25,600 pieces.
. "$(dirname "$0")/helpers.sh"

survey_lot > lot

# Writes a flat roof at the height $2, in $1 by $1 pieces. One edge passes 5 from the bend, where the
# limit is 8, and the nearest point is never a piece's corner.
roof() {
  awk -v n="$1" -v height="$2" 'BEGIN {
    for (i = 0; i <= n; i++) for (j = 0; j <= n; j++) {
      along = -2.01 + 4 * i / n; back = 4 * j / n
      printf "v %.6f %.6f %s\n", 500037 + 4 * along - 3 * back, 4000036 - 3 * along - 4 * back, height
    }
    for (i = 0; i < n; i++) for (j = 0; j < n; j++) {
      k = i * (n + 1) + j + 1
      print "f", k, k + 1, k + n + 2, k + n + 1
    }
  }' > roof.obj
}

for pieces in 1 160; do
  roof $pieces 8
  expect_exit 0 60s lot roof.obj
  expect_text out 'least clearance       0.0000'

  roof $pieces 8.000000001
  expect_exit 1 60s lot roof.obj
  expect_text out 'greatest penetration  0.0001'
  expect_text out 'x 500037.0000, y 4000036.0000, z 8.0000'
done
