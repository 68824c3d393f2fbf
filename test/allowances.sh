#!/bin/sh
# Checks 50,000 faces that are all out of flat and all poke through.
# They're one solid, and then each is a solid of its own.
. "$(dirname "$0")/helpers.sh"

cat > outline <<'END'
corner 0 0 ground 0
line south start 3 slope 30deg
corner 100 0 ground 1
line east start 50 slope 1:1
corner 100 100 ground 0
line north start 50 slope 1:1
corner 0 100 ground 0
line west start 50 slope 1:1
END

# Each face rises through the south limit. They stand in 10 rows, with gaps between their columns.
fins() {
  awk -v apart="$1" 'BEGIN {
    for (i = 0; i < 50000; i++) {
      if (apart || i == 0) print "o fin", i
      x = 10 + 0.016 * (i % 5000); y = 2 + 0.1 * int(i / 5000)
      printf "v %.3f %.6f 0\nv %.3f %.6f 0\n", x, y, x + 0.008, y
      printf "v %.3f %.6f 7\nv %.3f %.6f 7\n", x + 0.008, y + 0.000001, x, y
      print "f -4 -3 -2 -1"
    }
  }' > fins.obj
}

# Checks the fins against an allowance of the length $1, and expects the exit code $2.
check_fins() {
  { cat outline; echo "allowance fins height 3 length $1"; sed -n 's/^o /solid /p' fins.obj; } > lot
  expect_exit "$2" 60s lot fins.obj
  expect_text out "length used           south: 40.0000 of $1"
}

fins 0
check_fins 39.0000 1

fins 1
check_fins 40.0000 0
[ "$(grep -c '^ALLOWED' out)" = 50000 ] || fail 'expected every fin to be allowed'
