#!/bin/sh
# Checks 50,000 faces in inches, against a lot in feet.
. "$(dirname "$0")/helpers.sh"

cat > lot <<'END'
corner 0 0 ground 0
line street start 30 slope 45deg
corner 50 0 ground 0
line east start 10 slope 45deg
corner 50 100 ground 0
line rear start 10 slope 45deg
corner 0 100 ground 0
line west start 10 slope 45deg
allowance fins height 1 length 25
solid fins
END

# Each fin is 0.0005 feet wide, and rises a foot through the west limit.
awk 'BEGIN {
  print "o fins"
  for (i = 0; i < 50000; i++) {
    y = 240 + 0.012 * i
    printf "v 60 %.6f 0\nv 60 %.6f 0\nv 60 %.6f 192\nv 60 %.6f 192\n", y, y + 0.006, y + 0.006, y
    print "f -4 -3 -2 -1"
  }
}' > fins.obj

expect_allowed() {
  expect_exit 0 60s lot fins.obj --lot-unit ft --building-unit in
  expect_text out 'greatest penetration  1.0000'
  expect_text out 'west: 25.0000 of 25.0000'
}

expect_allowed

# This is the slowest way to find out that a length never ends in feet.
printf 'v 1 1 1\nf -1 -1 -1\n' >> fins.obj
expect_allowed
