#!/bin/sh
# Runs the built program, $PROGRAM, on a wall that has many corners and is out of flat by rounding.
# A line whose limit is far above it mustn't change its report, or have its cuts compared.
set -eu

# An arch with 3,000 corners, which is turned 20 degrees in plan and is 18 from the street.
awk 'BEGIN {
  n = 3000; pi = 4 * atan2(1, 1)
  for (i = 0; i < n; i++) {
    along = 2 + 2 * cos(pi * i / (n - 1)); up = 2 * sin(pi * i / (n - 1))
    printf "v %.4f %.4f %.4f\n", 5 + along * cos(pi / 9), 18 + along * sin(pi / 9), up
  }
  printf "f"
  for (i = 1; i <= n; i++) printf " %d", i
  print ""
}' > arch.obj

# Checks the arch against a lot whose street side is $2, and writes the report to the file $1.
check() {
  cat > lot <<END
corner 0 0 ground 0
$2
corner 30 0 ground 0
line east start 3 slope 1:1
corner 30 30 ground 0
line rear start 3 slope 1:1
corner 0 30 ground 0
line west start 3 slope 1:1
END
  timeout 30 "$PROGRAM" lot arch.obj > "$1" 2>&1 || { echo "$1: exit code $?: $(cat "$1")"; exit 1; }
  diff gentle "$1"
}

check gentle 'line street start 9 slope 1:1'
check steep 'line street start 9 slope 1000000:1'
check stepped 'line lower street start 9 slope 1:1
corner 15 0 ground 0
line step start 9 slope 1:1
corner 15.0001 0 ground 90
line upper street start 9 slope 1:1'
