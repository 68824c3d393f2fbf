#!/bin/sh
# Checks faces that have many corners and are out of flat by rounding. A limit that's far above one
# mustn't change its report, or have its cuts compared, which would take far too long.
. "$(dirname "$0")/helpers.sh"

# A tilted disc that's well clear of every limit.
survey_lot > lot
one_face 1000 6 'a = 2 * pi * i / n
  x = 500020 + 9 * cos(a); y = 4000020 + 9 * sin(a); z = 5 + cos(a + 1)' > disc.obj
expect_exit 0 30s lot disc.obj

# An arch, which is turned 20 degrees in plan and is 18 from the street.
one_face 3000 4 'a = pi * i / (n - 1); along = 2 + 2 * cos(a)
  x = 5 + along * cos(pi / 9); y = 18 + along * sin(pi / 9); z = 2 * sin(a)' > arch.obj

# Checks the arch against a lot whose street side is $2, and keeps what's printed in the file $1.
check_arch() {
  cat > lot <<END
corner 0 0 ground 0
$2
corner 30 0 ground 0
line east start 3 slope 1:1
corner 30 30 ground 0
line rear start 3 slope 1:1
corner 0 30 ground 0
line west start 3 slope 1:1
END
  expect_exit 0 30s lot arch.obj
  cat out err > "$1"
}

check_arch gentle 'line street start 9 slope 1:1'
check_arch steep 'line street start 9 slope 1000000:1'
diff gentle steep

check_arch stepped 'line lower street start 9 slope 1:1
corner 15 0 ground 0
line step start 9 slope 1:1
corner 15.0001 0 ground 90
line upper street start 9 slope 1:1'
diff gentle stepped
