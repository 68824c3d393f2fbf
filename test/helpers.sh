# What the scripts in this folder share. Each starts in an empty folder, with the built program in
# $PROGRAM. This file has no #! line, so it isn't run by itself.
set -eu

examples=$(dirname "$0")/../examples

fail() {
  printf '%s\n' "$*"
  exit 1
}

# expect_exit CODE TIME_LIMIT ARGUMENT...
# Runs the program, and leaves what it printed in the files `out` and `err`.
expect_exit() (
  expected=$1 time_limit=$2
  shift 2
  code=0
  timeout "$time_limit" "$PROGRAM" "$@" > out 2> err || code=$?
  [ "$code" != 124 ] || fail "$*: it was stopped after $time_limit"
  [ "$code" = "$expected" ] ||
    fail "$*: expected exit code $expected, but got $code: $(tail -n 9 out err)"
)

# expect_text FILE TEXT
expect_text() {
  grep -qF -- "$2" "$1" || fail "expected '$2' in $1, which ends with: $(tail -n 9 "$1")"
}

# one_face CORNERS PLACES AWK_CODE
# Prints a building of one face. The code sets x, y and z for corner i of n, counting from 0. It may
# use pi, and `number`, which is the format that rounds a coordinate to those places.
one_face() {
  awk -v n="$1" -v number="%.$2f" 'BEGIN {
    pi = 4 * atan2(1, 1)
    for (i = 0; i < n; i++) {
      '"$3"'
      printf "v " number " " number " " number "\n", x, y, z
    }
    printf "f"
    for (i = 1; i <= n; i++) printf " %d", i
    print ""
  }'
}

# Prints an L-shaped lot in survey coordinates, whose inward bend is at (500040, 4000040).
survey_lot() {
  cat <<'END'
corner 500000 4000000 ground 0
line south start 50 slope 1:1
corner 500080 4000000 ground 0
line east start 50 slope 1:1
corner 500080 4000040 ground 0
line bend south start 3 slope 1:1
corner 500040 4000040 ground 0
line bend west start 3 slope 1:1
corner 500040 4000080 ground 0
line north start 50 slope 1:1
corner 500000 4000080 ground 0
line west start 50 slope 1:1
END
}
