#!/bin/sh
# Checks the exit codes for a file that's missing, and for a report that can't be written.
. "$(dirname "$0")/helpers.sh"

cp "$examples/bent.lot" lot
expect_exit 2 30s lot missing
expect_text err 'no such file or folder'

if [ -w /dev/full ]; then
  printf 'v 5 5 101\nf 1 1 1\n' > point.obj
  code=0
  "$PROGRAM" lot point.obj > /dev/full 2> err || code=$?
  [ "$code" = 3 ] || fail "expected exit code 3 for a lost report, but got $code"
fi
