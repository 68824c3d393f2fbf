#!/bin/sh
# Runs each command that README.md shows after a $, and compares what it prints with what's shown.
. "$(dirname "$0")/helpers.sh"

mkdir tmp examples
ln -s "$PROGRAM" tmp/main
cp "$examples"/* examples

# Example N goes in N.command and N.shown. Its output ends at the next command or paragraph.
awk '
  /^    \$ / { n++; print substr($0, 7) > (n ".command"); is_output = 1; blanks = ""; next }
  /^$/ { blanks = blanks "\n"; next }
  /^    / && is_output { print blanks substr($0, 5) > (n ".shown"); blanks = ""; next }
  { is_output = 0 }
' "$(dirname "$0")/../README.md"

for command in *.command; do
  cat "$command"
  sh "$command" > printed 2>&1 || [ $? = 1 ]  # A report exits with 1 if a solid fails.
  diff "${command%.command}.shown" printed
done
