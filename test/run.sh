#!/bin/sh
# Tests the output and exit codes of the built program, $PROGRAM. It runs in an empty folder.
set -eu

# Runs a command, saves what it prints in the files out and err, and checks its exit code.
expect_exit() {
  expected_code=$1
  shift
  code=0
  "$@" > out 2> err || code=$?
  if [ "$code" != "$expected_code" ]; then
    echo "$*: expected exit code $expected_code, but got $code: $(cat err)"
    exit 1
  fi
}

expect_text() {
  grep -qF -- "$2" "$1" || { echo "expected '$2' in $1, but got: $(cat "$1")"; exit 1; }
}

printf 'predicted,outcome,days\n0.9,right,1\n0.9,wrong,2\n' > in
expect_exit 0 "$PROGRAM" in -o saved
expect_text saved '2 answers in 1 pool'

expect_exit 0 "$PROGRAM" < in
cmp out saved

expect_exit 2 "$PROGRAM" -o in < in
expect_text err 'would overwrite the input'
expect_text in 'predicted,outcome,days'

expect_exit 2 "$PROGRAM" missing
expect_text err 'no such file or folder'

expect_exit 0 "$PROGRAM" --help
expect_text out usage

# The chart in README.md is what these reviews and this seed still give.
examples="$(dirname "$0")/../examples"
sh "$examples/reviews.sh" | "$PROGRAM" | cmp - "$examples/chart.svg"

# The first example in README.md shows its real input, report and summary.
readme_blocks() {
  awk -v opening='```'"$1" '/^```/ { is_inside = $0 == opening; next } is_inside' "$examples/../README.md"
}
readme_blocks csv | cmp - "$examples/small.csv"
for output in --report --summary; do "$PROGRAM" "$examples/small.csv" "$output"; done > printed
readme_blocks text | cmp - printed
