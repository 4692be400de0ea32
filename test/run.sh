#!/bin/sh
# Tests the output and exit codes of the built program, $PROGRAM. It runs in an empty folder.
set -eu

# Runs a command, saves what it prints in the files out and err, and checks its exit code.
expect_exit() {
  expected_code=$1
  shift
  code=0
  "$@" > out 2> err || code=$?
  if [ "$code" != "$expected_code" ]; then
    echo "$*: expected exit code $expected_code, but got $code: $(cat err)"
    exit 1
  fi
}

expect_text() {
  grep -qF -- "$2" "$1" || { echo "expected '$2' in $1, but got: $(cat "$1")"; exit 1; }
}

examples=$(dirname "$0")/../examples

# These are the four runs that README.md describes.
expect_exit 1 "$PROGRAM" "$examples/truck.tasks" "$examples/hill.csv"
expect_text out '1700 to 1799'
for shown in "$examples/truck.tasks" "$examples/hill.csv" out; do
  if sed '/./s/^/    /' "$shown" | grep -vxFf "$examples/../README.md"; then
    echo "README.md doesn't show those lines of $shown"
    exit 1
  fi
done

sed 's/from 1800rpm/from 1600rpm/' "$examples/truck.tasks" > mended.tasks
expect_exit 0 "$PROGRAM" mended.tasks "$examples/hill.csv"
expect_text out 'No deadline was missed.'

{ cat mended.tasks; echo 'gap 2 at 30deg'; } > gapped.tasks
expect_exit 1 "$PROGRAM" gapped.tasks "$examples/hill.csv"
expect_text out 'injection   677      59'
expect_text out '59 deadlines were missed'

sed 's/within 60deg/& hurry/' gapped.tasks > hurried.tasks
expect_exit 0 "$PROGRAM" hurried.tasks "$examples/hill.csv"
expect_text out 'injection   677       0'
expect_text out 'No deadline was missed.'

expect_exit 2 "$PROGRAM" mended.tasks missing
expect_text err 'no such file or folder'

# A report that's lost mustn't look like a run with no misses.
if [ -c /dev/full ]; then
  to_full_disk() { "$@" > /dev/full; }
  expect_exit 3 to_full_disk "$PROGRAM" mended.tasks "$examples/hill.csv"
  expect_text err 'the output is incomplete'
fi

expect_exit 0 "$PROGRAM" --help
expect_text out usage
