#!/bin/sh
# Tests the output and exit codes of the built program, $PROGRAM. It runs in an empty folder.
set -eu

# Runs a command, saves what it prints in the files out and err, and checks its exit code.
expect_exit() {
  expected_code=$1
  shift
  code=0
  "$@" > out 2> err || code=$?
  if [ "$code" != "$expected_code" ]; then
    echo "$*: expected exit code $expected_code, but got $code: $(cat err)"
    exit 1
  fi
}

expect_text() {
  grep -qF -- "$2" "$1" || { echo "expected '$2' in $1, but got: $(cat "$1")"; exit 1; }
}

examples=$(dirname "$0")/../examples
expect_exit 0 "$PROGRAM" --rate 10G --buffer 1000 "$examples/three-bursts.csv"
diff "$examples/three-bursts.txt" out

cat "$examples/three-bursts.csv" | expect_exit 0 "$PROGRAM" --rate 10G --buffer 1000
diff "$examples/three-bursts.txt" out

expect_exit 0 "$PROGRAM" --rate 10G --buffer 1000 < "$examples/three-bursts.csv"
diff "$examples/three-bursts.txt" out

mkfifo pipe
cat "$examples/three-bursts.csv" > pipe &
expect_exit 0 "$PROGRAM" --rate 10G --buffer 1000 pipe
diff "$examples/three-bursts.txt" out

for command in '"$0" -s "$@"' '"$0" -s "$1" "$2" < "$3"' 'cat "$3" | "$0" -s "$1" "$2"'; do
  expect_exit 0 sh -c "$command" "$PROGRAM" -r10G -b1000 "$examples/three-bursts.csv"
  diff "$examples/three-bursts-summary.txt" out
done

# A capture that's cut off is refused however it arrives, and README.md's two ways to go on work.
printf 'time_ns,a\n0,1\n1000,2\n2000,30' > cut.csv
for command in '"$0" "$@" cut.csv' '"$0" "$@" < cut.csv' 'cat cut.csv | "$0" "$@"'; do
  expect_exit 2 sh -c "$command" "$PROGRAM" --rate 10G --buffer 1000
  expect_text err 'line 4: the last row has no line ending'
  test ! -s out
done

sed '$d' cut.csv | expect_exit 0 "$PROGRAM" --rate 10G --buffer 1000
expect_text out 'Capture: 2 slots'

echo >> cut.csv
expect_exit 0 "$PROGRAM" --rate 10G --buffer 1000 cut.csv
expect_text out 'Capture: 3 slots'

expect_exit 2 "$PROGRAM" --rate 10G --buffer 1000 missing
expect_text err 'no such file or folder'

if [ -e /dev/full ]; then
  expect_exit 3 sh -c '"$0" -r 10G -b 1000 "$1" > /dev/full' "$PROGRAM" "$examples/three-bursts.csv"
  expect_text err 'the output is incomplete'
fi

expect_exit 0 "$PROGRAM" --help
expect_text out usage
