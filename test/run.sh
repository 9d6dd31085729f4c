#!/bin/sh
# Tests the built program, $PROGRAM, on the sample office. It runs in an empty folder.
set -eu

sample="$(dirname "$0")/../examples/consultancy.txt"

expect_text() {
  grep -qF -- "$2" "$1" || { echo "expected '$2' in $1, but got: $(cat "$1")"; exit 1; }
}

# The share of the borrowed time that was useful, in tenths of a percent.
useful_share() {
  "$PROGRAM" "$sample" "$@" | sed -n 's/^That was \([0-9]*\)\.\([0-9]\)% useful.*/\1\2/p'
}

"$PROGRAM" "$sample" > first
expect_text first 'Finished 5 of 5 jobs'
"$PROGRAM" - < "$sample" > second
diff first second

learned=$(useful_share)
for interval in 10m 30m 8h; do
  [ "$learned" -gt "$(useful_share --save-every $interval)" ] ||
    { echo "saving every $interval beat the learned plan"; exit 1; }
done

code=0
"$PROGRAM" missing 2> err || code=$?
[ "$code" = 2 ]
expect_text err 'no such file or folder'
