#!/bin/sh
# Tests the built program's files, streams and exit codes.
set -eu

example="$(dirname "$0")/../examples/village-pond.json"

expect_exit() {
  expected=$1
  shift
  code=0
  "$@" > out 2> err || code=$?
  [ "$code" = "$expected" ] || { echo "$*: exit code $code, not $expected: $(cat err)"; exit 1; }
}

expect_line() {
  grep -qxF -- "$2" "$1" || { echo "expected '$2' in $1, but got: $(cat "$1")"; exit 1; }
}

expect_exit 0 "$PROGRAM" "$example"
expect_line out 'Expected harvest: 2352.3 kg after 240 days'
expect_line out 'Limiting resource: oxygen'
[ "$(grep '^With' out)" = 'With early losses of grass carp: 63.30 kg a day of detritus is spare.' ]

# Chinese characters are two columns wide.
sed 's/"grass carp"/"草鱼"/' "$example" > chinese.json
expect_exit 0 "$PROGRAM" - < chinese.json
expect_line out '草鱼                    11   550   137.5          743.6'

expect_exit 1 "$PROGRAM" "$example" --try 13,16,4,8,2
expect_line out '- grass: 94.58 kg a day would be eaten, but 90.00 is supplied'

expect_exit 2 "$PROGRAM" missing.json
head -c 300 "$example" > cut.json
expect_exit 2 "$PROGRAM" cut.json
[ ! -s out ]

expect_exit 0 "$PROGRAM" --help
expect_line out 'usage: carp-pond [options] POND'
expect_line out '  -h, --help'
expect_exit 2 "$PROGRAM" --halp
[ ! -s out ]

if [ -w /dev/full ]; then
  expect_exit 3 sh -c '"$PROGRAM" "$1" > /dev/full' sh "$example"
  expect_exit 3 sh -c '"$PROGRAM" --help > /dev/full'
fi
