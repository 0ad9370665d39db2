#!/bin/sh
# Tests the output and exit codes of the built program, $PROGRAM. It runs in an empty folder.
set -eu

# Runs a command, saves what it prints in the files out and err, and checks its exit code.
expect_exit() {
  expected_code=$1
  shift
  code=0
  "$@" > out 2> err || code=$?
  if [ "$code" != "$expected_code" ]; then
    echo "$*: expected exit code $expected_code, but got $code: $(cat err)"
    exit 1
  fi
}

expect_text() {
  grep -qF -- "$2" "$1" || { echo "expected '$2' in $1, but got: $(cat "$1")"; exit 1; }
}

expect_exit 0 "$PROGRAM" --slots 12 --poles 10 --span 1 --layers 2
expect_text out '5/12'

expect_exit 1 "$PROGRAM" --slots 24 --poles 6 --span 4 --layers 2
expect_text out '24 is not divisible by'

expect_exit 2 "$PROGRAM" --slots 12 --poles 5 --span 1 --layers 2
expect_text err 'has to be even'

expect_exit 0 "$PROGRAM" --help
expect_text out usage
expect_text out 'slots in the core: 1 to 2000'
expect_text out 'is 7 (optional)'
expect_text out '--turns N'

# A slip on the slot count is turned away at once.
for slots in 19980000 281474976710655 9223372036854775807; do
  expect_exit 2 timeout 5 "$PROGRAM" --slots "$slots" --poles 2 --span 1 --layers 2
  expect_text err 'winding: --slots: has to be from 1 to 2000 (see --help)'
done

# The largest core that can be wound. The coil table has to use each slot once for each layer.
for layers in 1 2; do
  expect_exit 0 timeout 5 "$PROGRAM" --slots 1998 --poles 28 --span 67 --layers "$layers"
  filled=$(awk -v layers="$layers" '
    $4 == "forward" || $4 == "reverse" { sides[$2]++; sides[$3]++ }
    END { for (slot = 1; slot <= 1998; slot++) filled += sides[slot] == layers; print filled }
  ' out)
  [ "$filled" = 1998 ] || { echo "only $filled slots hold $layers coil sides"; exit 1; }
done

# The longest tables of spans. The report under each is the one for typing the chosen span.
for layers in 1 2; do
  expect_exit 0 timeout 10 "$PROGRAM" --slots 1998 --poles 2 --layers "$layers"
  rows=$(grep -c '%  1' out)
  [ "$rows" = $((layers == 1 ? 500 : 999)) ] || { echo "the table has $rows spans"; exit 1; }
  span=$(sed -n 's/^Chosen: span //p' out)
  sed '1,/^$/d' out > report
  expect_exit 0 timeout 5 "$PROGRAM" --slots 1998 --poles 2 --span "$span" --layers "$layers"
  cmp out report
done

# The tables that have to go furthest past slots / poles to find a factor of 0.850.
expect_exit 0 timeout 10 "$PROGRAM" --slots 1998 --poles 3994 --layers 2
expect_text out 'Chosen: span 698'
expect_exit 0 timeout 10 "$PROGRAM" --slots 1920 --poles 3838 --layers 1
expect_text out 'Chosen: span 670'

# The most turns, among the most coils. Each phase's column has to add up to them.
for layers in 1 2; do
  expect_exit 0 timeout 10 "$PROGRAM" --slots 1998 --poles 2 --layers "$layers" --turns 1000000
  totals=$(awk '
    $4 == "forward" || $4 == "reverse" { turns[substr($1, 1, 1)] += $5 }
    END { printf "%d %d %d", turns["A"], turns["B"], turns["C"] }
  ' out)
  [ "$totals" = "1000000 1000000 1000000" ] || { echo "the phases have $totals turns"; exit 1; }
done

# The largest pole count doesn't overflow, and nor do the largest counts that are refused.
expect_exit 0 "$PROGRAM" --slots 9 --poles 9223372036854775804 --span 1 --layers 2
expect_exit 0 timeout 5 "$PROGRAM" --slots 1998 --poles 9223372036854775804 --span 1997 --layers 2
expect_exit 0 timeout 5 "$PROGRAM" --slots 1998 --poles 9223372036854775804 --layers 2
expect_exit 1 timeout 5 "$PROGRAM" --slots 2000 --poles 9223372036854775806 --span 1999 --layers 1

if [ -w /dev/full ]; then
  expect_exit 3 sh -c '"$PROGRAM" --slots 12 --poles 10 --span 1 --layers 2 > /dev/full'
  expect_text err 'the output is incomplete'
fi
