#!/bin/sh
# Packs five minutes of a street of 10,000 bulbs (120 MB) with the built program, $PROGRAM.
set -eu

python3 "$(dirname "$0")/../examples/street.py" 50 12000 > show
dd if=show of=song bs=10000 skip=7777 count=2000 2> /dev/null

# Packs with a limit on effects, and expects the right frames from at most so many bytes.
check() {
  "$PROGRAM" pack show packed --bulbs 10000 --max-effects "$1" --cue 7777
  "$PROGRAM" play packed - | cmp show -
  "$PROGRAM" play packed - --from 7777 | cmp -i 77770000:0 show -
  "$PROGRAM" play packed - --from 7777 --to 9776 | cmp song -
  "$PROGRAM" info packed > info
  cat info
  [ "$(sed -n 's/^most active at once: \([0-9]*\),.*/\1/p' info)" -le "$1" ]
  [ "$(wc -c < packed)" -le "$2" ]
}

check 0 31000000
check 32 1550000
check 200 650000
