#!/bin/sh
# Tries the built program, $PROGRAM, on real files and pipes. It runs in an empty folder.
set -eu

seq 1 30000 | head -c 120000 > show
"$PROGRAM" pack show packed --bulbs 100
"$PROGRAM" play packed played
cmp show played

cat show | "$PROGRAM" pack - - --bulbs 100 | "$PROGRAM" play - - | cmp show -

tail -c +50001 show > rest
"$PROGRAM" play packed - --from 500 | cmp rest -
cat packed | "$PROGRAM" play - - --from 500 | cmp rest -

tail -c +40001 show | head -c 40000 > song
"$PROGRAM" play packed one --from 400 --to 799
cmp song one
cat packed | "$PROGRAM" play - - --from 400 --to 799 | cmp song -

code=0
head -c 1000 packed | "$PROGRAM" play - played 2> err || code=$?
[ "$code" = 1 ]
grep -q damaged err
cmp show played

# An output can't replace the input, even by way of a link or a standard stream.
refused() {
  code=0
  "$PROGRAM" "$@" 2> err || code=$?
  [ "$code" = 2 ]
  grep -q 'would replace the input' err
}

ln -s show link
refused pack show link --bulbs 100
refused pack - show --bulbs 100 < show
refused play - packed --from 500 < packed
refused play - packed --from 500 <> packed
{ dd bs=100 count=1 of=skipped 2> err; refused pack - show --bulbs 100; } < show
refused pack show - --bulbs 100 >> show
refused play packed - >> packed

"$PROGRAM" pack - again --bulbs 100 < show
cmp packed again
"$PROGRAM" play - played --from 500 < packed
cmp rest played
