#!/bin/sh
# Runs the built program, $PROGRAM, on the README's example and on input that it must refuse.
set -eu
examples=$(dirname "$0")/../examples

"$PROGRAM" "$examples/feeder.json" > out
diff "$examples/feeder.txt" out

code=0
echo '{"ports": []' | "$PROGRAM" - 2> err || code=$?
test "$code" = 2
grep -q '^restow: ' err

# A plan that couldn't be written mustn't look like a success.
if test -w /dev/full; then
  code=0
  "$PROGRAM" "$examples/feeder.json" > /dev/full 2> err || code=$?
  test "$code" = 4
  grep -q '^restow: the output is incomplete' err
fi
