#!/bin/sh
# Runs the built program on the README's example, from files and from a pipe.
set -eu
example=$(dirname "$0")/../example

"$PROGRAM" "$example/station.txt" "$example"/*.log > out
diff "$example/playlist.txt" out

cat "$example"/*.log | "$PROGRAM" "$example/station.txt" /dev/stdin > out
diff "$example/playlist.txt" out

# It fails if it can't write the playlist.
if [ -c /dev/full ]; then
  code=0
  "$PROGRAM" "$example/station.txt" "$example"/*.log > /dev/full 2> err || code=$?
  [ "$code" = 2 ]
  grep -q 'the playlist is incomplete' err
fi
