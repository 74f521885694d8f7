#!/bin/sh
# Runs the built program on the README's examples, from files and from a pipe.
set -eu
example=$(dirname "$0")/../example

"$PROGRAM" "$example/station.txt" "$example"/*.log > out
diff "$example/playlist.txt" out

cat "$example"/*.log | "$PROGRAM" "$example/station.txt" /dev/stdin > out
diff "$example/playlist.txt" out

"$PROGRAM" "$example/station.txt" "$example"/*.log --return plays \
  --from 2027-01-01T00:00:00Z --to 2027-02-01T00:00:00Z > out 2> err
diff "$example/january.csv" out
diff - err <<'END'
Check the period: the logs begin at 2027-01-07T20:00:00+00:00
Check the period: the logs end at 2027-01-07T20:21:00+00:00
END

"$PROGRAM" "$example/station.txt" "$example"/*.log --return songs > out
diff - out <<'END'
artist,title,plays,seconds
Björk,Hyperballad,1,319
Fela Kuti,Zombie,1,730
Nina Simone,Feeling Good,1,173
END

"$PROGRAM" "$example/station.txt" "$example/overnight/laptop.log" --segue 2s > out
diff "$example/overnight/playlist.txt" out

# It fails if it can't write the playlist or the return.
if [ -c /dev/full ]; then
  code=0
  "$PROGRAM" "$example/station.txt" "$example"/*.log > /dev/full 2> err || code=$?
  [ "$code" = 2 ]
  grep -q 'the playlist is incomplete' err

  code=0
  "$PROGRAM" "$example/station.txt" "$example"/*.log --return songs > /dev/full 2> err || code=$?
  [ "$code" = 2 ]
  grep -q 'the return is incomplete' err
fi
