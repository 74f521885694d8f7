#!/bin/sh
# Runs the built program on a year of logs: 175,200 three-minute tracks and 2.1 million events.
set -eu

cat > station <<'END'
player cd -> cd-fader, phones
player deck -> phones
mic host -> desk
fader cd-fader -> desk
mixer phones
mixer desk -> studio
switch studio -> stream
END

# Each track has a 10 s talk-over, a 2 s dip, a preview beside it and 5 s of silence after it.
awk 'function event(file, second, text) {
  printf "%sT%02d:%02d:%02dZ %s\n", date, second / 3600, second / 60 % 60, second % 60, text > file
}
BEGIN {
  print "2027-01-01T00:00:00Z studio select desk\n2028-01-01T00:00:00Z cd stop" > "switch"
  split("31 28 31 30 31 30 31 31 30 31 30 31", days)
  for (month = 1; month <= 12; month++) for (day = 1; day <= days[month]; day++) {
    date = sprintf("2027-%02d-%02d", month, day)
    for (start = 0; start < 86400; start += 180) {
      event("players", start, "cd play Artist - Track " ++tracks)
      event("players", start + 30, "deck play Preview " tracks)
      event("players", start + 50, "deck stop")
      event("players", start + 175, "cd stop")
      event("desk", start, "cd-fader level 30")
      event("desk", start, "host on")
      event("desk", start + 10, "host off")
      event("desk", start + 11, "cd-fader level 80")
      event("desk", start + 99, "cd-fader level 40")
      event("desk", start + 100, "cd-fader level 0")
      event("desk", start + 102, "cd-fader level 40")
      event("desk", start + 103, "cd-fader level 80")
    }
  }
}'

start=$(date +%s)
"$PROGRAM" station players desk switch > out
echo "a year of logs took $(( $(date +%s) - start )) s"

tail -n 6 out > totals
diff - totals <<'END'
Music (175,200 plays)      8419:20:00
  with tracks overlapping        0:00
  with talk over it         486:40:00
Talk without music               0:00
Total airtime              8419:20:00
Silence                     340:40:00
END
[ "$(grep -c 'fader cd-fader closed' out)" = 175200 ]
[ "$(grep -c Preview out)" = 0 ]

# Every silence but the last is a segue, and the dips keep their rows.
"$PROGRAM" station players desk switch --segue 5s > out
tail -n 6 out | diff totals -
[ "$(grep -c 'of dips, then a gap of 0:05$' out)" = 175199 ]
[ "$(grep -c 'no track playing' out)" = 1 ]
[ "$(grep -c 'fader cd-fader closed' out)" = 175200 ]

# February's return, with every title a song of its own. The deck only feeds headphones.
february() {
  "$PROGRAM" station players desk switch --return "$1" \
    --from 2027-02-01T00:00:00Z --to 2027-03-01T00:00:00Z > out 2> err
  echo "Check the wiring: player deck isn't wired to the stream" | diff - err
  [ "$(awk -F, 'NR > 1 { lines++; seconds += $4 } END { print lines, seconds }' out)" = '13440 2325120' ]
}

february plays
[ "$(sed -n 2p out)" = '2027-02-01T00:00:00+00:00,Artist,Track 14881,173,cd' ]
february songs
[ "$(sed -n 2p out)" = 'Artist,Track 14881,1,173' ]
