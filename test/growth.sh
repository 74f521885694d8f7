#!/bin/sh
# Checks that time grows in step with the logs. Each run takes a few seconds, and would take minutes
# if every event had to look through those before it.
set -eu

cat > station <<'END'
player cd -> cd-fader
fader cd-fader -> stream
mic host -> stream
END

# Sets things up with the first event, and then gives the other two in turn, three minutes apart,
# for four years. A # stands for a number that's new each time, and a ; joins events at one time.
check() {
  awk -v setup="$1" -v even="$2" -v odd="$3" 'BEGIN {
    print "2027-01-01T00:00:00Z cd-fader level 80\n2027-01-01T00:00:00Z " setup
    split("31 28 31 30 31 30 31 31 30 31 30 31", days)
    for (year = 2027; year < 2031; year++) for (month = 1; month <= 12; month++) {
      for (day = 1; day <= days[month]; day++) for (minute = 0; minute < 1440; minute += 3) {
        size = split(count++ % 2 ? odd : even, events, ";")
        for (at = 1; at <= size; at++) {
          event = events[at]
          printf "%d-%02d-%02dT%02d:%02d:00Z %s\n", year, month, day, minute / 60, minute % 60,
            event ~ /#$/ ? substr(event, 1, length(event) - 1) count : event
        }
      }
    }
  }' > log

  timeout 30 "$PROGRAM" --dip 3m station log > out || { echo "failed or took over 30 s: $*"; exit 1; }
  grep -q "^Music ($4)" out
}

# Prints a return of the last check's log.
check_return() {
  timeout 30 "$PROGRAM" --return "$1" station log > out 2> err ||
    { echo "failed or took over 30 s: --return $1"; exit 1; }
  [ "$(grep -c '' out)" = "$2" ]
}

# Prints the last check's log with --segue, and counts the notes and the rows of silence.
check_segues() {
  timeout 30 "$PROGRAM" --segue "$1" station log > out ||
    { echo "failed or took over 30 s: --segue $1"; exit 1; }
  [ "$(grep -c 'then a gap of' out) $(grep -c '  silence  ' out)" = "$2" ]
}

# One talk-over has every track, and each is a song of its own.
check 'host on' 'cd play #' 'cd play #' '700,799 plays'
check_return plays 700800
check_return songs 700800

# One play has every dip.
check 'cd play A' 'cd-fader level 0' 'cd-fader level 80' '1 play'

# Each track is a play of its own, with a silence after it.
check 'host off' 'cd play #' 'cd stop' '350,400 plays'
check_segues 3m '350398 1'  # The log has no 29 February, so that day is dead air.

# One track has every talk-over.
check 'cd play A' 'host on' 'host off' '1 play'

# Nothing is heard, and the cause keeps changing.
check 'cd-fader level 0' 'cd play #' 'cd play #' '0 plays'

# With a play on each side, all of that is one segue, whose note has every cause.
cat >> log <<'END'
2026-12-31T23:57:00Z cd-fader level 80
2026-12-31T23:57:00Z cd play First
2031-01-01T00:00:00Z cd-fader level 80
2031-01-01T00:03:00Z cd stop
END
check_segues 40000h '1 0'
[ "$(tr ';' '\n' < out | grep -c 'fader cd-fader closed, cutting off')" = 700800 ]

# The fader's log is missing, and a return says so just once.
grep -v cd-fader log > players && mv players log
check_return plays 1
[ "$(grep -c '^Check the logs: fader cd-fader not logged yet' err)" = 1 ]

# Every track is a false start, and the silence lasts throughout.
check 'host off' 'cd play #;cd stop' 'cd play #;cd stop' '0 plays'
[ "$(grep -c '^Check log, line' out)" = 700800 ]
[ "$(grep -c '^Check for missing events' out)" = 1 ]
check_return plays 1
[ "$(grep -c '^Check' err)" = 700801 ]
