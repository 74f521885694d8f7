# Reviews
The second review's bug has since been fixed, and the owner has settled questions 1, 5, 8 and 10, as
README.md now describes. The other questions stand.

## 2027-01-07, at 0a61eed
**No bug found.** Tried on the built program:
- The 23 given cases, and 4,000 random stations with loops and tied events, against a new
  second-by-second model. Rows, blamed controls, totals, 1,151 segues and the songs' return agreed.
- A microsecond past `--dip`, `--segue` and the one-hour warning, a leap second in a segue, the
  years 0, 1969 and 9999, and odd lengths, offsets, levels, titles and file names.
- Logs that were repeated, stale, cut short, linked or piped, and the playlist piped back in.
- A year of six studios (234 parts) in 8,760 hourly logs, which took 7 seconds and under 500 MB, and
  a title of 2.5 MB.

### For the owner to decide
These follow the written rules, but could hurt. Each was seen, with exit code 0. The worst is first.
Times are shortened, and the wiring is `player a -> fa`, `fader fa -> stream`, `player c -> stream`,
`mic m -> fm` and `fader fm -> stream`.

1. **A return can lose a player's music with no notice.** Leave out the faders' log, and give
   `20:00 a play A - One`, `20:03 a play B - Two`, `20:06 a stop`. The playlist says "fader fa not
   logged yet", but `--return plays` prints just its header, and nothing on standard error. So it
   does if `fa` is open but its arrow is missing from the wiring. Should a return give a notice of
   tracks that were behind an unlogged control, or weren't wired to the stream?
2. **A play at the month's end can be in neither month's return.** January's log ends with
   `23:59 c play B - Two`, and February's begins with `00:02 c stop`. January's return, made without
   February's log, lacks B, though it does say "Check the period" and "Still on air". February's,
   made from both, lacks B too, and says nothing. Should the notice say to run the month again?
3. **A log that's cut off within a title is accepted.** One ends with `20:00 c play Nina Sim` and no
   line break, and the next begins with `20:40 c play B - Two`. The return has 2,400 seconds of
   "Nina Sim", with no notice. Should a last `play` with no line break get a warning?
4. **An open mic hides dead air.** With `m` on, `fm` open and A playing behind a closed `fa` for 50
   minutes, the playlist has 50:00 of talk and no silence, and names neither A nor `fa`. Should a
   talk's row name a track that's cut off?
5. **`--segue` hides a closed fader,** which is NOTES.md's open question. With `--segue 2s`, a
   two-second station ID that's played behind a closed `fa`, between two of `c`'s tracks, shows only
   as "then a gap of 0:02". Should such a gap keep its row?
6. **Logs that overlap aren't noticed.** Take `20:00 fa level 80`, `20:00 a play A - One`,
   `20:03 a stop`, `20:03 a play B - Two`, `20:06 a stop`. Given twice, it lists B's 3:00, but also
   warns that B "was started and stopped at the same time". Followed by an old copy of its first
   three lines, it gives that warning and loses B. Should a repeated event be pointed out?
7. **What README.md says the warnings miss also reaches the return,** with no notice. A faders' log
   that ends before a `level 0` has the next preview returned as a play. Two `play`s of one time, in
   a newest-first log, return the wrong song. A `play` that has run into a comment gives its seconds
   to the track before. Is README.md's caution enough for a return that's sent out?

## 2027-01-07, at fa2dcf9
**One small bug found.** This review looked where the one above didn't. Tried on the built program:
- 3,000 random stations, each compared with itself after a change that shouldn't matter: shuffled
  wiring, a log rotated into four files with byte-order marks, CR LF, tabs and mixed offsets, and a
  return cut in two at an event. Only the bug below made a difference.
- Every Unicode character that a line can hold, in an artist and a title. The playlist and both
  returns agreed.
- Other spellings of times, lengths and options, offsets from -23:59 to +23:59, and lost line breaks.
- A full disk, a closed output, a pipe that stalls for 40 seconds, a folder, gzip or UTF-16 as a log,
  and 600 logs with only 64 files allowed open.
- A month of fader sweeps (1.5 million events) on a matrix of 1,024 faders, which took 10 to 29
  seconds. With all 32 of its players left running off air, two days took 26 seconds. That isn't
  counted as a bug, since a student station is unlikely to have such a matrix in that state.

### Bug: a silence is split though its cause hasn't changed, and so loses its warning
The wiring has a player on two faders, which each feed a main and a backup switch:

    player auto -> fa, fb
    player c -> main, backup
    fader fa -> main, backup
    fader fb -> backup, main
    switch main -> stream
    switch backup -> stream

The log, with no options:

    2027-01-07T20:00:00Z fa level 80
    2027-01-07T20:00:00Z fb level 80
    2027-01-07T20:00:00Z main select c
    2027-01-07T20:00:00Z backup select c
    2027-01-07T20:00:00Z auto play Mix
    2027-01-07T20:45:00Z fa level 0
    2027-01-07T21:30:00Z auto stop

**The right answer** is one silence of 1:30:00, and the warning "Check for missing events: 1:30:00 of
silence from 2027-01-07 20:00:00". The same two switches, set the same way, cut off the same track
throughout, and README.md says that "a silence gets another row only when its cause changes". The
program gives just that answer if the fourth line of the wiring is `fader fb -> main, backup`, which
is the same station.

**The program printed** two rows that differ only in the order of the switches, and no warning:

    2027-01-07 20:00:00  20:45:00   45:00  silence  switch main set to c and switch backup set to c, cutting off Mix [auto]
    2027-01-07 20:45:00  21:30:00   45:00  silence  switch backup set to c and switch main set to c, cutting off Mix [auto]

`--return plays` loses the warning too. Plays and totals are right. Such a split showed in 3 of the
3,000 random stations, and shuffling the wiring changed the rows of silence in 15.

### For the owner to decide
These follow the written rules, but could hurt. Each was seen, with exit code 0. They carry on from
the list above, with its wiring and its shortened times, and the worst is first.

8. **An empty log is accepted among others.** If `c`'s log has been emptied, as by a failed copy, and
   `a`'s covers the period, the return has none of `c`'s music, and gives no notice. Should a log
   with no events get a warning?
9. **A lost line break can still pass for part of a title.** Join a log that ends with
   `20:00 c play A - One`, and no line break, to one that begins with `# Log rotated`. The return has
   the title "One# Log rotated". If what runs into the title is half an event, such as `20:03 c st`,
   that's kept too, and the track runs on to the next event: 1,800 seconds where 180 were heard.
   Should a title with a whole time in it get a warning?
10. **One song can have two lines that look exactly alike.** `Björk - Joga` with `ö` as one character,
    and again as `o` and a combining mark, as in some file names from a Mac, gives two lines of
    `Björk,Joga,1,180` in `--return songs`. README.md warns of two spellings, but nobody can see
    these. Should they be one song?
11. **An artist can go missing with no notice.** `A – One`, with an en dash, is returned with no
    artist. `play  - One`, from a player whose artist tag is empty, is returned with the title
    "- One". Should a notice count the plays that have no artist?
