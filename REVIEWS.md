# Reviews

## 2027-01-07, at 0a61eed
**No bug found.** Tried on the built program:
- The 23 given cases, and 4,000 random stations with loops and tied events, against a new
  second-by-second model. Rows, blamed controls, totals, 1,151 segues and the songs' return agreed.
- A microsecond past `--dip`, `--segue` and the one-hour warning, a leap second in a segue, the
  years 0, 1969 and 9999, and odd lengths, offsets, levels, titles and file names.
- Logs that were repeated, stale, cut short, linked or piped, and the playlist piped back in.
- A year of six studios (234 parts) in 8,760 hourly logs, which took 7 seconds and under 500 MB, and
  a title of 2.5 MB.

### For the owner to decide
These follow the written rules, but could hurt. Each was seen, with exit code 0. The worst is first.
Times are shortened, and the wiring is `player a -> fa`, `fader fa -> stream`, `player c -> stream`,
`mic m -> fm` and `fader fm -> stream`.

1. **A return can lose a player's music with no notice.** Leave out the faders' log, and give
   `20:00 a play A - One`, `20:03 a play B - Two`, `20:06 a stop`. The playlist says "fader fa not
   logged yet", but `--return plays` prints just its header, and nothing on standard error. So it
   does if `fa` is open but its arrow is missing from the wiring. Should a return give a notice of
   tracks that were behind an unlogged control, or weren't wired to the stream?
2. **A play at the month's end can be in neither month's return.** January's log ends with
   `23:59 c play B - Two`, and February's begins with `00:02 c stop`. January's return, made without
   February's log, lacks B, though it does say "Check the period" and "Still on air". February's,
   made from both, lacks B too, and says nothing. Should the notice say to run the month again?
3. **A log that's cut off within a title is accepted.** One ends with `20:00 c play Nina Sim` and no
   line break, and the next begins with `20:40 c play B - Two`. The return has 2,400 seconds of
   "Nina Sim", with no notice. Should a last `play` with no line break get a warning?
4. **An open mic hides dead air.** With `m` on, `fm` open and A playing behind a closed `fa` for 50
   minutes, the playlist has 50:00 of talk and no silence, and names neither A nor `fa`. Should a
   talk's row name a track that's cut off?
5. **`--segue` hides a closed fader,** which is NOTES.md's open question. With `--segue 2s`, a
   two-second station ID that's played behind a closed `fa`, between two of `c`'s tracks, shows only
   as "then a gap of 0:02". Should such a gap keep its row?
6. **Logs that overlap aren't noticed.** Take `20:00 fa level 80`, `20:00 a play A - One`,
   `20:03 a stop`, `20:03 a play B - Two`, `20:06 a stop`. Given twice, it lists B's 3:00, but also
   warns that B "was started and stopped at the same time". Followed by an old copy of its first
   three lines, it gives that warning and loses B. Should a repeated event be pointed out?
7. **What README.md says the warnings miss also reaches the return,** with no notice. A faders' log
   that ends before a `level 0` has the next preview returned as a play. Two `play`s of one time, in
   a newest-first log, return the wrong song. A `play` that has run into a comment gives its seconds
   to the track before. Is README.md's caution enough for a return that's sent out?
