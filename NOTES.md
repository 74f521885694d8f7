# Notes

## Open questions about the spec
None.

## Rules that must always hold
1. A track counts only while it is playing and an open path connects it to the stream. A preview in
   headphones never counts as a play, and nothing that listeners heard is left out.
2. A brief fader dip never turns one play into two.
3. Tracks that overlap each keep all of their audible seconds.
4. Total airtime counts each second once: music, talk and silence add up to the time that the logs
   cover.
5. Every silence is listed, unless it's in a segue, which is noted once on the play before it. A
   silence's row names every playing track and every mic that one move would put on air, with the
   closed faders or switches that block each. An open one is never blamed.
6. A line that can't be understood stops the report. It is never skipped.
7. No track is started and stopped at the same time without a warning, and no warning changes a row
   or a total.
8. Over back-to-back periods that cover the logs, each play of the playlist is returned, or counted
   as left out, exactly once, with all of its audible seconds. No preview ever is.
9. With the same options, both forms of the return have the same plays and seconds.
10. `--segue` changes no play's or talk's START, END or LENGTH, and never joins two plays.
11. The heading, the totals, the "Still on air" lines and the warnings are the same with `--segue`
    as without it.
12. A return names every unlogged control that's to blame for keeping the period's music off air,
    and no notice changes a row.
13. The order of the wiring's lines and arrows never changes where a silence's rows begin and end.
14. Every track, mic and control that a silence names without `--segue` is still named with it.

## Other rules
- Wiring and logs are in the program's own formats, which README.md gives. Others have to be
  converted.
- Only level 0 is closed, so a very quiet track is still reported.
- A brief dip is up to 5 seconds, unless `--dip` says otherwise. After a longer gap, the rest of the
  track is a second play.
- A gap is a dip whatever caused it: a fader, a switch or a pause.
- Every `play` event is a new play, even of the same title. A track that is never heard isn't listed.
- Events at the same instant take effect together. If several are about one part, they apply in the
  order of their lines, and of two logs, the one that began earlier goes first. If the logs began
  together too, the command line's order decides.
- A `stop` that ends a track, playing or paused, at the time of its `play` gets a warning, on air
  or not. A track that another `play` replaces gets none.
- A row of any kind gets a warning if its LENGTH, which leaves out dips, is more than one hour.
- Warnings come last, after one blank line. Logs with no events go first, in the command line's
  order, and one that's given twice gets two. Then come false starts, in the order that their stops
  take effect, and then long rows, in the order of the rows.
- Each part stays as it was until its next event, however long that is.
- `pause` or `stop` on an idle player does nothing. `resume` on a player with no paused or playing
  track is a mistake, since the report couldn't say what was played.
- Logs with no events at all are a mistake.
- Signs of a damaged file are mistakes too: a zero byte, or a title that ends with a whole event
  (a time, a part and what it did), as when a line break is lost.
- Every silence outside a segue is listed, however short, and gets another line whenever its cause
  changes. That includes starting a cut-off title again, though both lines then read the same.
- A silence names every playing track, preview or not, however much blocks it. It names every mic
  that's on, unless the mic is idle: it's wired to the stream, but even its least blocked route has
  two or more faders or switches in the way.
- An idle mic is no cause, so it never splits a silence, whatever it, its faders or its switches do
  while it stays idle.
- If a source has several routes, only those with the fewest closed faders and switches are blamed.
- A fader or a switch that has had no event is in the way, and is blamed as "not logged yet".
- A mic that is on air counts as talk, since logs can't show whether anyone spoke.
- A talk-over lasts through a change of track, and ends when the mics change or the music stops.
- What is on air at the last event counts up to that event, and is named below the totals.
- A report keeps the one offset in its heading, which is the earliest event's, even after the clocks
  change.
- A tab, another control character or a text direction override in a title or a log's name is
  printed as `�`.
- Times are read to the microsecond. Fractions of a second are shown only if the report needs them.
- A leap second (`23:59:60`) takes no time: its events all happen as the next second begins. So a
  track that's started and stopped within one gets a warning.

## Other rules of segues
- A gap is judged whole, however often its cause changes, so all of its rows go or none does.
- A gap between two plays is a segue even if a third play is in a dip throughout it, or if the two
  are halves of one track that was away for longer than `--dip`.
- A cause in a segue's note is a repeat if an earlier one has the same mic, or the same title and
  player, with the same controls set the same way in any order. So starting a title again adds none.
- A silence of more than an hour gets its warning even if it's in a segue, and so has no row.
- Times keep the decimals that they have without `--segue`, even if only a segue's rows needed them.
- `--segue 0s` is refused with `--return`, like any other length. If `--segue` is given twice, the
  last counts.

## Other rules of the return
- A title is split as the playlist prints it, so two titles that differ only in which control
  character they have, or in an invisible direction mark, are one song.
- Only ordinary spaces are trimmed from an artist or a title. A no-break space stays.
- `--from` and `--to` are read just as a log's times are: to the microsecond, and with a leap second
  taking no time. They may also have a space in place of the `T`.
- A notice of an unlogged control or an unwired player goes by when the player was playing, and not
  by when its track began. A paused track gets none, nor does one that starts at the last event.
  `--shortest` and `--dip` make no difference to it.
- The times in the notices about the period have the return's offset. The warnings keep the
  playlist's offset and decimals.
- A time that the return's offset would put outside the years 0 to 9999 is written in UTC.
- Of `--return`, `--from`, `--to` or `--shortest` given twice, the last counts, as with `--dip`.
  Naming a player twice with `--not-music` is the same as naming it once.
