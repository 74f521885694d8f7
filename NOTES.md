# Notes

## Open questions about the spec
None.

## Rules that must always hold
1. A track counts only while it is playing and an open path connects it to the stream. A preview in
   headphones never counts as a play, and nothing that listeners heard is left out.
2. A brief fader dip never turns one play into two.
3. Tracks that overlap each keep all of their audible seconds.
4. Total airtime counts each second once: music, talk and silence add up to the time that the logs
   cover.
5. Every silence is listed, or if it's in a segue, is noted once on the play before it. The row or
   the note names every playing track and every mic that one move would put on air, with the closed
   faders or switches that block each. An open one is never blamed.
6. The order of the wiring's lines and arrows never changes where a silence's rows begin and end.
7. `--segue` only turns the rows of segues into notes. It never joins two plays, and changes no
   other row's START, END or LENGTH, nor the heading, the totals, the "Still on air" lines or the
   warnings.
8. A line that can't be understood stops the report. It is never skipped.
9. No track is started and stopped at the same time without a warning.
10. A return names every unlogged control that's to blame for keeping the period's music off air.
11. No warning or notice changes a row or a total.
12. Over back-to-back periods that cover the logs, each play of the playlist is returned, or counted
    as left out, exactly once, with all of its audible seconds. With the same options, both forms of
    the return have the same plays and seconds.

## Other rules
These are the ones that neither SPEC.md nor README.md gives.

### Events and options
- Events at the same instant take effect together. If several are about one part, they apply in the
  order of their lines, and of two logs, the one that began earlier goes first. If the logs began
  together too, the command line's order decides.
- Each part stays as it was until its next event, however long that is.
- `pause` or `stop` on an idle player does nothing.
- Times are read to the microsecond. A leap second (`23:59:60`) takes no time: its events all happen
  as the next second begins. So a track that's started and stopped within one gets a warning.
- `--from` and `--to` may have a space in place of the `T`.
- If an option is given twice, the last counts, except that every `--not-music` does. Naming a
  player twice is the same as naming it once.

### The playlist
- Every `play` event is a new play, even of the same title.
- A gap is a dip whatever caused it: a fader, a switch or a pause.
- A talk-over lasts through a change of track, and ends when the mics change or the music stops.
- Starting a cut-off title again gives its silence another row, though both rows read the same.
- A report keeps the one offset in its heading, which is the earliest event's, even after the clocks
  change. It shows fractions of a second only if it needs them.
- A tab, another control character or a text direction override in a title or a log's name is
  printed as `�`.

### Segues
- A gap between two plays is a segue even if a third play is in a dip throughout it, or if the two
  are halves of one track that was away for longer than `--dip`.
- A cause in a segue's note is a repeat if an earlier one has the same mic, or the same title and
  player, with the same controls set the same way in any order. So starting a title again adds none.

### Warnings
- A `stop` that ends a track at the time of its `play` gets a warning whether the track is playing
  or paused, and on air or not. A track that another `play` replaces gets none.
- Warnings follow one blank line. Logs with no events go first, in the command line's order, and one
  that's given twice gets two. Then come false starts, and then long rows, in the order of the rows.

### The return
- A title is split as the playlist prints it, so two titles that differ only in which control
  character they have, or in an invisible direction mark, are one song.
- Only ordinary spaces are trimmed from an artist or a title. A no-break space stays.
- A notice of an unlogged control or an unwired player goes by when the player was playing, and not
  by when its track began or how long it was heard. A paused track gets none, nor does one that
  starts at the last event.
- The times in the notices about the period have the return's offset, but those in the warnings are
  written as in the playlist.
- A time that the return's offset would put outside the years 0 to 9999 is written in UTC.
