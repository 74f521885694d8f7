# What Went Out on Air

A student radio station has to report the music that it broadcast. Its players' logs can't tell it
that, since they also list the tracks that were only previewed in headphones. `aired` is a command
for whoever makes that report, or wants to know why the station went silent. It replays the logs of
the players, faders, mics and switches through a description of the station's wiring, and works out
what listeners heard. A track counts only while it has an open path to the stream.

It prints either [a playlist](#get-a-playlist) to read, or
[a music return](#get-a-months-return) to send out as CSV. Before you rely on one, read
[the limits](#limits), and [what's proved and what's tested](#whats-proved-and-whats-tested).

## Get a playlist
Build the command, and give it [the wiring](#describe-the-wiring) and then
[the logs](#write-the-logs). The examples on this page run from the project's top folder.

    stet build -o tmp/aired
    tmp/aired example/station.txt example/*.log

```text
As aired from 2027-01-07 20:00:00 to 2027-01-07 20:21:00 (UTC+00:00)

START                END       LENGTH  WHAT       DETAILS
2027-01-07 20:00:00  20:02:53    2:53  music      Nina Simone - Feeling Good [cd]
2027-01-07 20:00:00  20:00:12    0:12  talk-over  host over Nina Simone - Feeling Good [cd]
2027-01-07 20:02:45  20:08:06    5:19  music      Björk - Hyperballad [deck], not counting 0:02 of dips
2027-01-07 20:05:10  20:05:12    0:02  silence    fader deck-fader closed, cutting off Björk - Hyperballad [deck]
2027-01-07 20:08:06  20:08:30    0:24  talk       host
2027-01-07 20:08:30  20:08:50    0:20  silence    switch on-air set to studio-a, cutting off Fela Kuti - Zombie [laptop]
2027-01-07 20:08:50  20:21:00   12:10  music      Fela Kuti - Zombie [laptop]

Music (3 plays)            20:14
  with tracks overlapping   0:08
  with talk over it         0:12
Talk without music          0:24
Total airtime              20:38
Silence                     0:22
```

Each row is a play of a track, some talk, or a silence. A silence's row names the closed fader or
the switch that was behind it. Tracks that overlap each keep their seconds, but the totals count
those seconds once. The deck also played Can's "Vitamin C", which isn't listed because it was a
preview.

A track that drops out for up to 5 seconds stays one play, and its LENGTH leaves out that dip. To
change the limit, add an option such as `--dip 10s`.

The playlist runs from the first event to the last. Anything that's still on air then is named below
the totals, and after that come any [warnings](#warnings).

The exit code is 1 for a mistake in the input, and 2 for a wrong option, a file that can't be read
or output that can't be written.

## Get a month's return
`--return plays` prints CSV in place of the playlist. Give it all of the logs, since earlier ones
say how things were set, and choose the period with options. This prints January's return:

    tmp/aired example/station.txt example/*.log --return plays \
      --from 2027-01-01T00:00:00Z --to 2027-02-01T00:00:00Z

```text
start,artist,title,seconds,player
2027-01-07T20:00:00+00:00,Nina Simone,Feeling Good,173,cd
2027-01-07T20:02:45+00:00,Björk,Hyperballad,319,deck
2027-01-07T20:08:50+00:00,Fela Kuti,Zombie,730,laptop
```

Add `> january.csv` to save it. Any [notices](#a-returns-notices) go to standard error, so they stay
out of that file. Read them before you send it. Here they say that the logs cover only part of
January:

```text
Check the period: the logs begin at 2027-01-07T20:00:00+00:00
Check the period: the logs end at 2027-01-07T20:21:00+00:00
```

`--return songs` adds up the same plays. Songs with more plays go first, and ties go by artist and
then title, in order of Unicode code points.

    tmp/aired example/station.txt example/*.log --return songs

```text
artist,title,plays,seconds
Björk,Hyperballad,1,319
Fela Kuti,Zombie,1,730
Nina Simone,Feeling Good,1,173
```

| Option | What it does |
|-|-|
| `--from TIME` | Keeps the plays that are first heard at or after this time, which is written as in the logs. The return's times have its offset, or else the playlist's. |
| `--to TIME` | Keeps the plays that are first heard before this time. Each counts whole, even if it ends later, so one month's `--to` is the next one's `--from`. |
| `--not-music PLAYER` | Leaves out this player's plays, such as station IDs. It may be repeated. |
| `--shortest LENGTH` | Leaves out plays with less audible time than this, such as `30s`. It's 0s by default. |

`seconds` is the audible time, without dips, and isn't rounded. A title is split into artist and
title at its first ` - `, and with none the artist is empty.

Artists and titles are written, matched and sorted in Unicode's composed form (NFC), so it doesn't
matter whether an accent was logged as a combining mark. The playlist, and the lines that the return
repeats from it, keep titles as logged.

## Describe the wiring
Each line is `KIND NAME -> NAME, NAME, ...`, which declares a part and the parts that it feeds. The
kinds are in the table below, and a name is one word. `stream` is built in, and a dead end such as
headphones has no arrow. Loops are allowed. [example/station.txt](example/station.txt) describes a
station with two studios, and has lines like these:

```text
player cd       -> cd-fader, headphones
fader  cd-fader -> studio-a
mixer  headphones
```

## Write the logs
Each line is `TIME NAME EVENT`, as in `2027-01-07T20:00:00Z cd play Nina Simone - Feeling Good`. The
time needs its offset, which is `Z` there, and `+01:00` in `2027-01-07T21:00:00.250+01:00`.

| Kind | Events | Before its first event |
|-|-|-|
| `player` | `play TITLE`, `pause`, `resume`, `stop` | stopped |
| `mic` | `on`, `off` | off |
| `fader` | `level N`, from 0 (closed) to 100 | closed |
| `switch` | `select NAME`, for a part that feeds it | lets nothing through |
| `mixer` | none | always open |

So begin the logs with how everything was set, even a fader that never moves.

You can give any number of logs. They needn't be sorted, but a part's events that have the same time
must be in the order that they happened: `play` and then `stop` plays nothing. In the wiring and the
logs, blank lines and lines that begin with `#` are ignored. Any other line that can't be understood
stops the run, even if it's outside a return's period. [NOTES.md](NOTES.md) has the finer rules.

## Limits
A report can be wrong even if it has no warnings or notices.

The program knows only what the logs say.
- It reads only the formats above, so other logs have to be converted.
- Only level 0 is closed, so a very quiet track is still reported.
- A mic that's on air counts as talk, whether or not anyone spoke. While one is on air there's no
  silence, so a track that's cut off then isn't named.
- A presenter who talks behind two closed controls isn't named in a silence, since that mic is taken
  to be idle.

Missing or damaged logs can go unnoticed.
- A log that's left off the command line gets no warning, unless that makes a row of more than an
  hour. Nor does a hole in the logs, such as one in the faders' log while the players carry on.
- An old copy of a log, given along with the new one, can lose a track. The only warning is that the
  track was started and stopped at the same time.
- If two events with the same time are swapped, such as two fader levels or two `play`s, there's no
  warning unless that puts a `stop` after a `play`.
- If a line break is lost, a comment or half an event can run into a title unnoticed. An event can
  also run into the end of a comment, and so be lost.
- A title that's cut short isn't noticed.

A return can need checking by hand.
- If January's return is made from logs that stop during its last track, February's won't make up
  what's missing. So run January again once you have the later logs.
- A title with an en dash in place of ` - `, or with an empty artist tag, is returned with no
  artist.
- A song that's spelled two ways is two songs, even if just a capital or an accent differs, or a
  letter is a look-alike from another alphabet.
- The notices miss a control whose log begins but ends too soon, and a missing arrow if the player
  has another route to the stream.
- A spreadsheet may take an artist or a title such as `=1` or `1-2` for a formula or a date, since
  nothing is added to a field. So have it import those columns as UTF-8 text.

Large logs take time and memory.
- A year's 2.1 million events take a second or two and about 440 MB, and a return of them takes no
  more.
- Silences cost more when they have many causes, since each one is explained. With 8 mics left on
  behind closed faders, and a silence after every track, a year's 350,000 events took under a second
  and about 400 MB.
- A return does like work for each player that's playing off air in its period, for as long as any
  control is unlogged. With 32 such players on a matrix of 1,024 faders, a week took about a second.

## Silences
A silence names every playing track, even a preview, and every mic that one move of a fader or a
switch would put on air, with what blocks each. It also names a live mic that isn't wired to the
stream. Other mics are taken to be idle.

If a source has several routes to the stream, only the controls on its least blocked ones are
blamed. A fader or a switch that has had no event is blamed as "not logged yet".

A silence gets another row when its cause changes. The same controls, set the same way and cutting
off the same source, are the same cause in any order, and the row is worded as it is when it begins.

## Segues
Players leave little gaps between tracks, and their rows can bury the real dead air. With
`--segue LENGTH`, such as `--segue 2s` or `--segue 500ms`, a segue gets no row. It's noted on the
play before it:

    tmp/aired example/station.txt example/overnight/laptop.log --segue 2s

```text
As aired from 2027-01-08 02:00:00 to 2027-01-08 02:13:00 (UTC+00:00)

START                END       LENGTH  WHAT   DETAILS
2027-01-08 02:00:00  02:03:00    3:00  music  Can - Spoon [laptop], then a gap of 0:01
2027-01-08 02:03:01  02:08:00    4:59  music  Björk - Jóga [laptop], then a gap of 0:02 (fader laptop-fader closed, cutting off Zero 7 - Destiny [laptop])
2027-01-08 02:08:02  02:13:00    4:58  music  Zero 7 - Destiny [laptop]

Music (3 plays)            12:57
  with tracks overlapping   0:00
  with talk over it         0:00
Talk without music          0:00
Total airtime              12:57
Silence                     0:03
```

A gap is a whole stretch in which nothing is heard. It's a segue if it begins at one play's END,
ends at another play's START, and lasts no longer than LENGTH. If several plays end as it begins,
the one that's listed last gets the note. The note has every cause that names a track or a mic in
the gap's rows, in their order and without repeats. It doesn't say when each began or ended, so
leave the option out to see that.

Other gaps keep their rows: a longer one, one with only talk before or after it, and one at the
start or the end of the report. No play's or talk's times change, and nor do the heading, the
totals, the "Still on air" lines or the warnings, so segues still count as silence. The default is
0s, which leaves every gap its row. The option can't be used with `--return`.

## Warnings
A playlist ends with any warnings about the logs, of which there are three kinds. They're only
hints: they change no row and no total, and the exit code stays 0.

```text
Check deck.log: it has no events
Check players.log, line 2: B [p] was started and stopped at the same time
Check for missing events: 24:03:00 of music from 2027-01-07 23:57:00
```

The first is for each log that has no events, even if it has comments. It may have been emptied, as
by a failed copy. If no log has an event, that's a mistake.

The second gives the line of the `play`. It may be a real false start. But in a log that's newest
first, or was joined with `sort`, one track's `stop` can come after the next one's `play`, and then
that next track is missing from the report.

The third is for a row of any kind whose LENGTH is more than an hour. It may be a long mix, or a
log or a `stop` may be missing.

## A return's notices
Notices go to standard error, and the exit code stays 0. The first ones count the period's plays
that were left out, and say if the logs begin after `--from` or end before `--to`. A play that's
both not music and too short counts as not music.

```text
Plays left out as not music: 284 (1988 s)
Plays left out as too short: 2 (3.5 s)
Check the period: the logs begin at 2027-01-07T20:00:00+00:00
Check the period: the logs end at 2027-01-07T20:21:00+00:00
```

The next ones say whose music may be missing:

```text
Check the logs: fader deck-f not logged yet, cutting off player deck
Check the wiring: player cd isn't wired to the stream
```

One is given if, for any length of time in the period, the player was playing, and a silence would
have blamed that control as not logged yet, or called the track unwired. That holds even while
something else was on air. Each is given once, in the order that the wiring declares the players,
and then the controls. A `--not-music` player gets none, so use that for one that only feeds
headphones.

The playlist's "Still on air" lines and its warnings come last, whatever the period.

## What's proved, and what's tested
The rules below are proved for any station and any logs, to the microsecond. They cover what the
program works out from the wiring and the events. Reading those from text, and turning the answers
into printed text, are only tested. No proof can show that the logs are complete or true.

These are proved of the logs:
- No line of a log is skipped. Each one that isn't blank or a comment gives an event, or else the
  run fails and prints no playlist or return.
- Every event of every log is replayed, in order of time. Ties go as NOTES.md says.
- From the first event to the last, a track or a mic counts as heard exactly when it's playing or
  on, with an open path to the stream.
- Once their lines are understood, the replay refuses logs only if they have no events, or a
  `resume` with no track.
- Every false start is found, and nothing else is taken for one. That's a track that a `stop` ends
  at the time of its `play`. They're in the order of their stops, each with its `play`'s log and
  line.

These are proved of plays and talk:
- Each play begins and ends with its track on air, and gets exactly the time in between for which
  it was heard, whatever overlapped it. No heard moment is left out.
- No play has a gap that's longer than `--dip`. A track becomes two plays only if it's away for
  longer than that, or is started again.
- Each play has a row with its times and its title, and there are no other rows of music.
- The talks that are found cover all the time that a mic was heard and no more, each with the right
  mics. A talk is a talk-over exactly when there was music.
- The totals of music, of talk over music and of silence count each of their seconds once. Music,
  talk without music and silence add up to the whole time of the report.

These are proved of silences:
- Each silence outside a segue has a row, however short it is, and there are no other rows of
  silence.
- A silence's causes are all the playing tracks, and all the mics that are on and aren't idle. A mic
  is idle if it's wired to the stream, but two or more faders or switches block every route. So a
  mic that one move would put on air is always a cause.
- For each of those tracks and mics, the faders and switches that block its least blocked routes are
  blamed, and no others. If it's wired to the stream, something is blamed. An open fader never is,
  nor a switch that its sound is getting through.

These are proved of segues:
- A gap is a segue exactly when it runs from one play's END to another's START, and lasts no longer
  than `--segue`. So a longer silence always keeps its row.
- `--segue` drops only the segues' rows. The others keep their order, START, END, LENGTH and WHAT,
  so no plays are joined.
- The only change to DETAILS is that text is added for the play before each segue. If several plays
  end together, that's the one listed last.
- The check for rows of more than an hour is still given the rows that were dropped.

These are proved of the return:
- It's chosen from the playlist's plays, so it has no preview. It has just the period's plays that
  are music and are long enough, each whole. The period's other plays are left out as not music, or
  else as too short.
- Over back-to-back periods that cover the logs, each play is returned or counted as left out
  exactly once, with all of its audible seconds. That holds only if every run has the same logs,
  wiring and other options.
- `--return songs` has the same plays and seconds as `--return plays`. Each song is listed once, in
  order, with just its own plays.
- Every unlogged control that's to blame for cutting off a playing music player, at any moment of
  the period that the logs cover, is found for its notice. So is every such player that's unwired,
  and nothing else is.

These jobs are only tested:
- Reading the options and the right files, what each line means, that a valid line is accepted, and
  that one with a zero byte, or with an event at the end of its title, is refused.
- Turning rows, causes, talks and totals into text, and what's said to be still on air.
- That each talk gets a row, where one talk ends and the next begins, and that a talk-over names no
  extra tracks.
- The total of overlaps, adding music and talk to give total airtime, and the order of rows and of
  causes.
- That a silence gets another row only when its cause changes, and so never for an idle mic or for
  the order of the wiring.
- The words, the length and the causes in a segue's note, and that `--segue` leaves the text of the
  heading, the totals, the "Still on air" lines and the warnings as it was.
- Printing the warnings, with the right log's name, which logs get one for having no events, and
  which rows get one for their length.
- Finding the players that `--not-music` names, which decides what counts as music, and splitting
  and composing a title, which decides a play's song.
- Writing a return's plays, songs and notices as text, that its plays keep the playlist's order,
  and that its notices are in order and given once each.

For those, whole reports and returns are compared with a separate, plain model. It's given random
stations, and logs that are shuffled or have fractions of a second, several offsets, repeated
titles, crowded instants, many gaps or long holes.

It isn't proved that every run finishes, or that none panics. Indexes and the like are checked at
run time, where a failure would stop the program before it prints.

Scripts in test/ also run the built program on this page's examples, and on years of logs.
