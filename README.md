# What Went Out on Air

`aired` replays a radio station's player, fader, mic and switch logs through its wiring, and prints
what listeners heard. Tracks that were only previewed in headphones are left out.

    stet build -o tmp/aired
    tmp/aired example/station.txt example/*.log

```text
As aired from 2027-01-07 20:00:00 to 2027-01-07 20:21:00 (UTC+00:00)

START                END       LENGTH  WHAT       DETAILS
2027-01-07 20:00:00  20:02:53    2:53  music      Nina Simone - Feeling Good [cd]
2027-01-07 20:00:00  20:00:12    0:12  talk-over  host over Nina Simone - Feeling Good [cd]
2027-01-07 20:02:45  20:08:06    5:19  music      Björk - Hyperballad [deck], not counting 0:02 of dips
2027-01-07 20:05:10  20:05:12    0:02  silence    fader deck-fader closed, cutting off Björk - Hyperballad [deck]
2027-01-07 20:08:06  20:08:30    0:24  talk       host
2027-01-07 20:08:30  20:08:50    0:20  silence    switch on-air set to studio-a, cutting off Fela Kuti - Zombie [laptop]
2027-01-07 20:08:50  20:21:00   12:10  music      Fela Kuti - Zombie [laptop]

Music (3 plays)            20:14
  with tracks overlapping   0:08
  with talk over it         0:12
Talk without music          0:24
Total airtime              20:38
Silence                     0:22
```

A track that drops out for up to 5 seconds stays one play, and the lost seconds aren't counted. To
change that limit, add an option such as `--dip 10s`. The exit code is 1 for a mistake in the input,
and 2 for a wrong option, a file that can't be read or output that can't be written.

## The wiring
Each line is `KIND NAME -> NAME, NAME, ...`, which declares a part and the parts that it feeds. A
name is one word. `stream` is built in, and a dead end such as headphones has no arrow. Loops are
allowed. See [example/station.txt](example/station.txt).

## The logs
Each line is `TIME NAME EVENT`. The time needs its offset, as in `2027-01-07T20:00:00Z` or
`2027-01-07T21:00:00.250+01:00`. Give any number of logs, which needn't be sorted. In all files,
blank lines and lines that begin with `#` are ignored.

| Kind | Events | Before its first event |
|-|-|-|
| `player` | `play TITLE`, `pause`, `resume`, `stop` | stopped |
| `mic` | `on`, `off` | off |
| `fader` | `level N`, from 0 (closed) to 100 | closed |
| `switch` | `select NAME`, for a part that feeds it | lets nothing through |
| `mixer` | none | always open |

So begin the logs with how everything was set, even a fader that never moves. The report runs from
the first event to the last. [NOTES.md](NOTES.md) has the finer rules.

## What's proved, and what's tested
Proved:
- Given how every part is set, a track or a mic is heard if, and only if, it is running and an open
  path connects it to the stream.
- Two plays of the same start of a track are always more than the dip limit apart.
- A track's plays add up to exactly the time that it was heard, whatever overlapped it.
- The totals of music and of silence count each of their seconds once. With talk, they add up to
  the whole time of the report.
- An open fader is never blamed for a silence.

Only tested: reading the files, following each part's setting through the logs, splitting a play
after a long gap, talk-overs, the total of overlaps, which switches are blamed, that a silence's
causes are complete, and the printed text. Whole reports are compared with a separate
second-by-second model, on random stations and logs.

A script also runs a year of logs. Its 2.1 million events take about 2 seconds and 600 MB of memory.
