import random
import server/scenarios { CommandResult }
import ./evenings { Tick }
import ./main { refusal, run_aired, run_evening }
import ./playlist { expect_report_of_model }

with scenarios

// What's still on air

test "it warns of a track that never ends, and a title can't control the terminal" {
  log = """
    2027-01-07T19:00:00Z cd play A\u{1b}[2J
    2027-01-07T19:10:20Z host on
    2027-01-07T19:11:00Z host off
    """
  output = run_aired("player cd -> stream\nmic host -> stream", [("a.log", log)]).stdout
  expect output.contains("\nStill on air when the logs end: A\u{fffd}[2J [cd]\n")
  expect not output.contains("\u{1b}")
}

// Logs with no events

test "each log with no events gets a warning, before the others" {
  station = "player cd -> stream\nplayer deck -> stream\n"
  deck_log = ""
  carts_log = "# Log rotated\n\n"
  cd_log = """
    2027-01-07T20:00:00Z cd play A - One
    2027-01-07T20:03:00Z cd play B - Two
    2027-01-07T20:03:00Z cd stop
    """
  outcome =
    run_aired(station, [("deck.log", deck_log), ("cd.log", cd_log), ("carts.log", carts_log)])
  expect outcome == CommandResult {
    stdout: """
      As aired from 2027-01-07 20:00:00 to 2027-01-07 20:03:00 (UTC+00:00)

      START                END       LENGTH  WHAT   DETAILS
      2027-01-07 20:00:00  20:03:00    3:00  music  A - One [cd]

      Music (1 play)             3:00
        with tracks overlapping  0:00
        with talk over it        0:00
      Talk without music         0:00
      Total airtime              3:00
      Silence                    0:00

      Check deck.log: it has no events
      Check carts.log: it has no events
      Check cd.log, line 2: B - Two [cd] was started and stopped at the same time

      """,
  }

  expect run_aired(station, [("deck.log", deck_log), ("carts.log", carts_log)])
    == refusal(1, "the logs have no events")
}

test "an empty log that's given twice gets two warnings, among logs in any order" {
  station = "player p -> stream\n"
  empty_log = "# Rotated\n"
  fri_log = """
    2027-01-08T00:00:00-03:30 p play B - Two
    2027-01-08T00:03:00-03:30 p play C - Slip
    2027-01-08T00:03:00-03:30 p stop
    """
  thu_log = """
    2027-01-07T23:57:00-03:30 p play A - One
    2027-01-08T03:30:00Z p stop
    """
  log_files: [(Str, Str)] = [
    ("empty.log", empty_log),
    ("fri.log", fri_log),
    ("empty.log", empty_log),
    ("thu.log", thu_log),
  ]
  expect run_aired(station, log_files) == CommandResult {
    stdout: """
      As aired from 2027-01-07 23:57:00 to 2027-01-08 00:03:00 (UTC-03:30)

      START                END       LENGTH  WHAT   DETAILS
      2027-01-07 23:57:00  00:00:00    3:00  music  A - One [p]
      2027-01-08 00:00:00  00:03:00    3:00  music  B - Two [p]

      Music (2 plays)            6:00
        with tracks overlapping  0:00
        with talk over it        0:00
      Talk without music         0:00
      Total airtime              6:00
      Silence                    0:00

      Check empty.log: it has no events
      Check empty.log: it has no events
      Check fri.log, line 2: C - Slip [p] was started and stopped at the same time

      """,
  }
}

test "a return warns of an empty log too, whose name can't control the terminal" {
  log = "2027-01-07T20:00:00Z cd play A - One\n2027-01-07T20:03:00Z cd stop"
  log_files: [(Str, Str)] = [("a.log", log), ("./a\u{1b}c", "\u{feff}\r\n")]
  expect run_aired("player cd -> stream", log_files, "--return songs") == CommandResult {
    stdout: "artist,title,plays,seconds\nA,One,1,180\n",
    stderr: "Check ./a\u{fffd}c: it has no events\n",
  }
}

test "any logs with no events add just their warnings, in order" (seed: Int, tick: Tick) {
  var rng = random.new(seed)
  drawn = evenings.crowded_evening(edit rng, tick)
  blanks: List<Text> = ["", "\n", " \t\r\n", "\u{feff}", "# 2027-01-07T20:00:00Z p1 stop"]
  var names: List<Text> = ["log0"] + List.filled_by(1 + rng.below(3), at => "blank{at}")
  rng.shuffle(edit names)
  empty = names.filter(name => name != "log0")
  contents = names.map(name => if name == "log0" {
    evenings.log_file(drawn.entries)
  } else {
    blanks[rng.below(blanks.size)]
  })

  log_files = List.filled_by(names.size, at => (names[at][..], contents[at][..]))
  for form in ["--segue 0s", "--return plays", "--return songs"] {
    alone = run_evening(drawn, form)
    outcome = run_aired(evenings.wiring_file(drawn), log_files, form)
    var expected = evenings.single_spaced(alone.stdout + alone.stderr)
    at = expected.find_where(line => line.starts_with("Check log0")) else expected.size
    for name in reverse empty { expected.insert(at, "Check {name}: it has no events") }
    expect outcome.exit_code == 0
    expect evenings.single_spaced(outcome.stdout + outcome.stderr) == expected
  }
}

// False starts

test "it warns of the track that a newest-first log loses" {
  station = "player p -> stream"
  log = """
    2027-01-07T20:06:00Z p stop
    2027-01-07T20:03:00Z p play B
    2027-01-07T20:03:00Z p stop
    2027-01-07T20:00:00Z p play A
    """
  expect run_aired(station, [("players.log", log)]) == CommandResult {
    stdout: """
      As aired from 2027-01-07 20:00:00 to 2027-01-07 20:06:00 (UTC+00:00)

      START                END       LENGTH  WHAT     DETAILS
      2027-01-07 20:00:00  20:03:00    3:00  music    A [p]
      2027-01-07 20:03:00  20:06:00    3:00  silence  no track playing

      Music (1 play)             3:00
        with tracks overlapping  0:00
        with talk over it        0:00
      Talk without music         0:00
      Total airtime              3:00
      Silence                    3:00

      Check players.log, line 2: B [p] was started and stopped at the same time

      """,
  }
}

test "a false start is found off air, paused or across logs, but not if it's replaced" {
  station = """
    player cd -> stream
    player deck -> deck-f
    fader deck-f -> stream
    """
  players_log = """
    # Thursday
    2027-01-07T20:00:00Z deck-f level 0
    2027-01-07T20:00:00Z cd play A

    2027-01-07T20:01:00Z deck play Cued
    2027-01-07T20:01:00Z deck pause
    2027-01-07T20:01:30Z deck stop
    2027-01-07T20:02:00Z deck play First
    2027-01-07T20:02:00Z deck play Second
    2027-01-07T20:02:00Z deck pause
    2027-01-07T20:02:00Z deck stop
    2027-01-07T20:02:00Z deck stop
    2027-01-07T20:03:00Z cd stop
    2027-01-07T20:03:00Z cd play B
    2027-01-07T20:04:00Z deck play Third
    2027-01-07T20:06:00Z cd stop
    """
  remote_log = "2027-01-07T21:04:00+01:00 deck stop"
  outcome = run_aired(station, [("logs/players.log", players_log), ("remote.log", remote_log)])
  expect outcome == CommandResult {
    stdout: """
      As aired from 2027-01-07 20:00:00 to 2027-01-07 20:06:00 (UTC+00:00)

      START                END       LENGTH  WHAT   DETAILS
      2027-01-07 20:00:00  20:03:00    3:00  music  A [cd]
      2027-01-07 20:03:00  20:06:00    3:00  music  B [cd]

      Music (2 plays)            6:00
        with tracks overlapping  0:00
        with talk over it        0:00
      Talk without music         0:00
      Total airtime              6:00
      Silence                    0:00

      Check logs/players.log, line 9: Second [deck] was started and stopped at the same time
      Check logs/players.log, line 15: Third [deck] was started and stopped at the same time

      """,
  }
}

test "neither a title nor a log's name can control the terminal from a warning" {
  log = "2027-01-07T19:00:00Z cd play A\u{1b}[2J\n2027-01-07T19:00:00Z cd stop"
  expect run_aired("player cd -> stream", [("./a\u{1b}c", log)]).stdout.ends_with(
    "\n\nCheck ./a\u{fffd}c, line 1: A\u{fffd}[2J [cd] was started and stopped at the same time\n"
  )
}

test "however players' events tie, just the false starts get warnings" (seed: Int, tick: Tick) {
  var rng = random.new(seed)
  expect_report_of_model(evenings.crowded_evening(edit rng, tick), 0)
}

// Long rows

test "it warns of the day-long song that a missing log makes" {
  station = "player p -> stream"
  thu_log = """
    2027-01-07T23:54:00Z p play A
    2027-01-07T23:57:00Z p play B
    """
  sat_log = """
    2027-01-09T00:00:00Z p play C
    2027-01-09T00:04:00Z p stop
    """
  expect run_aired(station, [("thu.log", thu_log), ("sat.log", sat_log)]) == CommandResult {
    stdout: """
      As aired from 2027-01-07 23:54:00 to 2027-01-09 00:04:00 (UTC+00:00)

      START                END         LENGTH  WHAT   DETAILS
      2027-01-07 23:54:00  23:57:00      3:00  music  A [p]
      2027-01-07 23:57:00  00:00:00  24:03:00  music  B [p]
      2027-01-09 00:00:00  00:04:00      4:00  music  C [p]

      Music (3 plays)            24:10:00
        with tracks overlapping      0:00
        with talk over it            0:00
      Talk without music             0:00
      Total airtime              24:10:00
      Silence                        0:00

      Check for missing events: 24:03:00 of music from 2027-01-07 23:57:00

      """,
  }
}

test "a row of any kind gets a warning if its LENGTH is more than an hour" {
  station = """
    player p -> f
    fader f -> stream
    mic host -> stream
    """
  log = """
    2027-01-07T10:00:00Z f level 80
    2027-01-07T10:00:00Z p play Long Mix
    2027-01-07T10:30:00Z f level 0
    2027-01-07T10:30:03Z f level 80
    2027-01-07T11:00:03Z p stop
    2027-01-07T12:00:04Z host on
    2027-01-07T13:00:04Z p play Bed
    2027-01-07T14:30:00Z p stop
    2027-01-07T14:30:00Z host off
    """
  expect run_aired(station, [("day.log", log)]) == CommandResult {
    stdout: """
      As aired from 2027-01-07 10:00:00 to 2027-01-07 14:30:00 (UTC+00:00)

      START                END        LENGTH  WHAT       DETAILS
      2027-01-07 10:00:00  11:00:03  1:00:00  music      Long Mix [p], not counting 0:03 of dips
      2027-01-07 10:30:00  10:30:03     0:03  silence    fader f closed, cutting off Long Mix [p]
      2027-01-07 11:00:03  12:00:04  1:00:01  silence    no track playing
      2027-01-07 12:00:04  13:00:04  1:00:00  talk       host
      2027-01-07 13:00:04  14:30:00  1:29:56  music      Bed [p]
      2027-01-07 13:00:04  14:30:00  1:29:56  talk-over  host over Bed [p]

      Music (2 plays)            2:29:56
        with tracks overlapping     0:00
        with talk over it        1:29:56
      Talk without music         1:00:00
      Total airtime              3:29:56
      Silence                    1:00:04

      Check for missing events: 1:00:01 of silence from 2027-01-07 11:00:03
      Check for missing events: 1:29:56 of music from 2027-01-07 13:00:04
      Check for missing events: 1:29:56 of talk-over from 2027-01-07 13:00:04

      """,
  }
}

test "wherever logs have holes, just the rows over an hour get warnings" (seed: Int, tick: Tick) {
  var rng = random.new(seed)
  dip = evenings.random_dip(edit rng, tick)
  evening = evenings.random_evening(edit rng, tick, dip)
  expect_report_of_model(evenings.with_holes(edit rng, evening, tick), dip)
}

// All of them together

test "warnings come last, false starts first, and show fractions as the rows do" {
  station = "player p -> stream"
  log = """
    2027-01-07T18:00:00Z p play A
    2027-01-07T19:00:00.250Z p play B
    2027-01-07T19:03:00Z p play C
    2027-01-07T19:03:00Z p stop
    2027-01-07T19:03:00.500Z p play D
    2027-01-07T19:05:00Z p play E
    2027-01-07T19:05:00Z p stop
    2027-01-07T19:05:00Z p play F
    """
  expect run_aired(station, [("p.log", log)]) == CommandResult {
    stdout: """
      As aired from 2027-01-07 18:00:00.000 to 2027-01-07 19:05:00.000 (UTC+00:00)

      START                    END                LENGTH  WHAT     DETAILS
      2027-01-07 18:00:00.000  19:00:00.250  1:00:00.250  music    A [p]
      2027-01-07 19:00:00.250  19:03:00.000     2:59.750  music    B [p]
      2027-01-07 19:03:00.000  19:03:00.500     0:00.500  silence  no track playing
      2027-01-07 19:03:00.500  19:05:00.000     1:59.500  music    D [p]

      Music (3 plays)            1:04:59.500
        with tracks overlapping     0:00.000
        with talk over it           0:00.000
      Talk without music            0:00.000
      Total airtime              1:04:59.500
      Silence                       0:00.500

      Still on air when the logs end: F [p]

      Check p.log, line 3: C [p] was started and stopped at the same time
      Check p.log, line 6: E [p] was started and stopped at the same time
      Check for missing events: 1:00:00.250 of music from 2027-01-07 18:00:00.000

      """,
  }
}

test "a return ends with the playlist's last lines, on standard error" {
  log = """
    2027-01-07T20:00:00+01:00 carts play A - Long Mix
    2027-01-07T20:00:00.5Z carts play B - Lost
    2027-01-07T20:00:00.5Z carts stop
    2027-01-07T20:01:00Z carts play C - Next\u{1b}[2J
    """
  expect run_aired("player carts -> stream", [("a.log", log)], "--return plays") == CommandResult {
    stdout: """
      start,artist,title,seconds,player
      2027-01-07T20:00:00+01:00,A,Long Mix,3600.5,carts

      """,
    stderr: """
      Still on air when the logs end: C - Next\u{fffd}[2J [carts]
      Check a.log, line 2: B - Lost [carts] was started and stopped at the same time
      Check for missing events: 1:00:00.500 of music from 2027-01-07 20:00:00.000

      """,
  }
}
