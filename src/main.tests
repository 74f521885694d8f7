// These tests run the real main on a simulated machine.
import csv
import random
import server/scenarios { CommandResult, run_command, write_file }
import ./evenings { Tick }
import ./helpers { micros_in, number_in }
import ./model { Evening }

// Runs `aired station.txt LOG... OPTIONS` on a simulated machine that has just those files. Each
// log is given as its name and its contents.
pub fn run_aired(station: Str, log_files: [(Str, Str)], options: Str = "") -> CommandResult {
  names = log_files.map(((name, _)) => name).join(" ")
  var outcome = CommandResult {}
  scenarios.run(main, autostart: false, () => {
    write_file("station.txt", station)
    for (name, contents) in log_files { write_file(name, contents) }
    outcome = run_command("station.txt {names} {options}")
  })

  outcome
}

// Runs it on a drawn evening, whose entries all go in one log.
pub fn run_evening(drawn: Evening, options: Str = "") -> CommandResult {
  run_aired(evenings.wiring_file(drawn), [("log0", evenings.log_file(drawn.entries))], options)
}

pub fn refusal(exit_code: u8, message: Str) -> CommandResult {
  CommandResult { exit_code, stderr: "aired: {message}\n" }
}

const station_file = """
  player cd -> cd-fader
  fader cd-fader -> stream
  mic host -> stream
  """

const player_log = """
  2027-01-07T20:00:00+01:00 cd play Nina Simone - Sinnerman
  2027-01-07T20:10:20+01:00 cd stop
  """

const fader_log = """
  2027-01-07T19:00:00Z cd-fader level 80
  2027-01-07T19:00:00Z host on
  2027-01-07T19:00:12Z host off
  2027-01-07T19:05:00Z cd-fader level 0
  2027-01-07T19:05:02Z cd-fader level 80
  2027-01-07T19:10:20Z host on
  2027-01-07T19:11:00Z host off
  """

fn with_tool(scene: fn()) {
  files: [(Str, [u8])] = [("station", station_file), ("players", player_log), ("faders", fader_log)]
  scenarios.run(main, autostart: false, files: files, scene)
}

test "it combines the logs into a playlist" with scenarios {
  with_tool(() => {
    expect run_command("station players faders") == CommandResult {
      stdout: """
        As aired from 2027-01-07 20:00:00 to 2027-01-07 20:11:00 (UTC+01:00)

        START                END       LENGTH  WHAT       DETAILS
        2027-01-07 20:00:00  20:10:20   10:18  music      Nina Simone - Sinnerman [cd], not counting 0:02 of dips
        2027-01-07 20:00:00  20:00:12    0:12  talk-over  host over Nina Simone - Sinnerman [cd]
        2027-01-07 20:05:00  20:05:02    0:02  silence    fader cd-fader closed, cutting off Nina Simone - Sinnerman [cd]
        2027-01-07 20:10:20  20:11:00    0:40  talk       host

        Music (1 play)             10:18
          with tracks overlapping   0:00
          with talk over it         0:12
        Talk without music          0:40
        Total airtime              10:58
        Silence                     0:02

        """,
    }
  })
}

test "--dip sets the longest gap in a play" with scenarios {
  with_tool(() => {
    expect run_command("station players faders --dip 2s").stdout.count("  music  ") == 1
    expect run_command("station players faders --dip 1999ms").stdout.count("  music  ") == 2
    expect run_command("station players faders --dip=-1s").exit_code == 2
  })
}

test "without --dip, the longest gap in a play is 5 seconds" with scenarios {
  (back, plays_found) = each(("05", 1), ("05.000001", 2))
  with_tool(() => {
    write_file("faders", fader_log.replace("19:05:02", "19:05:{back}"))
    expect run_command("station players faders").stdout.count("  music  ") == plays_found
  })
}

test "times may be before 1970 or far in the future" with scenarios {
  with_tool(() => {
    write_file("station", "player cd -> stream")
    write_file("players", "9999-12-31T23:59:59Z cd stop\n1969-12-31T23:59:59.5Z cd play A")
    expect run_command("station players").stdout
      .contains("\n1969-12-31 23:59:59.500  23:59:59.000  70389527:59:59.500  music  A [cd]\n")
  })
}

test "a stop in a leap second doesn't end the track that follows it" with scenarios {
  with_tool(() => {
    write_file("station", "player cd -> stream")
    write_file(
      "players",
      """
        2016-12-31T23:57:00Z cd play A
        2016-12-31T23:59:60.8Z cd stop
        2017-01-01T00:00:00.1Z cd play B
        2017-01-01T00:03:00Z cd stop
        """,
    )
    expect run_command("station players").stdout
      .contains("\n2017-01-01 00:00:00.100  00:03:00.000  2:59.900  music    B [cd]\n")
  })
}

test "a mistake names its file and line, and no playlist is printed" with scenarios {
  with_tool(() => {
    write_file("typo", "# A comment\n2027-01-07T19:00:00Z dc stop")
    write_file("resume", "\n\n2027-01-07T18:00:00Z cd resume")
    write_file("empty", "")
    expect run_command("players faders")
      == refusal(1, "players: line 1: a line must begin with player, mic, fader, mixer or switch")
    expect run_command("station players typo")
      == refusal(1, `typo: line 2: the wiring has no part called "dc"`)
    expect run_command("station players resume")
      == refusal(1, "resume: line 3: this player has no track to resume")
    expect run_command("station empty") == refusal(1, "the logs have no events")
    expect run_command("station players lost") == refusal(2, "lost: no such file or folder")
    expect run_command("station").exit_code == 2
  })
}

test "an event that has run into the title before it stops the report" with scenarios {
  with_tool(() => {
    // The logger died before it ended its line, or `cat` joined a log that has no last newline.
    write_file("players", player_log.replace("\n", ""))
    expect run_command("station players faders")
      == refusal(1, "players: line 1: this title has an event in it, so a line break is missing")
  })
}

test "a log that a power cut has partly zeroed stops the report" with scenarios {
  with_tool(() => {
    write_file("players", player_log.replace("man\n2027", "\u{0}".repeat(8)))
    expect run_command("station players faders")
      == refusal(1, "players: line 1: this has a zero byte, so the file is damaged or isn't UTF-8")
  })
}

test "shuffled logs give the report of a plain model" (seed: Int, tick: Tick) with scenarios {
  var rng = random.new(seed)
  dip = evenings.random_dip(edit rng, tick)
  drawn = evenings.random_evening(edit rng, tick, dip)
  shuffled = evenings.random_logs(edit rng, drawn.entries)

  // Shuffling changes the order of events at one instant, and so what they mean.
  evening = Evening { ..drawn, entries: model.merged(shuffled), logs: shuffled.size }

  with_tool(() => {
    write_file("station", evenings.wiring_file(evening))
    var arguments = "--dip {dip}us station"
    for log, entries in shuffled {
      write_file("log{log}", evenings.log_file(entries))
      arguments.add(" log{log}")
    }

    outcome = run_command(arguments)
    if evening.first_mistake() is some(at) {
      (log, line) = (evening.entries[at].log, evening.entries[at].line)
      expect outcome == refusal(1, "log{log}: line {line}: this player has no track to resume")
    } else {
      expect (outcome.exit_code, outcome.stderr) == (0, "")
      expect evenings.single_spaced(outcome.stdout) == evening.report(dip)
    }
  })
}

test "--return plays has a line for each play, and none for a preview" with scenarios {
  with_return_station(() => {
    write_file(
      "a.log",
      """
        2027-01-07T20:00:00Z cd-fader level 80
        2027-01-07T20:00:00Z deck-fader level 0
        2027-01-07T20:00:00Z cd play Crosby, Stills & Nash - Helplessly Hoping - Live
        2027-01-07T20:01:00Z deck play Can - Vitamin C
        2027-01-07T20:02:40Z deck play David Bowie  -  "Heroes"
        2027-01-07T20:02:45.250Z deck-fader level 80
        2027-01-07T20:02:53Z cd stop
        2027-01-07T20:05:10Z deck-fader level 0
        2027-01-07T20:05:12Z deck-fader level 80
        2027-01-07T20:08:06Z deck stop
        2027-01-07T20:08:06Z carts play Top-of-hour ID
        2027-01-07T20:08:13Z carts stop
        """,
    )
    expect run_command("station.txt a.log --return plays") == CommandResult {
      stdout: """
        start,artist,title,seconds,player
        2027-01-07T20:00:00+00:00,"Crosby, Stills & Nash",Helplessly Hoping - Live,173,cd
        2027-01-07T20:02:45.25+00:00,David Bowie,\"\"\"Heroes\"\"\",318.75,deck
        2027-01-07T20:08:06+00:00,,Top-of-hour ID,7,carts

        """,
    }
  })
}

test "a play that's first heard before --to counts whole" with scenarios {
  with_return_station(() => {
    write_file(
      "a.log",
      """
        2027-06-30T22:50:00Z cd-fader level 80
        2027-06-30T22:50:00Z deck-fader level 0
        2027-06-30T22:57:00Z cd play A - Over Midnight
        2027-06-30T22:59:50Z deck play B - Faded Up Late
        2027-06-30T22:59:58Z cd-fader level 0
        2027-06-30T23:00:00Z deck-fader level 80
        2027-06-30T23:00:02Z cd-fader level 80
        2027-06-30T23:01:00Z cd stop
        2027-06-30T23:04:00Z deck play C - Last
        2027-06-30T23:06:00Z deck-fader level 70
        """,
    )
    expect run_command("station.txt a.log --return plays --to 2027-07-01T00:00:00+01:00")
      == CommandResult {
        stdout: """
          start,artist,title,seconds,player
          2027-06-30T22:57:00+00:00,A,Over Midnight,236,cd

          """,
        stderr: """
          Still on air when the logs end: C - Last [deck]

          """,
      }
  })
}

test "a play that's first heard at --from belongs to the period, and has its offset"
    with scenarios {
  with_return_station(() => {
    write_file(
      "a.log",
      """
        2027-06-30T22:50:00Z cd-fader level 80
        2027-06-30T22:50:00Z deck-fader level 0
        2027-06-30T22:57:00Z cd play A - Over Midnight
        2027-06-30T22:59:50Z deck play B - Faded Up Late
        2027-06-30T22:59:58Z cd-fader level 0
        2027-06-30T23:00:00Z deck-fader level 80
        2027-06-30T23:00:02Z cd-fader level 80
        2027-06-30T23:01:00Z cd stop
        2027-06-30T23:04:00Z deck play C - Last
        2027-06-30T23:06:00Z deck-fader level 70
        """,
    )
    expect run_command(
      "station.txt a.log --return plays --from 2027-07-01T00:00:00+01:00 --to 2027-08-01T00:00:00+01:00"
    )
      == CommandResult {
        stdout: """
          start,artist,title,seconds,player
          2027-07-01T00:00:00+01:00,B,Faded Up Late,240,deck
          2027-07-01T00:04:00+01:00,C,Last,120,deck

          """,
        stderr: """
          Check the period: the logs end at 2027-07-01T00:06:00+01:00
          Still on air when the logs end: C - Last [deck]

          """,
      }
  })
}

test "a period with no plays has the header alone, and still gets the warnings" with scenarios {
  with_return_station(() => {
    write_file(
      "a.log",
      """
        2027-01-07T20:00:00Z carts play A - One
        2027-01-07T20:03:00Z carts play B - Two
        2027-01-07T20:03:00Z carts stop
        """,
    )
    expect run_command(
      "station.txt a.log --return songs --from 2026-12-01T00:00:00Z --to 2027-01-07T20:00:00Z"
    )
      == CommandResult {
        stdout: """
          artist,title,plays,seconds

          """,
        stderr: """
          Check the period: the logs begin at 2027-01-07T20:00:00+00:00
          Check a.log, line 2: B - Two [carts] was started and stopped at the same time

          """,
      }
  })
}

fn with_return_station(scene: fn()) {
  files: [(Str, [u8])] = [("station.txt", helpers.three_players)]
  scenarios.run(main, autostart: false, files: files, scene)
}

const one_play_log = """
  2027-01-07T20:00:00Z carts play A - One
  2027-01-07T20:03:00Z carts stop
  """

fn run_on_one_play(options: Str) -> CommandResult {
  write_file("a.log", one_play_log)
  run_command("station.txt a.log {options}")
}

test "a period gets a notice only where it reaches past the logs" with scenarios {
  with_return_station(() => {
    expect run_on_one_play(
      "--return plays --from 2027-01-07T20:00:00Z --to 2027-01-07T20:03:00Z"
    ).stderr == ""
    expect run_on_one_play(
      "--return plays --from 2027-01-07T18:59:59.999999-01:00 --to 2027-01-07T20:03:00.000001Z"
    ).stderr == """
      Check the period: the logs begin at 2027-01-07T19:00:00-01:00
      Check the period: the logs end at 2027-01-07T19:03:00-01:00

      """
  })
}

test "a period's ends are read as the logs' times are, even in a leap second" with scenarios {
  with_return_station(() => {
    write_file("a.log", "2016-12-31T23:59:60.8Z carts play A\n2017-01-01T00:03:00Z carts stop")
    expect run_command("station.txt a.log --return songs --from 2016-12-31T23:59:60.5Z").stdout
      == "artist,title,plays,seconds\n,A,1,180\n"
  })
}

test "a mistake outside the period still stops the return" with scenarios {
  with_return_station(() => {
    write_file("a.log", one_play_log + "\n2027-03-01T00:00:00Z cd resume")
    expect run_command("station.txt a.log --return plays --to 2027-02-01T00:00:00Z")
      == refusal(1, "a.log: line 3: this player has no track to resume")
  })
}

test "a wrong option is named, and nothing is printed" with scenarios {
  (options, name) = each(
    ("--return albums", "--return"),
    ("--return plays --from 2027-01-07", "--from"),
    ("--return plays --to 2027-01-07T20:00:00", "--to"),
    ("--return plays --from 2027-01-07T20:00:00Z --to 2027-01-07T21:00:00+01:00", "--to"),
    ("--return plays --from 2027-01-07T20:00:00Z --to 2027-01-07T19:00:00Z", "--to"),
    ("--from 2027-01-07T20:00:00Z", "--from"),
    ("--to 2027-01-07T20:00:00Z", "--to"),
    ("--return plays --not-music cd-fader", "--not-music"),
    ("--return plays --not-music cd --not-music tape", "--not-music"),
    ("--return plays --shortest 30", "--shortest"),
    ("--return plays --shortest -1s", "--shortest"),
    ("--return plays --shortest=-1us", "--shortest"),
    ("--not-music carts", "--not-music"),
    ("--shortest 0s", "--shortest"),
    ("--segue 2s --return plays", "--segue"),
    ("--return songs --segue 0s", "--segue"),
    ("--segue short", "--segue"),
    ("--segue 2", "--segue"),
    ("--segue -1s", "--segue"),
    ("--segue=-1us", "--segue"),
  )
  with_return_station(() => {
    outcome = run_on_one_play(options)
    expect (outcome.exit_code, outcome.stdout) == (2, "")
    expect outcome.stderr.starts_with("aired: {name}")
  })
}

test "the period's plays that are left out are counted" with scenarios {
  with_return_station(() => {
    write_file(
      "a.log",
      """
        2027-01-07T19:59:00Z cd-fader level 80
        2027-01-07T19:59:00Z deck-fader level 80
        2027-01-07T19:59:00Z carts play Early ID
        2027-01-07T19:59:07Z carts stop
        2027-01-07T20:00:00Z carts play Station ID
        2027-01-07T20:00:07Z carts stop
        2027-01-07T20:00:07Z deck play Advert - Union Bar
        2027-01-07T20:00:47Z deck stop
        2027-01-07T20:01:00Z cd play A - Slip
        2027-01-07T20:01:01.5Z cd play B - Just Long Enough
        2027-01-07T20:01:16.5Z cd-fader level 0
        2027-01-07T20:01:19.5Z cd-fader level 80
        2027-01-07T20:01:34.5Z cd play C - Short Without Its Dip
        2027-01-07T20:01:50Z cd-fader level 0
        2027-01-07T20:01:54Z cd-fader level 80
        2027-01-07T20:02:06.5Z cd stop
        """,
    )
    expect run_command(
      "station.txt a.log --return songs --from 2027-01-07T20:00:00Z --not-music carts --not-music deck --shortest 30s"
    )
      == CommandResult {
        stdout: """
          artist,title,plays,seconds
          B,Just Long Enough,1,30

          """,
        stderr: """
          Plays left out as not music: 2 (47 s)
          Plays left out as too short: 2 (29.5 s)

          """,
      }
  })
}

test "notices come in order, and a play that's left out for both reasons counts once"
    with scenarios {
  with_return_station(() => {
    write_file(
      "a.log",
      """
        2027-01-07T20:00:00Z cd-fader level 80
        2027-01-07T20:00:00Z carts play ID
        2027-01-07T20:00:07Z carts play Lost
        2027-01-07T20:00:07Z carts stop
        2027-01-07T20:00:07Z cd play A\\B
        2027-01-07T20:00:10.5Z cd-fader level 70
        """,
    )
    period = "--from 2027-01-01T00:00:00Z --to 2027-02-01T00:00:00Z"
    left_out = "--not-music carts --not-music carts --shortest 10s"
    expect run_command("station.txt a.log --return plays {period} {left_out}") == CommandResult {
      stdout: "start,artist,title,seconds,player\n",
      stderr: """
        Plays left out as not music: 1 (7 s)
        Plays left out as too short: 1 (3.5 s)
        Check the period: the logs begin at 2027-01-07T20:00:00+00:00
        Check the period: the logs end at 2027-01-07T20:00:10.5+00:00
        Still on air when the logs end: A\\B [cd]
        Check a.log, line 3: Lost [carts] was started and stopped at the same time

        """,
    }
  })
}

// Writes the station and its one log, and returns the evening with each entry's line.
fn write_evening(drawn: Evening) -> Evening {
  write_file("station", evenings.wiring_file(drawn))
  write_file("log0", evenings.log_file(drawn.entries))
  Evening { ..drawn, entries: model.merged([drawn.entries]) }
}

test "both forms of the return match a plain model" (seed: Int, tick: Tick) with scenarios {
  var rng = random.new(seed)
  dip = evenings.random_dip(edit rng, tick)
  var drawn = evenings.random_evening(edit rng, tick, dip)
  drawn = evenings.with_songs(edit rng, drawn)
  if rng.below(4) == 0 { drawn = evenings.with_holes(edit rng, drawn, tick) }
  request = evenings.random_request(edit rng, drawn.entries, tick)

  with_tool(() => {
    expected = write_evening(drawn).music_return(dip, request)
    for (form, stdout) in [("plays", expected.plays), ("songs", expected.songs)] {
      options = "--dip {dip}us --return {form} {evenings.return_options(request)}"
      expect run_command("station log0 {options.trim()}")
        == CommandResult { stdout, stderr: expected.notices }
    }
  })
}

// How many plays a return lists or counts as left out, and their microseconds. It reads only what
// was printed.
fn accounted_for(outcome: CommandResult, form: Str) -> (Int, Int) {
  var plays = 0, micros = 0
  for row in csv.rows(outcome.stdout, ',')[1..] {
    plays += if form == "plays" { 1 } else { number_in(row[2]) }
    micros += micros_in(row[3])
  }

  for line in outcome.stderr.lines().filter(line => line.starts_with("Plays left out")) {
    [_, _, _, _, _, _, count, length, _] = line.words().list() else { panic("an odd notice") }
    plays += number_in(count)
    micros += micros_in(length.trim_prefix("("))
  }

  (plays, micros)
}

test "back-to-back returns add up to the playlist" (seed: Int, tick: Tick) with scenarios {
  var rng = random.new(seed)
  var drawn = evenings.random_evening(edit rng, tick, 5 * model.second)
  drawn = evenings.with_songs(edit rng, drawn)
  request = evenings.random_request(edit rng, drawn.entries, tick)
  var borders = List.filled_by(3, _ => evenings.random_time(edit rng, drawn.entries)).sorted()
  borders.dedup()

  with_tool(() => {
    _ = write_evening(drawn)
    music = run_command("station log0").stdout.lines().filter_map(line => {
      words = line.words().list()
      if words.get(4) == "music" and words[0].starts_with("2027") {
        micros_in(words[3])
      } else {
        none
      }
    })

    var plays = 0, micros = 0
    for at in 0..=borders.size {
      period = model.Request { ..request, from: borders.get(at - 1), to: borders.get(at) }
      options = evenings.return_options(period)
      found = accounted_for(run_command("station log0 --return plays {options}"), "plays")
      expect accounted_for(run_command("station log0 --return songs {options}"), "songs") == found
      plays += found.0
      micros += found.1
    }

    expect (plays, micros) == (music.size, music.sum())
  })
}

test "--help describes --segue" with scenarios {
  with_tool(() => {
    expect run_command("--help").stdout
      .contains("--segue LENGTH      the longest gap between plays")
  })
}
