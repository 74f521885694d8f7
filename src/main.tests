// These tests run the real main on a simulated machine.
import random
import server/scenarios { CommandResult, run_command, write_file }
import ./evenings { Tick }
import ./helpers
import ./model { Evening }

// Runs `aired station.txt LOG... OPTIONS` on a simulated machine that has just those files. Each
// log is given as its name and its contents.
pub fn run_aired(station: Str, log_files: [(Str, Str)], options: Str = "") -> CommandResult {
  names = log_files.map(((name, _)) => name).join(" ")
  var outcome = CommandResult {}
  scenarios.run(main, autostart: false, () => {
    write_file("station.txt", station)
    for (name, contents) in log_files { write_file(name, contents) }
    outcome = run_command("station.txt {names} {options}")
  })

  outcome
}

// Runs it on a drawn evening, whose entries all go in one log.
pub fn run_evening(drawn: Evening, options: Str = "") -> CommandResult {
  run_aired(evenings.wiring_file(drawn), [("log0", evenings.log_file(drawn.entries))], options)
}

pub fn refusal(exit_code: u8, message: Str) -> CommandResult {
  CommandResult { exit_code, stderr: "aired: {message}\n" }
}

const station_file = """
  player cd -> cd-fader
  fader cd-fader -> stream
  mic host -> stream
  """

const player_log = """
  2027-01-07T20:00:00+01:00 cd play Nina Simone - Sinnerman
  2027-01-07T20:10:20+01:00 cd stop
  """

const fader_log = """
  2027-01-07T19:00:00Z cd-fader level 80
  2027-01-07T19:00:00Z host on
  2027-01-07T19:00:12Z host off
  2027-01-07T19:05:00Z cd-fader level 0
  2027-01-07T19:05:02Z cd-fader level 80
  2027-01-07T19:10:20Z host on
  2027-01-07T19:11:00Z host off
  """

fn with_tool(scene: fn()) {
  files: [(Str, [u8])] = [("station", station_file), ("players", player_log), ("faders", fader_log)]
  scenarios.run(main, autostart: false, files: files, scene)
}

test "it combines the logs into a playlist" with scenarios {
  with_tool(() => {
    expect run_command("station players faders") == CommandResult {
      stdout: """
        As aired from 2027-01-07 20:00:00 to 2027-01-07 20:11:00 (UTC+01:00)

        START                END       LENGTH  WHAT       DETAILS
        2027-01-07 20:00:00  20:10:20   10:18  music      Nina Simone - Sinnerman [cd], not counting 0:02 of dips
        2027-01-07 20:00:00  20:00:12    0:12  talk-over  host over Nina Simone - Sinnerman [cd]
        2027-01-07 20:05:00  20:05:02    0:02  silence    fader cd-fader closed, cutting off Nina Simone - Sinnerman [cd]
        2027-01-07 20:10:20  20:11:00    0:40  talk       host

        Music (1 play)             10:18
          with tracks overlapping   0:00
          with talk over it         0:12
        Talk without music          0:40
        Total airtime              10:58
        Silence                     0:02

        """,
    }
  })
}

test "--dip sets the longest gap in a play" with scenarios {
  with_tool(() => {
    expect run_command("station players faders --dip 2s").stdout.count("  music  ") == 1
    expect run_command("station players faders --dip 1999ms").stdout.count("  music  ") == 2
    expect run_command("station players faders --dip=-1s").exit_code == 2
  })
}

test "without --dip, the longest gap in a play is 5 seconds" with scenarios {
  (back, plays_found) = each(("05", 1), ("05.000001", 2))
  with_tool(() => {
    write_file("faders", fader_log.replace("19:05:02", "19:05:{back}"))
    expect run_command("station players faders").stdout.count("  music  ") == plays_found
  })
}

test "times may be before 1970 or far in the future" with scenarios {
  with_tool(() => {
    write_file("station", "player cd -> stream")
    write_file("players", "9999-12-31T23:59:59Z cd stop\n1969-12-31T23:59:59.5Z cd play A")
    expect run_command("station players").stdout
      .contains("\n1969-12-31 23:59:59.500  23:59:59.000  70389527:59:59.500  music  A [cd]\n")
  })
}

test "a stop in a leap second doesn't end the track that follows it" with scenarios {
  with_tool(() => {
    write_file("station", "player cd -> stream")
    write_file(
      "players",
      """
        2016-12-31T23:57:00Z cd play A
        2016-12-31T23:59:60.8Z cd stop
        2017-01-01T00:00:00.1Z cd play B
        2017-01-01T00:03:00Z cd stop
        """,
    )
    expect run_command("station players").stdout
      .contains("\n2017-01-01 00:00:00.100  00:03:00.000  2:59.900  music    B [cd]\n")
  })
}

test "a mistake names its file and line, and no playlist is printed" with scenarios {
  with_tool(() => {
    write_file("typo", "# A comment\n2027-01-07T19:00:00Z dc stop")
    write_file("resume", "\n\n2027-01-07T18:00:00Z cd resume")
    write_file("empty", "")
    expect run_command("players faders")
      == refusal(1, "players: line 1: a line must begin with player, mic, fader, mixer or switch")
    expect run_command("station players typo")
      == refusal(1, `typo: line 2: the wiring has no part called "dc"`)
    expect run_command("station players resume")
      == refusal(1, "resume: line 3: this player has no track to resume")
    expect run_command("station empty") == refusal(1, "the logs have no events")
    expect run_command("station players lost") == refusal(2, "lost: no such file or folder")
    expect run_command("station").exit_code == 2
  })
}

test "an event that has run into the title before it stops the report" with scenarios {
  with_tool(() => {
    // The logger died before it ended its line, or `cat` joined a log that has no last newline.
    write_file("players", player_log.replace("\n", ""))
    expect run_command("station players faders")
      == refusal(1, "players: line 1: this title has an event in it, so a line break is missing")
  })
}

test "a log that a power cut has partly zeroed stops the report" with scenarios {
  with_tool(() => {
    write_file("players", player_log.replace("man\n2027", "\u{0}".repeat(8)))
    expect run_command("station players faders")
      == refusal(1, "players: line 1: this has a zero byte, so the file is damaged or isn't UTF-8")
  })
}

test "shuffled logs give the report of a plain model" (seed: Int, tick: Tick) with scenarios {
  var rng = random.new(seed)
  dip = evenings.random_dip(edit rng, tick)
  drawn = evenings.random_evening(edit rng, tick, dip)
  shuffled = evenings.random_logs(edit rng, drawn.entries)

  // Shuffling changes the order of events at one instant, and so what they mean.
  evening = Evening { ..drawn, entries: model.merged(shuffled), logs: shuffled.size }

  with_tool(() => {
    write_file("station", evenings.wiring_file(evening))
    var arguments = "--dip {dip}us station"
    for log, entries in shuffled {
      write_file("log{log}", evenings.log_file(entries))
      arguments.add(" log{log}")
    }

    outcome = run_command(arguments)
    if evening.first_mistake() is some(at) {
      (log, line) = (evening.entries[at].log, evening.entries[at].line)
      expect outcome == refusal(1, "log{log}: line {line}: this player has no track to resume")
    } else {
      expect (outcome.exit_code, outcome.stderr) == (0, "")
      expect evenings.single_spaced(outcome.stdout) == evening.report(dip)
    }
  })
}

fn with_return_station(scene: fn()) {
  files: [(Str, [u8])] = [("station.txt", helpers.three_players)]
  scenarios.run(main, autostart: false, files: files, scene)
}

const one_play_log = """
  2027-01-07T20:00:00Z carts play A - One
  2027-01-07T20:03:00Z carts stop
  """

fn run_on_one_play(options: Str) -> CommandResult {
  write_file("a.log", one_play_log)
  run_command("station.txt a.log {options}")
}

test "a mistake outside the period still stops the return" with scenarios {
  with_return_station(() => {
    write_file("a.log", one_play_log + "\n2027-03-01T00:00:00Z cd resume")
    expect run_command("station.txt a.log --return plays --to 2027-02-01T00:00:00Z")
      == refusal(1, "a.log: line 3: this player has no track to resume")
  })
}

test "a wrong option is named, and nothing is printed" with scenarios {
  (options, name) = each(
    ("--return albums", "--return"),
    ("--return plays --from 2027-01-07", "--from"),
    ("--return plays --to 2027-01-07T20:00:00", "--to"),
    ("--return plays --from 2027-01-07T20:00:00Z --to 2027-01-07T21:00:00+01:00", "--to"),
    ("--return plays --from 2027-01-07T20:00:00Z --to 2027-01-07T19:00:00Z", "--to"),
    ("--from 2027-01-07T20:00:00Z", "--from"),
    ("--to 2027-01-07T20:00:00Z", "--to"),
    ("--return plays --not-music cd-fader", "--not-music"),
    ("--return plays --not-music cd --not-music tape", "--not-music"),
    ("--return plays --shortest 30", "--shortest"),
    ("--return plays --shortest -1s", "--shortest"),
    ("--return plays --shortest=-1us", "--shortest"),
    ("--not-music carts", "--not-music"),
    ("--shortest 0s", "--shortest"),
    ("--segue 2s --return plays", "--segue"),
    ("--return songs --segue 0s", "--segue"),
    ("--segue short", "--segue"),
    ("--segue 2", "--segue"),
    ("--segue -1s", "--segue"),
    ("--segue=-1us", "--segue"),
  )
  with_return_station(() => {
    outcome = run_on_one_play(options)
    expect (outcome.exit_code, outcome.stdout) == (2, "")
    expect outcome.stderr.starts_with("aired: {name}")
  })
}

test "--help describes --segue" with scenarios {
  with_tool(() => {
    expect run_command("--help").stdout
      .contains("--segue LENGTH      the longest gap between plays")
  })
}
