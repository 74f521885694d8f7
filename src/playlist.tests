import random
import server/scenarios { CommandResult }
import ./evenings { Tick }
import ./logs
import ./main { refusal, run_aired }
import ./model { Evening }
import ./report { LogFile }
import ./wiring

with scenarios

test "it combines the logs into a playlist" {
  station = """
    player cd -> cd-fader
    fader cd-fader -> stream
    mic host -> stream
    """
  players = """
    2027-01-07T20:00:00+01:00 cd play Nina Simone - Sinnerman
    2027-01-07T20:10:20+01:00 cd stop
    """
  faders = """
    2027-01-07T19:00:00Z cd-fader level 80
    2027-01-07T19:00:00Z host on
    2027-01-07T19:00:12Z host off
    2027-01-07T19:05:00Z cd-fader level 0
    2027-01-07T19:05:02Z cd-fader level 80
    2027-01-07T19:10:20Z host on
    2027-01-07T19:11:00Z host off
    """
  expect run_aired(station, [("players", players), ("faders", faders)]) == CommandResult {
    stdout: """
      As aired from 2027-01-07 20:00:00 to 2027-01-07 20:11:00 (UTC+01:00)

      START                END       LENGTH  WHAT       DETAILS
      2027-01-07 20:00:00  20:10:20   10:18  music      Nina Simone - Sinnerman [cd], not counting 0:02 of dips
      2027-01-07 20:00:00  20:00:12    0:12  talk-over  host over Nina Simone - Sinnerman [cd]
      2027-01-07 20:05:00  20:05:02    0:02  silence    fader cd-fader closed, cutting off Nina Simone - Sinnerman [cd]
      2027-01-07 20:10:20  20:11:00    0:40  talk       host

      Music (1 play)             10:18
        with tracks overlapping   0:00
        with talk over it         0:12
      Talk without music          0:40
      Total airtime              10:58
      Silence                     0:02

      """,
  }
}

test "a track is followed through studios that feed each other" {
  station = """
    player cd -> cd-f
    mic host -> desk-b
    fader cd-f -> desk-a
    mixer desk-a -> on-air, a-in-b
    fader a-in-b -> desk-b
    mixer desk-b -> on-air, b-in-a
    fader b-in-a -> desk-a
    switch on-air -> stream
    """
  log = """
    2027-01-07T20:00:00Z on-air select desk-b
    2027-01-07T20:00:00Z cd-f level 80
    2027-01-07T20:00:00Z a-in-b level 80
    2027-01-07T20:00:00Z b-in-a level 80
    2027-01-07T20:00:00Z cd play A - One
    2027-01-07T20:02:50Z host on
    2027-01-07T20:03:00Z cd play B - Two
    2027-01-07T20:03:10Z host off
    2027-01-07T20:04:00Z a-in-b level 0
    2027-01-07T20:04:20Z on-air select desk-a
    2027-01-07T20:06:00Z cd stop
    """
  expect run_aired(station, [("a.log", log)]) == CommandResult {
    stdout: """
      As aired from 2027-01-07 20:00:00 to 2027-01-07 20:06:00 (UTC+00:00)

      START                END       LENGTH  WHAT       DETAILS
      2027-01-07 20:00:00  20:03:00    3:00  music      A - One [cd]
      2027-01-07 20:02:50  20:03:10    0:20  talk-over  host over A - One [cd], B - Two [cd]
      2027-01-07 20:03:00  20:04:00    1:00  music      B - Two [cd]
      2027-01-07 20:04:00  20:04:20    0:20  silence    switch on-air set to desk-b and fader a-in-b closed, cutting off B - Two [cd]
      2027-01-07 20:04:20  20:06:00    1:40  music      B - Two [cd]

      Music (3 plays)            5:40
        with tracks overlapping  0:00
        with talk over it        0:20
      Talk without music         0:00
      Total airtime              5:40
      Silence                    0:20

      """,
  }
}

test "times may be before 1970 or far in the future" {
  log = "9999-12-31T23:59:59Z cd stop\n1969-12-31T23:59:59.5Z cd play A"
  expect run_aired("player cd -> stream", [("a.log", log)]).stdout
    .contains("\n1969-12-31 23:59:59.500  23:59:59.000  70389527:59:59.500  music  A [cd]\n")
}

test "a stop in a leap second doesn't end the track that follows it" {
  log = """
    2016-12-31T23:57:00Z cd play A
    2016-12-31T23:59:60.8Z cd stop
    2017-01-01T00:00:00.1Z cd play B
    2017-01-01T00:03:00Z cd stop
    """
  expect run_aired("player cd -> stream", [("a.log", log)]).stdout
    .contains("\n2017-01-01 00:00:00.100  00:03:00.000  2:59.900  music    B [cd]\n")
}

// This leaves out main and the files, so it's quick enough for each feature to try on its own kind
// of evening.
pub fn expect_report_of_model(drawn: Evening, dip: Int, longest_segue: Int = 0) {
  // Each part has a log of its own.
  by_part = drawn.parts.map(part => drawn.entries.filter(entry => entry.part == part))
  evening = Evening { ..drawn, entries: model.merged(by_part), logs: by_part.size }
  station = wiring.parse(evenings.wiring_file(evening))
  parsed =
    List.filled_by(by_part.size, log => logs.parse(station, evenings.log_file(by_part[log]), log))

  log_files = List.filled_by(by_part.size, log => LogFile {
    name: "log{log}",
    has_events: not by_part[log].is_empty(),
  })

  printed = write(Report(station, logs.merge(parsed), log_files, dip * 1us), longest_segue * 1us)
  expect evenings.single_spaced(printed) == evening.report(dip, longest_segue)
}

test "the whole report matches a plain model" (seed: Int, tick: Tick) {
  var rng = random.new(seed)
  dip = evenings.random_dip(edit rng, tick)
  expect_report_of_model(evenings.random_evening(edit rng, tick, dip), dip)
}

test "shuffled logs give the report of a plain model" (seed: Int, tick: Tick) {
  var rng = random.new(seed)
  dip = evenings.random_dip(edit rng, tick)
  drawn = evenings.random_evening(edit rng, tick, dip)
  shuffled = evenings.random_logs(edit rng, drawn.entries)

  // Shuffling changes the order of events at one instant, and so what they mean.
  evening = Evening { ..drawn, entries: model.merged(shuffled), logs: shuffled.size }

  names = List.filled_by(shuffled.size, log => "log{log}")
  contents = shuffled.map(entries => evenings.log_file(entries))
  log_files = List.filled_by(shuffled.size, log => (names[log][..], contents[log][..]))
  outcome = run_aired(evenings.wiring_file(evening), log_files, "--dip {dip}us")
  if evening.first_mistake() is some(at) {
    (log, line) = (evening.entries[at].log, evening.entries[at].line)
    expect outcome == refusal(1, "log{log}: line {line}: this player has no track to resume")
  } else {
    expect (outcome.exit_code, outcome.stderr) == (0, "")
    expect evenings.single_spaced(outcome.stdout) == evening.report(dip)
  }
}
