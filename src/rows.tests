// The rows of silence. Plays and talks are tested beside the code that finds them.
import random
import server/scenarios { CommandResult, run_command }
import ./evenings { Tick }
import ./helpers { events_of, is_silence_row, main_and_backup, test_station }
import ./main { run_aired, run_evening }
import ./model { Evening }
import ./playlist { expect_report_of_model }
import ./report { LogFile }

with scenarios

// Returns each silence's length and reasons.
fn silences_in(events: [Str]) -> List<Text> {
  log = LogFile { name: "log", has_events: true }
  playlist.write(Report(test_station(), events_of(events), [log], 5s), 0s)
    .lines()
    .filter_map(line => {
      (times, reasons) = line.cut_text("  silence  ")
      "{try times.words().last()} {(try reasons).trim()}"
    })
}

// What a silence names

test "a silence is listed however short it is" {
  (back, length) = each(("5.25", "0:00.250"), ("5.000001", "0:00.000001"))
  expect silences_in([
    "0 cd-fader level 80",
    "0 cd play A",
    "5 cd-fader level 0",
    "{back} cd-fader level 80",
    "9 cd stop",
  ]) == ["{length} fader cd-fader closed, cutting off A [cd]"]
}

test "a closed fader isn't a silence while something else is on air" {
  expect silences_in(["0 guest on", "1 cd play A", "9 guest off"]).is_empty()
}

test "a cut-off track isn't named until the mic goes off" {
  station = """
    player cd -> f
    mic host -> stream
    fader f -> stream
    """
  log = """
    2027-01-07T20:00:00Z f level 0
    2027-01-07T20:00:00Z host on
    2027-01-07T20:00:30Z cd play A - One
    2027-01-07T20:02:00Z host off
    2027-01-07T20:02:10Z f level 80
    2027-01-07T20:03:00Z host on
    2027-01-07T20:03:30Z f level 70
    """
  expect run_aired(station, [("a.log", log)]) == CommandResult {
    stdout: """
      As aired from 2027-01-07 20:00:00 to 2027-01-07 20:03:30 (UTC+00:00)

      START                END       LENGTH  WHAT       DETAILS
      2027-01-07 20:00:00  20:02:00    2:00  talk       host
      2027-01-07 20:02:00  20:02:10    0:10  silence    fader f closed, cutting off A - One [cd]
      2027-01-07 20:02:10  20:03:30    1:20  music      A - One [cd]
      2027-01-07 20:03:00  20:03:30    0:30  talk-over  host over A - One [cd]

      Music (1 play)             1:20
        with tracks overlapping  0:00
        with talk over it        0:30
      Talk without music         2:00
      Total airtime              3:20
      Silence                    0:10

      Still on air when the logs end: A - One [cd]
      Still on air when the logs end: host

      """,
  }
}

test "a silence names every source that was cut off" {
  expect silences_in(["0 host on", "0 host-fader level 0", "3 robot play B", "9 host off"]) == [
    "0:03 no track playing; fader host-fader closed, cutting off mic host",
    "0:06 fader host-fader closed, cutting off mic host; switch studio set to desk, cutting off B [robot]",
  ]
}

test "a silence can be the wiring's fault" {
  log = """
    2027-01-07T20:00:00+01:00 cd play Nina Simone - Sinnerman
    2027-01-07T20:10:20+01:00 cd stop
    """
  expect run_aired("player cd", [("a.log", log)]).stdout
    .contains("10:20  silence  Nina Simone - Sinnerman [cd] isn't wired to the stream\n")
}

test "a mic is a cause of silence only while one move would put it on air" {
  station = """
    player auto -> on-air
    player cd -> cd-f, phones
    mic host-a -> host-a-f
    mic host-b -> host-b-f
    fader cd-f -> studio-a
    fader host-a-f -> studio-a
    fader host-b-f -> studio-b
    mixer phones
    mixer studio-a -> on-air
    mixer studio-b -> on-air
    switch on-air -> stream
    """
  log = """
    2027-01-07T07:55:00Z on-air select auto
    2027-01-07T07:55:00Z cd-f level 0
    2027-01-07T07:55:00Z host-a-f level 0
    2027-01-07T07:55:00Z host-b-f level 0
    2027-01-07T07:55:00Z host-a on
    2027-01-07T07:55:00Z host-b on
    2027-01-07T07:55:00Z auto play A
    2027-01-07T07:59:00Z auto stop
    2027-01-07T07:59:10Z host-b off
    2027-01-07T07:59:20Z host-b on
    2027-01-07T07:59:30Z on-air select studio-a
    2027-01-07T07:59:40Z host-b-f level 75
    2027-01-07T07:59:50Z on-air select studio-b
    2027-01-07T08:01:00Z host-b-f level 0
    """
  expect run_aired(station, [("all.log", log)]) == CommandResult {
    stdout: """
      As aired from 2027-01-07 07:55:00 to 2027-01-07 08:01:00 (UTC+00:00)

      START                END       LENGTH  WHAT     DETAILS
      2027-01-07 07:55:00  07:59:00    4:00  music    A [auto]
      2027-01-07 07:59:00  07:59:30    0:30  silence  no track playing
      2027-01-07 07:59:30  07:59:40    0:10  silence  no track playing; fader host-a-f closed, cutting off mic host-a
      2027-01-07 07:59:40  07:59:50    0:10  silence  no track playing; fader host-a-f closed, cutting off mic host-a; switch on-air set to studio-a, cutting off mic host-b
      2027-01-07 07:59:50  08:01:00    1:10  talk     host-b

      Music (1 play)             4:00
        with tracks overlapping  0:00
        with talk over it        0:00
      Talk without music         1:10
      Total airtime              5:10
      Silence                    0:50

      """,
  }
}

test "two controls in a row hide a mic, but not a track, and two side by side hide nothing" {
  station = """
    player cd -> cd-f
    player cue -> phones
    mic host -> main-f, spare-f
    mic guest -> guest-f
    mic talkback -> phones
    fader cd-f -> master
    fader guest-f -> master
    fader master -> stream
    fader main-f -> stream
    fader spare-f -> stream
    mixer phones
    """
  log = """
    2027-01-07T20:00:00Z cd-f level 0
    2027-01-07T20:00:00Z master level 0
    2027-01-07T20:00:00Z main-f level 0
    2027-01-07T20:00:00Z spare-f level 0
    2027-01-07T20:00:00Z guest on
    2027-01-07T20:00:00Z cd play A
    2027-01-07T20:00:10Z cd stop
    2027-01-07T20:00:10Z host on
    2027-01-07T20:00:20Z host off
    2027-01-07T20:00:20Z talkback on
    2027-01-07T20:00:20Z cue play B
    2027-01-07T20:00:30Z talkback off
    2027-01-07T20:00:30Z cue stop
    2027-01-07T20:00:30Z master level 80
    2027-01-07T20:00:40Z guest off
    """
  expect run_aired(station, [("all.log", log)]) == CommandResult {
    stdout: """
      As aired from 2027-01-07 20:00:00 to 2027-01-07 20:00:40 (UTC+00:00)

      START                END       LENGTH  WHAT     DETAILS
      2027-01-07 20:00:00  20:00:10    0:10  silence  fader cd-f closed and fader master closed, cutting off A [cd]
      2027-01-07 20:00:10  20:00:20    0:10  silence  no track playing; fader main-f closed and fader spare-f closed, cutting off mic host
      2027-01-07 20:00:20  20:00:30    0:10  silence  B [cue] isn't wired to the stream; mic talkback isn't wired to the stream
      2027-01-07 20:00:30  20:00:40    0:10  silence  no track playing; fader guest-f not logged yet, cutting off mic guest

      Music (0 plays)            0:00
        with tracks overlapping  0:00
        with talk over it        0:00
      Talk without music         0:00
      Total airtime              0:00
      Silence                    0:40

      """,
  }
}

// Where its rows begin and end

test "a silence gets another line when its cause changes" {
  expect silences_in([
    "5 cd play A",
    "7 cd-fader level 0",
    "10 studio select robot",
    "14 cd-fader level 80",
    "15 cd-fader level 60",
    "20 studio select desk",
    "30 cd stop",
  ])
    == [
      "0:05 no track playing",
      "0:02 fader cd-fader not logged yet, cutting off A [cd]",
      "0:03 fader cd-fader closed, cutting off A [cd]",
      "0:04 fader cd-fader closed and switch studio set to robot, cutting off A [cd]",
      "0:06 switch studio set to robot, cutting off A [cd]",
    ]
}

test "an idle mic splits no silence, and doesn't make the report show fractions" {
  expect silences_in([
    "0 studio select robot",
    "1.5 host on",
    "2.5 host-fader level 0",
    "3.5 host off",
    "4.5 host on",
    "9 host off",
  ]) == ["0:09 no track playing"]
}

test "a silence keeps one row, and its warning, when its controls are found in another order" {
  log = """
    2027-01-07T20:00:00Z fa level 80
    2027-01-07T20:00:00Z fb level 80
    2027-01-07T20:00:00Z main select c
    2027-01-07T20:00:00Z backup select c
    2027-01-07T20:00:00Z auto play Mix
    2027-01-07T20:45:00Z fa level 0
    2027-01-07T21:30:00Z auto stop
    """
  expect run_aired(main_and_backup, [("a.log", log)]) == CommandResult {
    stdout: """
      As aired from 2027-01-07 20:00:00 to 2027-01-07 21:30:00 (UTC+00:00)

      START                END        LENGTH  WHAT     DETAILS
      2027-01-07 20:00:00  21:30:00  1:30:00  silence  switch main set to c and switch backup set to c, cutting off Mix [auto]

      Music (0 plays)               0:00
        with tracks overlapping     0:00
        with talk over it           0:00
      Talk without music            0:00
      Total airtime                 0:00
      Silence                    1:30:00

      Check for missing events: 1:30:00 of silence from 2027-01-07 20:00:00

      """,
  }

  expect run_aired(main_and_backup, [("a.log", log)], "--return plays").stderr
    == "Check for missing events: 1:30:00 of silence from 2027-01-07 20:00:00\n"
}

test "where routes tie, a silence gets a row just for each cause" (seed: Int, tick: Tick) {
  var rng = random.new(seed)
  dip = evenings.random_dip(edit rng, tick)
  expect_report_of_model(evenings.parallel_evening(edit rng, tick, dip), dip)
}

// The START, END and LENGTH of each row of silence.
fn silence_times(drawn: Evening) -> List<Text> {
  rows = run_evening(drawn).stdout.lines().filter(is_silence_row)
  rows.map(row => row.words().list()[..4].join(" "))
}

test "the wiring's order never changes where silences begin and end" (seed: Int, tick: Tick) {
  var rng = random.new(seed)
  drawn = if rng.below(2) == 0 {
    evenings.parallel_evening(edit rng, tick, model.second)
  } else {
    evenings.random_evening(edit rng, tick, model.second)
  }

  shuffled = evenings.with_shuffled_wiring(edit rng, drawn)
  expect silence_times(shuffled) == silence_times(drawn)
}
