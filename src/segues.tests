import random
import server/scenarios { CommandResult }
import ./evenings { Tick }
import ./helpers { broadcast_of, is_silence_row, main_and_backup, micros_in }
import ./main { run_aired, run_evening }
import ./model
import ./playlist { expect_report_of_model }

with scenarios

// Which gaps are segues

// Returns the start of each stretch that's in a segue, and that segue's times.
fn segues_in(events: [Str], longest: Duration = 2s) -> List<Text> {
  heard = broadcast_of(["0 cd-fader level 80", "0 deck-fader level 80"] + events).timeline
  find(heard, plays.find(heard, 5s), longest).map((start, segue) => {
    "{start.seconds()} in {segue.start.seconds()}-{segue.end.seconds()}"
  })
}

test "a gap between two plays is compared with the limit to the microsecond" {
  (next, longest, count) = each(
    ("12", 2s, 1),
    ("12.000001", 2s, 0),
    ("10.000001", 1us, 1),
    ("10.000001", 0s, 0),
    ("10", 2s, 0),
  )
  events = ["0 cd play A", "10 cd stop", "{next} cd play B", "60 cd stop"]
  expect segues_in(events, longest).size == count
}

test "a gap is judged whole, though its cause changes" {
  events = [
    "0 cd play A",
    "10 cd stop",
    "10 cd-fader level 0",
    "11 cd play B",
    "13 cd-fader level 80",
    "60 cd stop",
  ]
  expect segues_in(events, 3s) == ["10 in 10-13", "11 in 10-13"]
  expect segues_in(events, 2s).is_empty()
}

test "a gap at the start or the end of the logs is no segue" {
  expect segues_in(["1 cd play A", "10 cd stop", "11 cd stop"]).is_empty()
}

test "talk between two plays is no segue, and nor are the gaps beside it" {
  (on, off) = each(("10", "13"), ("11", "12"), ("10", "12"), ("11", "13"))
  expect segues_in(
    ["0 cd play A", "10 cd stop", "{on} guest on", "{off} guest off", "13 cd play B", "60 cd stop"],
    9s,
  ).is_empty()
}

test "talk-overs may end and begin with a segue" {
  expect segues_in([
    "0 cd play A", "5 guest on", "10 guest off", "10 cd stop", "11 guest on", "11 cd play B",
    "60 cd stop",
  ]) == ["10 in 10-11"]
}

test "a dip is a segue only if other plays end and start with it" {
  dip: List<Str> = ["0 cd play A", "10 cd pause", "12 cd resume", "60 cd stop"]
  before: List<Str> = ["5 deck play B", "10 deck stop"]
  after: List<Str> = ["12 deck play C", "20 deck stop"]
  expect segues_in(dip).is_empty()
  expect segues_in(dip + before).is_empty()
  expect segues_in(dip + after).is_empty()
  expect segues_in(dip + before + after) == ["10 in 10-12"]
}

// The playlist with --segue

const segue_station = """
  player auto -> stream
  player cd -> cd-fader
  mic host -> stream
  fader cd-fader -> stream
  """

const segue_log = """
  2027-01-07T20:00:00Z cd-fader level 80
  2027-01-07T20:00:00Z auto play A - One
  2027-01-07T20:03:00Z auto stop
  2027-01-07T20:03:01Z cd play B - Two
  2027-01-07T20:04:00Z cd pause
  2027-01-07T20:04:02Z cd resume
  2027-01-07T20:06:00Z cd stop
  2027-01-07T20:06:02Z auto play C - Three
  2027-01-07T20:09:00Z auto stop
  2027-01-07T20:09:03Z auto play D - Four
  2027-01-07T20:12:00Z auto stop
  """

test "a segue is noted on the play before it, and a dip or a longer gap keeps its row" {
  expect run_aired(segue_station, [("a.log", segue_log)], "--segue 2s") == CommandResult {
    stdout: """
      As aired from 2027-01-07 20:00:00 to 2027-01-07 20:12:00 (UTC+00:00)

      START                END       LENGTH  WHAT     DETAILS
      2027-01-07 20:00:00  20:03:00    3:00  music    A - One [auto], then a gap of 0:01
      2027-01-07 20:03:01  20:06:00    2:57  music    B - Two [cd], not counting 0:02 of dips, then a gap of 0:02
      2027-01-07 20:04:00  20:04:02    0:02  silence  no track playing
      2027-01-07 20:06:02  20:09:00    2:58  music    C - Three [auto]
      2027-01-07 20:09:00  20:09:03    0:03  silence  no track playing
      2027-01-07 20:09:03  20:12:00    2:57  music    D - Four [auto]

      Music (4 plays)            11:52
        with tracks overlapping   0:00
        with talk over it         0:00
      Talk without music          0:00
      Total airtime              11:52
      Silence                     0:08

      """,
  }
}

test "--segue 0s leaves every gap its row" {
  expect run_aired(segue_station, [("a.log", segue_log)], "--segue 0s") == CommandResult {
    stdout: """
      As aired from 2027-01-07 20:00:00 to 2027-01-07 20:12:00 (UTC+00:00)

      START                END       LENGTH  WHAT     DETAILS
      2027-01-07 20:00:00  20:03:00    3:00  music    A - One [auto]
      2027-01-07 20:03:00  20:03:01    0:01  silence  no track playing
      2027-01-07 20:03:01  20:06:00    2:57  music    B - Two [cd], not counting 0:02 of dips
      2027-01-07 20:04:00  20:04:02    0:02  silence  no track playing
      2027-01-07 20:06:00  20:06:02    0:02  silence  no track playing
      2027-01-07 20:06:02  20:09:00    2:58  music    C - Three [auto]
      2027-01-07 20:09:00  20:09:03    0:03  silence  no track playing
      2027-01-07 20:09:03  20:12:00    2:57  music    D - Four [auto]

      Music (4 plays)            11:52
        with tracks overlapping   0:00
        with talk over it         0:00
      Talk without music          0:00
      Total airtime              11:52
      Silence                     0:08

      """,
  }
}

test "a segue's length has the playlist's decimals, and the columns fit the rows that are left" {
  log = """
    2027-01-07T20:00:00Z auto play A - One
    2027-01-07T20:04:37.115Z auto stop
    2027-01-07T20:04:37.585Z auto play A - One
    2027-01-07T20:08:00Z auto stop
    2027-01-07T20:08:00.500Z auto play B - Two
    2027-01-07T20:11:00Z auto play C - Three
    2027-01-07T20:14:00Z auto stop
    2027-01-07T20:14:00.250Z auto play D - Four
    2027-01-07T20:15:00Z host off
    """
  expect run_aired(segue_station, [("a.log", log)], "--segue 500ms") == CommandResult {
    stdout: """
      As aired from 2027-01-07 20:00:00.000 to 2027-01-07 20:15:00.000 (UTC+00:00)

      START                    END             LENGTH  WHAT   DETAILS
      2027-01-07 20:00:00.000  20:04:37.115  4:37.115  music  A - One [auto], then a gap of 0:00.470
      2027-01-07 20:04:37.585  20:08:00.000  3:22.415  music  A - One [auto], then a gap of 0:00.500
      2027-01-07 20:08:00.500  20:11:00.000  2:59.500  music  B - Two [auto]
      2027-01-07 20:11:00.000  20:14:00.000  3:00.000  music  C - Three [auto], then a gap of 0:00.250
      2027-01-07 20:14:00.250  20:15:00.000  0:59.750  music  D - Four [auto]

      Music (5 plays)            14:58.780
        with tracks overlapping   0:00.000
        with talk over it         0:00.000
      Talk without music          0:00.000
      Total airtime              14:58.780
      Silence                     0:01.220

      Still on air when the logs end: D - Four [auto]

      """,
  }
}

test "a gap that has only talk before or after it keeps its row" {
  log = """
    2027-01-07T20:00:00Z auto play A - One
    2027-01-07T20:02:50Z host on
    2027-01-07T20:03:00Z host off
    2027-01-07T20:03:00Z auto stop
    2027-01-07T20:03:01Z auto play B - Two
    2027-01-07T20:06:00Z auto stop
    2027-01-07T20:06:01Z host on
    2027-01-07T20:06:30Z host off
    2027-01-07T20:06:31Z auto play C - Three
    2027-01-07T20:09:00Z auto stop
    """
  expect run_aired(segue_station, [("a.log", log)], "--segue 2s") == CommandResult {
    stdout: """
      As aired from 2027-01-07 20:00:00 to 2027-01-07 20:09:00 (UTC+00:00)

      START                END       LENGTH  WHAT       DETAILS
      2027-01-07 20:00:00  20:03:00    3:00  music      A - One [auto], then a gap of 0:01
      2027-01-07 20:02:50  20:03:00    0:10  talk-over  host over A - One [auto]
      2027-01-07 20:03:01  20:06:00    2:59  music      B - Two [auto]
      2027-01-07 20:06:00  20:06:01    0:01  silence    no track playing
      2027-01-07 20:06:01  20:06:30    0:29  talk       host
      2027-01-07 20:06:30  20:06:31    0:01  silence    no track playing
      2027-01-07 20:06:31  20:09:00    2:29  music      C - Three [auto]

      Music (3 plays)            8:28
        with tracks overlapping  0:00
        with talk over it        0:10
      Talk without music         0:29
      Total airtime              8:57
      Silence                    0:03

      """,
  }
}

test "of the plays that end as a segue begins, the last one listed gets the note" {
  log = """
    2027-01-07T20:00:00Z cd-fader level 80
    2027-01-07T20:00:01Z cd play A - Bed
    2027-01-07T20:02:00Z auto play B - Station ID
    2027-01-07T20:02:10Z auto stop
    2027-01-07T20:02:10Z cd stop
    2027-01-07T20:02:11Z cd play C - Three
    2027-01-07T20:04:00Z auto play D - Sting
    2027-01-07T20:04:05Z auto stop
    2027-01-07T20:05:00Z cd stop
    2027-01-07T20:05:02Z auto play E - Five
    2027-01-07T20:08:00Z auto stop
    2027-01-07T20:08:01Z cd-fader level 0
    """
  expect run_aired(segue_station, [("a.log", log)], "--segue 2s") == CommandResult {
    stdout: """
      As aired from 2027-01-07 20:00:00 to 2027-01-07 20:08:01 (UTC+00:00)

      START                END       LENGTH  WHAT     DETAILS
      2027-01-07 20:00:00  20:00:01    0:01  silence  no track playing
      2027-01-07 20:00:01  20:02:10    2:09  music    A - Bed [cd]
      2027-01-07 20:02:00  20:02:10    0:10  music    B - Station ID [auto], then a gap of 0:01
      2027-01-07 20:02:11  20:05:00    2:49  music    C - Three [cd], then a gap of 0:02
      2027-01-07 20:04:00  20:04:05    0:05  music    D - Sting [auto]
      2027-01-07 20:05:02  20:08:00    2:58  music    E - Five [auto]
      2027-01-07 20:08:00  20:08:01    0:01  silence  no track playing

      Music (5 plays)            7:56
        with tracks overlapping  0:15
        with talk over it        0:00
      Talk without music         0:00
      Total airtime              7:56
      Silence                    0:05

      """,
  }
}

test "a segue joins no plays, and hides no false start" {
  log = """
    2027-01-07T20:00:00Z auto play A - One
    2027-01-07T20:01:00Z auto pause
    2027-01-07T20:01:02Z auto resume
    2027-01-07T20:03:00Z auto stop
    2027-01-07T20:03:01Z auto play B - Slip
    2027-01-07T20:03:01Z auto stop
    2027-01-07T20:03:02Z auto play C - Long Mix
    2027-01-07T21:33:02Z auto stop
    """
  expect run_aired(segue_station, [("a.log", log)], "--segue 3s --dip 1s") == CommandResult {
    stdout: """
      As aired from 2027-01-07 20:00:00 to 2027-01-07 21:33:02 (UTC+00:00)

      START                END        LENGTH  WHAT   DETAILS
      2027-01-07 20:00:00  20:01:00     1:00  music  A - One [auto], then a gap of 0:02
      2027-01-07 20:01:02  20:03:00     1:58  music  A - One [auto], then a gap of 0:02
      2027-01-07 20:03:02  21:33:02  1:30:00  music  C - Long Mix [auto]

      Music (3 plays)            1:32:58
        with tracks overlapping     0:00
        with talk over it           0:00
      Talk without music            0:00
      Total airtime              1:32:58
      Silence                       0:04

      Check a.log, line 5: B - Slip [auto] was started and stopped at the same time
      Check for missing events: 1:30:00 of music from 2027-01-07 20:03:02

      """,
  }
}

test "the rows that a segue hides still give their warnings and their decimals" {
  log = """
    2027-01-07T20:00:00Z auto play A - One
    2027-01-07T20:03:00Z auto stop
    2027-01-07T20:03:00.5Z cd play B - Two
    2027-01-07T21:33:00Z cd-fader level 80
    2027-01-07T21:36:00Z cd stop
    """
  expect run_aired(segue_station, [("a.log", log)], "--segue 2h") == CommandResult {
    stdout: """
      As aired from 2027-01-07 20:00:00.000 to 2027-01-07 21:36:00.000 (UTC+00:00)

      START                    END             LENGTH  WHAT   DETAILS
      2027-01-07 20:00:00.000  20:03:00.000  3:00.000  music  A - One [auto], then a gap of 1:30:00.000 (fader cd-fader not logged yet, cutting off B - Two [cd])
      2027-01-07 21:33:00.000  21:36:00.000  3:00.000  music  B - Two [cd]

      Music (2 plays)               6:00.000
        with tracks overlapping     0:00.000
        with talk over it           0:00.000
      Talk without music            0:00.000
      Total airtime                 6:00.000
      Silence                    1:30:00.000

      Check for missing events: 1:29:59.500 of silence from 2027-01-07 20:03:00.500

      """,
  }
}

test "on any station, segues match the plain model" (seed: Int, tick: Tick) {
  var rng = random.new(seed)
  (dip, longest_segue) = (evenings.random_dip(edit rng, tick), evenings.random_dip(edit rng, tick))
  expect_report_of_model(evenings.random_evening(edit rng, tick, longest_segue), dip, longest_segue)
}

test "among many gaps, just the segues are noted" (seed: Int, tick: Tick) {
  var rng = random.new(seed)
  (dip, longest_segue) = (evenings.random_dip(edit rng, tick), evenings.random_dip(edit rng, tick))
  expect_report_of_model(evenings.gappy_evening(edit rng, tick, longest_segue), dip, longest_segue)
}

// The time that a playlist's rows of silence and its notes of gaps add up to.
fn silence_shown(lines: [Text]) -> Int {
  lines.sum(line => if is_silence_row(line) {
    micros_in(line.words().list()[3])
  } else {
    micros_in((line.cut_text(", then a gap of ").1 else "0").cut(' ').0)
  })
}

fn without_silences(lines: [Text]) -> List<Text> {
  lines.filter(line => not is_silence_row(line)).map(line => line.cut_text(", then a gap of ").0)
}

test "--segue only moves silence from rows to notes" (seed: Int, tick: Tick) {
  var rng = random.new(seed)
  dip = evenings.random_dip(edit rng, tick)
  longest_segue = if rng.below(2) == 0 { 5 * model.second } else { 30 * model.hour }
  var drawn = evenings.gappy_evening(edit rng, tick, 5 * model.second)
  drawn = evenings.with_holes(edit rng, drawn, tick)

  plain = evenings.single_spaced(run_evening(drawn, "--dip {dip}us").stdout)
  outcome = run_evening(drawn, "--dip {dip}us --segue {longest_segue}us")
  expect (outcome.exit_code, outcome.stderr) == (0, "")

  folded = evenings.single_spaced(outcome.stdout)
  expect without_silences(folded) == without_silences(plain)
  expect folded.filter(is_silence_row).all(row => plain.has(row))
  expect silence_shown(folded) == silence_shown(plain)
}

// The causes in a note

test "a segue's note names the fader that was opened late" {
  station = "player a -> stream\nplayer b -> f\nfader f -> stream\n"
  log = """
    2027-01-07T20:00:00Z f level 0
    2027-01-07T20:00:00Z a play A - One
    2027-01-07T20:03:00Z a stop
    2027-01-07T20:03:00Z b play B - Two
    2027-01-07T20:03:02Z f level 80
    2027-01-07T20:06:00Z b stop
    2027-01-07T20:06:01Z a play C - Three
    2027-01-07T20:09:00Z a stop
    """
  expect run_aired(station, [("a.log", log)], "--segue 2s") == CommandResult {
    stdout: """
      As aired from 2027-01-07 20:00:00 to 2027-01-07 20:09:00 (UTC+00:00)

      START                END       LENGTH  WHAT   DETAILS
      2027-01-07 20:00:00  20:03:00    3:00  music  A - One [a], then a gap of 0:02 (fader f closed, cutting off B - Two [b])
      2027-01-07 20:03:02  20:06:00    2:58  music  B - Two [b], then a gap of 0:01
      2027-01-07 20:06:01  20:09:00    2:59  music  C - Three [a]

      Music (3 plays)            8:57
        with tracks overlapping  0:00
        with talk over it        0:00
      Talk without music         0:00
      Total airtime              8:57
      Silence                    0:03

      """,
  }
}

test "a segue's note has the causes of all its rows, in order and once each" {
  station = """
    player auto -> stream
    player carts -> carts-f
    mic host -> host-f
    fader carts-f -> stream
    fader host-f -> stream
    """
  log = """
    2027-01-07T20:00:00Z carts-f level 0
    2027-01-07T20:00:00Z host-f level 0
    2027-01-07T20:00:00Z host on
    2027-01-07T20:00:00Z auto play A - One
    2027-01-07T20:03:00Z auto stop
    2027-01-07T20:03:01Z carts play ID
    2027-01-07T20:03:02Z carts stop
    2027-01-07T20:03:03Z auto play B - Two
    2027-01-07T20:06:00Z auto stop
    2027-01-07T20:06:01Z auto play C - Three
    2027-01-07T20:09:00Z auto stop
    """
  expect run_aired(station, [("a.log", log)], "--segue 3s") == CommandResult {
    stdout: """
      As aired from 2027-01-07 20:00:00 to 2027-01-07 20:09:00 (UTC+00:00)

      START                END       LENGTH  WHAT   DETAILS
      2027-01-07 20:00:00  20:03:00    3:00  music  A - One [auto], then a gap of 0:03 (fader host-f closed, cutting off mic host; fader carts-f closed, cutting off ID [carts])
      2027-01-07 20:03:03  20:06:00    2:57  music  B - Two [auto], then a gap of 0:01 (fader host-f closed, cutting off mic host)
      2027-01-07 20:06:01  20:09:00    2:59  music  C - Three [auto]

      Music (3 plays)            8:56
        with tracks overlapping  0:00
        with talk over it        0:00
      Talk without music         0:00
      Total airtime              8:56
      Silence                    0:04

      """,
  }
}

test "a control that's set another way is another cause" {
  station = """
    player a -> stream
    player b -> f
    fader f -> stream
    """
  log = """
    2027-01-07T20:00:00Z a play A - One
    2027-01-07T20:03:00Z a stop
    2027-01-07T20:03:00.000250Z b play B - Two
    2027-01-07T20:04:00Z b play B - Two
    2027-01-07T21:10:00Z f level 0
    2027-01-07T21:33:00Z f level 80
    2027-01-07T21:36:00Z b stop
    """
  expect run_aired(station, [("a.log", log)], "--segue 2h") == CommandResult {
    stdout: """
      As aired from 2027-01-07 20:00:00.000000 to 2027-01-07 21:36:00.000000 (UTC+00:00)

      START                       END                   LENGTH  WHAT   DETAILS
      2027-01-07 20:00:00.000000  20:03:00.000000  3:00.000000  music  A - One [a], then a gap of 1:30:00.000000 (fader f not logged yet, cutting off B - Two [b]; fader f closed, cutting off B - Two [b])
      2027-01-07 21:33:00.000000  21:36:00.000000  3:00.000000  music  B - Two [b]

      Music (2 plays)               6:00.000000
        with tracks overlapping     0:00.000000
        with talk over it           0:00.000000
      Talk without music            0:00.000000
      Total airtime                 6:00.000000
      Silence                    1:30:00.000000

      Check for missing events: 1:06:00.000000 of silence from 2027-01-07 20:04:00.000000

      """,
  }
}

test "a cause is a repeat if its title is started again, or its controls come in another order" {
  log = """
    2027-01-07T20:00:00Z fa level 80
    2027-01-07T20:00:00Z fb level 80
    2027-01-07T20:00:00Z main select c
    2027-01-07T20:00:00Z backup select c
    2027-01-07T20:00:00Z c play A
    2027-01-07T20:03:00Z c stop
    2027-01-07T20:03:00Z auto play X; Y
    2027-01-07T20:03:01Z auto pause
    2027-01-07T20:03:01Z fa level 0
    2027-01-07T20:03:02Z auto resume
    2027-01-07T20:03:03Z auto play X; Y
    2027-01-07T20:03:04Z auto play X; Z
    2027-01-07T20:03:05Z c play B
    2027-01-07T20:06:00Z c stop
    """
  causes: List<Text> = [
    "switch main set to c and switch backup set to c, cutting off X; Y [auto]",
    "switch backup set to c and switch main set to c, cutting off X; Z [auto]",
  ]
  expect run_aired(main_and_backup, [("a.log", log)], "--segue 5s").stdout
    .contains("  A [c], then a gap of 0:05 ({causes.join("; ")})\n")
}

test "where routes tie, a segue's note has each cause once" (seed: Int, tick: Tick) {
  var rng = random.new(seed)
  dip = evenings.random_dip(edit rng, tick)
  expect_report_of_model(evenings.parallel_evening(edit rng, tick, dip), dip, model.hour)
}

// The tracks, the mics and the controls that a row of silence names.
fn names_in(row: Str) -> List<Text> {
  details = row.cut_text(" silence ").1 else panic("it's a row of silence")
  names = details.replace(", cutting off ", "; ").replace(" and ", "; ").split_text("; ").list()
  names.filter(name => name != "no track playing").map(name => copy name)
}

test "--segue still names all that a silence names, where it happened" (seed: Int, tick: Tick) {
  var rng = random.new(seed)
  drawn = if rng.below(2) == 0 {
    evenings.parallel_evening(edit rng, tick, model.second)
  } else {
    evenings.gappy_evening(edit rng, tick, model.second)
  }

  plain = evenings.single_spaced(run_evening(drawn, "--dip 0s").stdout)
  folded = evenings.single_spaced(run_evening(drawn, "--dip 0s --segue 10s").stdout)
  for row in plain.filter(line => is_silence_row(line) and not folded.has(line)) {
    start = row.words().list()[1]
    noted = folded
        .filter(line => line.contains(", then a gap of ") and line.words().list()[2] <= start)
        .last()
      else panic("a row was dropped with no note")
    note = noted.cut_text(", then a gap of ").1 else panic("it has a note")
    expect names_in(row).filter(name => not note.contains(name)) == []
  }
}
