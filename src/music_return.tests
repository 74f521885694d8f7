import csv
import random
import server/scenarios { CommandResult }
import ./evenings { Tick }
import ./helpers { micros_in, number_in, three_players }
import ./main { run_aired, run_evening }
import ./model

with scenarios

// The CSV

test "--return plays has a line for each play, and none for a preview" {
  log = """
    2027-01-07T20:00:00Z cd-fader level 80
    2027-01-07T20:00:00Z deck-fader level 0
    2027-01-07T20:00:00Z cd play Crosby, Stills & Nash - Helplessly Hoping - Live
    2027-01-07T20:01:00Z deck play Can - Vitamin C
    2027-01-07T20:02:40Z deck play David Bowie  -  "Heroes"
    2027-01-07T20:02:45.250Z deck-fader level 80
    2027-01-07T20:02:53Z cd stop
    2027-01-07T20:05:10Z deck-fader level 0
    2027-01-07T20:05:12Z deck-fader level 80
    2027-01-07T20:08:06Z deck stop
    2027-01-07T20:08:06Z carts play Top-of-hour ID
    2027-01-07T20:08:13Z carts stop
    """
  expect run_aired(three_players, [("a.log", log)], "--return plays") == CommandResult {
    stdout: """
      start,artist,title,seconds,player
      2027-01-07T20:00:00+00:00,"Crosby, Stills & Nash",Helplessly Hoping - Live,173,cd
      2027-01-07T20:02:45.25+00:00,David Bowie,\"\"\"Heroes\"\"\",318.75,deck
      2027-01-07T20:08:06+00:00,,Top-of-hour ID,7,carts

      """,
  }
}

test "only a field with a comma or a double quote is quoted" {
  expect csv_line(["", "a,b", `12" mix`, "it's; =1", "\u{feff}a"])
    == `,"a,b","12"" mix",it's; =1,` + "\u{feff}a\n"
}

test "a length has only the decimals that it needs" {
  expect [1us, 50ms, 1s, 100s, 1988s, 412.25s].map(length => seconds_text(length.micros()))
    == ["0.000001", "0.05", "1", "100", "1988", "412.25"]
}

test "a time has its offset, and only the decimals that it needs" {
  expect time_text(Moment.epoch(), 0) == "1970-01-01T00:00:00+00:00"
  expect time_text(Moment.epoch() + 10.5s, 345) == "1970-01-01T05:45:10.5+05:45"
  expect time_text(Moment.epoch() - 10us, -30) == "1969-12-31T23:29:59.99999-00:30"
}

test "a time that its offset would put after the year 9999 is written in UTC" {
  at = time.Timestamp.parse("9999-12-31T23:30:00Z").moment()
  expect time_text(at, 60) == "9999-12-31T23:30:00+00:00"
}

// The period

const june_30_log = """
  2027-06-30T22:50:00Z cd-fader level 80
  2027-06-30T22:50:00Z deck-fader level 0
  2027-06-30T22:57:00Z cd play A - Over Midnight
  2027-06-30T22:59:50Z deck play B - Faded Up Late
  2027-06-30T22:59:58Z cd-fader level 0
  2027-06-30T23:00:00Z deck-fader level 80
  2027-06-30T23:00:02Z cd-fader level 80
  2027-06-30T23:01:00Z cd stop
  2027-06-30T23:04:00Z deck play C - Last
  2027-06-30T23:06:00Z deck-fader level 70
  """

test "a play that's first heard before --to counts whole" {
  outcome = run_aired(
    three_players,
    [("a.log", june_30_log)],
    "--return plays --to 2027-07-01T00:00:00+01:00",
  )
  expect outcome == CommandResult {
    stdout: """
      start,artist,title,seconds,player
      2027-06-30T22:57:00+00:00,A,Over Midnight,236,cd

      """,
    stderr: """
      Still on air when the logs end: C - Last [deck]

      """,
  }
}

test "a play that's first heard at --from belongs to the period, and has its offset" {
  outcome = run_aired(
    three_players,
    [("a.log", june_30_log)],
    "--return plays --from 2027-07-01T00:00:00+01:00 --to 2027-08-01T00:00:00+01:00",
  )
  expect outcome == CommandResult {
    stdout: """
      start,artist,title,seconds,player
      2027-07-01T00:00:00+01:00,B,Faded Up Late,240,deck
      2027-07-01T00:04:00+01:00,C,Last,120,deck

      """,
    stderr: """
      Check the period: the logs end at 2027-07-01T00:06:00+01:00
      Still on air when the logs end: C - Last [deck]

      """,
  }
}

test "a period with no plays has the header alone, and still gets the warnings" {
  log = """
    2027-01-07T20:00:00Z carts play A - One
    2027-01-07T20:03:00Z carts play B - Two
    2027-01-07T20:03:00Z carts stop
    """
  outcome = run_aired(
    three_players,
    [("a.log", log)],
    "--return songs --from 2026-12-01T00:00:00Z --to 2027-01-07T20:00:00Z",
  )
  expect outcome == CommandResult {
    stdout: """
      artist,title,plays,seconds

      """,
    stderr: """
      Check the period: the logs begin at 2027-01-07T20:00:00+00:00
      Check a.log, line 2: B - Two [carts] was started and stopped at the same time

      """,
  }
}

test "a period gets a notice only where it reaches past the logs" {
  log = "2027-01-07T20:00:00Z carts play A - One\n2027-01-07T20:03:00Z carts stop"
  exact = "--from 2027-01-07T20:00:00Z --to 2027-01-07T20:03:00Z"
  expect run_aired(three_players, [("a.log", log)], "--return plays {exact}").stderr == ""

  wider = "--from 2027-01-07T18:59:59.999999-01:00 --to 2027-01-07T20:03:00.000001Z"
  expect run_aired(three_players, [("a.log", log)], "--return plays {wider}").stderr == """
    Check the period: the logs begin at 2027-01-07T19:00:00-01:00
    Check the period: the logs end at 2027-01-07T19:03:00-01:00

    """
}

test "a period's ends are read as the logs' times are, even in a leap second" {
  log = "2016-12-31T23:59:60.8Z carts play A\n2017-01-01T00:03:00Z carts stop"
  options = "--return songs --from 2016-12-31T23:59:60.5Z"
  expect run_aired(three_players, [("a.log", log)], options).stdout
    == "artist,title,plays,seconds\n,A,1,180\n"
}

// Plays that are left out

test "the period's plays that are left out are counted" {
  log = """
    2027-01-07T19:59:00Z cd-fader level 80
    2027-01-07T19:59:00Z deck-fader level 80
    2027-01-07T19:59:00Z carts play Early ID
    2027-01-07T19:59:07Z carts stop
    2027-01-07T20:00:00Z carts play Station ID
    2027-01-07T20:00:07Z carts stop
    2027-01-07T20:00:07Z deck play Advert - Union Bar
    2027-01-07T20:00:47Z deck stop
    2027-01-07T20:01:00Z cd play A - Slip
    2027-01-07T20:01:01.5Z cd play B - Just Long Enough
    2027-01-07T20:01:16.5Z cd-fader level 0
    2027-01-07T20:01:19.5Z cd-fader level 80
    2027-01-07T20:01:34.5Z cd play C - Short Without Its Dip
    2027-01-07T20:01:50Z cd-fader level 0
    2027-01-07T20:01:54Z cd-fader level 80
    2027-01-07T20:02:06.5Z cd stop
    """
  outcome = run_aired(
    three_players,
    [("a.log", log)],
    "--return songs --from 2027-01-07T20:00:00Z --not-music carts --not-music deck --shortest 30s",
  )
  expect outcome == CommandResult {
    stdout: """
      artist,title,plays,seconds
      B,Just Long Enough,1,30

      """,
    stderr: """
      Plays left out as not music: 2 (47 s)
      Plays left out as too short: 2 (29.5 s)

      """,
  }
}

test "notices come in order, and a play that's left out for both reasons counts once" {
  log = """
    2027-01-07T20:00:00Z cd-fader level 80
    2027-01-07T20:00:00Z carts play ID
    2027-01-07T20:00:07Z carts play Lost
    2027-01-07T20:00:07Z carts stop
    2027-01-07T20:00:07Z cd play A\\B
    2027-01-07T20:00:10.5Z cd-fader level 70
    """
  period = "--from 2027-01-01T00:00:00Z --to 2027-02-01T00:00:00Z"
  left_out = "--not-music carts --not-music carts --shortest 10s"
  outcome = run_aired(three_players, [("a.log", log)], "--return plays {period} {left_out}")
  expect outcome == CommandResult {
    stdout: "start,artist,title,seconds,player\n",
    stderr: """
      Plays left out as not music: 1 (7 s)
      Plays left out as too short: 1 (3.5 s)
      Check the period: the logs begin at 2027-01-07T20:00:00+00:00
      Check the period: the logs end at 2027-01-07T20:00:10.5+00:00
      Still on air when the logs end: A\\B [cd]
      Check a.log, line 3: Lost [carts] was started and stopped at the same time

      """,
  }
}

// Whole returns of random stations

test "both forms of the return match a plain model" (seed: Int, tick: Tick) {
  var rng = random.new(seed)
  dip = evenings.random_dip(edit rng, tick)
  var drawn = evenings.random_evening(edit rng, tick, dip)
  drawn = evenings.with_songs(edit rng, drawn)
  if rng.below(4) == 0 { drawn = evenings.with_holes(edit rng, drawn, tick) }
  request = evenings.random_request(edit rng, drawn.entries, tick)

  expected = evenings.in_one_log(drawn).music_return(dip, request)
  for (form, stdout) in [("plays", expected.plays), ("songs", expected.songs)] {
    options = "--dip {dip}us --return {form} {evenings.return_options(request)}"
    expect run_evening(drawn, options) == CommandResult { stdout, stderr: expected.notices }
  }
}

// How many plays a return lists or counts as left out, and their microseconds. It reads only what
// was printed.
fn accounted_for(outcome: CommandResult, form: Str) -> (Int, Int) {
  var plays = 0, micros = 0
  for row in csv.rows(outcome.stdout, ',')[1..] {
    plays += if form == "plays" { 1 } else { number_in(row[2]) }
    micros += micros_in(row[3])
  }

  for line in outcome.stderr.lines().filter(line => line.starts_with("Plays left out")) {
    [_, _, _, _, _, _, count, length, _] = line.words().list() else { panic("an odd notice") }
    plays += number_in(count)
    micros += micros_in(length.trim_prefix("("))
  }

  (plays, micros)
}

test "back-to-back returns add up to the playlist" (seed: Int, tick: Tick) {
  var rng = random.new(seed)
  var drawn = evenings.random_evening(edit rng, tick, 5 * model.second)
  drawn = evenings.with_songs(edit rng, drawn)
  request = evenings.random_request(edit rng, drawn.entries, tick)
  var borders = List.filled_by(3, _ => evenings.random_time(edit rng, drawn.entries)).sorted()
  borders.dedup()

  music = run_evening(drawn).stdout.lines().filter_map(line => {
    words = line.words().list()
    if words.get(4) == "music" and words[0].starts_with("2027") {
      micros_in(words[3])
    } else {
      none
    }
  })

  var plays = 0, micros = 0
  for at in 0..=borders.size {
    period = model.Request { ..request, from: borders.get(at - 1), to: borders.get(at) }
    options = evenings.return_options(period)
    found = accounted_for(run_evening(drawn, "--return plays {options}"), "plays")
    expect accounted_for(run_evening(drawn, "--return songs {options}"), "songs") == found
    plays += found.0
    micros += found.1
  }

  expect (plays, micros) == (music.size, music.sum())
}
