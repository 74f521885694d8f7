import random
import server/scenarios { CommandResult }
import ./evenings { Tick }
import ./main { run_aired, run_evening }
import ./model

with scenarios

test "a return says which players an unlogged fader or a missing arrow kept off air" {
  station = """
    player deck -> deck-f
    player cd -> cd-f
    player auto -> stream
    fader deck-f -> stream
    fader cd-f
    """
  log = """
    2027-01-07T20:00:00Z auto play A - One
    2027-01-07T20:01:00Z cd play B - Two
    2027-01-07T20:02:00Z cd stop
    2027-01-07T20:02:00Z deck play C - Three
    2027-01-07T20:03:00Z deck play D - Four
    2027-01-07T20:04:00Z deck stop
    2027-01-07T20:04:00Z auto stop
    """
  expect run_aired(station, [("a.log", log)], "--return plays") == CommandResult {
    stdout: """
      start,artist,title,seconds,player
      2027-01-07T20:00:00+00:00,A,One,240,auto

      """,
    stderr: """
      Check the logs: fader deck-f not logged yet, cutting off player deck
      Check the wiring: player cd isn't wired to the stream

      """,
  }

  playlist = run_aired(station, [("a.log", log)])
  expect not playlist.stdout.contains("Check") and playlist.stderr == ""
}

test "only the period's music gets such notices, with its controls in the wiring's order" {
  station = """
    player early -> early-f
    player carts -> carts-f
    player cd -> cd-f
    player deck -> deck-f
    player late -> late-f
    switch on-air -> stream
    mixer desk -> on-air
    fader early-f -> desk
    fader carts-f -> desk
    fader cd-f -> desk
    fader deck-f -> desk
    fader late-f -> desk
    """
  log = """
    2027-01-07T19:57:00Z cd-f level 0
    2027-01-07T19:57:00Z early play A - One
    2027-01-07T20:00:00Z early stop
    2027-01-07T20:00:00Z deck play B - Two
    2027-01-07T20:01:00Z on-air select desk
    2027-01-07T20:01:00Z deck-f level 80
    2027-01-07T20:02:00Z carts play ID
    2027-01-07T20:02:10Z carts stop
    2027-01-07T20:03:00Z cd play C - Preview
    2027-01-07T20:04:00Z cd stop
    2027-01-07T20:05:00Z late play D - Four
    2027-01-07T20:06:00Z late stop
    """
  period = "--from 2027-01-07T20:00:00Z --to 2027-01-07T20:05:00Z"
  outcome = run_aired(station, [("a.log", log)], "--return songs {period} --not-music carts")
  expect outcome == CommandResult {
    stdout: "artist,title,plays,seconds\nB,Two,1,300\n",
    stderr: """
      Check the logs: switch on-air not logged yet, cutting off player deck
      Check the logs: fader deck-f not logged yet, cutting off player deck
      Still on air when the logs end: B - Two [deck]

      """,
  }
}

test "a track that's carried over gets a notice, but not a paused one or one at the last event" {
  station = """
    player cd -> cd-f
    player deck -> deck-f
    player tape -> tape-f
    player late
    player auto -> stream
    fader cd-f -> stream
    fader deck-f -> stream
    fader tape-f -> stream
    """
  log = """
    2027-01-07T19:58:00Z cd play A - Carried Over
    2027-01-07T19:58:00Z deck play B - Paused
    2027-01-07T20:00:00Z deck pause
    2027-01-07T20:00:00Z auto play C - Three
    2027-01-07T20:00:01Z cd stop
    2027-01-07T20:01:00Z tape play D - Four
    2027-01-07T20:01:00Z tape-f level 80
    2027-01-07T20:03:00Z tape stop
    2027-01-07T20:03:00Z auto stop
    2027-01-07T20:03:00Z late play E - Last
    """
  outcome = run_aired(
    station,
    [("a.log", log)],
    "--return plays --from 2027-01-07T20:00:00Z --shortest 30s",
  )
  expect outcome == CommandResult {
    stdout: """
      start,artist,title,seconds,player
      2027-01-07T20:00:00+00:00,C,Three,180,auto
      2027-01-07T20:01:00+00:00,D,Four,120,tape

      """,
    stderr: "Check the logs: fader cd-f not logged yet, cutting off player cd\n",
  }
}

test "on any station, a return's notices match the plain model" (seed: Int, tick: Tick) {
  var rng = random.new(seed)
  var drawn = evenings.random_evening(edit rng, tick, 0)
  drawn = evenings.with_shuffled_wiring(edit rng, drawn)
  request = evenings.random_request(edit rng, drawn.entries, tick)

  expected = evenings.in_one_log(drawn).music_return(0, request)
  options = "--dip 0s --return plays {evenings.return_options(request)}"
  expect run_evening(drawn, options)
    == CommandResult { stdout: expected.plays, stderr: expected.notices }
}

test "if losing a control's events changes a return, a notice names it" (seed: Int, tick: Tick) {
  var rng = random.new(seed)
  var drawn = evenings.random_evening(edit rng, tick, 5 * model.second)
  drawn = evenings.with_songs(edit rng, drawn)

  whole = run_evening(drawn, "--return plays")
  for control in ["f1", "f2", "f3", "s1", "s2"] {
    outcome = run_evening(evenings.without_events_of(drawn, control), "--return plays")
    expect outcome.stdout == whole.stdout
      or outcome.stderr.contains(" {control} not logged yet, cutting off player ")
  }
}
