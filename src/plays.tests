import server/scenarios
import ./helpers { broadcast_of, three_players }
import ./main { run_aired }

with scenarios

fn plays_in(events: [Str], longest_dip: DipLimit = 5s) -> List<Text> {
  broadcast = broadcast_of(["0 cd-fader level 80"] + events)
  find(broadcast.timeline, longest_dip).map(play => {
    title = broadcast.tracks[play.track].title
    "{title} {play.span.start.seconds()}-{play.span.end.seconds()} {play.audible}"
  })
}

test "a brief dip leaves one play, without the seconds that weren't heard" {
  (leave, come_back) = each(
    ("cd-fader level 0", "cd-fader level 70"),
    ("cd pause", "cd resume"),
    ("studio select robot", "studio select desk"),
  )
  expect plays_in(["0 cd play A", "10 {leave}", "15 {come_back}", "60 cd stop"]) == ["A 0-60 55s"]
}

test "a gap that is longer than a dip starts a second play" {
  events = ["0 cd play A", "10 cd-fader level 0", "16 cd-fader level 70", "60 cd stop"]
  expect plays_in(events) == ["A 0-10 10s", "A 16-60 44s"]
  expect plays_in(events, 6s) == ["A 0-60 54s"]
}

test "a gap is compared with the limit to the microsecond" {
  (back, longest_dip, count) = each(
    ("15", 5s, 1),
    ("15.000001", 5s, 2),
    ("15.9", 5s, 2),
    ("11.5", 1.5s, 1),
    ("11.501", 1.5s, 2),
    ("10.000001", 0s, 2),
  )
  events = ["0 cd play A", "10 cd-fader level 0", "{back} cd-fader level 70", "60 cd stop"]
  expect plays_in(events, longest_dip).size == count
}

// A track whose fader is closed from 19:05:00 until this many seconds later.
fn log_with_dip(seconds: Str) -> Text {
  """
    2027-01-07T19:00:00Z cd-fader level 80
    2027-01-07T19:00:00Z cd play A
    2027-01-07T19:05:00Z cd-fader level 0
    2027-01-07T19:05:{seconds}Z cd-fader level 80
    2027-01-07T19:10:20Z cd stop
    """
}

test "--dip sets the longest gap in a play" {
  log = log_with_dip("02")
  expect run_aired(three_players, [("a.log", log)], "--dip 2s").stdout.count("  music  ") == 1
  expect run_aired(three_players, [("a.log", log)], "--dip 1999ms").stdout.count("  music  ") == 2
  expect run_aired(three_players, [("a.log", log)], "--dip=-1s").exit_code == 2
}

test "without --dip, the longest gap in a play is 5 seconds" {
  (back, count) = each(("05", 1), ("05.000001", 2))
  log = log_with_dip(back)
  expect run_aired(three_players, [("a.log", log)]).stdout.count("  music  ") == count
}

test "dips are judged one at a time" {
  expect plays_in([
    "0 cd play A", "10 cd pause", "14 cd resume", "15 cd pause", "19 cd resume", "30 cd stop",
  ]) == ["A 0-30 22s"]
}

test "playing a title again is a new play" {
  expect plays_in(["0 cd play A", "10 cd play A", "20 cd stop"]) == ["A 0-10 10s", "A 10-20 10s"]
}

test "overlapping tracks each keep their seconds, even if no dip is allowed" {
  expect plays_in(
    ["0 cd play A", "40 deck play B", "50 deck-fader level 80", "60 cd stop", "90 deck stop"],
    0s,
  ) == ["A 0-60 60s", "B 50-90 40s"]
}

test "a jingle during a dip doesn't split the play" {
  expect plays_in([
    "0 cd play A",
    "0 deck-fader level 80",
    "10 cd-fader level 0",
    "10 deck play Jingle",
    "13 deck stop",
    "14 cd-fader level 80",
    "30 cd stop",
  ]) == ["A 0-30 26s", "Jingle 10-13 3s"]
}
