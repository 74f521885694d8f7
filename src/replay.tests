import ./helpers { broadcast_of, second, test_station }

// Describes each stretch in which something was heard.
fn heard(events: [Str]) -> List<Text> {
  broadcast = broadcast_of(events)
  broadcast.timeline.stretches.filter_map(stretch => {
    names = stretch.sound.tracks.map(track => broadcast.tracks[track].title)
      + stretch.sound.mics.map(mic => test_station().parts[mic].name)
    if names.is_empty() { return none }
    "{stretch.span.start.seconds()}-{stretch.span.end.seconds()} {names.join(" ")}"
  })
}

test "a preview in headphones isn't heard" {
  expect heard(["0 cd play A", "30 cd stop"]).is_empty()
}

test "a track is heard only while its fader is open and its studio is selected" {
  expect heard([
    "0 cd play A",
    "5 cd-fader level 80",
    "7 cd-fader level 20",
    "10 studio select robot",
    "20 studio select desk",
    "25 cd-fader level 0",
    "30 cd stop",
  ]) == ["5-10 A", "20-25 A"]
}

test "a paused track isn't heard, and a new one replaces the old" {
  expect heard([
    "0 cd-fader level 80",
    "0 cd play A",
    "5 cd pause",
    "6 cd pause",
    "8 cd resume",
    "9 cd resume",
    "10 cd play B",
    "20 cd stop",
    "21 cd pause",
    "22 cd stop",
  ]) == ["0-5 A", "8-10 A", "10-20 B"]
}

test "a mic has to be on as well as faded up" {
  expect heard(["0 host on", "2 host-fader level 50", "3 guest on", "4 host off", "6 guest off"])
    == ["2-3 host", "3-4 host guest", "4-6 guest"]
}

test "events at one instant take effect together" {
  expect heard(["0 cd play A", "5 cd-fader level 80", "5 cd stop", "9 cd stop"]).is_empty()
}

test "the shortest moment on air is kept" {
  (end, length) = each(("5.04", 40ms), ("5.000001", 1us))
  broadcast =
    broadcast_of(["0 cd play A", "5 cd-fader level 80", "{end} cd-fader level 0", "9 cd stop"])
  on_air = broadcast.timeline.stretches.filter(stretch => stretch.sound.tracks == [0])
  expect on_air.map(stretch => (stretch.span.start, stretch.span.length())) == [(second(5), length)]
}

test "what is on air at the last event is kept" {
  expect broadcast_of(["0 cd-fader level 80", "5 cd play A"]).last_sound.tracks == [0]
}

test "false starts are in the order of their stops, and a microsecond's play isn't one" {
  expect broadcast_of([
    "5 cd play A",
    "5 deck play B",
    "5 robot play C",
    "5 deck stop",
    "5 cd stop",
    "5.000001 robot stop",
  ]).false_starts == [1, 0]
}

test "a player can't resume an unknown track" {
  expect heard(["1 cd resume"]) fails NothingToResume { origin: Origin { log: 0, line: 2 } }
  expect heard(["1 cd play A", "2 cd stop", "3 cd resume"]) fails NothingToResume { .. }
}

expect run(test_station(), []) fails NoEvents {}
