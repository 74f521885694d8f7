import ./helpers { broadcast_of, test_station }

fn talks_in(events: [Str]) -> List<Text> {
  broadcast = broadcast_of(["0 cd-fader level 80"] + events)
  find(broadcast.timeline).map(talk => {
    mics = talk.mics.map(mic => test_station().parts[mic].name).join("+")
    over = talk.over.map(track => " over {broadcast.tracks[track].title}").join("")
    "{talk.span.start.seconds()}-{talk.span.end.seconds()} {mics}{over}"
  })
}

test "talk becomes a talk-over when music starts, and lasts through a change of track" {
  expect talks_in(["0 guest on", "5 cd play A", "8 cd play B", "12 guest off", "20 cd stop"])
    == ["0-5 guest", "5-12 guest over A over B"]
}

test "talk during a preview isn't a talk-over" {
  expect talks_in(["0 guest on", "2 deck play A", "9 guest off"]) == ["0-9 guest"]
}

test "a mic that is cut off talks over nothing" {
  expect talks_in(["0 cd play A", "2 host on", "9 cd stop"]).is_empty()
}

test "a break or a second mic begins another entry" {
  expect talks_in([
    "0 guest on",
    "2 guest off",
    "3 guest on",
    "4 host on",
    "5 host-fader level 9",
    "7 cd stop",
  ]) == ["0-2 guest", "3-5 guest", "5-7 host+guest"]
}
