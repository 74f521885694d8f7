import ./helpers { broadcast_of, test_station }

// Returns each silence's length and reasons.
fn silences_in(events: [Str]) -> List<Text> {
  write(test_station(), broadcast_of(events), 5s, 0).lines().filter_map(line => {
    (times, reasons) = line.cut_text("  silence  ")
    "{try times.words().last()} {(try reasons).trim()}"
  })
}

test "a silence gets another line when its cause changes" {
  expect silences_in([
    "5 cd play A",
    "7 cd-fader level 0",
    "10 studio select robot",
    "14 cd-fader level 80",
    "15 cd-fader level 60",
    "20 studio select desk",
    "30 cd stop",
  ])
    == [
      "0:05 no track playing",
      "0:02 fader cd-fader not logged yet, cutting off A [cd]",
      "0:03 fader cd-fader closed, cutting off A [cd]",
      "0:04 fader cd-fader closed and switch studio set to robot, cutting off A [cd]",
      "0:06 switch studio set to robot, cutting off A [cd]",
    ]
}

test "a silence names every source that was cut off" {
  expect silences_in(["0 host on", "0 host-fader level 0", "3 robot play B", "9 host off"]) == [
    "0:03 no track playing; fader host-fader closed, cutting off mic host",
    "0:06 fader host-fader closed, cutting off mic host; switch studio set to desk, cutting off B [robot]",
  ]
}

test "a closed fader isn't a silence while something else is on air" {
  expect silences_in(["0 guest on", "1 cd play A", "9 guest off"]).is_empty()
}
