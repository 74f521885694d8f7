// A player that two studios share, and one that only feeds headphones.
const shared_player = """
  switch studio -> master
  fader master -> stream
  player cd -> a-fader, b-fader
  fader a-fader -> studio
  fader b-fader -> studio
  player spare -> phones
  mixer phones
  """

fn blamed(source: Str, open_faders: [Str], selected: Str) -> List<Text> {
  station = wiring.parse(shared_player)
  input = station.find(selected) else panic("the switch has this input")
  states = station.parts.map(part => match part.kind {
    :fader => if open_faders.has(part.name) { State.open } else { State.closed }
    :switch => State.selecting(input)
    else => if part.name == source { State.playing(0) } else { State.unlogged }
  })

  [cut_off] = cut_off_sources(station, states) else panic("one source is running")
  cut_off.blockers.map(blocker => station.parts[blocker.part].name)
}

test "a closed fader on a route that is further from open isn't blamed" {
  expect blamed("cd", ["master"], "a-fader") == ["a-fader"]
  expect blamed("cd", ["b-fader"], "b-fader") == ["master"]
}

test "everything in the way is named, from the source onward" {
  expect blamed("cd", [], "b-fader") == ["b-fader", "master"]
}

test "when routes tie, what blocks each is named" {
  expect blamed("cd", ["b-fader", "master"], "a-fader") == ["a-fader", "studio"]
}

test "a source with no route has nothing to blame" {
  expect blamed("spare", [], "a-fader").is_empty()
}
