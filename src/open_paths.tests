// Each studio has the other one on a fader, so the wires form a loop.
const two_studios = """
  player cd -> cd-fader, phones
  mixer phones
  fader cd-fader -> desk-a
  mixer desk-a -> studio, a-in-b
  fader a-in-b -> desk-b
  mixer desk-b -> studio, b-in-a
  fader b-in-a -> desk-a
  switch studio -> stream
  """

// Names the parts that reach the stream, apart from the stream and the switch.
fn connected_with(open_faders: [Str], selected: Str) -> Text {
  station = wiring.parse(two_studios)
  states = station.parts.map(part => match part.kind {
    :fader => if open_faders.has(part.name) { State.open } else { State.closed }
    :switch => if station.find(selected) is some(input) {
      State.selecting(input)
    } else {
      State.unlogged
    }
    else => State.unlogged
  })

  flags = connected(station, states)
  var names = List<Text>()
  for id, part in station.parts {
    if flags[id] and part.kind is not :stream | :switch { names.push(part.name) }
  }

  names.join(" ")
}

test "a path needs its faders open and its switch set" {
  expect connected_with(["cd-fader"], "desk-a") == "cd cd-fader desk-a b-in-a"
  expect connected_with([], "desk-a") == "cd-fader desk-a b-in-a"
  expect connected_with(["cd-fader"], "desk-b") == "a-in-b desk-b"
  expect connected_with(["cd-fader"], "nothing yet") == ""
}

test "a path can pass through the other studio, even with the loop open" {
  expect connected_with(["cd-fader", "a-in-b", "b-in-a"], "desk-b")
    == "cd cd-fader desk-a a-in-b desk-b b-in-a"
}
