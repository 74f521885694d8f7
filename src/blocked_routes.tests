// Each studio has the other one on a fader, and the wires are declared against the flow of sound.
const two_studios = """
  switch studio -> stream
  fader b-in-a -> desk-a
  mixer desk-b -> studio, b-in-a
  fader a-in-b -> desk-b
  mixer desk-a -> studio, a-in-b
  fader cd-fader -> desk-a
  mixer phones
  player cd -> cd-fader, phones
  """

// The switch is set to desk-b, and only the faders between the studios are open.
fn counts(origin: Str, direction: Direction) -> Text {
  station = wiring.parse(two_studios)
  states = station.parts.map(part => match part.name {
    "studio" => State.selecting(station.find("desk-b") else panic("it's declared"))
    "a-in-b" | "b-in-a" => State.open
    else => State.unlogged
  })

  start = station.find(origin) else panic("it's declared")
  var found = List<Text>()
  for part, fewest in fewest_obstacles(station, states, start, direction) {
    if fewest is some(count) { found.push("{station.parts[part].name}={count}") }
  }

  found.join(" ")
}

test "a longer route counts if it has less in its way, even round an open loop" {
  expect counts("cd", :downstream)
    == "stream=1 studio=1 b-in-a=1 desk-b=1 a-in-b=1 desk-a=1 cd-fader=1 phones=0 cd=0"
}

test "a dead end has no route to the stream" {
  expect counts("stream", :upstream)
    == "stream=0 studio=0 b-in-a=0 desk-b=0 a-in-b=0 desk-a=0 cd-fader=0 cd=1"
}
