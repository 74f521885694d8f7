import ./lines { Mistake }

test "a part can feed several others, which may be declared later" {
  wiring = parse("player cd -> fader,phones\nfader fader->stream\nmixer phones")
  expect wiring.parts.map(part => "{part.kind.name} {part.name}")
    == ["stream stream", "player cd", "fader fader", "mixer phones"]
  expect wiring.wires.map(wire => (wire.source, wire.target)) == [(1, 2), (1, 3), (2, stream)]
}

fn mistake_in(text: Str) -> Text {
  _ = parse(text) catch Mistake(mistake) { return "{mistake.line}: {mistake.message}" }
  "no mistake"
}

test "a mistake gives its line and says what is wrong" {
  expect mistake_in("\ndeck cd") == "2: a line must begin with player, mic, fader, mixer or switch"
  expect mistake_in("stream web") == "1: the stream is built in, so don't declare it"
  expect mistake_in("mixer stream") == `1: there is already a part called "stream"`
  expect mistake_in("mic a\nfader a") == `2: there is already a part called "a"`
  expect mistake_in("player cd -> dsek") == `1: the wiring has no part called "dsek"`
  expect mistake_in("mic a\nmixer b -> a") == "2: a is a mic, so nothing can be wired into it"
  expect mistake_in("player a -> a") == "1: a is a player, so nothing can be wired into it"
}

test "a name is one word" {
  line = each("mic", "mic a b", "mic a,b", "mic a ->", "mic a -> b c", "mic a -> b,", "mic a->b->c")
  expect mistake_in(line) == "1: expected KIND NAME, or KIND NAME -> NAME, NAME, ..."
}

test "any bytes give a wiring or a mistake" (contents: List<u8>) {
  _ = mistake_in(contents.utf8_lossy())
}
