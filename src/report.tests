import random
import ./helpers { broadcast_of, test_station }
import ./logs
import ./model { Cable, Entry, Evening }

// Returns each silence's length and reasons.
fn silences_in(events: [Str]) -> List<Text> {
  write(test_station(), broadcast_of(events), 5s, 0).lines().filter_map(line => {
    (times, reasons) = line.cut_text("  silence  ")
    "{try times.words().last()} {(try reasons).trim()}"
  })
}

test "a silence gets another line when its cause changes" {
  expect silences_in([
    "5 cd play A",
    "7 cd-fader level 0",
    "10 studio select robot",
    "14 cd-fader level 80",
    "15 cd-fader level 60",
    "20 studio select desk",
    "30 cd stop",
  ])
    == [
      "0:05 no track playing",
      "0:02 fader cd-fader not logged yet, cutting off A [cd]",
      "0:03 fader cd-fader closed, cutting off A [cd]",
      "0:04 fader cd-fader closed and switch studio set to robot, cutting off A [cd]",
      "0:06 switch studio set to robot, cutting off A [cd]",
    ]
}

test "a silence is listed however short it is" {
  (back, length) = each(("5.25", "0:00.250"), ("5.000001", "0:00.000001"))
  expect silences_in([
    "0 cd-fader level 80",
    "0 cd play A",
    "5 cd-fader level 0",
    "{back} cd-fader level 80",
    "9 cd stop",
  ]) == ["{length} fader cd-fader closed, cutting off A [cd]"]
}

test "a silence names every source that was cut off" {
  expect silences_in(["0 host on", "0 host-fader level 0", "3 robot play B", "9 host off"]) == [
    "0:03 no track playing; fader host-fader closed, cutting off mic host",
    "0:06 fader host-fader closed, cutting off mic host; switch studio set to desk, cutting off B [robot]",
  ]
}

test "a closed fader isn't a silence while something else is on air" {
  expect silences_in(["0 guest on", "1 cd play A", "9 guest off"]).is_empty()
}

// The model reads each part's kind from its first letter.
const sources: List<Text> = ["p1", "p2", "p3", "v1", "v2"]
const others: List<Text> = ["f1", "f2", "f3", "m1", "s1", "s2"]

fn pick(edit rng: random.Rng, choices: [Text]) -> Text { choices[rng.below(choices.size)] }

// Any wiring can come up, with loops, dead ends and parallel routes.
fn random_cables(edit rng: random.Rng) -> List<Cable> {
  var cables = List<Cable>()
  for source in sources + others {
    for _ in 0..1 + rng.below(2) {
      cables.push(Cable { source, target: pick(edit rng, others + ["stream"]) })
    }
  }

  cables
}

fn Evening.random_action(self, edit rng: random.Rng, part: Text) -> (Text, Text)? {
  if part.starts_with("f") { return ("level", pick(edit rng, ["0", "1", "100"])) }
  if part.starts_with("v") { return (pick(edit rng, ["on", "off", "off"]), "") }
  if part.starts_with("p") {
    is_loaded =
      @entries.last_where(entry => entry.part == part) is some(last) and last.verb != "stop"
    verb = if is_loaded { pick(edit rng, ["play", "pause", "resume", "stop"]) } else { "play" }
    return (verb, if verb == "play" { "Track {@entries.size}" } else { "" })
  }

  inputs = @cables.filter(cable => cable.target == part).map(cable => cable.source)
  if part.starts_with("s") and not inputs.is_empty() {
    ("select", pick(edit rng, inputs))
  } else {
    none
  }
}

fn random_evening(seed: Int) -> Evening {
  var rng = random.new(seed), second = 0
  var evening = Evening { parts: sources + others, cables: random_cables(edit rng), entries: [] }
  while evening.entries.size < 60 {
    part = pick(edit rng, evening.parts)
    (verb, value) = evening.random_action(edit rng, part) else continue
    evening.entries.push(Entry { second, part, verb, value })
    second += rng.below(3)
  }

  evening
}

table kind_word(first_letter: u8) -> Str {
  'p'  => "player"
  'v'  => "mic"
  'f'  => "fader"
  'm'  => "mixer"
  else => "switch"
}

// Runs the real code on an evening's wiring, and on a separate log for each part.
fn real_report(evening: Evening, dip: DipLimit) -> Text {
  declarations = evening.parts.map(part => {
    targets = evening.cables.filter(cable => cable.source == part).map(cable => cable.target)
    "{kind_word(part[0])} {part} -> {targets.join(", ")}"
  })

  station = wiring.parse(declarations.join("\n"))
  parsed = evening.parts.map(part => {
    lines = evening.entries
      .filter(entry => entry.part == part)
      .map(entry => "2027-01-07T{model.clock(entry.second)}Z {part} {entry.verb} {entry.value}")
    logs.parse(station, lines.join("\n"), 0)
  })

  write(station, replay.run(station, logs.merge(parsed)), dip, 0)
}

type DipSeconds = Int where 0 <= it <= 6

test "the whole report matches a model that listens second by second" (seed: Int, dip: DipSeconds) {
  evening = random_evening(seed)
  printed = real_report(evening, dip * 1s).lines().filter_map(line => {
    if line.is_blank() { none } else { line.words().list().join(" ") }
  })

  expect printed == evening.report(dip)
}
