import random
import ./helpers { broadcast_of, test_station }
import ./logs
import ./model { Cable, Entry, Evening, Style }

// Returns each silence's length and reasons.
fn silences_in(events: [Str]) -> List<Text> {
  write(test_station(), broadcast_of(events), 5s, 0).lines().filter_map(line => {
    (times, reasons) = line.cut_text("  silence  ")
    "{try times.words().last()} {(try reasons).trim()}"
  })
}

test "a silence gets another line when its cause changes" {
  expect silences_in([
    "5 cd play A",
    "7 cd-fader level 0",
    "10 studio select robot",
    "14 cd-fader level 80",
    "15 cd-fader level 60",
    "20 studio select desk",
    "30 cd stop",
  ])
    == [
      "0:05 no track playing",
      "0:02 fader cd-fader not logged yet, cutting off A [cd]",
      "0:03 fader cd-fader closed, cutting off A [cd]",
      "0:04 fader cd-fader closed and switch studio set to robot, cutting off A [cd]",
      "0:06 switch studio set to robot, cutting off A [cd]",
    ]
}

test "a silence is listed however short it is" {
  (back, length) = each(("5.25", "0:00.250"), ("5.000001", "0:00.000001"))
  expect silences_in([
    "0 cd-fader level 80",
    "0 cd play A",
    "5 cd-fader level 0",
    "{back} cd-fader level 80",
    "9 cd stop",
  ]) == ["{length} fader cd-fader closed, cutting off A [cd]"]
}

test "a silence names every source that was cut off" {
  expect silences_in(["0 host on", "0 host-fader level 0", "3 robot play B", "9 host off"]) == [
    "0:03 no track playing; fader host-fader closed, cutting off mic host",
    "0:06 fader host-fader closed, cutting off mic host; switch studio set to desk, cutting off B [robot]",
  ]
}

test "a closed fader isn't a silence while something else is on air" {
  expect silences_in(["0 guest on", "1 cd play A", "9 guest off"]).is_empty()
}

// The model reads each part's kind from its first letter.
const sources: List<Text> = ["p1", "p2", "p3", "v1", "v2"]
const others: List<Text> = ["f1", "f2", "f3", "m1", "s1", "s2"]
const titles: List<Text> = ["Zombie", "Hyperballad", "Feeling Good"]
const offsets: List<Int> = [0, 60, 345, -210]

// The smallest step that an evening's clocks take.
table Tick    | micros: Int {
  second      | 1_000_000
  millisecond | 1000
  microsecond | 1
}

fn pick<T: Copy>(edit rng: random.Rng, choices: [T]) -> T { choices[rng.below(choices.size)] }

// Any wiring can come up, with loops, dead ends and parallel routes.
fn random_cables(edit rng: random.Rng) -> List<Cable> {
  var cables = List<Cable>()
  for source in sources + others {
    for _ in 0..1 + rng.below(2) {
      cables.push(Cable { source, target: pick(edit rng, others + ["stream"]) })
    }
  }

  cables
}

fn Evening.random_action(self, edit rng: random.Rng, part: Text) -> (Text, Text)? {
  if part.starts_with("f") { return ("level", pick(edit rng, ["0", "1", "100"])) }
  if part.starts_with("v") { return (pick(edit rng, ["on", "off", "off"]), "") }
  if part.starts_with("p") {
    is_loaded =
      @entries.last_where(entry => entry.part == part) is some(last) and last.verb != "stop"
    verb = if is_loaded { pick(edit rng, ["play", "pause", "resume", "stop"]) } else { "play" }
    return (verb, if verb == "play" { pick(edit rng, titles) } else { "" })
  }

  inputs = @cables.filter(cable => cable.target == part).map(cable => cable.source)
  if part.starts_with("s") and not inputs.is_empty() {
    ("select", pick(edit rng, inputs))
  } else {
    none
  }
}

// Many events come together or a tick apart, and many gaps are at the dip limit or just beside it.
fn random_wait(edit rng: random.Rng, tick: Int, dip: Int) -> Int {
  any_wait = rng.below(2 * model.second / tick + 1) * tick
  pick(edit rng, [0, 0, 0, tick, tick, any_wait, any_wait, max(dip - tick, 0), dip, dip + tick])
}

// It begins just before midnight at some of the offsets.
fn random_evening(edit rng: random.Rng, tick: Int, dip: Int) -> Evening {
  var at = (23 * 3600 - 10) * model.second + pick(edit rng, [0, 3600 * model.second, tick])
  var evening = Evening { parts: sources + others, cables: random_cables(edit rng), entries: [] }
  while evening.entries.size < 60 {
    part = pick(edit rng, evening.parts)
    (verb, value) = evening.random_action(edit rng, part) else continue
    evening.entries.push(Entry { at, offset: pick(edit rng, offsets), part, verb, value })
    at += random_wait(edit rng, tick, dip)
  }

  evening
}

fn log_line(entry: Entry) -> Text {
  style = Style { offset: entry.offset, places: 6 }
  time_text = style.date_and_clock(entry.at).replace(" ", "T") + style.zone()
  "{time_text} {entry.part} {entry.verb} {entry.value}"
}

table kind_word(first_letter: u8) -> Str {
  'p'  => "player"
  'v'  => "mic"
  'f'  => "fader"
  'm'  => "mixer"
  else => "switch"
}

// Runs the real code on an evening's wiring, and on a separate log for each part.
fn real_report(evening: Evening, dip: DipLimit) -> Text {
  declarations = evening.parts.map(part => {
    targets = evening.cables.filter(cable => cable.source == part).map(cable => cable.target)
    "{kind_word(part[0])} {part} -> {targets.join(", ")}"
  })

  station = wiring.parse(declarations.join("\n"))
  parsed = evening.parts.map(part => {
    lines = evening.entries.filter(entry => entry.part == part).map(entry => log_line(entry))
    logs.parse(station, lines.join("\n"), 0)
  })

  events = logs.merge(parsed)
  write(station, replay.run(station, events), dip, evening.entries[0].offset)
}

test "the whole report matches a plain model" (seed: Int, tick: Tick) {
  var rng = random.new(seed)
  dip = pick(edit rng, [
    0,
    5 * model.second,
    rng.below(6 * model.second / tick.micros + 1) * tick.micros,
  ])
  evening = random_evening(edit rng, tick.micros, dip)
  printed = real_report(evening, dip * 1us).lines().filter_map(line => {
    if line.is_blank() { none } else { line.words().list().join(" ") }
  })

  expect printed == evening.report(dip)
}
