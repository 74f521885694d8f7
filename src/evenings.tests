// Draws stations and evenings for the model, and writes them as files for the real code.
import random
import ./model { Cable, Entry, Evening, Request, Style }

// The model reads each part's kind from its first letter.
const sources: List<Text> = ["p1", "p2", "p3", "v1", "v2"]
const others: List<Text> = ["f1", "f2", "f3", "m1", "s1", "s2"]
const titles: List<Text> = ["Zombie", "Hyperballad", "Feeling Good"]

const song_titles: List<Text> = [
  "Can - Spoon",
  "Can  -  Spoon",
  "can - Spoon",
  "Can - Spoon - Live",
  "Édith Piaf - Milord",
  "E\u{301}dith Piaf - Milord",
  `Earth, Wind & Fire - September (12" mix)`,
  "Spoon",
  "Top-of-hour ID",
]

const offsets: List<Int> = [0, 60, 345, -210]

// The smallest step that an evening's clocks take.
pub table Tick | micros: Int {
  second       | 1_000_000
  millisecond  | 1000
  microsecond  | 1
}

fn pick<T: Copy>(edit rng: random.Rng, choices: [T]) -> T { choices[rng.below(choices.size)] }

// Any wiring can come up, with loops, dead ends and parallel routes.
fn random_station(edit rng: random.Rng) -> Evening {
  var cables = List<Cable>()
  for source in sources + others {
    for _ in 0..1 + rng.below(2) {
      cables.push(Cable { source, target: pick(edit rng, others + ["stream"]) })
    }
  }

  Evening { parts: sources + others, cables, entries: [] }
}

fn Evening.random_action(self, edit rng: random.Rng, part: Text) -> (Text, Text)? {
  if part.starts_with("f") { return ("level", pick(edit rng, ["0", "1", "100"])) }
  if part.starts_with("v") { return (pick(edit rng, ["on", "off", "off"]), "") }
  if part.starts_with("p") {
    is_loaded = model.has_track(@entries, part)
    verb = pick(edit rng, ["play", "pause", "stop", if is_loaded { "resume" } else { "play" }])
    return (verb, if verb == "play" { pick(edit rng, titles) } else { "" })
  }

  inputs = @cables.filter(cable => cable.target == part).map(cable => cable.source)
  if part.starts_with("s") and not inputs.is_empty() {
    ("select", pick(edit rng, inputs))
  } else {
    none
  }
}

pub fn random_dip(edit rng: random.Rng, tick: Tick) -> Int {
  any_dip = rng.below(6 * model.second / tick.micros + 1) * tick.micros
  pick(edit rng, [0, 5 * model.second, any_dip])
}

// Either nearly all events come together, or many gaps are at a limit or just beside it.
type Pace = crowded | around(limit: Int)

// The time from one event to the next. At any pace, many come together or a tick apart.
fn random_wait(edit rng: random.Rng, tick: Int, pace: Pace) -> Int {
  :around(limit) = pace else return pick(edit rng, [0, 0, 0, 0, 0, 0, 0, tick])
  any_wait = rng.below(2 * model.second / tick + 1) * tick
  beside: List<Int> = [max(limit - tick, 0), limit, limit + tick]
  pick(edit rng, [0, 0, 0, tick, tick, any_wait, any_wait] + beside)
}

// How to draw an evening's entries. A part that's listed more often in `parts` gets more of them.
data Schedule {
  parts: List<Text>,
  tick: Tick,
  pace: Pace,
  start: Int = 20 * model.hour,
  size: Int = 60,
  offsets: List<Int> = [0],
}

// Draws the entries of a station that has none yet.
fn with_entries(edit rng: random.Rng, take evening: Evening, schedule: Schedule) -> Evening {
  var at = schedule.start
  while evening.entries.size < schedule.size {
    part = pick(edit rng, schedule.parts)
    (verb, value) = evening.random_action(edit rng, part) else continue
    evening.entries.push(Entry { at, offset: pick(edit rng, schedule.offsets), part, verb, value })
    at += random_wait(edit rng, schedule.tick.micros, schedule.pace)
  }

  evening
}

// It begins just before midnight at some of the offsets.
pub fn random_evening(edit rng: random.Rng, tick: Tick, dip: Int) -> Evening {
  start = 23 * model.hour - 10 * model.second + pick(edit rng, [0, model.hour, tick.micros])
  station = random_station(edit rng)
  schedule = Schedule { parts: station.parts, tick, pace: :around(dip), start, offsets }
  with_entries(edit rng, station, schedule)
}

// The players do a lot at each of a few instants, so their events meet in every order.
pub fn crowded_evening(edit rng: random.Rng, tick: Tick) -> Evening {
  station = random_station(edit rng)
  parts = station.parts.flat_map(part => ["p1", "p1", "p2", "p2", part])
  with_entries(edit rng, station, Schedule { parts, tick, pace: :crowded, size: 40, offsets })
}

// Two players and a mic share one fader, so there are many gaps, with and without causes, and plays
// often end together.
pub fn gappy_evening(edit rng: random.Rng, tick: Tick, longest_segue: Int) -> Evening {
  var cables = sources.map(source => Cable { source, target: "f1" })
  cables.push(Cable { source: "f1", target: "stream" })
  station = Evening { parts: sources + ["f1"], cables, entries: [] }
  parts: List<Text> = ["p1", "p1", "p2", "p2", "f1", "f1", "v1"]
  with_entries(edit rng, station, Schedule { parts, tick, pace: :around(longest_segue) })
}

// Every source feeds every fader, and every fader both switches, so blocked routes often tie.
pub fn parallel_evening(edit rng: random.Rng, tick: Tick, wait: Int) -> Evening {
  layers: List<List<Text>> = [["p1", "p2", "v1", "m1"], ["f1", "f2"], ["s1", "s2"], ["stream"]]
  var cables = layers[2].map(target => Cable { source: "m1", target })
  for at in 1..layers.size {
    for source in layers[at - 1] { cables += layers[at].map(target => Cable { source, target }) }
  }

  parts = layers[..3].flat_map(layer => layer)
  station = with_shuffled_wiring(edit rng, Evening { parts, cables, entries: [] })
  busy: List<Text> = ["p1", "p2", "v1", "f1", "f1", "f2", "f2", "s1", "s2"]
  var evening = with_entries(edit rng, station, Schedule { parts: busy, tick, pace: :around(wait) })

  // The switches are mostly set to the mixer, so that they block every fader.
  for edit entry in evening.entries {
    if entry.verb == "select" { entry.value = pick(edit rng, ["m1", "m1", entry.value]) }
  }

  evening
}

// Puts some long holes between the entries. Many are an hour long, or a tick more or less.
pub fn with_holes(edit rng: random.Rng, take evening: Evening, tick: Tick) -> Evening {
  for _ in 0..8 {
    first = 1 + rng.below(evening.entries.size - 1)
    hole = pick(edit rng, [
      model.hour - tick.micros,
      model.hour,
      model.hour + tick.micros,
      25 * model.hour,
    ])
    gap = evening.entries[first].at - evening.entries[first - 1].at
    for edit entry in evening.entries[first..] { entry.at += hole - gap }
  }

  evening
}

// Wires each player to one more part near the stream, so that there are many plays, and gives them
// titles that a return has to split, quote and tell apart.
pub fn with_songs(edit rng: random.Rng, take evening: Evening) -> Evening {
  evening.cables.push(Cable { source: "f1", target: "stream" })
  for source in ["p1", "p2", "p3"] {
    evening.cables.push(Cable { source, target: pick(edit rng, ["f1", "stream"]) })
  }

  for edit entry in evening.entries {
    if entry.verb == "play" { entry.value = pick(edit rng, song_titles) }
  }

  evening
}

// Loses a part's events. A mic that's never on takes their place, so the logs cover the same time.
pub fn without_events_of(take evening: Evening, lost: Str) -> Evening {
  evening.parts.push("v0")
  for edit entry in evening.entries {
    if entry.part == lost {
      entry = Entry { ..entry, part: "v0", verb: "off", value: "" }
    }
  }

  evening
}

// Declares the parts, and each one's arrows, in another order.
pub fn with_shuffled_wiring(edit rng: random.Rng, take evening: Evening) -> Evening {
  rng.shuffle(edit evening.parts)
  rng.shuffle(edit evening.cables)
  evening.cables.sort_by(cable => evening.parts.find(cable.source) else panic("it's a part"))
  evening
}

// The time of an event, often the first or the last, or a microsecond to either side.
pub fn random_time(edit rng: random.Rng, entries: [Entry]) -> Int {
  (one, other) = (rng.below(entries.size), rng.below(entries.size))
  entries[pick(edit rng, [0, entries.size - 1, one, other])].at + pick(edit rng, [-1, 0, 0, 1])
}

pub fn random_request(edit rng: random.Rng, entries: [Entry], tick: Tick) -> Request {
  (one, other) = (random_time(edit rng, entries), random_time(edit rng, entries))
  any_length = rng.below(10 * model.second / tick.micros) * tick.micros
  Request {
    from: if rng.below(3) == 0 { none } else { min(one, other) },
    to: if rng.below(3) == 0 or one == other { none } else { max(one, other) },
    offset: pick(edit rng, offsets),
    not_music: List.filled_by(rng.below(3), _ => pick(edit rng, sources[..3])),
    shortest: pick(edit rng, [0, tick.micros, 2 * tick.micros, 5 * model.second, any_length]),
  }
}

pub fn return_options(request: Request) -> Text {
  var options = request.not_music.map(player => "--not-music {player}")
  if request.from is some(at) { options.push("--from {model.timestamp(at, request.offset)}") }
  if request.to is some(at) { options.push("--to {model.timestamp(at, -60)}") }
  if request.shortest > 0 { options.push("--shortest {request.shortest}us") }
  options.join(" ")
}

// Deals the entries out among up to four logs, and shuffles each.
pub fn random_logs(edit rng: random.Rng, entries: [Entry]) -> List<List<Entry>> {
  var logs = List.filled(1 + rng.below(4), List<Entry>())
  for entry in entries { logs[rng.below(logs.size)].push(entry) }
  for edit log in logs { rng.shuffle(edit log) }
  logs
}

// Gives each entry the line that it has if they're all in one log.
pub fn in_one_log(drawn: Evening) -> Evening {
  Evening { ..drawn, entries: model.merged([drawn.entries]) }
}

fn log_line(entry: Entry) -> Text {
  style = Style { offset: entry.offset, places: 6 }
  time_text = style.date_and_clock(entry.at).replace(" ", "T") + style.zone()
  "{time_text} {entry.part} {entry.verb} {entry.value}"
}

table kind_word(first_letter: u8) -> Str {
  'p'  => "player"
  'v'  => "mic"
  'f'  => "fader"
  'm'  => "mixer"
  else => "switch"
}

pub fn wiring_file(evening: Evening) -> Text {
  declarations = evening.parts.map(part => {
    targets = evening.cables.filter(cable => cable.source == part).map(cable => cable.target)
    arrow = if targets.is_empty() { "" } else { " -> {targets.join(", ")}" }
    "{kind_word(part[0])} {part}{arrow}"
  })

  declarations.join("\n")
}

pub fn log_file(entries: [Entry]) -> Text { entries.map(entry => log_line(entry)).join("\n") }

// A report's lines as the model writes them.
pub fn single_spaced(report: Str) -> List<Text> {
  report.lines().filter(line => not line.is_blank()).map(line => line.words().list().join(" "))
}
