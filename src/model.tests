// A slow, plain version of the whole program, which shares no code with it. It looks at each second
// in turn, and tries every route from each source.

pub data Cable { source: Text, target: Text }

// The first letter of a part's name gives its kind: player, voice (a mic), fader, mixer or switch.
pub data Entry { second: Int, part: Text, verb: Text, value: Text = "" }

pub data Evening { parts: List<Text>, cables: List<Cable>, entries: List<Entry> }

fn Evening.last_entry(self, part: Str, second: Int) -> Entry? {
  @entries.last_where(entry => entry.part == part and entry.second <= second)
}

// Names the track that a player is playing, or a mic that's on. Each play has its own title.
fn Evening.running(self, part: Str, second: Int) -> Text? {
  verb = (try @last_entry(part, second)).verb
  if verb == "on" { return "mic {part}" }
  if verb != "play" and verb != "resume" { return none }
  start = try @entries.last_where(
    entry => entry.part == part and entry.second <= second and entry.verb == "play"
  )
  "{start.value} [{part}]"
}

// Says what stops sound from passing along a cable, if anything does.
fn Evening.obstacle(self, cable: Cable, second: Int) -> Text? {
  name = cable.target
  if name == "stream" or name.starts_with("m") { return none }
  kind = if name.starts_with("f") { "fader" } else { "switch" }
  entry = @last_entry(name, second) else return "{kind} {name} not logged yet"
  if kind == "fader" and entry.value == "0" { return "fader {name} closed" }
  if kind == "switch" and entry.value != cable.source {
    return "switch {name} set to {entry.value}"
  }

  none
}

// Every route to the stream that visits no part twice, as positions in `cables`.
fn Evening.routes(self, start: Text, visited: List<Text>) -> List<List<Int>> {
  if start == "stream" { return [[]] }
  var routes = List<List<Int>>()
  for at, cable in @cables {
    if cable.source != start or visited.has(start) { continue }
    for rest in @routes(cable.target, visited + [start]) { routes.push([Int(at)] + rest) }
  }

  routes
}

data Second { tracks: List<Text> = [], mics: List<Text> = [], reasons: List<Text> = [] }

fn Evening.listen(self, second: Int) -> Second {
  var heard = Second {}, is_any_playing = false
  for part in @parts {
    name = @running(part, second) else continue
    is_player = part.starts_with("p")
    if is_player { is_any_playing = true }

    blocked =
      @routes(part, []).map(route => route.filter(at => @obstacle(@cables[at], second) is not none))
    fewest = blocked.map(route => route.size).min()
    if fewest is none {
      heard.reasons.push("{name} isn't wired to the stream")
    } else if fewest == 0 {
      if is_player { heard.tracks.push(name) } else { heard.mics.push(part) }
    } else {
      var places = List<(Int, Int)>(), obstacles = List<Text>()
      for route in blocked.filter(route => route.size == fewest) {
        for step, at in route { places.push((step, at)) }
      }

      for (_, at) in places.sorted() {
        obstacles.push_unique(@obstacle(@cables[at], second) else panic("it's blocked"))
      }

      heard.reasons.push("{obstacles.join(" and ")}, cutting off {name}")
    }
  }

  if not is_any_playing { heard.reasons.insert(0, "no track playing") }
  heard
}

fn length(seconds: Int) -> Text { "{seconds / 60}:{(seconds % 60).zero_pad(2)}" }

pub fn clock(second: Int) -> Text { "20:{(second / 60).zero_pad(2)}:{(second % 60).zero_pad(2)}" }

fn row(start: Int, end: Int, seconds: Int, text: Str) -> Text {
  "2027-01-07 {clock(start)} {clock(end)} {length(seconds)} {text}"
}

// The row of the play that begins at this second, if one does.
fn play_row(seconds: [Second], start: Int, track: Text, dip: Int) -> Text? {
  if seconds[..start].last_items(dip + 1).any(second => second.tracks.has(track)) { return none }
  var end = start + 1
  while seconds[end..].first_items(dip + 1).any(second => second.tracks.has(track)) { end += 1 }
  audible = seconds[start..end].count(second => second.tracks.has(track))
  dips = if audible == end - start {
    ""
  } else {
    ", not counting {length(end - start - audible)} of dips"
  }

  row(start, end, audible, "music {track}{dips}")
}

// What a second has apart from plain music.
fn Second.label(self) -> Text? {
  if @mics.is_empty() {
    return if @tracks.is_empty() { "silence {@reasons.join("; ")}" } else { none }
  }

  if @tracks.is_empty() { "talk {@mics.join(", ")}" } else { "talk-over {@mics.join(", ")} over " }
}

// The row of the talk or the silence that begins at this second, if one does.
fn other_row(seconds: [Second], start: Int) -> Text? {
  label = try seconds[start].label()
  if start > 0 and seconds[start - 1].label() == label { return none }
  var end = start, over = List<Text>()
  while end < seconds.size and seconds[end].label() == label {
    for track in seconds[end].tracks { over.push_unique(track) }
    end += 1
  }

  row(start, end, end - start, label + over.join(", "))
}

// The lines of the report, with single spaces. The entries are in order, and begin at second 0.
pub fn Evening.report(self, dip: Int) -> List<Text> {
  end = @entries[@entries.size - 1].second
  seconds = List.filled_by(end, second => @listen(second))
  var lines: List<Text> = [
    "As aired from 2027-01-07 20:00:00 to 2027-01-07 {clock(end)} (UTC+00:00)",
    "START END LENGTH WHAT DETAILS",
  ]

  for start, second in seconds {
    lines += second.tracks.filter_map(track => play_row(seconds, start, track, dip))
    if other_row(seconds, start) is some(line) { lines.push(line) }
  }

  plays = lines.count(line => line.contains(" music "))
  music = seconds.filter(second => not second.tracks.is_empty())
  silence = seconds.count(second => second.tracks.is_empty() and second.mics.is_empty())
  lines += [
    "Music ({plays.with_noun("play", "plays")}) {length(music.size)}",
    "with tracks overlapping {length(music.count(second => second.tracks.size > 1))}",
    "with talk over it {length(music.count(second => not second.mics.is_empty()))}",
    "Talk without music {length(end - music.size - silence)}",
    "Total airtime {length(end - silence)}",
    "Silence {length(silence)}",
  ]

  last = @listen(end)
  lines + (last.tracks + last.mics).map(name => "Still on air when the logs end: {name}")
}
