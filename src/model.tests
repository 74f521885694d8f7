// A slow, plain version of the whole program, which shares no code with it. It looks afresh at each
// instant that the logs mention, and tries every route from each source. Times are in microseconds
// since 2027-01-07 began in UTC, and offsets are in minutes.

pub const second = 1_000_000
pub const hour = 3600 * second

pub data Cable { source: Text, target: Text }

// The first letter of a part's name gives its kind: player, voice (a mic), fader, mixer or switch.
pub data Entry {
  at: Int,
  offset: Int,
  part: Text,
  verb: Text,
  value: Text = "",
  log: Int = 0,
  line: Int = 0,
}

// The entries are in the order that they take effect. `logs` is how many logs were given.
pub data Evening { parts: List<Text>, cables: List<Cable>, entries: List<Entry>, logs: Int = 1 }

// Puts the entries of some logs in the order that they take effect, and gives each its log and its
// line. The logs are called log0, log1 and so on.
pub fn merged(logs: [List<Entry>]) -> List<Entry> {
  var keys = List<(Int, Int, Int, Int)>()
  for log, entries in logs {
    began = entries.map(entry => entry.at).min() else continue
    for line, entry in entries { keys.push((entry.at, began, log, line)) }
  }

  keys.sorted().map(((_, _, log, line)) => Entry { ..logs[log][line], log, line: line + 1 })
}

// Whether a player has anything to resume after these entries.
pub fn has_track(entries: [Entry], player: Str) -> Bool {
  verbs = entries.filter(entry => entry.part == player).map(entry => entry.verb)
  verbs.last_where(verb => verb == "play" or verb == "stop") == "play"
}

// The position of the first entry that resumes nothing.
pub fn Evening.first_mistake(self) -> Int? {
  for at, entry in @entries {
    if entry.verb == "resume" and not has_track(@entries[..at], entry.part) { return at }
  }

  none
}

fn Evening.last_entry(self, part: Str, at: Int) -> Entry? {
  @entries.last_where(entry => entry.part == part and entry.at <= at)
}

// `start` is the position of the entry that started it, which tells two plays of a title apart.
data Source { name: Text, start: Int }

// The track that a player is playing, or a mic that's on.
fn Evening.running(self, part: Str, at: Int) -> Source? {
  verb = (try @last_entry(part, at)).verb
  if verb == "on" { return Source { name: "mic {part}", start: 0 } }
  if verb != "play" and verb != "resume" { return none }
  start = try @entries.find_last_where(
    entry => entry.part == part and entry.at <= at and entry.verb == "play"
  )
  Source { name: "{@entries[start].value} [{part}]", start }
}

// Says what stops sound from passing along a cable, if anything does.
fn Evening.obstacle(self, cable: Cable, at: Int) -> Text? {
  name = cable.target
  if name == "stream" or name.starts_with("m") { return none }
  kind = if name.starts_with("f") { "fader" } else { "switch" }
  entry = @last_entry(name, at) else return "{kind} {name} not logged yet"
  if kind == "fader" and entry.value == "0" { return "fader {name} closed" }
  if kind == "switch" and entry.value != cable.source {
    return "switch {name} set to {entry.value}"
  }

  none
}

// Every route to the stream that visits no part twice, as positions in `cables`.
fn Evening.routes(self, start: Text, visited: List<Text>) -> List<List<Int>> {
  if start == "stream" { return [[]] }
  var routes = List<List<Int>>()
  for at, cable in @cables {
    if cable.source != start or visited.has(start) { continue }
    for rest in @routes(cable.target, visited + [start]) { routes.push([Int(at)] + rest) }
  }

  routes
}

// For each of a source's routes, the positions of the cables that are blocked.
fn Evening.blocked_routes(self, source: Text, at: Int) -> List<List<Int>> {
  @routes(source, []).map(route => route.filter(cable => @obstacle(@cables[cable], at) is not none))
}

// Why a source isn't heard. The obstacles are sorted, since their order means nothing.
data Cause { source: Source, obstacles: List<Text> = [] }

// What was heard from one instant to the next. `reasons` is how a silence words its causes.
data Slot {
  start: Int,
  end: Int,
  tracks: List<Source> = [],
  mics: List<Text> = [],
  causes: List<Cause> = [],
  reasons: List<Text> = [],
}

fn Evening.listen(self, start: Int, end: Int) -> Slot {
  var heard = Slot { start, end }, is_any_playing = false
  for part in @parts {
    source = @running(part, start) else continue
    is_player = part.starts_with("p")
    if is_player { is_any_playing = true }

    blocked = @blocked_routes(part, start)
    fewest = blocked.map(route => route.size).min()
    if not is_player and fewest is some(count) and count >= 2 { continue }
    if fewest is none {
      heard.causes.push(Cause { source })
      heard.reasons.push("{source.name} isn't wired to the stream")
    } else if fewest == 0 {
      if is_player { heard.tracks.push(source) } else { heard.mics.push(part) }
    } else {
      var places = List<(Int, Int)>(), obstacles = List<Text>()
      for route in blocked.filter(route => route.size == fewest) {
        for step, at in route { places.push((step, at)) }
      }

      for (_, at) in places.sorted() {
        obstacles.push_unique(@obstacle(@cables[at], start) else panic("it's blocked"))
      }

      heard.causes.push(Cause { source, obstacles: obstacles.sorted() })
      heard.reasons.push("{obstacles.join(" and ")}, cutting off {source.name}")
    }
  }

  if not is_any_playing { heard.reasons.insert(0, "no track playing") }
  heard
}

// How a report writes times: at which offset, and with how many decimal places.
pub data Style { offset: Int, places: Int }

fn Style.minutes_and_seconds(self, micros: Int) -> Text {
  whole = "{(micros / second / 60 % 60).zero_pad(2)}:{(micros / second % 60).zero_pad(2)}"
  if @places == 0 { whole } else { "{whole}.{(micros % second).zero_pad(6)[..@places]}" }
}

fn Style.length(self, micros: Int) -> Text {
  rest = @minutes_and_seconds(micros)
  if micros < hour { rest.trim_prefix("0") } else { "{micros / hour}:{rest}" }
}

fn Style.clock(self, at: Int) -> Text {
  local = at + @offset * 60 * second
  "{(local / second / 3600 % 24).zero_pad(2)}:{@minutes_and_seconds(local)}"
}

pub fn Style.date_and_clock(self, at: Int) -> Text {
  "2027-01-{(7 + (at / second + @offset * 60) / 86400).zero_pad(2)} {@clock(at)}"
}

pub fn Style.zone(self) -> Text {
  sign = if @offset < 0 { "-" } else { "+" }
  "{sign}{(@offset.abs() / 60).zero_pad(2)}:{(@offset.abs() % 60).zero_pad(2)}"
}

data Row { line: Text, warning: Text? }

// The text's first word is the row's WHAT.
fn Style.row(self, start: Int, end: Int, length: Int, text: Str) -> Row {
  (what, _) = text.cut(' ')
  warning = "Check for missing events: {@length(length)} of {what} from {@date_and_clock(start)}"
  Row {
    line: "{@date_and_clock(start)} {@clock(end)} {@length(length)} {text}",
    warning: if length > hour { warning } else { none },
  }
}

fn time_in(slots: [Slot], is_counted: fn(Slot) -> Bool) -> Int {
  slots.sum(slot => if is_counted(slot) { slot.end - slot.start } else { 0 })
}

data Play { track: Source, start: Int, end: Int, audible: Int }

// The play that begins at `start`, if one does.
fn play_from(slots: [Slot], start: Int, track: Source, dip: Int) -> Play? {
  heard = slots.filter(slot => slot.tracks.has(track))
  if heard.any(slot => slot.start < start and start - slot.end <= dip) { return none }
  var end = start
  while heard.first_where(slot => end <= slot.start <= end + dip) is some(next) { end = next.end }
  Play { track, start, end, audible: time_in(heard, slot => start <= slot.start < end) }
}

fn plays_beginning(slots: [Slot], slot: Slot, dip: Int) -> List<Play> {
  slot.tracks.filter_map(track => play_from(slots, slot.start, track, dip))
}

data Gap { start: Int, end: Int }

// The whole gap that a slot is in, if that's a segue.
fn segue_around(slots: [Slot], aired: [Play], slot: Slot, longest: Int) -> Gap? {
  heard = slots.filter(other => other.tracks.size + other.mics.size > 0)
  if heard.has(slot) { return none }
  start = (try heard.last_where(other => other.start < slot.start)).end
  end = (try heard.first_where(other => other.start > slot.start)).start
  is_between_plays = aired.any(play => play.end == start) and aired.any(play => play.start == end)
  if is_between_plays and end - start <= longest { Gap { start, end } } else { none }
}

fn Style.segue_note(self, slots: [Slot], gap: Gap) -> Text {
  var seen = List<(Text, List<Text>)>(), named = List<Text>()
  for slot in slots.filter(slot => gap.start <= slot.start < gap.end) {
    for at, reason in slot.reasons.filter(reason => reason != "no track playing") {
      cause = (slot.causes[at].source.name, slot.causes[at].obstacles)
      if not seen.has(cause) { named.push(reason) }
      seen.push(cause)
    }
  }

  causes = if named.is_empty() { "" } else { " ({named.join("; ")})" }
  ", then a gap of {@length(gap.end - gap.start)}{causes}"
}

fn Style.play_row(self, play: Play, note: Str) -> Row {
  lost = play.end - play.start - play.audible
  dips = if lost == 0 { "" } else { ", not counting {@length(lost)} of dips" }
  @row(play.start, play.end, play.audible, "music {play.track.name}{dips}{note}")
}

// What a slot has apart from plain music.
fn Slot.label(self) -> Text? {
  if @mics.is_empty() {
    return if @tracks.is_empty() { "silence {@reasons.join("; ")}" } else { none }
  }

  if @tracks.is_empty() { "talk {@mics.join(", ")}" } else { "talk-over {@mics.join(", ")} over " }
}

// Starting a title again changes the cause of a silence, though its words stay the same.
fn Slot.shares_row(self, other: Slot) -> Bool {
  if @mics.is_empty() and @tracks.is_empty() {
    return other.mics.is_empty() and other.tracks.is_empty() and @causes == other.causes
  }

  @label() == other.label()
}

// The row of the talk or the silence that begins with this slot, if one does.
fn Style.other_row(self, slots: [Slot], first: Int) -> Row? {
  slot = slots[first]
  label = try slot.label()
  if first > 0 and slots[first - 1].shares_row(slot) { return none }
  var end = slot.start, over = List<Source>()
  for next in slots[first..] {
    if not next.shares_row(slot) { break }
    for track in next.tracks { over.push_unique(track) }
    end = next.end
  }

  @row(slot.start, end, end - slot.start, label + over.map(track => track.name).join(", "))
}

// An event that changes nothing in the report doesn't make it show fractions.
fn places_needed(slots: [Slot], start: Int, end: Int) -> Int {
  var changes: List<Int> = [start, end]
  for at in 1..slots.size {
    (before, after) = (slots[at - 1], slots[at])
    if before.tracks != after.tracks
        or before.mics != after.mics
        or (after.tracks.is_empty() and not before.shares_row(after)) {
      changes.push(after.start)
    }
  }

  if changes.all(at => at % second == 0) { return 0 }
  if changes.all(at => at % 1000 == 0) { 3 } else { 6 }
}

// A warning for each `stop` that ends a track at the time of its `play`.
fn Evening.false_starts(self) -> List<Text> {
  var warnings = List<Text>()
  for at, stop in @entries {
    if stop.verb != "stop" or not has_track(@entries[..at], stop.part) { continue }
    play = @entries[..at].last_where(entry => entry.part == stop.part and entry.verb == "play")
      else panic("the player has a track")
    if play.at == stop.at {
      place = "log{play.log}, line {play.line}"
      warnings.push(
        "Check {place}: {play.value} [{play.part}] was started and stopped at the same time"
      )
    }
  }

  warnings
}

fn Evening.slots(self) -> List<Slot> {
  var instants = @entries.map(entry => entry.at)
  instants.dedup()
  List.filled_by(instants.size - 1, at => @listen(instants[at], instants[at + 1]))
}

// The lines of the report, with single spaces.
pub fn Evening.report(self, dip: Int, longest_segue: Int = 0) -> List<Text> {
  (start, end) = (@entries[0].at, @entries[@entries.size - 1].at)
  slots = @slots()
  style = Style { offset: @entries[0].offset, places: places_needed(slots, start, end) }
  var lines: List<Text> = [
    "As aired from {style.date_and_clock(start)} to {style.date_and_clock(end)} (UTC{style.zone()})",
    "START END LENGTH WHAT DETAILS",
  ]

  aired = slots.flat_map(slot => plays_beginning(slots, slot, dip))
  segues = slots.filter_map(slot => segue_around(slots, aired, slot, longest_segue))
  var rows = List<Row>()
  for at, slot in slots {
    for play in aired.filter(play => play.start == slot.start) {
      is_last = aired.last_where(other => other.end == play.end) == play
      segue = segues.first_where(gap => is_last and gap.start == play.end)
      row = style.play_row(play, if segue is some(gap) { style.segue_note(slots, gap) } else { "" })
      rows.push(row)
      lines.push(row.line)
    }

    if style.other_row(slots, at) is some(row) {
      rows.push(row)
      if not segues.any(gap => gap.start <= slot.start < gap.end) { lines.push(row.line) }
    }
  }

  music = time_in(slots, slot => not slot.tracks.is_empty())
  overlap = time_in(slots, slot => slot.tracks.size > 1)
  talk_over = time_in(slots, slot => not slot.tracks.is_empty() and not slot.mics.is_empty())
  silence = time_in(slots, slot => slot.tracks.is_empty() and slot.mics.is_empty())
  lines += [
    "Music ({aired.size.with_noun("play", "plays")}) {style.length(music)}",
    "with tracks overlapping {style.length(overlap)}",
    "with talk over it {style.length(talk_over)}",
    "Talk without music {style.length(end - start - music - silence)}",
    "Total airtime {style.length(end - start - silence)}",
    "Silence {style.length(silence)}",
  ]

  last = @listen(end, end)
  names = last.tracks.map(track => track.name) + last.mics
  lines += names.map(name => "Still on air when the logs end: {name}")
  for log in 0..@logs {
    if not @entries.any(entry => entry.log == log) {
      lines.push("Check log{log}: it has no events")
    }
  }

  lines + @false_starts() + rows.filter_map(row => row.warning)
}

// The options of a return. `offset` is that of `from`.
pub data Request { from: Int?, to: Int?, offset: Int, not_music: List<Text>, shortest: Int }

// Both forms of a return, and the notices that go with either.
pub data Return { plays: Text, songs: Text, notices: Text }

fn decimals(micros: Int) -> Text {
  var digits = ".{(micros % second).zero_pad(6)}"
  while digits.ends_with("0") { digits.truncate(digits.size - 1) }
  digits.trim_suffix(".")
}

fn seconds(micros: Int) -> Text { "{micros / second}{decimals(micros)}" }

pub fn timestamp(at: Int, offset: Int) -> Text {
  style = Style { offset, places: 0 }
  style.date_and_clock(at).replace(" ", "T") + decimals(at) + style.zone()
}

fn field(text: Str) -> Text {
  doubled = text.split('"').list().join(`""`)
  if doubled == text and not text.contains(",") { text } else { `"` + doubled + `"` }
}

fn Evening.song(self, play: Play) -> (Text, Text) {
  // That's the only accent in the drawn titles.
  composed = @entries[play.track.start].value.replace("E\u{301}", "\u{c9}")
  pieces = composed.split_text(" - ").list()
  if pieces.size == 1 { return ("", pieces[0]) }
  (pieces[0].trim(), pieces[1..].join(" - ").trim())
}

fn Evening.player(self, play: Play) -> Text { @entries[play.track.start].part }

fn Evening.songs_form(self, returned: [Play]) -> Text {
  var songs = List<(Text, Text)>(), text = "artist,title,plays,seconds\n"
  for play in returned { songs.push_unique(@song(play)) }
  songs.sort_by(((artist, title)) => (artist.char_list(), title.char_list()))
  for count in reverse 1..=returned.size {
    for song in songs {
      own = returned.filter(play => @song(play) == song)
      if own.size != count { continue }
      length = seconds(own.sum(play => play.audible))
      text.add("{field(song.0)},{field(song.1)},{count},{length}\n")
    }
  }

  text
}

// The notices of what kept a player off air, given some moments of the period.
fn Evening.player_notices(self, player: Text, moments: [Int]) -> Text {
  var blamed = List<Text>(), notices = ""
  for at in moments.filter(at => @running(player, at) is not none) {
    blocked = @blocked_routes(player, at)
    fewest = blocked.map(route => route.size).min()
      else return "Check the wiring: player {player} isn't wired to the stream\n"
    for route in blocked.filter(route => route.size == fewest) {
      blamed += route.filter_map(cable => @obstacle(@cables[cable], at))
    }
  }

  for part in @parts {
    if blamed.first_where(words => words.ends_with(" {part} not logged yet")) is some(words) {
      notices.add("Check the logs: {words}, cutting off player {player}\n")
    }
  }

  notices
}

pub fn Evening.music_return(self, dip: Int, request: Request) -> Return {
  slots = @slots()
  (first, last) = (@entries[0].at, @entries[@entries.size - 1].at)
  (from, to) = (request.from else first, request.to else last)
  offset = if request.from is none { @entries[0].offset } else { request.offset }
  in_period = slots
    .flat_map(slot => plays_beginning(slots, slot, dip))
    .filter(play => from <= play.start < to)
  not_music = in_period.filter(play => request.not_music.has(@player(play)))
  too_short = in_period.filter(play => play.audible < request.shortest and not not_music.has(play))
  returned = in_period.filter(play => not not_music.has(play) and not too_short.has(play))

  var plays = "start,artist,title,seconds,player\n"
  for play in returned {
    (artist, title) = @song(play)
    plays.add("{timestamp(play.start, offset)},{field(artist)},{field(title)},")
    plays.add("{seconds(play.audible)},{@player(play)}\n")
  }

  var notices = ""
  for (reason, left_out) in [("not music", not_music), ("too short", too_short)] {
    length = seconds(left_out.sum(play => play.audible))
    if left_out.size > 0 {
      notices.add("Plays left out as {reason}: {left_out.size} ({length} s)\n")
    }
  }

  if first > from {
    notices.add("Check the period: the logs begin at {timestamp(first, offset)}\n")
  }

  if last < to {
    notices.add("Check the period: the logs end at {timestamp(last, offset)}\n")
  }

  moments = slots.filter(slot => max(slot.start, from) < min(slot.end, to)).map(slot => slot.start)
  for part in @parts.filter(part => part.starts_with("p") and not request.not_music.has(part)) {
    notices.add(@player_notices(part, moments))
  }

  for line in @report(dip) {
    if line.starts_with("Still on air") or line.starts_with("Check") { notices.add("{line}\n") }
  }

  Return { plays, songs: @songs_form(returned), notices }
}
