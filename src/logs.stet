// Reads logs, which have lines such as `2027-01-07T20:00:00Z cd-fader level 80`.
part proofs/logs

import time
import ./lines { Line }
import ./part_state { State }
import ./wiring { PartId, Wire, Wiring }

// Only `play` can put a track on a player.
pub type Setting = State where it is not :playing(_) | :paused(_)

pub type Action = play(title: Text) | pause | resume | set(Setting)

// Where an event was read. `log` is its file's position among the logs that were given.
pub data Origin { log: Size, line: Int }

// A time as the logs write it. Options take the same.
pub data Time { at: Moment, offset: time.Offset }

pub data Event { time: Time, part: PartId, action: Action, origin: Origin }

const full_level = 100

fn fader_state(level_text: Str, line: Line) -> Setting {
  if level_text.to_float() is some(level) and 0.0 <= level <= F64(full_level) {
    return if level == 0.0 { :closed } else { :open }
  }

  fail line.mistake("a level must be a number from 0 to {full_level}")
}

fn switch_state(station: Wiring, switch: PartId, input_name: Str, line: Line) -> Setting {
  input = station.look_up(input_name, line)
  if not station.wires.has(Wire { source: input, target: switch }) {
    fail line.mistake("{input_name} isn't wired into {station.parts[switch].name}")
  }

  :selecting(input)
}

fn parse_action(station: Wiring, part: PartId, text: Str, line: Line) -> Action {
  (verb, value) = lines.first_word(text)
  match station.parts[part].kind {
    :player => match text {
      "pause" => :pause
      "resume" => :resume
      "stop" => :set(:stopped)
      _ if verb == "play" and not value.is_empty() => :play(value)
      else => fail line.mistake("expected play TITLE, pause, resume or stop for a player")
    }
    :mic => match text {
      "on" => :set(:on)
      "off" => :set(:off)
      else => fail line.mistake("expected on or off for a mic")
    }
    :fader if verb == "level" => :set(fader_state(value, line))
    :fader => fail line.mistake("expected level NUMBER for a fader")
    :switch if verb == "select" and not value.is_empty() =>
      :set(switch_state(station, part, value, line))
    :switch => fail line.mistake("expected select NAME for a switch")
    :mixer | :stream => fail line.mistake("only players, mics, faders and switches have events")
  }
}

pub Time is Shown {
  fn text(self) -> Text { time.Timestamp.of(@at).format_with_offset(@offset) }
}

pub Time is FromText {
  misfit = "must be a time with its offset, such as 2027-01-07T20:00:00+01:00"

  fn read(text: Str) -> Time? {
    (timestamp, offset) = time.Timestamp.parse_zoned(text) catch _ { return none }

    // A leap second is parsed as the next second, so its fraction would put it among later events.
    is_leap_second = text["YYYY-MM-DDThh:mm:".size..].starts_with("60")
    at = if is_leap_second { timestamp.moment().round_down(1s) } else { timestamp.moment() }
    Time { at, offset }
  }
}

fn parse_time(text: Str, line: Line) -> Time {
  Time.read(text)
    else fail line.mistake("expected a time with its offset, such as 2027-01-07T20:00:00+01:00")
}

// Reads what follows an event's time.
fn parse_part_and_action(station: Wiring, text: Str, line: Line) -> (PartId, Action) {
  (name, action_text) = lines.first_word(text)
  if name.is_empty() { fail line.mistake("expected a part's name after the time") }
  part = station.look_up(name, line)
  (part, parse_action(station, part, action_text, line))
}

fn ends_with_time(word: [u8]) -> Bool {
  for start in 0..word.size {
    if time.parse(word[start..]) is not none { return true }
  }

  false
}

// A title can be any text, so it would swallow the next event if its line break were lost.
fn ends_with_event(station: Wiring, title: Str, line: Line) -> Bool {
  var rest = title
  while not rest.is_empty() {
    (word, after) = lines.first_word(rest)
    rest = after
    if ends_with_time(word) {
      _ = parse_part_and_action(station, after, line) catch _ { continue }
      return true
    }
  }

  false
}

fn parse_event(station: Wiring, line: Line, log: Size) -> Event {
  claim if succeeds { result.origin == Origin { log, line: line.number } }

  (time_text, rest) = lines.first_word(line.text)
  event_time = parse_time(time_text, line)
  (part, action) = parse_part_and_action(station, rest, line)
  if action is :play(title) and ends_with_event(station, title, line) {
    fail line.mistake("this title has an event in it, so a line break is missing")
  }

  Event { time: event_time, part, action, origin: Origin { log, line: line.number } }
}

// Each event says that it's from this log, and they're in the order of their lines.
pub spec fn is_numbered(events: [Event], log: Int) -> Bool {
  every later, event in events {
    event.origin.log == log
      and every earlier in 0..later { events[earlier].origin.line < event.origin.line }
  }
}

pub fn parse(station: Wiring, contents: [u8], log: Size) -> List<Event> {
  // No line is skipped: each gives an event, or else the whole log is refused.
  claim if succeeds {
    lines.of(contents) returns read
      and result.size == read.size
      and every at, line in read { result[at].origin.line == line.number }
  }

  claim if succeeds { is_numbered(result, log) }

  lines.of(contents).map(line => parse_event(station, line, log))
}

pub spec fn all_events(logs: [List<Event>]) -> [Event] { logs.flat_map(log => log) }

pub spec fn is_in_time_order(events: [Event]) -> Bool {
  every later in 0..events.size {
    every earlier in 0..later { events[earlier].time.at <= events[later].time.at }
  }
}

// Each log is as `parse` returns it, given the log's position.
pub spec fn are_numbered(logs: [List<Event>]) -> Bool {
  every log, events in logs { is_numbered(events, log) }
}

// The time of a log's earliest event, whichever line that's on.
spec fn beginning(log: [Event]) -> Int {
  claim every event in log { result <= event.time.at.micros() }
  claim log.is_empty() or any event in log { result == event.time.at.micros() }

  last = log.last() else return 0
  if log.size == 1 {
    last.time.at.micros()
  } else {
    min(beginning(log[..log.size - 1]), last.time.at.micros())
  }
}

// Which of two events takes effect first, if they're at the same instant.
spec fn goes_first(logs: [List<Event>], a: Origin, b: Origin) -> Bool {
  if a.log >= logs.size or b.log >= logs.size { return false }
  if a.log == b.log { return a.line < b.line }
  if beginning(logs[a.log]) == beginning(logs[b.log]) { return a.log < b.log }
  beginning(logs[a.log]) < beginning(logs[b.log])
}

pub spec fn are_ties_in_order(logs: [List<Event>], events: [Event]) -> Bool {
  every later in 0..events.size {
    every earlier in 0..later {
      if events[earlier].time.at == events[later].time.at {
        goes_first(logs, events[earlier].origin, events[later].origin)
      }
    }
  }
}

// Puts the events of all logs in order of time. Those at the same instant keep their order within
// a log, and a log that began earlier goes first, so that rotated logs can be given in any order.
pub fn merge(take logs: List<List<Event>>) -> List<Event> {
  // No event is lost, changed, repeated or made up.
  claim is_permutation(result, all_events(old logs))
  claim is_in_time_order(result)
  claim if are_numbered(old logs) { are_ties_in_order(old logs, result) }

  spec given = logs
  logs.retain(log => not log.is_empty())
  spec kept = logs
  proof filter_flat_map(given, log => not log.is_empty(), log => log)
  logs.sort_by(log => earliest(log))
  spec ordered = logs
  proof reordered_logs(ordered, kept)
  prove if are_numbered(given) { are_logs_in_order(given, ordered) } by {
    sorted_logs_are_in_order(given, kept, ordered)
  }

  var events = List<Event>()
  for at, log in take logs {
    invariant events == all_events(ordered[..at])

    events.append(log)
  }

  events.sort_by_int(event => event.time.at.micros())
  prove if are_numbered(given) { are_ties_in_order(given, events) } by {
    joined_in_order(given, ordered)
    ties_stay_in_order(given, all_events(ordered), events)
  }

  events
}

fn earliest(log: [Event]) -> Int {
  claim result == beginning(log)

  log.map(event => event.time.at.micros()).min() else panic("empty logs were removed")
}
