// Reads logs, which have lines such as `2027-01-07T20:00:00Z cd-fader level 80`.
import time
import ./lines { Line }
import ./routing { State }
import ./wiring { PartId, Wire, Wiring }

pub type Action = play(title: Text) | pause | resume | set(State)

// Where an event was read. `log` is its file's position among the logs that were given.
pub data Origin { log: Size, line: Int }

pub data Event { at: Moment, offset: time.Offset, part: PartId, action: Action, origin: Origin }

const full_level = 100

fn fader_state(level_text: Str, line: Line) -> State {
  if level_text.to_float() is some(level) and 0.0 <= level <= F64(full_level) {
    return if level == 0.0 { :closed } else { :open }
  }

  fail line.mistake("a level must be a number from 0 to {full_level}")
}

fn switch_state(station: Wiring, switch: PartId, input_name: Str, line: Line) -> State {
  input = station.look_up(input_name, line)
  if not station.wires.has(Wire { source: input, target: switch }) {
    fail line.mistake("{input_name} isn't wired into {station.parts[switch].name}")
  }

  :selecting(input)
}

fn parse_action(station: Wiring, part: PartId, text: Str, line: Line) -> Action {
  (verb, value) = lines.first_word(text)
  match station.parts[part].kind {
    :player => match text {
      "pause" => :pause
      "resume" => :resume
      "stop" => :set(:stopped)
      _ if verb == "play" and not value.is_empty() => :play(value)
      else => fail line.mistake("expected play TITLE, pause, resume or stop for a player")
    }
    :mic => match text {
      "on" => :set(:on)
      "off" => :set(:off)
      else => fail line.mistake("expected on or off for a mic")
    }
    :fader if verb == "level" => :set(fader_state(value, line))
    :fader => fail line.mistake("expected level NUMBER for a fader")
    :switch if verb == "select" and not value.is_empty() =>
      :set(switch_state(station, part, value, line))
    :switch => fail line.mistake("expected select NAME for a switch")
    :mixer | :stream => fail line.mistake("only players, mics, faders and switches have events")
  }
}

fn parse_event(station: Wiring, line: Line, log: Size) -> Event {
  (time_text, rest) = lines.first_word(line.text)
  (timestamp, offset) = time.Timestamp.parse_zoned(time_text) catch _ {
    fail line.mistake("expected a time with its offset, such as 2027-01-07T20:00:00+01:00")
  }

  (name, action_text) = lines.first_word(rest)
  if name.is_empty() { fail line.mistake("expected a part's name after the time") }
  part = station.look_up(name, line)
  action = parse_action(station, part, action_text, line)
  Event { at: timestamp.moment(), offset, part, action, origin: Origin { log, line: line.number } }
}

pub fn parse(station: Wiring, contents: [u8], log: Size) -> List<Event> {
  lines.of(contents).map(line => parse_event(station, line, log))
}

// Puts the events of all logs in order of time. Those at the same instant keep their order within
// a log, and a log that began earlier goes first, so that rotated logs can be given in any order.
pub fn merge(take logs: List<List<Event>>) -> List<Event> {
  logs.retain(log => not log.is_empty())
  logs.sort_by(log => log.map(event => event.at).min() else panic("empty logs were removed"))

  var events = List<Event>()
  for log in take logs { events.append(log) }
  events.sort_by_int(event => event.at.micros())
  events
}
