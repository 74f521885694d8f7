import random
import ./evenings
import ./lines { Mistake }

const one_studio = """
  player cd -> fader
  mic host -> desk
  fader fader -> desk
  mixer desk -> studio
  switch studio -> stream
  """

fn events_in(text: Str, log: Size = 0) -> List<Event> { parse(wiring.parse(one_studio), text, log) }

fn action_of(text: Str) -> Action { events_in("2027-01-07T20:00:00Z {text}")[0].action }

test "each kind of part has its own actions" {
  expect action_of("cd play  Björk - Army of Me #2 ") == :play("Björk - Army of Me #2")
  expect action_of("cd\tpause") == :pause
  expect action_of("cd resume") == :resume
  expect action_of("cd stop") == :set(:stopped)
  expect action_of("host on") == :set(:on)
  expect action_of("host off") == :set(:off)
  expect action_of("studio select desk") == :set(:selecting(4))
}

test "a fader is closed only at level 0" {
  expect action_of("fader level {each("0", "0.00")}") == :set(:closed)
  expect action_of("fader level {each("0.000001", "0.1", "1", "100")}") == :set(:open)
}

test "a level has to be in range" {
  expect action_of(
    "fader level {each("", "-1", "100.5", "nan", "inf", "80%", "1 2")}"
  ) fails Mistake { line: 1, message: "a level must be a number from 0 to 100" }
}

fn mistake_in(text: Str) -> Text {
  _ = action_of(text) catch Mistake(mistake) { return mistake.message }
  "no mistake"
}

test "an action has to suit its part" {
  expect mistake_in("") == "expected a part's name after the time"
  expect mistake_in("tape stop") == `the wiring has no part called "tape"`
  expect mistake_in("cd {each("", "play", "on", "stop now")}")
    == "expected play TITLE, pause, resume or stop for a player"
  expect mistake_in("host level 5") == "expected on or off for a mic"
  expect mistake_in("fader off") == "expected level NUMBER for a fader"
  expect mistake_in("studio select") == "expected select NAME for a switch"
  expect mistake_in("studio select cd") == "cd isn't wired into studio"
  expect mistake_in("desk on") == "only players, mics, faders and switches have events"
}

test "a time needs a real date and an offset" {
  time_text = each("20:00:00", "2027-01-07T20:00:00", "2027-02-30T20:00:00Z")
  expect events_in("# note\n{time_text} cd stop") fails Mistake { line: 2, .. }
}

test "a time is cut to the microsecond, and a leap second takes no time" {
  (written, meant) = each(
    ("2027-01-07T20:00:00.0000019Z", "2027-01-07T20:00:00.000001Z"),
    ("2016-12-31T23:59:60.2Z", "2017-01-01T00:00:00Z"),
  )
  expect events_in("{written} cd stop")[0].time.at == events_in("{meant} cd stop")[0].time.at
}

test "a title may resemble an event" {
  title = each(
    "News 2027-01-07T19:00:00Z",
    "2027-01-07T19:00:00Z desk recording",
    "Live 2027-01-07T19:00:00Z host Anna",
    "Never make the cd stop",
  )
  expect action_of("cd play {title}") == :play(title)
}

fn refused_line(station: Wiring, log: Str) -> Int? {
  _ = parse(station, log, 0) catch Mistake(mistake) { return mistake.line }
  none
}

test "wherever an event is torn off or zeroed, the log is refused at that line" (seed: Int) {
  var rng = random.new(seed)
  evening = evenings.random_evening(edit rng, :millisecond, 0)
  station = wiring.parse(evenings.wiring_file(evening))
  at = rng.below(evening.entries.size - 1)
  (first, second) = (evening.entries[at..at + 1], evening.entries[at + 1..at + 2])
  (line, next_line) = (evenings.log_file(first), evenings.log_file(second))
  whole = "{line}\n{next_line}"
  expect refused_line(station, whole) is none

  for kept in 1..=line.size {
    expect refused_line(station, line[..kept] + next_line) == 1

    zeros = 1 + rng.below(whole.size - kept)
    zeroed = whole[..kept] + "\u{0}".repeat(zeros) + whole[kept + zeros..]
    expect refused_line(station, zeroed) == 1
  }
}

fn merged_origins(texts: [Str]) -> List<(Int, Int)> {
  var logs = List<List<Event>>()
  for log, text in texts { logs.push(events_in(text, log)) }
  merge(logs).map(event => (Int(event.origin.log), event.origin.line))
}

type Micros = Int where 0 <= it < 1_000_000

test "events that were logged in order stay in order" (fractions: [Micros; 3]) {
  // The seconds around a leap second, at three offsets.
  (minute, next_minute, offset) = each(
    ("2016-12-31T23:59", "2017-01-01T00:00", "Z"),
    ("2015-07-01T05:44", "2015-07-01T05:45", "+05:45"),
    ("2016-12-31T20:29", "2016-12-31T20:30", "-03:30"),
  )
  var log = ""
  for second in ["{minute}:59", "{minute}:60", "{next_minute}:00", "{next_minute}:01"] {
    for micros in fractions.sorted() { log.add("{second}.{micros.zero_pad(6)}{offset} cd stop\n") }
  }

  expect merged_origins([log]) == List.filled_by(12, at => (0, at + 1))
}

test "logs are merged by time, whatever their order and their offsets" {
  players = "2027-01-07T21:00:03+01:00 cd stop\n2027-01-07T21:00:01+01:00 cd play A"
  faders = "2027-01-07T20:00:01.5Z fader level 9"
  expect merged_origins([players, "", faders]) == [(0, 2), (2, 1), (0, 1)]
}

test "at the same instant, the log that began earlier goes first" {
  monday = "2027-01-04T23:57:00Z cd play A\n2027-01-05T00:00:00Z cd stop"
  tuesday = "2027-01-05T00:00:00Z cd play B\n2027-01-05T00:00:00Z cd pause"
  expect merged_origins([tuesday, monday]) == [(1, 1), (1, 2), (0, 1), (0, 2)]
}

test "events within one second are put in order too" {
  (early, late) = each((".250", ".750"), (".000001", ".000002"))
  log = "2027-01-07T20:00:00{late}Z cd stop\n2027-01-07T20:00:00{early}Z cd play A"
  expect merged_origins([log]) == [(0, 2), (0, 1)]
}

test "a log begins at its earliest event, which needn't be its first line" {
  monday = "2027-01-05T00:00:00Z cd stop\n2027-01-04T23:57:00.100Z cd play A"
  tuesday = "2027-01-04T23:57:00.200Z host on\n2027-01-05T00:00:00Z cd play B"
  expect merged_origins([tuesday, monday]) == [(1, 2), (0, 1), (1, 1), (0, 2)]
}

test "logs that began together go in the order that they were given" {
  expect merged_origins(["2027-01-07T21:00:00+01:00 cd stop", "2027-01-07T20:00:00Z cd play A"])
    == [(0, 1), (1, 1)]
}
