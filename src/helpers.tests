// Stations that several tests use, a short way to write logs, and ways to read what was printed.
import ./logs { Event }
import ./model
import ./replay { Broadcast }
import ./wiring { Wiring }

pub fn test_station() -> Wiring {
  wiring.parse("""
    player cd -> cd-fader, phones
    player deck -> deck-fader, phones
    mic host -> host-fader
    mic guest -> desk
    fader cd-fader -> desk
    fader deck-fader -> desk
    fader host-fader -> desk
    mixer phones
    mixer desk -> studio
    player robot -> studio
    switch studio -> stream
    """)
}

pub fn second(count: Int) -> Moment { Moment.epoch() + count * 1s }

// Reads events such as "12.5 cd play A", which begin with a number of seconds. The switch is set
// to the desk at second 0.
pub fn events_of(events: [Str]) -> List<Event> {
  var log = "{second(0)} studio select desk\n"
  for event in events {
    (digits, some(rest)) = event.cut(' ') else panic("an event has a time and an action")
    (whole, fraction) = digits.cut('.')
    micros = "{whole}{(fraction else "").pad_end(6, '0')}".to_int()
      else panic("an event begins with a number")
    log.add("{second(0) + micros * 1us} {rest}\n")
  }

  logs.merge([logs.parse(test_station(), log, 0)])
}

pub fn broadcast_of(events: [Str]) -> Broadcast { replay.run(test_station(), events_of(events)) }

// Two players with faders and previews, and one for station IDs that goes straight to the stream.
pub const three_players = """
  player cd -> cd-fader, phones
  player deck -> deck-fader, phones
  player carts -> stream
  fader cd-fader -> stream
  fader deck-fader -> stream
  mixer phones
  """

// A player on two faders, which each feed a main and a backup switch, but in the opposite order.
pub const main_and_backup = """
  player auto -> fa, fb
  player c -> main, backup
  fader fa -> main, backup
  fader fb -> backup, main
  switch main -> stream
  switch backup -> stream
  """

pub fn number_in(digits: Str) -> Int { digits.to_int() else panic("expected a number") }

// Reads seconds, such as 3.5, or a playlist's LENGTH, such as 1:03.500.
pub fn micros_in(length: Str) -> Int {
  (whole, fraction) = length.cut('.')
  var seconds = 0
  for digits in whole.split(':') { seconds = seconds * 60 + number_in(digits) }
  seconds * model.second + number_in((fraction else "").pad_end(6, '0'))
}

pub fn is_silence_row(line: Str) -> Bool { line.words().get(4) == "silence" }
