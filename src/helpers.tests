// A small station, and a short way to write its logs.
import ./logs { Event }
import ./replay { Broadcast }
import ./wiring { Wiring }

pub fn test_station() -> Wiring {
  wiring.parse("""
    player cd -> cd-fader, phones
    player deck -> deck-fader, phones
    mic host -> host-fader
    mic guest -> desk
    fader cd-fader -> desk
    fader deck-fader -> desk
    fader host-fader -> desk
    mixer phones
    mixer desk -> studio
    player robot -> studio
    switch studio -> stream
    """)
}

pub fn second(count: Int) -> Moment { Moment.epoch() + count * 1s }

// Reads events such as "12.5 cd play A", which begin with a number of seconds. The switch is set
// to the desk at second 0.
pub fn events_of(events: [Str]) -> List<Event> {
  var log = "{second(0)} studio select desk\n"
  for event in events {
    (digits, some(rest)) = event.cut(' ') else panic("an event has a time and an action")
    (whole, fraction) = digits.cut('.')
    micros = "{whole}{(fraction else "").pad_end(6, '0')}".to_int()
      else panic("an event begins with a number")
    log.add("{second(0) + micros * 1us} {rest}\n")
  }

  logs.merge([logs.parse(test_station(), log, 0)])
}

pub fn broadcast_of(events: [Str]) -> Broadcast { replay.run(test_station(), events_of(events)) }
