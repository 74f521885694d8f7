// Why `run`'s events are all in order, and why no false start is missed.
part of replay

proof fn stop_is_false_start(events: [Event], play: Int, stop: Int) {
  require 0 <= play < stop < events.size
  require events[play].action is :play(_), events[stop].action is :set(:stopped)
  require events[play].part == events[stop].part, events[play].time.at == events[stop].time.at
  require every between in play + 1..stop {
    events[between].part != events[play].part or events[between].action is :pause | :resume
  }

  claim false_start(events[..stop], events[stop]) is some(track)
    and starts(events).get(track) == events[play]

  // The player still has the track that this `play` gave it.
  spec id = starts(events[..play]).size
  prove state_after(events[..stop], events[stop].part) is :playing(track) | :paused(track)
    and track == id
}

proof fn stays_listed(events: [Event], at: Int) {
  require 0 <= at < events.size
  claim if false_start(events[..at], events[at]) is some(track) {
    false_starts_in(events).has(track)
  }

  if at < events.size - 1 { stays_listed(events[..events.size - 1], at) }
}
