// Why following the events one at a time gives the states that `states_at` describes.
part of replay

pub spec fn are_states_after(station: Wiring, events: [Event], states: [State]) -> Bool {
  states.size == station.parts.size
    and every part in 0..states.size { states[part] == state_after(events, part) }
}

proof fn neighbors_in_order(events: [Event]) {
  require every at in 1..events.size { events[at - 1].time.at <= events[at].time.at }
  claim is_in_time_order(events)
}

pub proof fn between_events(
  station: Wiring,
  events: [Event],
  done: Int,
  states: [State],
  moment: Int,
) {
  require is_in_time_order(events), 0 < done <= events.size
  require are_states_after(station, events[..done], states)
  require events[done - 1].time.at.micros() <= moment
  require done == events.size or moment < events[done].time.at.micros()
  claim states_at(station, events, moment) == states

  filter_all(events[..done], event => event.time.at.micros() <= moment)
  filter_none(events[done..], event => event.time.at.micros() <= moment)
}

pub proof fn one_more_event(events: [Event], event: Event, part: Int) {
  // A `play` numbers its track by counting the earlier ones, so that count has to fit in a TrackId.
  require TrackId.of(events.size) is not none

  spec before = state_after(events, part)
  spec after = state_after(events + [event], part)
  claim if event.part != part {
    after == before
  } else {
    match event.action {
      :play(_) => after is :playing(track) and track == starts(events).size
      :pause => after == if before is :playing(track) { State.paused(track) } else { before }
      :resume => after == if before is :paused(track) { State.playing(track) } else { before }
      :set(setting) => after == setting
    }
  }
}

proof fn stop_is_false_start(events: [Event], play: Int, stop: Int) {
  require 0 <= play < stop < events.size
  require events[play].action is :play(_), events[stop].action is :set(:stopped)
  require events[play].part == events[stop].part, events[play].time.at == events[stop].time.at
  require every between in play + 1..stop {
    events[between].part != events[play].part or events[between].action is :pause | :resume
  }

  claim false_start(events[..stop], events[stop]) is some(track)
    and starts(events).get(track) == events[play]

  // The player still has the track that this `play` gave it.
  spec id = starts(events[..play]).size
  prove state_after(events[..stop], events[stop].part) is :playing(track) | :paused(track)
    and track == id
}

proof fn stays_listed(events: [Event], at: Int) {
  require 0 <= at < events.size
  claim if false_start(events[..at], events[at]) is some(track) {
    false_starts_in(events).has(track)
  }

  if at < events.size - 1 { stays_listed(events[..events.size - 1], at) }
}
