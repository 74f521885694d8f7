// Why following the events one at a time gives the states that `states_at` describes.
part of playhead

spec fn are_states_after(station: Wiring, events: [Event], states: [State]) -> Bool {
  states.size == station.parts.size
    and every part in 0..states.size { states[part] == state_after(events, part) }
}

proof fn between_events(station: Wiring, events: [Event], done: Int, states: [State], moment: Int) {
  require is_in_time_order(events), 0 < done <= events.size
  require are_states_after(station, events[..done], states)
  require events[done - 1].time.at.micros() <= moment
  require done == events.size or moment < events[done].time.at.micros()
  claim states_at(station, events, moment) == states

  filter_all(events[..done], event => event.time.at.micros() <= moment)
  filter_none(events[done..], event => event.time.at.micros() <= moment)
}

proof fn one_more_event(events: [Event], event: Event, part: Int) {
  // A `play` numbers its track by counting the earlier ones, so that count has to fit in a TrackId.
  require TrackId.of(events.size) is not none

  spec before = state_after(events, part)
  spec after = state_after(events + [event], part)
  claim if event.part != part {
    after == before
  } else {
    match event.action {
      :play(_) => after is :playing(track) and track == starts(events).size
      :pause => after == if before is :playing(track) { State.paused(track) } else { before }
      :resume => after == if before is :paused(track) { State.playing(track) } else { before }
      :set(setting) => after == setting
    }
  }
}
