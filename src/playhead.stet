// How events take effect. Whatever needs the parts' states gets them by advancing a Playhead.
part proofs/playhead

import ./logs { Action, Event, is_in_time_order }
import ./part_state { State, TrackId }
import ./timeline { Span }
import ./wiring { Wiring }

// The `play` events. A track's id is its position among them.
pub spec fn starts(events: [Event]) -> [Event] { events.filter(event => event.action is :play(_)) }

// What the events say of a part. Its latest setting or `play` decides, and a track is paused if the
// player's very last event is a `pause`.
pub spec fn state_after(events: [Event], part: Int) -> State {
  at = events.find_last_where(event => event.part == part and event.action is :play(_) | :set(_))
    else return :unlogged
  if events[at].action is :set(setting) { return setting }
  track = TrackId.of(starts(events[..at]).size) else return :unlogged  // No real list is so long.
  is_paused = events.last_where(event => event.part == part) is some(last) and last.action is :pause
  if is_paused { :paused(track) } else { :playing(track) }
}

// How the events have set each part at a moment. Those at that very moment have all taken effect.
pub spec fn states_at(station: Wiring, events: [Event], moment: Int) -> [State] {
  so_far = events.filter(event => event.time.at.micros() <= moment)
  range_list(0, station.parts.size).map(part => state_after(so_far, part))
}

// A position among the events, and the states that those before it have left.
pub type Playhead {
  pub readonly station: read Wiring,
  pub readonly events: [Event],
  pub readonly done: Size = 0,
  pub readonly states: List<State>,
  next_track: TrackId = 0,
}
  claim is_in_time_order(@events) and @done <= @events.size
  claim are_states_after(@station, @events[..@done], @states)
  claim @next_track == starts(@events[..@done]).size

pub fn Playhead.new(station: Wiring, events: [Event]) -> Playhead {
  proved require is_in_time_order(events)

  Playhead { station, events, states: List.filled(station.parts.size, State.unlogged) }
}

// The time from the last event to the next, through which the states hold. There's none between
// events at one instant, so those take effect together.
pub fn Playhead.steady_span(self) -> Span? {
  require @done < @events.size
  claim if result is some(span) {
    0 < @done and span.start == @events[@done - 1].time.at and span.end == @events[@done].time.at
  } else {
    @done == 0 or @events[@done - 1].time.at == @events[@done].time.at
  }

  claim if result is some(span) {
    every moment in span.start.micros()..span.end.micros() {
      states_at(@station, @events, moment) == @states
    }
  }

  if @done == 0 { return none }
  (start, end) = (@events[@done - 1].time.at, @events[@done].time.at)
  prove every moment in start.micros()..end.micros() {
    states_at(@station, @events, moment) == @states
  } by {
    between_events(@station, @events, @done, @states, moment)
  }

  if start < end { Span { start, end } } else { none }
}

// Applies the next event, and returns whether that changed a state.
pub fn Playhead.advance(edit self) -> ignorable Bool {
  require @done < @events.size
  claim @done == old @done + 1 and @events == old @events and @station == old @station
  claim result or @states == old @states

  event = @events[@done]
  next = next_state(@states[event.part], event.action, @next_track)
  is_change = next != @states[event.part]
  @states[event.part] = next
  if event.action is :play(_) { @next_track += 1 }

  // One more event changes `state_after` just as `next_state` changes a state.
  prove every part in 0..@states.size {
    @states[part] == state_after(@events[..@done + 1], part)
  } by {
    one_more_event(@events[..@done], event, part)
  }

  @done += 1
  is_change
}

// `new_track` is the id that a `play` gives its track.
fn next_state(state: State, action: Action, new_track: TrackId) -> State {
  match action {
    :play(_) => :playing(new_track)
    :pause => if state is :playing(track) { :paused(track) } else { state }
    :resume => if state is :paused(track) { :playing(track) } else { state }
    :set(next) => next
  }
}
