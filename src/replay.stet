// Replays events through the wiring, to find what was on the stream at each moment.
part proofs/replay

import ./logs { Action, Event, Origin, is_in_time_order }
import ./part_state { State, TrackId }
import ./sound { Sound, is_sound_of }
import ./timeline { Timeline }
import ./wiring { PartId, Wiring }

// `started` and `origin` are those of its `play` event.
pub data Track { title: Text, player: PartId, started: Moment, origin: Origin }

pub data Broadcast {
  tracks: List<Track>,  // Indexed by TrackId. It has previews too.
  timeline: Timeline,
  last_sound: Sound,            // What was still on air after the last event.
  false_starts: List<TrackId>,  // Stopped at the time of their `play`, in the order of the stops.
}

pub data NoEvents {}

// Something began to play, but the logs don't say what, so it can't be reported.
pub data NothingToResume { origin: Origin }

// The `play` events. A track's id is its position among them.
pub spec fn starts(events: [Event]) -> [Event] { events.filter(event => event.action is :play(_)) }

// What the events say of a part. Its latest setting or `play` decides, and a track is paused if the
// player's very last event is a `pause`.
pub spec fn state_after(events: [Event], part: Int) -> State {
  at = events.find_last_where(event => event.part == part and event.action is :play(_) | :set(_))
    else return :unlogged
  if events[at].action is :set(setting) { return setting }
  track = TrackId.of(starts(events[..at]).size) else return :unlogged  // No real list is so long.
  is_paused = events.last_where(event => event.part == part) is some(last) and last.action is :pause
  if is_paused { :paused(track) } else { :playing(track) }
}

// How the events have set each part at a moment. Those at that very moment have all taken effect.
pub spec fn states_at(station: Wiring, events: [Event], moment: Int) -> [State] {
  so_far = events.filter(event => event.time.at.micros() <= moment)
  range_list(0, station.parts.size).map(part => state_after(so_far, part))
}

// The logs put this track on air at this moment. They say nothing of the time after their last
// event.
pub spec fn is_on_air(station: Wiring, events: [Event], track: TrackId, moment: Int) -> Bool {
  last = events.last() else return false
  events[0].time.at.micros() <= moment < last.time.at.micros()
    and sound.is_track_heard(station, states_at(station, events, moment), track)
}

pub spec fn resumes_nothing(events: [Event], at: Int) -> Bool {
  0 <= at < events.size
    and events[at].action is :resume
    and state_after(events[..at], events[at].part) is not :playing(_) | :paused(_)
}

// The track that the next event ends, if that's a `stop` with the same time as the track's `play`.
spec fn false_start(earlier: [Event], next: Event) -> TrackId? {
  :playing(track) | :paused(track) = state_after(earlier, next.part) else return none
  play = try starts(earlier).get(track)
  if next.action is :set(:stopped) and next.time.at == play.time.at { track } else { none }
}

pub spec fn false_starts_in(events: [Event]) -> [TrackId] {
  last = events.last() else return []
  earlier = events[..events.size - 1]
  track = false_start(earlier, last) else return false_starts_in(earlier)
  false_starts_in(earlier) + [track]
}

// Each track has the title, the player, the time and the origin of the event that started it.
pub spec fn are_tracks_of(events: [Event], tracks: [Track]) -> Bool {
  tracks.size == starts(events).size and every id, start in starts(events) {
    start.action == :play(tracks[id].title)
      and start.part == tracks[id].player
      and start.time.at == tracks[id].started
      and start.origin == tracks[id].origin
  }
}

// The timeline runs from the first event to the last, and holds what was heard at every moment.
pub spec fn is_replay(station: Wiring, events: [Event], broadcast: Broadcast) -> Bool {
  timeline = broadcast.timeline
  not events.is_empty()
    and timeline.start == events[0].time.at
    and timeline.end == events[events.size - 1].time.at
    and holds_what_was_heard(station, events, timeline)
    and is_sound_of(
      station,
      states_at(station, events, timeline.end.micros()),
      broadcast.last_sound,
    )
    and are_tracks_of(events, broadcast.tracks)
    and broadcast.false_starts == false_starts_in(events)
}

pub spec fn holds_what_was_heard(station: Wiring, events: [Event], timeline: Timeline) -> Bool {
  every moment in timeline.start.micros()..timeline.end.micros() {
    is_sound_of(station, states_at(station, events, moment), timeline.sound_at(moment))
  }
}

// No track is started and stopped at the same time unnoticed, whatever else happens in between.
pub proof fn no_false_start_is_missed(events: [Event], play: Int, stop: Int) {
  require 0 <= play < stop < events.size
  require events[play].action is :play(_), events[stop].action is :set(:stopped)
  require events[play].part == events[stop].part, events[play].time.at == events[stop].time.at
  require every between in play + 1..stop {
    events[between].part != events[play].part or events[between].action is :pause | :resume
  }

  claim any track in false_starts_in(events) { starts(events).get(track) == events[play] }

  stop_is_false_start(events, play, stop)
  stays_listed(events, stop)
}

// `new_track` is the id that a `play` gives its track.
pub fn next_state(state: State, action: Action, new_track: TrackId) -> State {
  match action {
    :play(_) => :playing(new_track)
    :pause => if state is :playing(track) { :paused(track) } else { state }
    :resume => if state is :paused(track) { :playing(track) } else { state }
    :set(next) => next
  }
}

// The events have to be in order of time. All those at one instant take effect together.
pub fn run(station: Wiring, events: [Event]) -> Broadcast {
  require every at in 1..events.size { events[at - 1].time.at <= events[at].time.at }
  claim if succeeds { is_replay(station, events, result) }

  // Nothing else is refused.
  claim (fails NoEvents) == events.is_empty()
  claim (fails NothingToResume) == any at in 0..events.size { resumes_nothing(events, at) }

  proof neighbors_in_order(events)
  first = events.first() else fail NoEvents {}
  var states = List.filled(station.parts.size, State.unlogged)
  var tracks = List<Track>(), false_starts = List<TrackId>(), timeline = Timeline(first.time.at)
  for at, event in events {
    invariant are_tracks_of(events[..at], tracks)
    invariant holds_what_was_heard(station, events, timeline)
    invariant timeline.start == first.time.at and timeline.end == events[max(at - 1, 0)].time.at

    prove every moment in timeline.end.micros()..event.time.at.micros() {
      states_at(station, events, moment) == states
    } by {
      between_events(station, events, at, states, moment)
    }

    if event.time.at > timeline.end {
      heard = sound.of(station, states)
      spec before = timeline
      spec added = heard
      timeline.extend(event.time.at, heard)
      prove every moment in timeline.start.micros()..timeline.end.micros() {
        is_sound_of(station, states_at(station, events, moment), timeline.sound_at(moment))
      } by {
        sound.equal_sound_is_as_true(
          station,
          states_at(station, events, moment),
          if moment < before.end.micros() { before.sound_at(moment) } else { added },
          timeline.sound_at(moment),
        )
      }
    }

    if event.action is :set(:stopped)
        and states[event.part] is :playing(track) | :paused(track)
        and tracks[track].started == event.time.at {
      false_starts.push(track)
    }

    // The proof is slow without this.
    prove false_starts == false_starts_in(events[..at + 1])

    if event.action is :resume and states[event.part] is not :playing(_) | :paused(_) {
      fail NothingToResume { origin: event.origin }
    }

    states[event.part] = next_state(states[event.part], event.action, tracks.size)
    if event.action is :play(title) {
      tracks.push(Track { title, player: event.part, started: event.time.at, origin: event.origin })
    }

    prove every part in 0..states.size { states[part] == state_after(events[..at + 1], part) } by {
      one_more_event(events[..at], event, part)
    }
  }

  Broadcast { tracks, timeline, last_sound: sound.of(station, states), false_starts }
}
