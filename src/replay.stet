// Replays events through the wiring, to find what was on the stream at each moment.
part proofs/replay

import ./logs { Event, Origin, is_in_time_order }
import ./part_state { TrackId }
import ./playhead { Playhead, starts, state_after, states_at }
import ./sound { Sound, is_sound_of }
import ./timeline { Timeline }
import ./wiring { PartId, Wiring }

// `started` and `origin` are those of its `play` event.
pub data Track { title: Text, player: PartId, started: Moment, origin: Origin }

pub data Broadcast {
  tracks: List<Track>,  // Indexed by TrackId. It has previews too.
  timeline: Timeline,
  last_sound: Sound,            // What was still on air after the last event.
  false_starts: List<TrackId>,  // Stopped at the time of their `play`, in the order of the stops.
}

pub data NoEvents {}

// Something began to play, but the logs don't say what, so it can't be reported.
pub data NothingToResume { origin: Origin }

// The logs put this track on air at this moment. They say nothing of the time after their last
// event.
pub spec fn is_on_air(station: Wiring, events: [Event], track: TrackId, moment: Int) -> Bool {
  last = events.last() else return false
  events[0].time.at.micros() <= moment < last.time.at.micros()
    and sound.is_track_heard(station, states_at(station, events, moment), track)
}

pub spec fn resumes_nothing(events: [Event], at: Int) -> Bool {
  0 <= at < events.size
    and events[at].action is :resume
    and state_after(events[..at], events[at].part) is not :playing(_) | :paused(_)
}

// The track that the next event ends, if that's a `stop` with the same time as the track's `play`.
spec fn false_start(earlier: [Event], next: Event) -> TrackId? {
  :playing(track) | :paused(track) = state_after(earlier, next.part) else return none
  play = try starts(earlier).get(track)
  if next.action is :set(:stopped) and next.time.at == play.time.at { track } else { none }
}

pub spec fn false_starts_in(events: [Event]) -> [TrackId] {
  last = events.last() else return []
  earlier = events[..events.size - 1]
  track = false_start(earlier, last) else return false_starts_in(earlier)
  false_starts_in(earlier) + [track]
}

// Each track has the title, the player, the time and the origin of the event that started it.
pub spec fn are_tracks_of(events: [Event], tracks: [Track]) -> Bool {
  tracks.size == starts(events).size and every id, start in starts(events) {
    start.action == :play(tracks[id].title)
      and start.part == tracks[id].player
      and start.time.at == tracks[id].started
      and start.origin == tracks[id].origin
  }
}

// The timeline runs from the first event to the last, and holds what was heard at every moment.
pub spec fn is_replay(station: Wiring, events: [Event], broadcast: Broadcast) -> Bool {
  timeline = broadcast.timeline
  not events.is_empty()
    and timeline.start == events[0].time.at
    and timeline.end == events[events.size - 1].time.at
    and holds_what_was_heard(station, events, timeline)
    and is_sound_of(
      station,
      states_at(station, events, timeline.end.micros()),
      broadcast.last_sound,
    )
    and are_tracks_of(events, broadcast.tracks)
    and broadcast.false_starts == false_starts_in(events)
}

pub spec fn holds_what_was_heard(station: Wiring, events: [Event], timeline: Timeline) -> Bool {
  every moment in timeline.start.micros()..timeline.end.micros() {
    is_sound_of(station, states_at(station, events, moment), timeline.sound_at(moment))
  }
}

// No track is started and stopped at the same time unnoticed, whatever else happens in between.
pub proof fn no_false_start_is_missed(events: [Event], play: Int, stop: Int) {
  require 0 <= play < stop < events.size
  require events[play].action is :play(_), events[stop].action is :set(:stopped)
  require events[play].part == events[stop].part, events[play].time.at == events[stop].time.at
  require every between in play + 1..stop {
    events[between].part != events[play].part or events[between].action is :pause | :resume
  }

  claim any track in false_starts_in(events) { starts(events).get(track) == events[play] }

  stop_is_false_start(events, play, stop)
  stays_listed(events, stop)
}

// The events have to be in order of time. All those at one instant take effect together.
pub fn run(station: Wiring, events: [Event]) -> Broadcast {
  require every at in 1..events.size { events[at - 1].time.at <= events[at].time.at }
  claim if succeeds { is_replay(station, events, result) }

  // Nothing else is refused.
  claim (fails NoEvents) == events.is_empty()
  claim (fails NothingToResume) == any at in 0..events.size { resumes_nothing(events, at) }

  first = events.first() else fail NoEvents {}
  var head = Playhead(station, events)
  var tracks = List<Track>(), false_starts = List<TrackId>(), timeline = Timeline(first.time.at)
  for at, event in events {
    invariant head.station == station and head.events == events and head.done == at
    invariant are_tracks_of(events[..at], tracks)
    invariant holds_what_was_heard(station, events, timeline)
    invariant timeline.start == first.time.at and timeline.end == events[max(at - 1, 0)].time.at

    if head.steady_span() is some(span) {
      heard = sound.of(station, head.states)
      spec added = heard
      timeline.extend(span.end, heard)

      // The timeline may carry on an earlier sound, whose blockers are in another order.
      prove every moment in span.start.micros()..span.end.micros() {
        is_sound_of(station, head.states, timeline.sound_at(moment))
      } by {
        sound.alike_sound_is_as_true(station, head.states, added, timeline.sound_at(moment))
      }
    }

    if event.action is :set(:stopped)
        and head.states[event.part] is :playing(track) | :paused(track)
        and tracks[track].started == event.time.at {
      false_starts.push(track)
    }

    // The proof is slow without this.
    prove false_starts == false_starts_in(events[..at + 1])

    if event.action is :resume and head.states[event.part] is not :playing(_) | :paused(_) {
      fail NothingToResume { origin: event.origin }
    }

    if event.action is :play(title) {
      tracks.push(Track { title, player: event.part, started: event.time.at, origin: event.origin })
    }

    head.advance()
  }

  Broadcast { tracks, timeline, last_sound: sound.of(station, head.states), false_starts }
}
