// Replays events through the wiring, to find what was on the stream at each moment.
import ./logs { Event, Origin }
import ./routing { State }
import ./sound { Sound }
import ./timeline { Timeline }
import ./wiring { PartId, Wiring }

pub data Track { title: Text, player: PartId }

pub data Broadcast {
  tracks: List<Track>,  // Indexed by TrackId. It has previews too.
  timeline: Timeline,
  last_sound: Sound,  // What was still on air after the last event.
}

pub data NoEvents {}

// Something began to play, but the logs don't say what, so it can't be reported.
pub data NothingToResume { origin: Origin }

fn next_state(state: State, event: Event, edit tracks: List<Track>) -> State {
  match event.action {
    :play(title) => {
      tracks.push(Track { title, player: event.part })
      :playing(tracks.size - 1)
    }
    :pause => if state is :playing(track) { :paused(track) } else { state }
    :resume => match state {
      :paused(track) | :playing(track) => :playing(track)
      else => fail NothingToResume { origin: event.origin }
    }
    :set(next) => next
  }
}

// The events have to be in order of time. All those at one instant take effect together.
pub fn run(station: Wiring, events: [Event]) -> Broadcast {
  require every at in 1..events.size { events[at - 1].at <= events[at].at }

  first = events.first() else fail NoEvents {}
  var states = List.filled(station.parts.size, State.unlogged)
  var tracks = List<Track>(), timeline = Timeline(first.at)
  for event in events {
    if event.at > timeline.end { timeline.extend(event.at, sound.of(station, states)) }
    states[event.part] = next_state(states[event.part], event, edit tracks)
  }

  Broadcast { tracks, timeline, last_sound: sound.of(station, states) }
}
