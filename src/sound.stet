// What listeners hear at one moment.
part proofs/sound

import ./blame { CutOff }
import ./open_paths { has_open_path }
import ./part_state { State, TrackId }
import ./wiring { PartId, Wiring }

pub data Sound {
  tracks: List<TrackId> = [],
  mics: List<PartId> = [],
  cut_off: List<CutOff> = [],  // Only filled in for a silence.
}

pub fn Sound.is_silent(self) -> Bool { @tracks.is_empty() and @mics.is_empty() }

// They differ at most in the order of a cause's blockers.
pub spec fn are_alike(a: Sound, b: Sound) -> Bool {
  a.tracks == b.tracks
    and a.mics == b.mics
    and a.cut_off.size == b.cut_off.size
    and every at, cut_off in a.cut_off { blame.are_alike(cut_off, b.cut_off[at]) }
}

// The same sources are heard, or the silence has the same causes.
pub fn Sound.is_same_as(self, other: Sound) -> Bool {
  claim if result { are_alike(self, other) }

  @tracks == other.tracks
    and @mics == other.mics
    and @cut_off.size == other.cut_off.size
    and every at, cut_off in @cut_off { cut_off.is_same_cause(other.cut_off[at]) }
}

// A source is heard if, and only if, it is running and has an open path to the stream.
pub spec fn is_track_heard(station: Wiring, states: [State], track: TrackId) -> Bool {
  any part in 0..states.size {
    states[part] == :playing(track) and has_open_path(station, states, part)
  }
}

pub spec fn is_mic_heard(station: Wiring, states: [State], part: PartId) -> Bool {
  part < states.size and states[part] is :on and has_open_path(station, states, part)
}

pub spec fn is_sound_of(station: Wiring, states: [State], heard: Sound) -> Bool {
  (every track: TrackId {
    heard.tracks.has(track) == is_track_heard(station, states, track)
  })
    and (every part: PartId { heard.mics.has(part) == is_mic_heard(station, states, part) })
    and if heard.tracks.is_empty() and heard.mics.is_empty() {
      blame.explains_silence(station, states, heard.cut_off)
    }
}

pub fn of(station: Wiring, states: [State]) -> Sound {
  require states.size == station.parts.size
  claim is_sound_of(station, states, result)

  is_connected = open_paths.connected(station, states)
  var tracks = List<TrackId>(), mics = List<PartId>()
  for part, state in states {
    if not is_connected[part] { continue }
    if state is :playing(track) { tracks.push(track) }
    if state is :on { mics.push(part) }
  }

  heard = Sound { tracks, mics }
  if heard.is_silent() { Sound { cut_off: blame.cut_off_sources(station, states) } } else { heard }
}
