// Turns the timeline into plays, which are what the station has to report.
import ./routing { TrackId }
import ./timeline { Span, Stretch, Timeline }

// The span runs from when the track was first heard to when it was last heard. `audible` is that
// time without its dips.
pub data Play { track: TrackId, span: Span, audible: Duration } where 0s < audible <= span.length()

pub type DipLimit = Duration where it >= 0s, "can't be negative"

pub spec fn credited_micros(plays: [Play], track: Int) -> Int {
  plays.sum(play => if play.track == track { play.audible.micros() } else { 0 })
}

pub spec fn heard_micros(stretches: [Stretch], track: TrackId) -> Int {
  stretches.sum(stretch => if stretch.sound.tracks.has(track) {
    stretch.span.length().micros()
  } else {
    0
  })
}

pub spec fn no_dip_splits(plays: [Play], longest_dip: Duration) -> Bool {
  every later in 0..plays.size {
    every earlier in 0..later {
      if plays[earlier].track == plays[later].track {
        plays[later].span.start - plays[earlier].span.end > longest_dip
      }
    }
  }
}

// The plays so far, and the position of each track's latest one.
type Tally { longest_dip: DipLimit, plays: List<Play> = [], latest: Map<TrackId, Size> = Map() }
  claim no_dip_splits(@plays, @longest_dip)
  claim every track, at in @latest { at < @plays.size and @plays[at].track == track }
  claim every at, play in @plays { @latest.get(play.track) is some(last) and at <= last }

fn Tally.add(edit self, track: TrackId, heard: Span) {
  claim @longest_dip == old @longest_dip
  claim every other: TrackId {
    credited_micros(@plays, other)
      == credited_micros(old @plays, other)
        + if other == track { heard.length().micros() } else { 0 }
  }

  if @latest.get(track) is some(at) and heard.start - @plays[at].span.end <= @longest_dip {
    @plays[at] = @plays[at].continued(heard)
  } else {
    @latest[track] = @plays.size
    @plays.push(Play { track, span: heard, audible: heard.length() })
  }
}

fn Play.continued(self, heard: Span) -> Play {
  require @span.end <= heard.start

  Play { track: @track, span: Span { ..@span, end: heard.end }, audible: @audible + heard.length() }
}

// Returns the plays in the order that they began. A track that comes back within `longest_dip`
// carries on its play, whatever interrupted it.
pub fn find(timeline: Timeline, longest_dip: DipLimit) -> List<Play> {
  // A brief dip never turns one play into two.
  claim no_dip_splits(result, longest_dip)

  // Each track gets just the time for which it was heard, whatever else was on air.
  claim every track: TrackId {
    credited_micros(result, track) == heard_micros(timeline.stretches, track)
  }

  var tally = Tally { longest_dip }
  for stretch in timeline.stretches { tally.add_stretch(stretch) }

  tally.plays
}

fn Tally.add_stretch(edit self, stretch: Stretch) {
  claim @longest_dip == old @longest_dip
  claim every track: TrackId {
    credited_micros(@plays, track)
      == credited_micros(old @plays, track)
        + if stretch.sound.tracks.has(track) { stretch.span.length().micros() } else { 0 }
  }

  for at, heard in stretch.sound.tracks {
    // A track that was listed twice would otherwise be credited twice.
    if not stretch.sound.tracks[..at].has(heard) { @add(heard, stretch.span) }
  }
}
