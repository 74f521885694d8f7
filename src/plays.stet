// Turns the timeline into plays, which are what the station has to report.
part proofs/plays

import ./part_state { TrackId }
import ./timeline { Span, Stretch, Timeline, found_in_its_stretch }

// The span runs from when the track was first heard to when it was last heard. `audible` is that
// time without its dips.
pub data Play { track: TrackId, span: Span, audible: Duration } where 0s < audible <= span.length()

pub type DipLimit = Duration where it >= 0s, "can't be negative"

// Some plays and their audible time. Plays may overlap, so that can be more than a Duration holds.
pub data Total { plays: Size, micros: i128 }

pub fn Total.of(plays: [Play]) -> Total {
  claim result.plays == plays.size and result.micros == plays.sum(play => play.audible.micros())

  Total { plays: plays.size, micros: plays.sum(play => i128(play.audible.micros())) }
}

pub spec fn credited_micros(plays: [Play], track: Int) -> Int {
  plays.sum(play => if play.track == track { play.audible.micros() } else { 0 })
}

pub spec fn heard_micros(stretches: [Stretch], track: TrackId) -> Int {
  stretches.sum(stretch => if stretch.sound.tracks.has(track) {
    stretch.span.length().micros()
  } else {
    0
  })
}

spec fn no_dip_splits(plays: [Play], longest_dip: Duration) -> Bool {
  every later in 0..plays.size {
    every earlier in 0..later {
      if plays[earlier].track == plays[later].track {
        plays[later].span.start - plays[earlier].span.end > longest_dip
      }
    }
  }
}

// A play begins and ends with its track on air, and has no gap that's longer than a dip. It's
// credited with just the moments in between at which the track was on air.
pub spec fn is_true_play(
  play: Play,
  longest_dip: Duration,
  is_on_air: fn(TrackId, Int) -> Bool,
) -> Bool {
  (start, end) = (play.span.start.micros(), play.span.end.micros())
  is_on_air(play.track, start)
    and is_on_air(play.track, end - 1)
    and (every moment in start..end {
      any back in moment..end {
        back - moment <= longest_dip.micros() and is_on_air(play.track, back)
      }
    })
    and play.audible.micros()
      == range_list(start, end).count(moment => is_on_air(play.track, moment))
}

pub spec fn is_reported(plays: [Play], track: TrackId, moment: Int) -> Bool {
  any play in plays { play.track == track and play.span.has(moment) }
}

// Every play is true, nothing that was on air is left out, and a brief dip never splits a play.
pub spec fn are_plays_of(
  plays: [Play],
  longest_dip: Duration,
  is_on_air: fn(TrackId, Int) -> Bool,
) -> Bool {
  (every play in plays { is_true_play(play, longest_dip, is_on_air) })
    and (every track: TrackId {
      every moment: Int {
        if is_on_air(track, moment) { is_reported(plays, track, moment) }
      }
    })
    and no_dip_splits(plays, longest_dip)
}

// The plays so far, and the position of each track's latest one.
type Tally {
  timeline: ProofOnly<Timeline>,
  longest_dip: DipLimit,
  plays: List<Play> = [],
  latest: Map<TrackId, Size> = Map(),
}
  claim no_dip_splits(@plays, @longest_dip)
  claim every play in @plays { is_true_in(@timeline, play, @longest_dip) }
  claim every track, at in @latest { at < @plays.size and @plays[at].track == track }
  claim every at, play in @plays { @latest.get(play.track) is some(last) and at <= last }

fn Tally.add(edit self, track: TrackId, heard: Span) {
  proved require is_heard_throughout(@timeline, track, heard)
  proved require is_reported_until(@timeline, @plays, track, heard.start.micros())
  claim is_reported_until(@timeline, @plays, track, heard.end.micros())
  claim keeps_plays(old @plays, @plays)
  claim @longest_dip == old @longest_dip and @timeline == old @timeline
  claim every other: TrackId {
    credited_micros(@plays, other)
      == credited_micros(old @plays, other)
        + if other == track { heard.length().micros() } else { 0 }
  }

  spec before = @plays
  if @latest.get(track) is some(at) and heard.start - @plays[at].span.end <= @longest_dip {
    prove every play in @plays {
      if play.track == track { play.span.end <= @plays[at].span.end }
    }

    @plays[at] = @plays[at].continued(heard)
    proof continued_play_is_true(@timeline, before[at], heard, @plays[at], @longest_dip)
    prove every moment in heard.start.micros()..heard.end.micros() {
      @plays[at].span.has(moment) and is_reported(@plays, track, moment)
    }
  } else {
    @latest[track] = @plays.size
    @plays.push(Play { track, span: heard, audible: heard.length() })
    proof new_play_is_true(@timeline, @plays[before.size], @longest_dip)
    prove every moment in heard.start.micros()..heard.end.micros() {
      @plays[before.size].span.has(moment) and is_reported(@plays, track, moment)
    }
  }

  proof still_reported(@timeline, before, @plays, track, heard.start.micros())
}

fn Play.continued(self, heard: Span) -> Play {
  require @span.end <= heard.start

  Play { track: @track, span: Span { ..@span, end: heard.end }, audible: @audible + heard.length() }
}

// Returns the plays in the order that they began. A track that comes back within `longest_dip`
// carries on its play, whatever interrupted it.
pub fn find(timeline: Timeline, longest_dip: DipLimit) -> List<Play> {
  // Plays begin and end just where their tracks did. A brief dip never turns one play into two, and
  // none bridges a longer gap.
  claim are_plays_of(result, longest_dip, (track, moment) => timeline.has_track(track, moment))

  // Each track gets just the time for which it was heard, whatever else was on air.
  claim every track: TrackId {
    credited_micros(result, track) == heard_micros(timeline.stretches, track)
  }

  var tally = Tally { timeline: proof_only(timeline), longest_dip }
  prove every track: TrackId {
    every moment: Int {
      if timeline.has_track(track, moment) {
        timeline.start.micros() <= moment < timeline.end.micros()
      }
    }
  }

  for stretch in timeline.stretches {
    prove every moment in stretch.span.start.micros()..stretch.span.end.micros() {
      timeline.sound_at(moment) == stretch.sound
    } by {
      found_in_its_stretch(timeline, moment)
    }

    tally.add_stretch(stretch)
  }

  tally.plays
}

fn Tally.add_stretch(edit self, stretch: Stretch) {
  proved require every moment in stretch.span.start.micros()..stretch.span.end.micros() {
    @timeline.sound_at(moment) == stretch.sound
  }

  proved require every track: TrackId {
    is_reported_until(@timeline, @plays, track, stretch.span.start.micros())
  }

  claim every track: TrackId {
    is_reported_until(@timeline, @plays, track, stretch.span.end.micros())
  }

  claim @longest_dip == old @longest_dip and @timeline == old @timeline
  claim every track: TrackId {
    credited_micros(@plays, track)
      == credited_micros(old @plays, track)
        + if stretch.sound.tracks.has(track) { stretch.span.length().micros() } else { 0 }
  }

  for at, heard in stretch.sound.tracks {
    invariant every track: TrackId {
      is_reported_until(@timeline, @plays, track, stretch.span.start.micros())
    }

    invariant every track in stretch.sound.tracks[..at] {
      is_reported_until(@timeline, @plays, track, stretch.span.end.micros())
    }

    // A track that was listed twice would otherwise be credited twice.
    if not stretch.sound.tracks[..at].has(heard) { @add(heard, stretch.span) }
  }
}
