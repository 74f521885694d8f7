// Totals for the whole broadcast.
import ./timeline { Stretch, Timeline, lengths_count_moments }

pub data Airtime {
  music: Duration = 0s,
  overlap: Duration = 0s,    // The part of `music` with more than one track.
  talk_over: Duration = 0s,  // The part of `music` with a mic.
  talk: Duration = 0s,       // A mic with no music.
  silence: Duration = 0s,
}

pub spec fn music_micros(stretches: [Stretch]) -> Int {
  stretches.sum(stretch => if stretch.sound.tracks.size > 0 {
    stretch.span.length().micros()
  } else {
    0
  })
}

pub spec fn silent_micros(stretches: [Stretch]) -> Int {
  stretches.sum(stretch => if stretch.sound.tracks.size + stretch.sound.mics.size == 0 {
    stretch.span.length().micros()
  } else {
    0
  })
}

pub spec fn talk_over_micros(stretches: [Stretch]) -> Int {
  stretches.sum(stretch => if stretch.sound.tracks.size > 0 and stretch.sound.mics.size > 0 {
    stretch.span.length().micros()
  } else {
    0
  })
}

pub fn total(timeline: Timeline) -> Airtime {
  // Music counts once, however many tracks are on air.
  claim result.music.micros() == music_micros(timeline.stretches)

  // Silence is the time with no track and no mic.
  claim result.silence.micros() == silent_micros(timeline.stretches)

  // Talk over music is the time with both a track and a mic.
  claim result.talk_over.micros() == talk_over_micros(timeline.stretches)

  // The same holds moment by moment, which is how replay.run's claim is worded.
  claim result.music.micros() == timeline.count_moments(heard => heard.tracks.size > 0) by {
    lengths_count_moments(timeline, heard => heard.tracks.size > 0)
  }

  claim result.silence.micros()
      == timeline.count_moments(heard => heard.tracks.size + heard.mics.size == 0) by {
    lengths_count_moments(timeline, heard => heard.tracks.size + heard.mics.size == 0)
  }

  // No second is lost or counted twice.
  claim result.music.micros() + result.talk.micros() + result.silence.micros()
    == timeline.end.micros() - timeline.start.micros()

  var airtime = Airtime {}
  for at, stretch in timeline.stretches {
    invariant airtime.music.micros() == music_micros(timeline.stretches[..at])
    invariant airtime.silence.micros() == silent_micros(timeline.stretches[..at])
    invariant airtime.talk_over.micros() == talk_over_micros(timeline.stretches[..at])
    invariant airtime.music >= 0s and airtime.talk >= 0s and airtime.silence >= 0s
    invariant airtime.music.micros() + airtime.talk.micros() + airtime.silence.micros()
      == if at == 0 {
        0
      } else {
        timeline.stretches[at - 1].span.end.micros() - timeline.start.micros()
      }

    length = stretch.span.length()
    has_talk = not stretch.sound.mics.is_empty()
    if not stretch.sound.tracks.is_empty() {
      airtime.music += length
      if stretch.sound.tracks.size > 1 { airtime.overlap += length }
      if has_talk { airtime.talk_over += length }
    } else if has_talk {
      airtime.talk += length
    } else {
      airtime.silence += length
    }
  }

  airtime
}
