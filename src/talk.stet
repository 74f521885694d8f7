// Finds when people spoke on air, and which tracks they spoke over.
import ./part_state { TrackId }
import ./timeline { Span, Stretch, Timeline }
import ./wiring { PartId }

// It's a talk-over if `over` has any tracks. There was then music throughout. They're in the order
// that they were first heard.
pub data Talk { span: Span, mics: List<PartId>, over: Set<TrackId> }

// A change of track doesn't end a talk-over, but a change of mics does.
fn Talk.carries_on_in(self, stretch: Stretch) -> Bool {
  @span.end == stretch.span.start
    and @mics == stretch.sound.mics
    and @over.is_empty() == stretch.sound.tracks.is_empty()
}

fn Talk.extend(edit self, stretch: Stretch) {
  claim @span == Span { start: (old @span).start, end: stretch.span.end } and @mics == old @mics
  claim every track: TrackId {
    @over.has(track) == ((old @over).has(track) or stretch.sound.tracks.has(track))
  }

  claim @over.is_empty() == ((old @over).is_empty() and stretch.sound.tracks.is_empty())

  @span.end = stretch.span.end
  @over.extend(stretch.sound.tracks)
}

// The talk includes all of this stretch, and names its mics and its tracks.
spec fn Talk.covers(self, stretch: Stretch) -> Bool {
  @span.start <= stretch.span.start
    and stretch.span.end <= @span.end
    and @mics == stretch.sound.mics
    and @over.is_empty() == stretch.sound.tracks.is_empty()
    and every track in stretch.sound.tracks { @over.has(track) }
}

spec fn is_covered(talks: [Talk], stretch: Stretch) -> Bool {
  stretch.sound.mics.is_empty() or any talk in talks { talk.covers(stretch) }
}

pub fn find(timeline: Timeline) -> List<Talk> {
  // No talk is left out, and it's called a talk-over just when there was music.
  claim every stretch in timeline.stretches { is_covered(result, stretch) }

  // The talks take no more time than mics were on air.
  claim result.sum(talk => talk.span.length().micros())
    == timeline.stretches.sum(stretch => if stretch.sound.mics.is_empty() {
      0
    } else {
      stretch.span.length().micros()
    })

  var talks = List<Talk>()
  for at, stretch in timeline.stretches {
    invariant every earlier in timeline.stretches[..at] { is_covered(talks, earlier) }

    if stretch.sound.mics.is_empty() { continue }
    if edit talks.last() is some(talk) and talk.carries_on_in(stretch) {
      talk.extend(stretch)
    } else {
      talks.push(Talk {
        span: stretch.span,
        mics: stretch.sound.mics,
        over: Set.of(stretch.sound.tracks),
      })
    }

    prove talks[talks.size - 1].covers(stretch)
  }

  talks
}
