// Finds when people spoke on air, and which tracks they spoke over.
import ./routing { TrackId }
import ./timeline { Span, Stretch, Timeline }
import ./wiring { PartId }

// It's a talk-over if `over` has any tracks. There was then music throughout.
pub data Talk { span: Span, mics: List<PartId>, over: List<TrackId> }

// A change of track doesn't end a talk-over, but a change of mics does.
fn Talk.carries_on_in(self, stretch: Stretch) -> Bool {
  @span.end == stretch.span.start
    and @mics == stretch.sound.mics
    and @over.is_empty() == stretch.sound.tracks.is_empty()
}

pub fn find(timeline: Timeline) -> List<Talk> {
  var talks = List<Talk>()
  for stretch in timeline.stretches {
    if stretch.sound.mics.is_empty() { continue }
    if edit talks.last() is some(talk) and talk.carries_on_in(stretch) {
      talk.span.end = stretch.span.end
      for track in stretch.sound.tracks { talk.over.push_unique(track) }
    } else {
      talks.push(Talk { span: stretch.span, mics: stretch.sound.mics, over: stretch.sound.tracks })
    }
  }

  talks
}
