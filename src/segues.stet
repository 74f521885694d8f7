// Finds the segues, which are the brief gaps between one play and the next.
import ./plays { Play }
import ./timeline { Span, Timeline }

// Each stretch that's in a segue gives the whole segue, by the stretch's start. A segue has several
// stretches if the cause of its silence changes.
pub type Segues = Map<Moment, Span>

pub fn find(timeline: Timeline, aired: [Play], longest: Duration) -> Segues {
  var segues = Segues()
  if longest == 0s { return segues }  // No gap is so short, so the default costs nothing.

  starts = Set.of(aired.map(play => play.span.start))
  ends = Set.of(aired.map(play => play.span.end))
  for run in timeline.stretches.chunks_by(stretch => stretch.sound.is_silent()) {
    if not run[0].sound.is_silent() { continue }
    gap = Span { start: run[0].span.start, end: run[run.size - 1].span.end }
    if gap.length() <= longest and ends.has(gap.start) and starts.has(gap.end) {
      for stretch in run { segues[stretch.span.start] = gap }
    }
  }

  segues
}
