// Finds the segues, which are the brief gaps between one play and the next.
import ./plays { Play }
import ./timeline { Span, Stretch, Timeline, stretches_are_in_order }

// Each stretch that's in a segue gives the whole segue, by the stretch's start. A segue has several
// stretches if the cause of its silence changes.
pub type Segues = Map<Moment, Span>

spec fn is_heard(stretch: Stretch) -> Bool {
  stretch.sound.tracks.size + stretch.sound.mics.size > 0
}

// Nothing is heard in the stretches `first..next`, and something is on each side of them.
spec fn is_gap(stretches: [Stretch], first: Int, next: Int, gap: Span) -> Bool {
  0 < first < next < stretches.size
    and gap.start == stretches[first].span.start
    and gap.end == stretches[next].span.start
    and is_heard(stretches[first - 1])
    and is_heard(stretches[next])
    and every at in first..next { not is_heard(stretches[at]) }
}

spec fn is_segue(aired: [Play], longest: Duration, gap: Span) -> Bool {
  gap.end - gap.start <= longest
    and (any play in aired { play.span.end == gap.start })
    and any play in aired { play.span.start == gap.end }
}

// Every stretch of the segues that end before stretch `until` has its segue.
spec fn has_segues_until(
  stretches: [Stretch],
  aired: [Play],
  longest: Duration,
  found: Segues,
  until: Int,
) -> Bool {
  every next in 0..until {
    every first in 0..next {
      every gap: Span {
        if is_gap(stretches, first, next, gap) and is_segue(aired, longest, gap) {
          every at in first..next { found.get(stretches[at].span.start) == gap }
        }
      }
    }
  }
}

spec fn has_only_segues(
  stretches: [Stretch],
  aired: [Play],
  longest: Duration,
  found: Segues,
) -> Bool {
  every start, gap in found {
    gap.start <= start < gap.end
      and is_segue(aired, longest, gap)
      and any next in 0..stretches.size {
        any first in 0..next { is_gap(stretches, first, next, gap) }
      }
  }
}

pub spec fn are_segues_of(
  timeline: Timeline,
  aired: [Play],
  longest: Duration,
  found: Segues,
) -> Bool {
  has_segues_until(timeline.stretches, aired, longest, found, timeline.stretches.size)
    and has_only_segues(timeline.stretches, aired, longest, found)
}

pub fn find(timeline: Timeline, aired: [Play], longest: Duration) -> Segues {
  claim are_segues_of(timeline, aired, longest, result)

  // Dead air is never taken for a segue, nor is any part of it.
  claim every stretch in timeline.stretches {
    if result.get(stretch.span.start) is some(gap) {
      not is_heard(stretch) and stretch.span.end <= gap.end and gap.length() <= longest
    }
  }

  var segues = Segues()
  if longest == 0s { return segues }  // No gap is so short, so the default costs nothing.

  starts = Set.of(aired.map(play => play.span.start))
  ends = Set.of(aired.map(play => play.span.end))
  stretches = timeline.stretches
  proof stretches_are_in_order(timeline)
  var first = 0  // The stretch after the last one that was heard.
  for next, stretch in stretches {
    invariant 0 <= first <= next and (first == 0 or is_heard(stretches[first - 1]))
    invariant every at in first..next { not is_heard(stretches[at]) }
    invariant has_segues_until(stretches, aired, longest, segues, next)
    invariant has_only_segues(stretches, aired, longest, segues)

    if stretch.sound.is_silent() { continue }
    if 0 < first < next {
      gap = Span { start: stretches[first].span.start, end: stretch.span.start }
      prove is_gap(stretches, first, next, gap)
      if gap.length() <= longest and ends.has(gap.start) and starts.has(gap.end) {
        for at in first..next {
          invariant every done in first..at { segues.get(stretches[done].span.start) == gap }
          invariant has_segues_until(stretches, aired, longest, segues, next)
          invariant has_only_segues(stretches, aired, longest, segues)

          segues[stretches[at].span.start] = gap
        }
      }
    }

    first = next + 1
  }

  segues
}
