// Decides which of the playlist's plays go in a return.
import ./plays { Play }

// Includes its start but not its end. Either may be left open.
pub data Period { start: Moment? = none, end: Moment? = none }

// A play belongs wholly to the period in which it's first heard.
pub fn Period.has(self, play: Play) -> Bool {
  if @start is some(start) and play.span.start < start { return false }
  if @end is some(end) and play.span.start >= end { return false }
  true
}
