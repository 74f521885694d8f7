// Decides which of the playlist's plays go in a return.
import ./plays { Play }
import ./replay { Track }
import ./wiring { PartId }

// Includes its start but not its end. Either may be left open.
pub data Period { start: Moment? = none, end: Moment? = none }

// A play belongs wholly to the period in which it's first heard.
fn Period.has(self, play: Play) -> Bool {
  if @start is some(start) and play.span.start < start { return false }
  if @end is some(end) and play.span.start >= end { return false }
  true
}

// Which plays are left out: those of some players, and those that were heard too briefly.
pub data Exclusions { not_music: List<PartId>, shortest: Duration }

// A period's plays. Each list is in the playlist's order.
pub data Selection {
  returned: List<Play> = [],
  not_music: List<Play> = [],
  too_short: List<Play> = [],
}

pub fn select(tracks: [Track], aired: [Play], period: Period, exclusions: Exclusions) -> Selection {
  var selected = Selection {}
  for play in aired {
    if not period.has(play) { continue }
    if exclusions.not_music.has(tracks[play.track].player) {
      selected.not_music.push(play)
    } else if play.audible < exclusions.shortest {
      selected.too_short.push(play)
    } else {
      selected.returned.push(play)
    }
  }

  selected
}
