// Decides which of the playlist's plays go in a return.
part proofs/selection

import ./plays { Play, are_plays_of }
import ./replay { Track }
import ./timeline { Span, Timeline }
import ./wiring { PartId }

// Includes its start but not its end. Either may be left open.
pub data Period { start: Moment? = none, end: Moment? = none }

// A play belongs wholly to the period in which it's first heard.
fn Period.has(self, play: Play) -> Bool {
  if @start is some(start) and play.span.start < start { return false }
  if @end is some(end) and play.span.start >= end { return false }
  true
}

pub spec fn Period.has_moment(self, moment: Int) -> Bool {
  (if @start is some(start) { start.micros() <= moment })
    and if @end is some(end) { moment < end.micros() }
}

pub fn Period.overlaps(self, span: Span) -> Bool {
  claim result == any moment in span.start.micros()..span.end.micros() { @has_moment(moment) }

  (start, end) = (max(span.start, @start else span.start), min(span.end, @end else span.end))
  prove if start < end { @has_moment(start.micros()) }

  start < end
}

// Which plays are left out: those of some players, and those that were heard too briefly.
pub data Exclusions { not_music: List<PartId>, shortest: Duration }

// A period's plays. Each list is in the playlist's order.
pub data Selection {
  returned: List<Play> = [],
  not_music: List<Play> = [],
  too_short: List<Play> = [],
}

spec fn begins_in(period: Period, play: Play) -> Bool {
  (if period.start is some(start) { start <= play.span.start })
    and if period.end is some(end) { play.span.start < end }
}

spec fn is_music(tracks: [Track], exclusions: Exclusions, play: Play) -> Bool {
  tracks.get(play.track) is some(track) and not exclusions.not_music.has(track.player)
}

// Each list has just the period's plays of its kind, whole and in order.
pub spec fn is_selection(
  tracks: [Track],
  aired: [Play],
  period: Period,
  exclusions: Exclusions,
  selected: Selection,
) -> Bool {
  own = aired.filter(play => begins_in(period, play))
  music = own.filter(play => is_music(tracks, exclusions, play))
  selected.not_music == own.filter(play => not is_music(tracks, exclusions, play))
    and selected.too_short == music.filter(play => play.audible < exclusions.shortest)
    and selected.returned == music.filter(play => play.audible >= exclusions.shortest)
}

pub fn select(tracks: [Track], aired: [Play], period: Period, exclusions: Exclusions) -> Selection {
  claim is_selection(tracks, aired, period, exclusions, result)

  var selected = Selection {}
  for play in aired {
    if not period.has(play) { continue }
    if exclusions.not_music.has(tracks[play.track].player) {
      selected.not_music.push(play)
    } else if play.audible < exclusions.shortest {
      selected.too_short.push(play)
    } else {
      selected.returned.push(play)
    }
  }

  selected
}

// Each period ends just where the next begins.
spec fn are_back_to_back(periods: [Period]) -> Bool {
  (every period in periods {
    if period.start is some(start) and period.end is some(end) { start < end }
  })
    and every at in 1..periods.size {
      periods[at].start is not none and periods[at].start == periods[at - 1].end
    }
}

spec fn cover(periods: [Period], timeline: Timeline) -> Bool {
  periods.first() is some(first)
    and periods.last() is some(last)
    and (if first.start is some(start) { start <= timeline.start })
    and if last.end is some(end) { timeline.end <= end }
}

// Adds up something about all of the plays that are returned or counted as left out.
spec fn accounted_for(selections: [Selection], amount: fn(Play) -> Int) -> Int {
  selections.sum(selected => {
    selected.returned.sum(amount) + selected.not_music.sum(amount) + selected.too_short.sum(amount)
  })
}

// Over back-to-back periods that cover the logs, no play and no second is lost, counted twice or
// made up.
pub proof fn periods_add_up_to_the_playlist(
  timeline: Timeline,
  longest_dip: Duration,
  tracks: [Track],
  aired: [Play],
  exclusions: Exclusions,
  periods: [Period],
  selections: [Selection],
  any_play: Play,
) {
  require are_plays_of(aired, longest_dip, (track, moment) => timeline.has_track(track, moment))
  require are_back_to_back(periods), cover(periods, timeline), selections.size == periods.size
  require every at, period in periods {
    is_selection(tracks, aired, period, exclusions, selections[at])
  }

  claim accounted_for(selections, play => Int(play == any_play))
    == aired.count(play => play == any_play)
  claim accounted_for(selections, play => play.audible.micros())
    == aired.sum(play => play.audible.micros())

  plays_begin_in_the_timeline(timeline, longest_dip, aired)
  periods_join(tracks, aired, exclusions, periods, selections, play => Int(play == any_play))
  periods_join(tracks, aired, exclusions, periods, selections, play => play.audible.micros())
}
