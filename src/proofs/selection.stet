// Why back-to-back periods account for the same plays as one long period.
part of selection

proof fn plays_begin_in_the_timeline(timeline: Timeline, longest_dip: Duration, aired: [Play]) {
  require are_plays_of(aired, longest_dip, (track, moment) => timeline.has_track(track, moment))
  claim every play in aired { timeline.start <= play.span.start < timeline.end }
}

spec fn amount_in(aired: [Play], period: Period, amount: fn(Play) -> Int) -> Int {
  aired.sum(play => if begins_in(period, play) { amount(play) } else { 0 })
}

proof fn one_period(
  tracks: [Track],
  aired: [Play],
  period: Period,
  exclusions: Exclusions,
  selected: Selection,
  amount: fn(Play) -> Int,
) {
  require is_selection(tracks, aired, period, exclusions, selected)
  claim accounted_for([selected], amount) == amount_in(aired, period, amount)
}

proof fn periods_join(
  tracks: [Track],
  aired: [Play],
  exclusions: Exclusions,
  periods: [Period],
  selections: [Selection],
  amount: fn(Play) -> Int,
) {
  require are_back_to_back(periods), selections.size == periods.size > 0
  require every at, period in periods {
    is_selection(tracks, aired, period, exclusions, selections[at])
  }

  spec last = periods.size - 1
  spec whole = Period { start: periods[0].start, end: periods[last].end }
  claim accounted_for(selections, amount) == amount_in(aired, whole, amount)
  claim if whole.start is some(start) and whole.end is some(end) { start < end }

  one_period(tracks, aired, periods[last], exclusions, selections[last], amount)
  if last > 0 {
    periods_join(tracks, aired, exclusions, periods[..last], selections[..last], amount)
  }
}
