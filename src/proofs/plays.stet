// Why adding one stretch at a time gives true plays, and leaves nothing out.
part of plays

spec fn is_true_in(timeline: Timeline, play: Play, longest_dip: Duration) -> Bool {
  is_true_play(play, longest_dip, (track, moment) => timeline.has_track(track, moment))
}

spec fn is_heard_throughout(timeline: Timeline, track: TrackId, span: Span) -> Bool {
  every moment in span.start.micros()..span.end.micros() { timeline.has_track(track, moment) }
}

spec fn is_reported_until(timeline: Timeline, plays: [Play], track: TrackId, end: Int) -> Bool {
  every moment: Int {
    if moment < end and timeline.has_track(track, moment) { is_reported(plays, track, moment) }
  }
}

// Plays only grow longer.
spec fn keeps_plays(before: [Play], after: [Play]) -> Bool {
  before.size <= after.size and every at, play in before {
    after[at].track == play.track
      and after[at].span.start == play.span.start
      and play.span.end <= after[at].span.end
  }
}

proof fn still_reported(
  timeline: Timeline,
  before: [Play],
  after: [Play],
  track: TrackId,
  end: Int,
) {
  require keeps_plays(before, after), is_reported_until(timeline, before, track, end)
  claim is_reported_until(timeline, after, track, end)
}

proof fn new_play_is_true(timeline: Timeline, play: Play, longest_dip: DipLimit) {
  require is_heard_throughout(timeline, play.track, play.span), play.audible == play.span.length()
  claim is_true_in(timeline, play, longest_dip)
}

proof fn continued_play_is_true(
  timeline: Timeline,
  play: Play,
  heard: Span,
  longer: Play,
  longest_dip: DipLimit,
) {
  require is_true_in(timeline, play, longest_dip), is_heard_throughout(timeline, play.track, heard)
  require play.span.end <= heard.start, heard.start - play.span.end <= longest_dip
  require every moment in play.span.end.micros()..heard.start.micros() {
    not timeline.has_track(play.track, moment)
  }

  require longer.track == play.track,
    longer.span.start == play.span.start,
    longer.span.end == heard.end
  require longer.audible == play.audible + heard.length()
  claim is_true_in(timeline, longer, longest_dip)

  (start, left, back, end) =
    (play.span.start.micros(), play.span.end.micros(), heard.start.micros(), heard.end.micros())
  prove range_list(left, back).count(moment => timeline.has_track(play.track, moment)) == 0
  prove range_list(back, end).count(moment => timeline.has_track(play.track, moment)) == end - back
  prove range_list(start, end)
    == range_list(start, left) + range_list(left, back) + range_list(back, end)
}
