// Joins what's proved of the timeline to what's proved of its plays.
part of report

proof fn plays_follow_the_logs(
  station: Wiring,
  events: [Event],
  broadcast: Broadcast,
  longest_dip: DipLimit,
  aired: [Play],
) {
  spec heard = broadcast.timeline

  require is_replay(station, events, broadcast)
  require are_plays_of(aired, longest_dip, (track, moment) => heard.has_track(track, moment))

  claim are_plays_of(
    aired,
    longest_dip,
    (track, moment) => is_on_air(station, events, track, moment),
  )

  prove every track: Size {
    every moment: Int {
      heard.has_track(track, moment) == is_on_air(station, events, track, moment)
    }
  } by {
    timeline.found_in_its_stretch(heard, moment)
  }
}
