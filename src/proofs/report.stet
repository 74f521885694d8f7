// Why the playlist still has its plays and its dead air once the segues are folded away.
part of report

proof fn folding_keeps_other_rows(rows: [Row], found: Segues, folded: [Row]) {
  require is_folded(rows, found, folded)
  claim folded.count(row => row.kind is :music) == rows.count(row => row.kind is :music)
  claim every row in rows {
    if row.kind is not :silence or not found.has(row.span.start) {
      any same in folded {
        same.kind == row.kind and same.span == row.span and same.length == row.length
      }
    }
  }

  kept = rows.filter(row => not (row.kind is :silence and found.has(row.span.start)))
  prove folded.count(row => row.kind is :music) == kept.count(row => row.kind is :music)
}

// Joins what's proved of the timeline to what's proved of its plays.
proof fn plays_follow_the_logs(
  station: Wiring,
  events: [Event],
  broadcast: Broadcast,
  longest_dip: DipLimit,
  aired: [Play],
) {
  spec heard = broadcast.timeline

  require is_replay(station, events, broadcast)
  require are_plays_of(aired, longest_dip, (track, moment) => heard.has_track(track, moment))

  claim are_plays_of(
    aired,
    longest_dip,
    (track, moment) => is_on_air(station, events, track, moment),
  )

  prove every track: Size {
    every moment: Int {
      heard.has_track(track, moment) == is_on_air(station, events, track, moment)
    }
  } by {
    timeline.found_in_its_stretch(heard, moment)
  }
}
