// Writes the music return, which is the playlist's plays as CSV.
import time
import ./off_air { OffAir }
import ./plays { Play, Total }
import ./replay { Track }
import ./report { Report }
import ./selection { Exclusions, Period, Selection }
import ./songs { Song }
import ./timeline { Timeline }
import ./warnings
import ./wiring { Wiring }

pub type Form = plays | songs

// Which return to write. Its times get this offset.
pub data Request { form: Form, period: Period, exclusions: Exclusions, offset: time.Offset }

pub data Return { csv: Text, notices: Text }

// lib/csv isn't used, since it also quotes a field that begins with a byte-order mark. No field can
// have a line break.
fn csv_field(text: Str) -> Text {
  if text.has(',') or text.has('"') { "\"{text.replace("\"", "\"\"")}\"" } else { text }
}

fn csv_line(fields: [Text]) -> Text { fields.map(field => csv_field(field)).join(",") + "\n" }

fn time_text(at: Moment, offset: time.Offset) -> Text {
  time.Timestamp.of(at).format_with_offset(offset).replace("Z", "+00:00")
}

fn seconds_text(micros: i128) -> Text {
  require micros >= 0

  "{micros / 1_000_000}.{Int(micros % 1_000_000).zero_pad(6)}".without_trailing_zeros()
}

fn plays_csv(station: Wiring, tracks: [Track], returned: [Play], offset: time.Offset) -> Text {
  var csv = "start,artist,title,seconds,player\n"
  for play in returned {
    track = tracks[play.track]
    song = Song.of_title(track.title)
    csv.add(csv_line([
      time_text(play.span.start, offset),
      song.artist,
      song.title,
      seconds_text(play.audible.micros()),
      station.parts[track.player].name,
    ]))
  }

  csv
}

fn songs_csv(tracks: [Track], returned: [Play]) -> Text {
  var csv = "artist,title,plays,seconds\n"
  for line in songs.add_up(tracks, returned) {
    csv.add(csv_line([
      line.song.artist,
      line.song.title,
      "{line.total.plays}",
      seconds_text(line.total.micros),
    ]))
  }

  csv
}

fn left_out_notice(reason: Str, left_out: [Play]) -> Text {
  if left_out.is_empty() { return "" }
  total = Total.of(left_out)
  "Plays left out as {reason}: {total.plays} ({seconds_text(total.micros)} s)\n"
}

fn left_out_notices(selected: Selection) -> Text {
  left_out_notice("not music", selected.not_music)
    + left_out_notice("too short", selected.too_short)
}

// Says where the logs don't cover the period.
fn period_notices(period: Period, timeline: Timeline, offset: time.Offset) -> Text {
  var notices = ""
  if period.start is some(start) and timeline.start > start {
    notices.add("Check the period: the logs begin at {time_text(timeline.start, offset)}\n")
  }

  if period.end is some(end) and timeline.end < end {
    notices.add("Check the period: the logs end at {time_text(timeline.end, offset)}\n")
  }

  notices
}

fn off_air_notice(station: Wiring, off: OffAir) -> Text {
  player = station.parts[off.player].name
  match off.reason {
    :unwired => "Check the wiring: player {player} isn't wired to the stream\n"
    :unlogged(id) => {
      control = "{station.parts[id].kind.name} {station.parts[id].name}"
      "Check the logs: {control} not logged yet, cutting off player {player}\n"
    }
  }
}

fn off_air_notices(station: Wiring, found: [OffAir]) -> Text {
  found.map(off => off_air_notice(station, off)).join("")
}

// `kept_off` has the players that were kept off air in the period.
pub fn write(report: Report, request: Request, kept_off: [OffAir]) -> Return {
  claim before selection.select(tracks, aired, period, exclusions) {
    tracks == report.broadcast.tracks
      and aired == report.aired
      and period == request.period
      and exclusions == request.exclusions
  }

  // Either form, and the count of what's left out, is written from that one choice.
  claim before plays_csv(_, _, returned, _) {
    last selection.select returned selected and returned == selected.returned
  }

  claim before songs_csv(_, returned) {
    last selection.select returned selected and returned == selected.returned
  }

  claim before left_out_notices(counted) {
    last selection.select returned selected and counted == selected
  }

  claim before off_air_notices(station, noticed) {
    station == report.station and noticed == kept_off
  }

  claim match request.form {
    :plays => last plays_csv returned text and result.csv == text
    :songs => last songs_csv returned text and result.csv == text
  }

  tracks = report.broadcast.tracks
  selected = selection.select(tracks, report.aired, request.period, request.exclusions)
  Return {
    csv: match request.form {
      :plays => plays_csv(report.station, tracks, selected.returned, request.offset)
      :songs => songs_csv(tracks, selected.returned)
    },
    notices: left_out_notices(selected)
      + period_notices(request.period, report.broadcast.timeline, request.offset)
      + off_air_notices(report.station, kept_off)
      + warnings.closing_lines(report),
  }
}
