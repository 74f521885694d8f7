// Builds the playlist's rows: one for each play, each talk and each silence.
import ./plays { Play }
import ./report { Report }
import ./talk { Talk }
import ./timeline { Span, Stretch }

// `what` is how the playlist's WHAT column names it.
pub table Kind | what: Str {
  music        | "music"
  talk         | "talk"
  talk_over    | "talk-over"
  silence      | "silence"
}

pub data Row { span: Span, length: Duration, kind: Kind, details: Text }

fn play_row(report: Report, play: Play) -> Row {
  var details = report.track_name(play.track)
  dips = play.span.length() - play.audible
  if dips > 0s {
    details.add(", not counting {report.notation.length(dips)} of dips")
  }

  Row { span: play.span, length: play.audible, kind: :music, details }
}

fn talk_row(report: Report, spoken: Talk) -> Row {
  claim result.kind is :talk | :talk_over

  var details = spoken.mics.map(mic => report.part_name(mic)).join(", ")
  if not spoken.over.is_empty() {
    details.add(" over {spoken.over.map(track => report.track_name(track)).join(", ")}")
  }

  kind: Kind = if spoken.over.is_empty() { :talk } else { :talk_over }
  Row { span: spoken.span, length: spoken.span.length(), kind, details }
}

fn silence_row(report: Report, silence: Stretch) -> Row {
  claim result.kind is :silence
    and result.span == silence.span
    and result.length == silence.span.length()

  var reasons = List<Text>()
  if not silence.sound.cut_off.any(cut_off => cut_off.state is :playing(_)) {
    reasons.push("no track playing")
  }

  for cut_off in silence.sound.cut_off { reasons.push(report.describe_cut_off(cut_off)) }
  Row {
    span: silence.span,
    length: silence.span.length(),
    kind: :silence,
    details: reasons.join("; "),
  }
}

pub spec fn silent_stretches(stretches: [Stretch]) -> [Stretch] {
  stretches.filter(stretch => stretch.sound.tracks.is_empty() and stretch.sound.mics.is_empty())
}

pub spec fn lists_silence(rows: [Row], span: Span) -> Bool {
  any row in rows {
    row.kind is :silence and row.span == span and row.length == span.length()
  }
}

pub fn of(report: Report) -> List<Row> {
  // Each play has a row, with its own times and track, and no other music is listed.
  claim result.count(row => row.kind is :music) == report.aired.size
  claim every play in report.aired {
    any row in result {
      row.kind is :music
        and row.span == play.span
        and row.length == play.audible
        and row.details.starts_with(report.broadcast.tracks[play.track].title)
    }
  }

  // So does each silence, however short it is.
  spec silences = silent_stretches(report.broadcast.timeline.stretches)
  claim result.count(row => row.kind is :silence) == silences.size
  claim every silence in silences { lists_silence(result, silence.span) }

  var rows = report.aired.map(play => play_row(report, play))
  rows += talk.find(report.broadcast.timeline).map(spoken => talk_row(report, spoken))
  for at, stretch in report.broadcast.timeline.stretches {
    // The proof is slow and unsteady without this.
    invariant rows.count(row => row.kind is :silence)
      == silent_stretches(report.broadcast.timeline.stretches[..at]).size

    if stretch.sound.is_silent() { rows.push(silence_row(report, stretch)) }
  }

  rows.sort_by(row => row.span.start)
  rows
}
