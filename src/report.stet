// Writes the as-aired playlist.
part proofs/report

import time
import unicode
import ./airtime
import ./blame { Blocker, CutOff }
import ./logs { Event }
import ./notation { Notation }
import ./part_state { TrackId }
import ./plays { DipLimit, Play, are_plays_of }
import ./replay { Broadcast, is_on_air, is_replay }
import ./segues { Segues }
import ./talk { Talk }
import ./timeline { Span, Stretch }
import ./wiring { PartId, Wiring }

// A row that's longer than this suggests that some events are missing.
const longest_likely_row = 1h

// A log that was given on the command line.
pub data LogFile { name: Text, has_events: Bool }

pub data Report {
  station: read Wiring,
  broadcast: Broadcast,
  aired: List<Play>,
  log_files: List<LogFile>,  // Indexed by an Origin's `log`.
  offset: time.Offset,       // The earliest event's.
  notation: Notation,
}

// It has just what these events put on air, and just the plays that make that up.
pub spec fn Report.is_true_to(self, events: [Event], longest_dip: Duration) -> Bool {
  is_replay(@station, events, @broadcast)
    and are_plays_of(
      @aired,
      longest_dip,
      (track, moment) => is_on_air(@station, events, track, moment),
    )
}

// The events have to be in order of time. This doesn't hold on to them, so they can be freed.
pub fn Report.new(
  station: Wiring,
  events: [Event],
  take log_files: List<LogFile>,
  longest_dip: DipLimit,
) -> Report {
  from station
  claim if succeeds {
    result.station == station and result.is_true_to(events, longest_dip)
  }

  broadcast = replay.run(station, events)
  aired = plays.find(broadcast.timeline, longest_dip)
  proof plays_follow_the_logs(station, events, broadcast, longest_dip, aired)
  offset = events[0].time.offset
  notation = Notation(broadcast.timeline, offset)
  Report { station, broadcast, aired, log_files, offset, notation }
}

// `what` is how the playlist's WHAT column names it.
table Kind  | what: Str {
  music     | "music"
  talk      | "talk"
  talk_over | "talk-over"
  silence   | "silence"
}

type Row { span: Span, length: Duration, kind: Kind, details: Text }

fn Report.part_name(self, part: PartId) -> Text { @station.parts[part].name }

fn Report.track_name(self, id: TrackId) -> Text {
  track = @broadcast.tracks[id]
  "{track.title} [{@part_name(track.player)}]"
}

fn Report.play_row(self, play: Play) -> Row {
  var details = @track_name(play.track)
  dips = play.span.length() - play.audible
  if dips > 0s {
    details.add(", not counting {@notation.length(dips)} of dips")
  }

  Row { span: play.span, length: play.audible, kind: :music, details }
}

fn Report.talk_row(self, spoken: Talk) -> Row {
  claim result.kind is :talk | :talk_over

  var details = spoken.mics.map(mic => @part_name(mic)).join(", ")
  if not spoken.over.is_empty() {
    details.add(" over {spoken.over.map(track => @track_name(track)).join(", ")}")
  }

  kind: Kind = if spoken.over.is_empty() { :talk } else { :talk_over }
  Row { span: spoken.span, length: spoken.span.length(), kind, details }
}

fn Report.describe_blocker(self, blocker: Blocker) -> Text {
  part = @station.parts[blocker.part]
  setting = match blocker.state {
    :closed => "closed"
    :selecting(input) => "set to {@part_name(input)}"
    :unlogged => "not logged yet"
    else => panic("only a closed fader or a switch can be in the way")
  }

  "{part.kind.name} {part.name} {setting}"
}

fn Report.source_name(self, cut_off: CutOff) -> Text {
  if cut_off.state is :playing(track) { return @track_name(track) }
  "mic {@part_name(cut_off.source)}"
}

fn Report.describe_cut_off(self, cut_off: CutOff) -> Text {
  source = @source_name(cut_off)
  if cut_off.blockers.is_empty() { return "{source} isn't wired to the stream" }
  "{cut_off.blockers.map(blocker => @describe_blocker(blocker)).join(" and ")}, cutting off {source}"
}

fn Report.silence_row(self, silence: Stretch) -> Row {
  claim result.kind is :silence
    and result.span == silence.span
    and result.length == silence.span.length()

  var reasons = List<Text>()
  if not silence.sound.cut_off.any(cut_off => cut_off.state is :playing(_)) {
    reasons.push("no track playing")
  }

  for cut_off in silence.sound.cut_off { reasons.push(@describe_cut_off(cut_off)) }
  Row {
    span: silence.span,
    length: silence.span.length(),
    kind: :silence,
    details: reasons.join("; "),
  }
}

fn Report.heading(self) -> Text {
  start = @notation.date_and_time(@broadcast.timeline.start)
  end = @notation.date_and_time(@broadcast.timeline.end)
  "As aired from {start} to {end} ({@notation.zone_name()})\n"
}

spec fn silent_stretches(stretches: [Stretch]) -> [Stretch] {
  stretches.filter(stretch => stretch.sound.tracks.is_empty() and stretch.sound.mics.is_empty())
}

spec fn lists_silence(rows: [Row], span: Span) -> Bool {
  any row in rows {
    row.kind is :silence and row.span == span and row.length == span.length()
  }
}

fn Report.rows(self) -> List<Row> {
  // Each play has a row, with its own times and track, and no other music is listed.
  claim result.count(row => row.kind is :music) == @aired.size
  claim every play in @aired {
    any row in result {
      row.kind is :music
        and row.span == play.span
        and row.length == play.audible
        and row.details.starts_with(@broadcast.tracks[play.track].title)
    }
  }

  // So does each silence, however short it is.
  spec silences = silent_stretches(@broadcast.timeline.stretches)
  claim result.count(row => row.kind is :silence) == silences.size
  claim every silence in silences { lists_silence(result, silence.span) }

  var rows = @aired.map(play => @play_row(play))
  rows += talk.find(@broadcast.timeline).map(spoken => @talk_row(spoken))
  for at, stretch in @broadcast.timeline.stretches {
    // The proof is slow and unsteady without this.
    invariant rows.count(row => row.kind is :silence)
      == silent_stretches(@broadcast.timeline.stretches[..at]).size

    if stretch.sound.is_silent() { rows.push(@silence_row(stretch)) }
  }

  rows.sort_by(row => row.span.start)
  rows
}

// The causes of a gap's rows, in order. One is a repeat if it has the same words as an earlier one,
// apart from the order of its blockers.
fn Report.causes_in(self, gap: Span) -> List<CutOff> {
  var seen = Set<(Text, List<Blocker>)>(), causes = List<CutOff>()
  for stretch in @broadcast.timeline.starting_in(gap) {
    for cut_off in stretch.sound.cut_off {
      if seen.put((@source_name(cut_off), cut_off.controls())) { causes.push(cut_off) }
    }
  }

  causes
}

fn Report.segue_note(self, gap: Span) -> Text {
  causes = @causes_in(gap).map(cut_off => @describe_cut_off(cut_off))
  note = ", then a gap of {@notation.length(gap.length())}"
  if causes.is_empty() { note } else { "{note} ({causes.join("; ")})" }
}

// The row is the last one of music that ends as a segue begins.
spec fn is_before_segue(rows: [Row], at: Int, found: Segues) -> Bool {
  0 <= at < rows.size
    and rows[at].kind is :music
    and found.has(rows[at].span.end)
    and every later in at + 1..rows.size {
      rows[later].kind is not :music or rows[later].span.end != rows[at].span.end
    }
}

// It's the same row, but with more at the end of its DETAILS just if it has a note.
spec fn is_kept(before: Row, after: Row, has_note: Bool) -> Bool {
  after.span == before.span
    and after.length == before.length
    and after.kind == before.kind
    and after.details.starts_with(before.details)
    and (after.details.size > before.details.size) == has_note
}

// The silences in segues are gone, and all other rows are kept, in order.
spec fn is_folded(rows: [Row], found: Segues, folded: [Row]) -> Bool {
  kept = rows.filter(row => not (row.kind is :silence and found.has(row.span.start)))
  folded.size == kept.size
    and every at, row in kept { is_kept(row, folded[at], is_before_segue(kept, at, found)) }
}

// Replaces the rows of each segue with a note on the play before it.
fn Report.fold_segues(self, take rows: List<Row>, found: Segues) -> List<Row> {
  claim is_folded(old rows, found, result)

  rows.retain(row => row.kind is not :silence or not found.has(row.span.start))
  spec kept = rows
  var noted = Set<Moment>()
  for at, edit row in reverse rows {
    invariant rows.size == kept.size and every left in 0..at { rows[left] == kept[left] }
    invariant every done in at..kept.size {
      is_kept(kept[done], rows[done], is_before_segue(kept, done, found))
    }

    invariant every end: Moment {
      noted.has(end)
        == (found.has(end) and any done in at..kept.size {
          kept[done].kind is :music and kept[done].span.end == end
        })
    }

    if row.kind is :music and found.get(row.span.end) is some(gap) and noted.add(row.span.end) {
      row.details.add(@segue_note(gap))
    }
  }

  rows
}

fn Report.playlist(self, take rows: List<Row>) -> Text {
  var cells: List<List<Text>> = [["START", "END", "LENGTH", "WHAT", "DETAILS"]]
  for row in take rows {
    cells.push([
      @notation.date_and_time(row.span.start),
      @notation.time_of_day(row.span.end),
      @notation.length(row.length),
      row.kind.what,
      row.details,
    ])
  }

  unicode.format_table(cells, [:left, :left, :right])
}

fn Report.totals(self) -> Text {
  total = airtime.total(@broadcast.timeline)
  rows: List<(Text, Duration)> = [
    ("Music ({@aired.size.with_noun("play", "plays")})", total.music),
    ("  with tracks overlapping", total.overlap),
    ("  with talk over it", total.talk_over),
    ("Talk without music", total.talk),
    ("Total airtime", total.music + total.talk),
    ("Silence", total.silence),
  ]

  unicode.format_table(rows.map(((label, length)) => [label, @notation.length(length)]), [
    :left,
    :right,
  ])
}

// Warns of sources whose time may be cut short, because the logs don't say when they ended.
fn Report.still_on_air(self) -> Text {
  names = @broadcast.last_sound.tracks.map(track => @track_name(track))
    + @broadcast.last_sound.mics.map(mic => @part_name(mic))
  unicode.format_table(names.map(name => ["Still on air when the logs end: {name}"]), [])
}

// It may be real, or a log that's out of order may have swapped a `stop` with the next `play`.
fn Report.false_start_warning(self, track: TrackId) -> Text {
  origin = @broadcast.tracks[track].origin
  place = "{@log_files[origin.log].name}, line {origin.line}"
  "Check {place}: {@track_name(track)} was started and stopped at the same time"
}

fn Report.long_row_warning(self, row: Row) -> Text {
  start = @notation.date_and_time(row.span.start)
  "Check for missing events: {@notation.length(row.length)} of {row.kind.what} from {start}"
}

fn Report.warnings(self, rows: [Row]) -> Text {
  empty_logs = @log_files.filter(log => not log.has_events)
  warnings = empty_logs.map(log => "Check {log.name}: it has no events")
    + @broadcast.false_starts.map(track => @false_start_warning(track))
    + rows.filter(row => row.length > longest_likely_row).map(row => @long_row_warning(row))
  unicode.format_table(warnings.map(warning => [warning]), [])
}

pub fn write(report: Report, longest_segue: Duration) -> Text {
  claim any Report.rows(listed) returned _ {
    listed.broadcast == report.broadcast and listed.aired == report.aired
  }

  // The playlist has those rows, with just the segues folded away.
  claim before Report.playlist(_, printed) {
    last Report.rows returned unfolded
      and last segues.find returned found
      and segues.are_segues_of(report.broadcast.timeline, report.aired, longest_segue, found)
      and is_folded(unfolded, found, printed)
  }

  // Whatever the limit, it still has every play, and every silence that's longer than the limit.
  claim before Report.playlist(_, printed) {
    printed.count(row => row.kind is :music) == report.aired.size
      and (every play in report.aired {
        any row in printed {
          row.kind is :music and row.span == play.span and row.length == play.audible
        }
      })
      and every silence in silent_stretches(report.broadcast.timeline.stretches) {
        if silence.span.length() > longest_segue { lists_silence(printed, silence.span) }
      }
  }

  // Folding hides no row from the warnings.
  claim before Report.warnings(_, checked) {
    last Report.rows returned unfolded and checked == unfolded
  }

  rows = report.rows()
  warnings = report.warnings(rows)  // A long silence gets its warning even if it's in a segue.
  found = segues.find(report.broadcast.timeline, report.aired, longest_segue)
  spec unfolded_rows = rows
  folded = report.fold_segues(rows, found)
  proof folding_keeps_other_rows(unfolded_rows, found, folded)
  sections: List<Text> = [
    report.heading(),
    report.playlist(folded),
    report.totals(),
    report.still_on_air(),
    warnings,
  ]
  sections.filter(section => not section.is_empty()).join("\n")
}

// The lines that end the playlist, with no blank ones: what's still on air, and the warnings.
pub fn closing_lines(report: Report) -> Text {
  report.still_on_air() + report.warnings(report.rows())
}
