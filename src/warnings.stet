// Words the lines that end a playlist and a return: what's still on air, and the warnings.
import unicode
import ./part_state { TrackId }
import ./report { Report }
import ./rows { Row }

// A row that's longer than this suggests that some events are missing.
const longest_likely_row = 1h

// Warns of sources whose time may be cut short, because the logs don't say when they ended.
pub fn still_on_air(report: Report) -> Text {
  names = report.broadcast.last_sound.tracks.map(track => report.track_name(track))
    + report.broadcast.last_sound.mics.map(mic => report.part_name(mic))
  unicode.format_table(names.map(name => ["Still on air when the logs end: {name}"]), [])
}

// It may be real, or a log that's out of order may have swapped a `stop` with the next `play`.
fn false_start_warning(report: Report, track: TrackId) -> Text {
  origin = report.broadcast.tracks[track].origin
  place = "{report.log_files[origin.log].name}, line {origin.line}"
  "Check {place}: {report.track_name(track)} was started and stopped at the same time"
}

fn long_row_warning(report: Report, row: Row) -> Text {
  start = report.notation.date_and_time(row.span.start)
  "Check for missing events: {report.notation.length(row.length)} of {row.kind.what} from {start}"
}

pub fn of(report: Report, rows: [Row]) -> Text {
  empty_logs = report.log_files.filter(log => not log.has_events)
  warnings = empty_logs.map(log => "Check {log.name}: it has no events")
    + report.broadcast.false_starts.map(track => false_start_warning(report, track))
    + rows.filter(row => row.length > longest_likely_row).map(row => long_row_warning(report, row))
  unicode.format_table(warnings.map(warning => [warning]), [])
}

// A return has the same lines as the playlist, but with no blank one between them.
pub fn closing_lines(report: Report) -> Text { still_on_air(report) + of(report, rows.of(report)) }
