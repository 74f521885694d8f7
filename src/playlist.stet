// Lays out the as-aired playlist.
import unicode
import ./airtime
import ./report { Report }
import ./rows { Row, lists_silence, silent_stretches }
import ./segue_notes { is_folded }
import ./segues
import ./warnings

fn heading(report: Report) -> Text {
  start = report.notation.date_and_time(report.broadcast.timeline.start)
  end = report.notation.date_and_time(report.broadcast.timeline.end)
  "As aired from {start} to {end} ({report.notation.zone_name()})\n"
}

fn row_table(report: Report, take rows: List<Row>) -> Text {
  var cells: List<List<Text>> = [["START", "END", "LENGTH", "WHAT", "DETAILS"]]
  cells.reserve(rows.size)
  for row in take rows {
    cells.push([
      report.notation.date_and_time(row.span.start),
      report.notation.time_of_day(row.span.end),
      report.notation.length(row.length),
      row.kind.what,
      row.details,
    ])
  }

  unicode.format_table(cells, [:left, :left, :right])
}

fn totals(report: Report) -> Text {
  total = airtime.total(report.broadcast.timeline)
  rows: List<(Text, Duration)> = [
    ("Music ({report.aired.size.with_noun("play", "plays")})", total.music),
    ("  with tracks overlapping", total.overlap),
    ("  with talk over it", total.talk_over),
    ("Talk without music", total.talk),
    ("Total airtime", total.music + total.talk),
    ("Silence", total.silence),
  ]

  unicode.format_table(rows.map(((label, length)) => [label, report.notation.length(length)]), [
    :left,
    :right,
  ])
}

pub fn write(report: Report, longest_segue: Duration) -> Text {
  claim any rows.of(listed) returned _ {
    listed.broadcast == report.broadcast and listed.aired == report.aired
  }

  // The playlist has those rows, with just the segues folded away.
  claim before row_table(_, printed) {
    last rows.of returned unfolded
      and last segues.find returned found
      and segues.are_segues_of(report.broadcast.timeline, report.aired, longest_segue, found)
      and is_folded(unfolded, found, printed)
  }

  // Whatever the limit, it still has every play, and every silence that's longer than the limit.
  claim before row_table(_, printed) {
    printed.count(row => row.kind is :music) == report.aired.size
      and (every play in report.aired {
        any row in printed {
          row.kind is :music and row.span == play.span and row.length == play.audible
        }
      })
      and every silence in silent_stretches(report.broadcast.timeline.stretches) {
        if silence.span.length() > longest_segue { lists_silence(printed, silence.span) }
      }
  }

  // Folding hides no row from the warnings.
  claim before warnings.of(_, checked) { last rows.of returned unfolded and checked == unfolded }

  all_rows = rows.of(report)
  checks = warnings.of(report, all_rows)  // A long silence is warned of even if it's in a segue.
  found = segues.find(report.broadcast.timeline, report.aired, longest_segue)
  spec unfolded_rows = all_rows
  folded = segue_notes.fold(report, all_rows, found)
  proof segue_notes.folding_keeps_other_rows(unfolded_rows, found, folded)
  sections: List<Text> = [
    heading(report),
    row_table(report, folded),
    totals(report),
    warnings.still_on_air(report),
    checks,
  ]
  sections.filter(section => not section.is_empty()).join("\n")
}
