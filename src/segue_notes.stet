// Folds the rows of each segue into a note on the play before it.
part proofs/segue_notes

import ./blame { Blocker, CutOff }
import ./report { Report }
import ./rows { Row }
import ./segues { Segues }
import ./timeline { Span }

// The causes of a gap's rows, in order. One is a repeat if it has the same words as an earlier one,
// apart from the order of its blockers.
fn causes_in(report: Report, gap: Span) -> List<CutOff> {
  var seen = Set<(Text, List<Blocker>)>(), causes = List<CutOff>()
  for stretch in report.broadcast.timeline.starting_in(gap) {
    for cut_off in stretch.sound.cut_off {
      if seen.put((report.source_name(cut_off), cut_off.controls())) { causes.push(cut_off) }
    }
  }

  causes
}

fn segue_note(report: Report, gap: Span) -> Text {
  causes = causes_in(report, gap).map(cut_off => report.describe_cut_off(cut_off))
  note = ", then a gap of {report.notation.length(gap.length())}"
  if causes.is_empty() { note } else { "{note} ({causes.join("; ")})" }
}

// The row is the last one of music that ends as a segue begins.
spec fn is_before_segue(rows: [Row], at: Int, found: Segues) -> Bool {
  0 <= at < rows.size
    and rows[at].kind is :music
    and found.has(rows[at].span.end)
    and every later in at + 1..rows.size {
      rows[later].kind is not :music or rows[later].span.end != rows[at].span.end
    }
}

// It's the same row, but with more at the end of its DETAILS just if it has a note.
spec fn is_kept(before: Row, after: Row, has_note: Bool) -> Bool {
  after.span == before.span
    and after.length == before.length
    and after.kind == before.kind
    and after.details.starts_with(before.details)
    and (after.details.size > before.details.size) == has_note
}

// The silences in segues are gone, and all other rows are kept, in order.
pub spec fn is_folded(rows: [Row], found: Segues, folded: [Row]) -> Bool {
  kept = rows.filter(row => not (row.kind is :silence and found.has(row.span.start)))
  folded.size == kept.size
    and every at, row in kept { is_kept(row, folded[at], is_before_segue(kept, at, found)) }
}

pub fn fold(report: Report, take rows: List<Row>, found: Segues) -> List<Row> {
  claim is_folded(old rows, found, result)

  rows.retain(row => row.kind is not :silence or not found.has(row.span.start))
  spec kept = rows
  var noted = Set<Moment>()
  for at, edit row in reverse rows {
    invariant rows.size == kept.size and every left in 0..at { rows[left] == kept[left] }
    invariant every done in at..kept.size {
      is_kept(kept[done], rows[done], is_before_segue(kept, done, found))
    }

    invariant every end: Moment {
      noted.has(end)
        == (found.has(end) and any done in at..kept.size {
          kept[done].kind is :music and kept[done].span.end == end
        })
    }

    if row.kind is :music and found.get(row.span.end) is some(gap) and noted.add(row.span.end) {
      row.details.add(segue_note(report, gap))
    }
  }

  rows
}
