// Why the playlist still has its plays and its dead air once the segues are folded away.
part of segue_notes

pub proof fn folding_keeps_other_rows(rows: [Row], found: Segues, folded: [Row]) {
  require is_folded(rows, found, folded)
  claim folded.count(row => row.kind is :music) == rows.count(row => row.kind is :music)
  claim every row in rows {
    if row.kind is not :silence or not found.has(row.span.start) {
      any same in folded {
        same.kind == row.kind and same.span == row.span and same.length == row.length
      }
    }
  }

  kept = rows.filter(row => not (row.kind is :silence and found.has(row.span.start)))
  prove folded.count(row => row.kind is :music) == kept.count(row => row.kind is :music)
}
