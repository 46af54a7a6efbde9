// What reading a feed and reading the corrections have in common, as CSV that a person may have
// typed.
import csv

pub const leniency = csv.Leniency {
  quotes: :allow_stray,
  trim_around_quotes: true,
  allow_lone_cr: true,
}

// Extra cells come from a comma that wasn't quoted, so the others may be in the wrong columns.
pub fn overflows(cells: [Text], width: Size) -> Bool {
  cells.size > width and cells[width..].any(cell => not cell.is_blank())
}

pub fn describe_overflow(cells: [Text], width: Size) -> Text {
  "it has {cells.size} cells, and the header has {width}"
}
