// Reads the rows of an editor's corrections. Whether they agree is for renames.stet to say.
import csv
import time { Date }
import ./names
import ./sheets

pub type Kind = venue | act | city | opener

// `stands_for` is the column that's headed "for". The row is limited to any `city` and `night`.
pub data Correction {
  line: Size,
  kind: Kind,
  name: Text,
  stands_for: Text,
  city: Text?,
  night: Date?,
}

// The file can't be used, because of these lines.
pub data Invalid { lines: List<Size>, message: Text }

pub fn Invalid.describe(self, file: Str) -> Text {
  "{file}{@lines.map(line => ", line {line}").join("")}: {@message}"
}

pub fn read(text: Str) -> List<Correction> {
  separator = csv.guess_separator(text)
  read_rows(csv.repair(text, separator, sheets.leniency), separator) catch csv.ParseError(e) {
    fail Invalid { lines: [e.line], message: "{e.kind.message()}" }
  }
}

data Row { line: Size, cells: [Text], headings: [Text] }

fn Row.get(self, heading: Str) -> Text {
  at = @headings.find(heading) else return ""
  names.tidy(@cells.get(at) else "")
}

fn Row.invalid(self, message: Str) -> Invalid { Invalid { lines: [@line], message } }

fn read_rows(text: Str, separator: csv.Separator) -> List<Correction> {
  var reader = csv.reader(text, separator)
  if not reader.next() { fail Invalid { lines: [], message: "there's no header row" } }

  headings = reader.row.map(cell => names.key_of(cell))
  for heading in ["kind", "name", "for"] {
    if not headings.has(heading) {
      fail Invalid { lines: [reader.line], message: "there's no \"{heading}\" column" }
    }
  }

  var all = List<Correction>()
  while reader.next() {
    if reader.row.all(cell => cell.is_blank()) { continue }
    all.push(correction_in(Row { line: reader.line, cells: reader.row, headings }))
  }

  all
}

fn correction_in(row: Row) -> Correction {
  width = row.headings.size
  if sheets.overflows(row.cells, width) {
    fail row.invalid(sheets.describe_overflow(row.cells, width))
  }

  kind = Kind.from_name(names.key_of(row.get("kind")))
    else fail row.invalid("the kind \"{row.get("kind")}\" is unknown")
  for heading in ["name", "for"] {
    if row.get(heading).is_empty() { fail row.invalid("its \"{heading}\" is empty") }
  }

  city: Text? = if row.get("city").is_empty() { none } else { row.get("city") }
  if kind == :city and city is not none { fail row.invalid("a city can't be limited to a city") }
  stands_for = row.get("for")
  if kind == :city
      and (names.is_unstated(stands_for) or names.key_of(stands_for.cut(',').0).is_empty()) {
    fail row.invalid("\"{stands_for}\" is no city")
  }

  night = night_in(row)
  if kind != :venue and night is not none {
    fail row.invalid("only a venue can be limited to a night")
  }

  Correction { line: row.line, kind, name: row.get("name"), stands_for, city, night }
}

fn night_in(row: Row) -> Date? {
  cell = row.get("night")
  if cell.is_empty() { return none }
  night = Date.parse(cell) else fail row.invalid("the night \"{cell}\" isn't a date as YYYY-MM-DD")
  night
}
