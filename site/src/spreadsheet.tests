import ../../share/samples { reading, replaced }

test "a download can be pasted back" {
  readings = [
    reading("2026-01-05", 4200, "=cold, “very”"),
    replaced("2026-02-01", 4500, 0),
    replaced("2026-03-01", none, 7),
  ]
  expect parse(write(readings)) == readings
}

test "cells that are copied from a spreadsheet are read" {
  expect parse("2026-01-05\t04200\n\n2026-02-01\t 4500\tAway, mostly\n\t\n")
    == [reading("2026-01-05", 4200), reading("2026-02-01", 4500, "Away, mostly")]
  expect parse("").is_empty()
}

test "a row that could be misread is refused by its line" {
  bad = each(
    "01/02/2026;5",
    "1999-12-31;5",
    "2026-02-01;4.500",
    "2026-02-01;-5",
    "2026-02-01;",
    "2026-02-01;5;;yes",
  )
  expect parse("2026-01-01;1\n{bad}") fails BadRow { line: 2, .. }
}

test "a number with a comma in it isn't cut short" {
  expect parse("2026-01-31, 20,412") fails BadRow { line: 1, .. }
}

test "a number isn't cut short at its comma, whatever follows it" {
  row = each("20,412 ", "20,412 kWh", "20,412.0", "1,20,412", "3, New meter, 20,412")
  expect parse("2026-01-31, {row}") fails BadRow { line: 1, .. }
}

table Gap     | text: Str {
  comma       | ","
  comma_space | ", "
  semicolon   | ";"
  tab         | "\t"
}

table Thousands | mark: Str {
  unmarked      | ""
  comma         | ","
  point         | "."
  space         | " "
}

table Ending | text: Str {
  nothing    | ""
  space      | " "
  unit       | " kWh"
  decimals   | ".0"
}

// A meter's number as a bill might print it.
data Printed { number: MeterNumber, thousands: Thousands, ending: Ending }

fn Printed.text(self) -> Text {
  "{@number.with_commas().replace(",", @thousands.mark)}{@ending.text}"
}

test "however a row's numbers are printed, it's read as it was meant or else refused" (
  gap: Gap,
  shown: Printed,
  old_meter: Printed?,
) {
  var row = "2026-01-31{gap.text}{shown.text()}", meant = reading("2026-01-31", shown.number)
  if old_meter is some(last) {
    row.add("{gap.text}{gap.text}{last.text()}")
    meant = replaced("2026-01-31", last.number, shown.number)
  }

  found = parse(row) catch _ { return }
  expect found == [meant]
}

test "a download is read back when a note looks like the end of its number" {
  readings = [reading("2026-01-31", 20, "412")]
  expect parse(write(readings)) == readings
}

test "a note's punctuation doesn't get its row refused" {
  (row, note) = each(
    ("2026-01-31\t1500\tAway, cold, wet, dark", "Away, cold, wet, dark"),
    ("2026-01-31,1500,Away; cold", "Away; cold"),
    (`2026-01-31, 1500, New 55" TV`, `New 55" TV`),
    (`2026-01-31, 1500, "Away, mostly"`, "Away, mostly"),
  )
  expect parse(row) == [reading("2026-01-31", 1500, note)]
}

// What a note is made of, with everything that means something to a spreadsheet.
table Piece | text: Str {
  word      | "é"
  digits    | "412"
  space     | " "
  comma     | ","
  semicolon | ";"
  bar       | "|"
  quote     | "\""
  formula   | "="
}

type Pieces = List<Piece> where it.size <= 12
data Entry { number: MeterNumber, replacement: Replacement?, pieces: Pieces }

fn Entry.reading(self) -> Reading {
  note = @pieces.map(it => it.text).join("")
  Reading { ..reading("2026-01-31", @number, note.trim()), replacement: @replacement }
}

test "any download is read back as it was" (entries: List<Entry>) {
  readings = entries.map(it => it.reading())
  expect parse(write(readings)) == readings
}

test "rows with no headings are read, whatever their notes say" (gap: Gap, notes: List<Pieces>) {
  meant = notes.map(pieces => Entry { number: 1500, replacement: none, pieces }.reading())
  rows = meant.map(it => {
    needs_quotes = it.note.has(gap.text[0]) or it.note.starts_with("\"")
    note: Text = if needs_quotes { "\"" + it.note.replace("\"", "\"\"") + "\"" } else { it.note }
    "{it.date}{gap.text}{it.number}{gap.text}{note}"
  })

  expect parse(rows.join("\n")) == meant
}

test "a number with a comma is refused in a row that was added to a download" {
  row = each("20,412", "20,412,Away", "20,412,,")
  expect parse("{write([])}2026-01-31,{row}") fails BadRow { line: 2, .. }
}

test "ditto marks don't swallow a row" {
  pasted = "2026-01-31, 1, Bill\n2026-02-28, 2, \"\n2026-03-31, 3, \""
  expect parse(pasted) fails BadRow { line: 2, .. }
}

table Column | heading: Str       | cell: Str {
  date       | "Date"             | "2026-02-01"
  number     | "Number"           | "20900"
  note       | "Note"             | "Away"
  old_meter  | "Old meter"        | "30000"
  previous   | "Previous reading" | "20000"
  blank      | ""                 | ""
}

type Spelling = plain | capitals | small | spaced | hard_spaced

fn Spelling.applied_to(self, heading: Str) -> Text {
  match self {
    :plain => heading
    :capitals => heading.upper_ascii()
    :small => heading.lower_ascii()
    :spaced => "  {heading} "
    :hard_spaced => "{heading}\u{a0}"
  }
}

type Leading = Int where 1 <= it <= 4
type Extras = List<Column> where it.size <= 3

test "headings are taken just when they're the download's, on whichever line they are" (
  gap: Gap,
  leading: Leading,
  extras: Extras,
  spelling: Spelling,
  is_first: Bool,
) {
  columns = Column.all[..leading] + extras
  above = if is_first { "" } else { "2026-01-01{gap.text}20000\n\n" }
  head = columns.map(it => spelling.applied_to(it.heading)).join(gap.text)
  pasted = "{above}{head}\n{columns.map(it => it.cell).join(gap.text)}"

  named = columns[..(columns.find_last_where(it => it is not :blank) else never) + 1]
  meant = match named {
    [:date, :number] => reading("2026-02-01", 20900)
    [:date, :number, :note] => reading("2026-02-01", 20900, "Away")
    [:date, :number, :note, :old_meter] => Reading {
      ..replaced("2026-02-01", 30000, 20900),
      note: "Away",
    }
    else => {
      expect parse(pasted) fails bad
        and bad.line == (if is_first { 1 } else { 3 })
        and bad.problem.contains("Date, Number, Note, Old meter")
      return
    }
  }

  expect parse(pasted).last() == meant
}
