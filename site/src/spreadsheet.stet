// Readings as the rows of a spreadsheet.
import csv
import time { Date }
import unicode
import ../../share/logbook { MeterNumber, Note, Reading, ReadingDate, Replacement }

// The last column is blank unless the meter was replaced.
const headings: List<Text> = ["Date", "Number", "Note", "Old meter"]
const unseen = "unknown"

// Without this, Excel misreads accented letters.
const byte_order_mark = "\u{feff}"

pub data BadRow { line: Int, problem: Text }

const stray_quotes = "check its quotation marks"

pub fn write(readings: [Reading]) -> Text {
  var sheet = csv.Writer.for_people(',')
  sheet.write_row(headings)
  for reading in readings {
    sheet.write_row(["{reading.date}", "{reading.number}", reading.note, old_meter(reading)])
  }

  "{byte_order_mark}{sheet.take_text()}"
}

fn old_meter(reading: Reading) -> Text {
  replacement = reading.replacement else return ""
  if replacement.old_number is some(last) { "{last}" } else { unseen }
}

// Fails with the first BadRow. The headings and the last two columns may be left out.
pub fn parse(pasted: Str) -> List<Reading> {
  text = pasted.strip_prefix(byte_order_mark) else pasted
  separator = separator_of(text)
  tidied =
    csv.repair(text, separator, csv.Leniency { quotes: :allow_bare, trim_around_quotes: true })
  var rows = csv.reader(tidied, separator), readings = List<Reading>()
  is_download = starts_like_a_download(text)
  while rows.next() catch error { fail BadRow { line: error.line, problem: stray_quotes } } {
    if rows.row.all(it => it.is_blank()) { continue }
    if is_heading(rows.row, 0) {
      check_headings(rows.row, rows.line)
      continue
    }

    // A split number would give a download's row a cell too many.
    is_as_downloaded = is_download and rows.row.size == headings.size
    if separator == ',' and not is_as_downloaded and may_split_a_number(rows.row) {
      fail BadRow {
        line: rows.line,
        problem: "write the number with no comma, or add a space if the comma ends a column",
      }
    }

    readings.push(parse_row(rows.row, rows.line))
  }

  readings
}

// Headings are recognized in two ways, for two purposes. This one says that the app wrote the rows,
// so that 20,412 can be trusted to be a 20 with the note "412". It's strict, since headings that
// differ by even a capital were typed by someone, who may have typed a comma in a number too.
fn starts_like_a_download(text: Str) -> Bool { text.starts_with(headings.join(",")) }

// This one only says what a column holds, which doesn't depend on capitals or spaces.
fn is_heading(row: [Text], column: Int) -> Bool {
  headings.get(column) is some(it) and unicode.trim(cell(row, column)).equals_no_case_ascii(it)
}

// Cells are read by their position, so any other headings would have them misread.
fn check_headings(row: [Text], line: Int) {
  last = row.find_last_where(it => not unicode.trim(it).is_empty()) else 0
  for column in 1..=max(last, 1) {
    if not is_heading(row, column) {
      fail BadRow {
        line,
        problem: "the headings have to be {headings.join(", ")}, in that order, though the last two can be left out",
      }
    }
  }
}

// This goes by what ends the first cell, which is a date or its heading. `csv.guess_separator`
// would be swayed by the notes.
fn separator_of(text: Str) -> csv.Separator {
  for byte in text.trim().bytes {
    if byte is ',' | ';' | '\t' | '|' { return byte }
  }

  ','
}

// Where commas separate the cells, 20,412 would pass for a 20 and the start of another cell. The
// comma that follows the date is in no doubt.
fn may_split_a_number(row: [Text]) -> Bool {
  for i in 2..row.size {
    digits_before = row[i - 1].bytes.reversed().skip(0, digits)
    if 1 <= digits_before <= 3 and row[i].bytes.skip(0, digits) > 0 { return true }
  }

  false
}

const digits = ascii_set("0123456789")

fn parse_row(row: [Text], line: Int) -> Reading {
  // Other ways of writing a date mean different days in different countries.
  date = Date.parse(cell(row, 0)) else fail BadRow { line, problem: "write the date as 2026-01-31" }

  if row.any(it => has_swallowed_a_row(it)) { fail BadRow { line, problem: stray_quotes } }
  Reading {
    date: ReadingDate.of(date) else fail BadRow { line, problem: "the date is before 2000" },
    number: parse_number(cell(row, 1), line),
    note: Note.of(csv.unescape_formula(cell(row, 2)))
      else fail BadRow { line, problem: "the note is too long" },
    replacement: parse_replacement(cell(row, 3), line),
  }
}

// Two stray quotation marks make one cell of all the rows between them.
fn has_swallowed_a_row(text: Str) -> Bool {
  (_, some(rest)) = text.cut('\n') else return false
  rest.lines().any(line => Date.parse(line.trim().first_bytes(10)) is not none)
}

fn parse_replacement(text: Str, line: Int) -> Replacement? {
  if text.is_empty() { return none }
  if text.equals_no_case_ascii(unseen) { return Replacement { old_number: none } }
  Replacement { old_number: parse_number(text, line) }
}

fn parse_number(text: Str, line: Int) -> MeterNumber {
  if text.to_int() is some(whole) and MeterNumber.of(whole) is some(number) { return number }
  fail BadRow {
    line,
    problem: "write a meter's number as up to eight digits, with no comma or point",
  }
}

fn cell(row: [Text], column: Int) -> Str { row.get(column)?.trim() else "" }
