// Readings as the rows of a spreadsheet.
import csv
import time { Date }
import ../../share/logbook { MeterNumber, Note, Reading, ReadingDate, Replacement }

// The last column is blank unless the meter was replaced.
const headings: List<Text> = ["Date", "Number", "Note", "Old meter"]
const unseen = "unknown"

// Without this, Excel misreads accented letters.
const byte_order_mark = "\u{feff}"

pub data BadRow { line: Int, problem: Text }

pub fn write(readings: [Reading]) -> Text {
  var sheet = csv.Writer.for_people(',')
  sheet.write_row(headings)
  for reading in readings {
    sheet.write_row(["{reading.date}", "{reading.number}", reading.note, old_meter(reading)])
  }

  "{byte_order_mark}{sheet.take_text()}"
}

fn old_meter(reading: Reading) -> Text {
  replacement = reading.replacement else return ""
  if replacement.old_number is some(last) { "{last}" } else { unseen }
}

// Fails with the first BadRow. The headings and the last two columns may be left out.
pub fn parse(pasted: Str) -> List<Reading> {
  text = pasted.strip_prefix(byte_order_mark) else pasted
  separator = csv.guess_separator(text)
  var rows = csv.reader(text, separator), readings = List<Reading>()
  while rows.next() catch error {
    fail BadRow { line: error.line, problem: "check its quotation marks" }
  } {
    is_headings = cell(rows.row, 0).equals_no_case_ascii(headings[0])
    if is_headings or rows.row.all(it => it.is_blank()) { continue }
    if separator == ',' and may_split_a_number(rows.row) {
      fail BadRow {
        line: rows.line,
        problem: "write the number with no comma, or add a space if the comma ends a column",
      }
    }

    readings.push(parse_row(rows.row, rows.line))
  }

  readings
}

// Where commas separate the cells, 20,412 would pass for a 20 and the start of another cell. The
// comma that follows the date is in no doubt.
fn may_split_a_number(row: [Text]) -> Bool {
  for i in 2..row.size {
    digits_before = row[i - 1].bytes.reversed().skip(0, digits)
    if 1 <= digits_before <= 3 and row[i].bytes.skip(0, digits) > 0 { return true }
  }

  false
}

const digits = ascii_set("0123456789")

fn parse_row(row: [Text], line: Int) -> Reading {
  // Other ways of writing a date mean different days in different countries.
  date = Date.parse(cell(row, 0)) else fail BadRow { line, problem: "write the date as 2026-01-31" }

  Reading {
    date: ReadingDate.of(date) else fail BadRow { line, problem: "the date is before 2000" },
    number: parse_number(cell(row, 1), line),
    note: Note.of(csv.unescape_formula(cell(row, 2)))
      else fail BadRow { line, problem: "the note is too long" },
    replacement: parse_replacement(cell(row, 3), line),
  }
}

fn parse_replacement(text: Str, line: Int) -> Replacement? {
  if text.is_empty() { return none }
  if text.equals_no_case_ascii(unseen) { return Replacement { old_number: none } }
  Replacement { old_number: parse_number(text, line) }
}

fn parse_number(text: Str, line: Int) -> MeterNumber {
  if text.to_int() is some(whole) and MeterNumber.of(whole) is some(number) { return number }
  fail BadRow {
    line,
    problem: "write a meter's number as up to eight digits, with no comma or point",
  }
}

fn cell(row: [Text], column: Int) -> Str { row.get(column)?.trim() else "" }
