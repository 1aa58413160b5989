// Reads CSV a line at a time, and finds the columns by their headings.

import csv
import ./records { Reason }

// A problem that makes a whole file unusable.
pub data FileError { message: Text }

pub fn bad_line(line: Int, problem: Str) -> FileError {
  FileError { message: "line {line}: {problem}" }
}

// Each row is one line, so that a quote that's never closed costs only its own line.
pub unique type Sheet { reader: csv.LineReader, headings: List<Text> = [] }

pub type Line = blank | headings | row | malformed | wrong_width

pub fn Sheet.new() -> Sheet { Sheet { reader: csv.line_reader(',') } }

// Takes the next line of the file, without its line ending.
pub fn Sheet.add_line(edit self, line: [u8]) -> Line {
  if line.trim().is_empty() { return :blank }

  var outcome = @reader.add_line(line)
  if @reader.is_mid_row() { outcome = @reader.end() }
  if @headings.is_empty() {
    if outcome is not :row {
      fail FileError { message: "the headings aren't valid CSV in UTF-8" }
    }

    @headings = @reader.row.map(heading => heading.trim().lower_ascii())
    return :headings
  }

  if outcome is not :row { return :malformed }
  if @reader.row.size == @headings.size { :row } else { :wrong_width }
}

// Reads a file that people keep by hand. They can mend it, so unlike a tracker's, one bad line
// fails it all. `parse_row` gets the number of its line.
pub fn parse_strictly<Columns: Owned, Row: Owned>(
  lines: [List<u8>],
  find_columns: fn(Sheet) -> Columns fails FileError,
  parse_row: fn(Sheet, Columns, Int) -> Row fails FileError,
) -> List<Row> {
  var rows = Sheet.new(), columns: Columns? = none, parsed = List<Row>()
  for at, line in lines {
    match rows.add_line(line) {
      :blank => {}
      :headings => columns = find_columns(rows)
      :row => parsed.push(parse_row(rows, columns else panic("the headings come first"), at + 1))
      :malformed => fail bad_line(at + 1, Reason.malformed_row.message)
      :wrong_width => fail bad_line(at + 1, Reason.wrong_width.message)
    }
  }

  rows.require_headings()
  parsed
}

pub fn Sheet.require_headings(self) {
  if @headings.is_empty() { fail FileError { message: "the file is empty" } }
}

// Finds the column that has any of these headings, the first of which is its usual one.
pub fn Sheet.column(self, names: [Str]) -> Int? {
  if @headings.count(heading => names.has(heading)) > 1 {
    fail FileError { message: "more than one column is the {names[0]}" }
  }

  @headings.find_where(heading => names.has(heading))
}

pub fn Sheet.required_column(self, names: [Str]) -> Int {
  @column(names) else fail FileError { message: "there's no {names[0]} column" }
}

pub const latitude_names: [Str] = ["lat", "latitude"]
pub const longitude_names: [Str] = ["lon", "lng", "longitude"]

// A cell of the current row. It's empty if the file has no such column.
pub fn Sheet.cell(self, column: Int?) -> Str {
  if column is some(at) { @reader.row[at].trim() } else { "" }
}
