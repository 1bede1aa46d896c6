// Reads a CSV file that a person keeps in a spreadsheet, and says where it's wrong.
import csv
import unicode
import ./days { Day }
import ./wording { tidy }

// `row` is the number that a spreadsheet shows, or none for a mistake in the file as a whole.
pub data Mistake { file: Text, row: Size? = none, message: Text }

pub fn Mistake.describe(self) -> Text {
  if @row is some(row) { "{@file}, row {row}: {@message}" } else { "{@file}: {@message}" }
}

pub type Row {
  file: Text,
  pub readonly number: Size,
  cells: Map<Text, Text>,
  // What the owner has written in her own columns, each with its heading.
  pub readonly notes: List<(Text, Text)>,
}

// Returns the rows that aren't blank. Every one of `columns` has to be there, since a misspelled
// heading would otherwise read as a column of blanks. Only an `optional` one does that. Other
// columns are the owner's own notes.
pub fn rows(file: Str, text: Str, columns: [Str], optional: [Str] = []) -> List<Row> {
  read_rows(file, text, columns, optional) catch csv.ParseError(e) {
    fail Mistake { file, message: "on line {e.line}, {e.kind.message()}" }
  }
}

// A `csv.named_reader` would refuse two of the owner's own columns that have the same heading.
fn read_rows(file: Str, text: Str, columns: [Str], optional: [Str]) -> List<Row> {
  var reader = csv.reader(text, ','), found = List<Row>()
  headings = read_headings(edit reader)
  places = Map.of(columns + optional, column => {
    if headings.count(heading => heading == column) > 1 {
      fail Mistake { file, message: "on line {reader.line}, two columns are called \"{column}\"" }
    }

    place = headings.find(column)
    if place is none and not optional.has(column) {
      fail Mistake { file, message: "there's no column \"{column}\"" }
    }

    (Text(column), place)
  })

  own_places = List.filled_by(headings.size, at => at).filter(at => not places.has(headings[at]))
  while reader.next() {
    if reader.row.size != headings.size {
      fail Mistake { file, message: "on line {reader.line}, there isn't one cell for each heading" }
    }

    if reader.row.all(cell => tidy(cell).is_empty()) { continue }
    cells = Map.of_pairs(
      places.map((column, place) => (column, place.map(at => tidy(reader.row[at])) else ""))
    )
    notes = own_places
      .map(at => (copy headings[at], tidy(reader.row[at])))
      .filter(note => not note.1.is_empty())
    found.push(Row { file, number: reader.row_number, cells, notes })
  }

  found
}

// Returns the `name_key` of each heading.
pub fn read_headings(edit reader: csv.Reader) -> List<Text> {
  if reader.next() { reader.row.map(cell => unicode.name_key(tidy(cell))) } else { [] }
}

// Drops each ' that was written to keep a spreadsheet from running or converting a cell.
pub fn Row.unescaped(self) -> Row {
  var row = copy self
  for _, edit cell in row.cells { cell = csv.unescape_formula(cell) }
  row
}

pub fn Row.mistake(self, message: Str) -> Mistake { Mistake { file: @file, row: @number, message } }

// The cell's text, which may be empty.
pub fn Row.cell(self, column: Str) -> Text {
  @cells.get(column) else panic("only the columns that were passed to `rows` are read")
}

pub fn Row.required(self, column: Str) -> Text {
  text = @cell(column)
  if text.is_empty() { fail @mistake("\"{column}\" is blank") }
  text
}

// The items of a cell that lists them with semicolons between.
pub fn Row.items(self, column: Str) -> List<Text> {
  @cell(column).split(';').map(item => tidy(item)).filter(item => not item.is_empty())
}

pub fn Row.required_items(self, column: Str) -> List<Text> {
  found = @items(column)
  if found.is_empty() { fail @mistake("\"{column}\" is blank") }
  found
}

pub fn Row.day(self, column: Str) -> Day {
  text = @required(column)
  days.parse(text)
    else fail @mistake("\"{column}\" should be a date such as 2027-01-31, not {text}")
}

pub fn Row.optional_day(self, column: Str) -> Day? {
  if @cell(column).is_empty() { none } else { @day(column) }
}

// Reads a first and a last day, either of which may be blank.
pub fn Row.day_range(self, from: Str, to: Str) -> (Day?, Day?) {
  (first, last) = (@optional_day(from), @optional_day(to))
  if first is some(start) and last is some(end) and start > end {
    fail @mistake("\"{from}\" is after \"{to}\"")
  }

  (first, last)
}
