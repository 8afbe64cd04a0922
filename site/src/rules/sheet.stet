// Reads a CSV file as a spreadsheet would show it, and keeps the mistakes that are found in it.
import csv
import unicode

pub const most_listed = 20

// `row` is the number that a spreadsheet shows. A mistake in the file as a whole has none.
pub data Mistake { row: Int?, problem: Text }

// Why a file is refused: its first few mistakes, and how many more it has.
pub data Refusal { listed: List<Mistake> = [], unlisted: Int = 0 }

pub fn Refusal.note(edit self, row: Int?, problem: Str) {
  if @listed.size < most_listed { @listed.push(Mistake { row, problem }) } else { @unlisted += 1 }
}

pub fn refusal_of(row: Int?, problem: Str) -> Refusal {
  Refusal { listed: [Mistake { row, problem }] }
}

// Hands `read_row` each row's cells, trimmed, for the required columns and then the optional ones.
// It gives back what's wrong with them. If anything in the file is wrong, this fails at the end.
pub fn read_rows(
  text: Str,
  required: [Str],
  optional: [Str],
  read_row: fn(Int, [Text]) -> List<Text>,
) {
  leniency = csv.Leniency { quotes: :allow_bare, trim_around_quotes: true }
  repaired = csv.repair(text.strip_prefix("\u{feff}") else text, ',', leniency)
  var reader = csv.reader_with_blank_lines(repaired, ','), refusal = Refusal {}
  header = next_row(edit reader, edit refusal) else {
    if refusal.listed.is_empty() { refusal.note(none, "The file is empty.") }
    fail refusal
  }

  places = find_columns(header, required, optional)
  var has_data = false
  while next_row(edit reader, edit refusal) is some(row) {
    // A comma outside quotes would have moved the cells after it into the wrong columns.
    if row.cells.size > header.cells.size {
      refusal.note(row.number, "It has more cells than there are columns. Is a comma unquoted?")
      continue
    }

    cells = places.map(place => row.cell(place))
    if are_blank(cells) { continue }

    has_data = true
    for problem in read_row(row.number, cells) { refusal.note(row.number, problem) }
  }

  if not refusal.listed.is_empty() { fail refusal }
  if not has_data {
    fail refusal_of(none, "The file has nothing under its column names.")
  }
}

data Row { number: Int, cells: List<Text> }

// It's blank if the file has no such column, or the row stops short of it.
fn Row.cell(self, place: Size?) -> Text { @cells.get(place else return "") else "" }

fn are_blank(cells: [Text]) -> Bool { cells.all(cell => cell.is_empty()) }

// Passes over blank rows. After a broken quote there's no telling where rows begin, so that's the
// end.
fn next_row(edit reader: csv.Reader, edit refusal: Refusal) -> Row? {
  loop {
    is_row = reader.next() catch broken {
      refusal.note(
        reader.row_number,
        "The file can't be read from here on: {broken.kind.message()}.",
      )
      return none
    }

    if not is_row { return none }
    cells: List<Text> = reader.row.map(cell => unicode.trim(cell))
    if not are_blank(cells) { return Row { number: reader.row_number, cells } }
  }
}

fn find_columns(header: Row, required: [Str], optional: [Str]) -> List<Size?> {
  names = header.cells.map(cell => unicode.name_key(cell))
  var places = List<Size?>(), refusal = Refusal {}
  for column in required + optional {
    found = names.count(name => name == column)
    if found > 1 {
      refusal.note(header.number, "There's more than one {column} column.")
    }

    if found == 0 and required.has(column) {
      refusal.note(header.number, "There's no {column} column.")
    }

    places.push(names.find_where(name => name == column))
  }

  if not refusal.listed.is_empty() { fail refusal }
  places
}

// A cell, as a mistake quotes it. Two stray quotes can make one out of most of a file.
pub fn quoted(cell: Str) -> Text {
  if cell.size <= 60 { "“{cell}”" } else { "“{cell.first_bytes(60)}…”" }
}
