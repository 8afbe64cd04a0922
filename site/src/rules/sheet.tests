// Each row as "2: tea|3|", from a file that needs a name and a count, and may have a note. A count
// of "?" is a mistake.
fn rows_of(text: Str) -> List<Text> {
  var rows = List<Text>()
  read_rows(text, ["name", "count"], ["note"], (number, cells) => {
    rows.push("{number}: {cells.join("|")}")
    if cells[1] == "?" { ["No count."] } else { [] }
  })

  rows
}

// Each mistake as "2: No count.", with 0 for the file as a whole.
pub fn mistakes_in(refusal: Refusal) -> List<Text> {
  refusal.listed.map(it => "{it.row else 0}: {it.problem}")
}

fn refusal_for(text: Str) -> Refusal {
  _ = rows_of(text) catch refusal { return refusal }
  panic("it should be refused")
}

test "columns are found in any order and any capitals, and the others are ignored" {
  expect rows_of("Date, COUNT ,,Name,date\nMay,3,x,tea,June") == ["2: tea|3|"]
  expect rows_of("note,name,count\nhot,tea,3\ncold,milk") == ["2: tea|3|hot", "3: milk||cold"]
}

test "what spreadsheets write is read" {
  end = each("\n", "\r\n", "\r")
  mark = each("", "\u{feff}")
  rows = [`"Name",count`, `"Mug, large" , "1,000"`, `"12"" pan",2`, `9" tin,` + "\u{a0}3\t", ""]
  expect rows_of(mark + rows.join(end)) == ["2: Mug, large|1,000|", `3: 12" pan|2|`, `4: 9" tin|3|`]
}

test "a blank row is skipped but has a number, and a line break in a cell doesn't" {
  expect rows_of("\n,,\nname,count,date\n\n , ,,,\n,,May\n\"a\nb\",1\nc,2,\n\n")
    == ["7: a\nb|1|", "8: c|2|"]
}

test "a file with no data is refused" {
  expect mistakes_in(refusal_for(each("", "\u{feff}", "\r\n,,\r\n"))) == ["0: The file is empty."]
  expect mistakes_in(refusal_for(each("name,count", "name,count\n\n,\n")))
    == ["0: The file has nothing under its column names."]
}

test "each column that's missing or repeated is named" {
  expect mistakes_in(refusal_for("Note,note\na,b")) == [
    "1: There's no name column.",
    "1: There's no count column.",
    "1: There's more than one note column.",
  ]
}

test "a row that a comma has pushed past the last column is a mistake" {
  expect mistakes_in(refusal_for("name,count\ntea,1,250\nmilk,?"))
    == ["2: It has more cells than there are columns. Is a comma unquoted?", "3: No count."]
}

type Cell = blank | spaces | empty_quotes | word | quoted_comma

table written(cell: Cell) -> Str {
  :blank        => ""
  :spaces       => "  "
  :empty_quotes => `""`
  :word         => "tea"
  :quoted_comma => `"1,250"`
}

test "a row is refused just if it has more cells than columns, and isn't wholly blank" (
  cells: List<Cell>,
  other_columns: List<Bool>,
) {
  header = ["name", "count"] + other_columns.map(is_named => if is_named { "date" } else { "" })
  end = each("", "\n", "\r\n")
  text = "{header.join(",")}\nmilk,1\n{cells.map(it => written(it)).join(",")}{end}"
  if cells.size > header.size and cells.any(it => it is :word | :quoted_comma) {
    expect mistakes_in(refusal_for(text))
      == ["3: It has more cells than there are columns. Is a comma unquoted?"]
  } else {
    expect rows_of(text) succeeds
  }
}

test "a broken quote is reported at its row, after the mistakes above it" {
  expect mistakes_in(refusal_for("name,count\n\"a\nb\",?\n\n\"tea,3\nmilk,4"))
    == ["2: No count.", "4: The file can't be read from here on: a quote isn't closed."]
  expect mistakes_in(refusal_for("\"name,count\ntea,3"))
    == ["1: The file can't be read from here on: a quote isn't closed."]
}

test "the first 20 mistakes are listed, and the rest are counted" {
  (mistakes, unlisted) = each((20, 0), (21, 1), (500, 480))
  refusal = refusal_for("name,count\n" + "tea,?\n".repeat(mistakes))
  expect mistakes_in(refusal) == List.filled_by(20, at => "{at + 2}: No count.")
  expect refusal.unlisted == unlisted
}

test "no text makes the reader panic" (pieces: List<u8>, text: Text) {
  choices = [",", "\"", "\n", "\r", " ", "é", "\u{feff}", "1", text[..]]
  body = pieces.map(it => choices[it % choices.size]).join("")
  expect (rows_of("name,count\n{body}") catch _ { ["refused"] }).size > 0
}
