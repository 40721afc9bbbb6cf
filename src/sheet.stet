// Reads CSV that has a header, and passes over the blank rows and columns that a spreadsheet adds.
import csv
import unicode
import ./naming { blank_key, name_key }

// `header` has "" for a column with no name, and is empty if the whole file is blank.
pub type Sheet { reader: csv.Reader, pub readonly header: List<Text> }

// A filled cell under no column's name, such as the end of a number with a decimal comma.
pub data StrayCell { row: Int, line: Int, cell: Text }

// Reads as far as the header. A column's name is its heading, trimmed and in lower case. The
// caller says how to trim, since a record accepts Unicode's spaces there and the readings don't.
pub fn Sheet.new(text: Str, trim: fn(Str) -> Text) -> Sheet {
  var reader = csv.reader(text, ',')
  if not next_filled(edit reader) { return Sheet { reader, header: [] } }
  header = reader.row.map(cell => if is_blank(cell) { "" } else { trim(cell).lower_ascii() })
  Sheet { reader, header }
}

// Moves to the next row that isn't blank, or returns false if there's none.
pub fn Sheet.next(edit self) -> Bool {
  if not next_filled(edit @reader) { return false }
  for column, cell in @reader.row {
    is_named = @header.get(column) is some(name) and name != ""
    if not is_named and not is_blank(cell) {
      fail StrayCell { row: @row_number(), line: @line(), cell }
    }
  }

  true
}

// Returns this row's cell in the named column, which is empty if the row ends before it.
pub fn Sheet.cell(self, column: Str) -> Str {
  at = @header.find_where(name => name == column) else panic("the header has this column")
  if at < @reader.row.size { @reader.row[at] } else { "" }
}

// The number that a spreadsheet shows beside this row.
pub fn Sheet.row_number(self) -> Int { @reader.row_number }

// The line of the file that this row starts on, which also counts the line breaks inside cells.
pub fn Sheet.line(self) -> Int { @reader.line }

fn next_filled(edit reader: csv.Reader) -> Bool {
  while reader.next() {
    if not reader.row.all(cell => is_blank(cell)) { return true }
  }

  false
}

// Whether a cell has nothing but white space and invisible characters.
fn is_blank(cell: Str) -> Bool {
  // Most cells have a digit, which is far quicker to find than a key.
  not cell.bytes.any(byte => byte.is_digit()) and name_key(unicode.trim(cell)) == blank_key()
}
