// What a spreadsheet adds to a CSV file.
import unicode
import ./naming { blank_key, name_key }

// Whether a cell has nothing but white space and invisible characters.
pub fn is_blank(cell: Str) -> Bool {
  // Most cells have a digit, which is far quicker to find than a key.
  not cell.bytes.any(byte => byte.is_digit()) and name_key(unicode.trim(cell)) == blank_key()
}
