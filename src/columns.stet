// Tables whose cells keep their columns, even in a viewer that reorders right-to-left text.
import unicode

const left_to_right_mark = "\u{200e}"

// Puts a mark on each side of a right-to-left cell. The first keeps the line from being taken as
// right-to-left, and the second keeps the cell from being reversed together with the next one.
// They go in afterward, since `format_table` would leave them out.
pub fn format(rows: [List<Text>], alignments: [unicode.Align]) -> Text {
  claim any parts: List<Text> {
    parts.join("") == unicode.format_table(rows, alignments) and result == parts.join("\u{200e}")
  }

  pieces(rows, alignments).join(left_to_right_mark)
}

// Returns the table, cut before and after each right-to-left cell.
fn pieces(rows: [List<Text>], alignments: [unicode.Align]) -> List<Text> {
  claim result.join("") == unicode.format_table(rows, alignments)

  whole = unicode.format_table(rows, alignments)
  var done = List<Text>(), rest: Str = whole
  for row in rows {
    invariant done.join("") + rest == whole

    for cell in row {
      if not is_right_to_left(cell) { continue }

      // All the earlier right-to-left text has been cut off, so the first match is this cell.
      alone = unicode.format_table([[cell]], [])
      printed = alone.trim_suffix("\n")
      (before, some(after)) = rest.cut_text(printed) else panic("a table has all of its cells")
      done.push(before)
      done.push(printed)
      rest = after
    }
  }

  done.push(rest)
  done
}

// Whether a table prints any character of the bidirectional classes R, AL or AN for this cell. The
// last of those has the Arabic digits, which change places as the letters do.
fn is_right_to_left(cell: Str) -> Bool {
  for character in cell.chars {
    if is_in_right_to_left_block(Int(character))
        and not is_exception(Int(character))
        and unicode.category(character) != :nonspacing_mark {
      return true
    }
  }

  false
}

// Unicode keeps these for right-to-left scripts.
fn is_in_right_to_left_block(code: Int) -> Bool {
  code is 0x590..=0x8ff | 0xfb1d..=0xfdff | 0xfe70..=0xfefe | 0x10800..=0x10fff | 0x1e800..=0x1efff
}

// The signs and digits in those blocks that take their direction from their neighbors, as of
// Unicode 15, and the Arabic letter mark, which a table leaves out.
table is_exception(code: Int) -> Bool {
  0x606..=0x607 or 0x609..=0x60a or 0x60c or 0x60e..=0x60f or 0x61c or 0x66a => true
  0x6de or 0x6e9 or 0x6f0..=0x6f9 or 0x7f6..=0x7f9 => true
  0xfb29 or 0xfd3e..=0xfd4f or 0xfdcf..=0xfdef or 0xfdfd..=0xfdff => true
  0x1091f or 0x10b39..=0x10b3f or 0x1eef0..=0x1eef1 => true
  else => false
}
