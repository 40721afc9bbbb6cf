test "a cell is marked as a whole, and as it's printed" {
  (cell, printed) = each(
    ("א  ב", "|א  ב|"),
    ("1 א!", "|1 א!|"),
    ("\u{200e} א\u{200f}", "| א|"),
    ("א\n\u{202e}ב", "|א\u{fffd}\u{fffd}ב|"),
    ("A\u{61c}", "A"),
  )
  expect format([["1", cell, cell]], []).replace(left_to_right_mark, "|")
    == "1  {printed}  {printed}\n"
}
