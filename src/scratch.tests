const crews: List<Text> = ["Avon A", "Cam", "Dee", "Åre"]

test "names are read as they look, and the crews keep their own order and spelling" {
  expect named_crews(crews, ["åRE", "\tCAM\u{200e} ", "avon \u{a0}a"]) == ["Avon A", "Cam", "Åre"]
}

expect named_crews(crews, ["Cam", each("", " ", "\u{200b}")]) fails :blank_name
expect named_crews(crews, ["Dee", "Cam", "dee "]) fails :named_twice("dee")
expect named_crews(crews, ["Cam", " Avon"]) fails :unknown_crew("Avon")
expect named_crews(crews, ["-"]) fails :unknown_crew("-")

fn answer(names: [Text]) -> Text {
  scratched = named_crews(crews, names) catch e { return "{e}" }
  scratched.join(",")
}

test "the names' order makes no difference, even to which mistake is reported" {
  names: List<Text> = ["Cam", "cam", "Dee", "Tyne", "Wye", ""]
  (a, b, c) = (names[each(0..6)], names[each(0..6)], names[each(0..6)])
  expect answer([a, b, c]) == answer([b, a, c]) == answer([b, c, a])
}
