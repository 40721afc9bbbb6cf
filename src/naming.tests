expect Roster([]) fails :no_crews
expect Roster(["Avon", " "]) fails :blank_name
expect Roster(["Avon", " - "]) fails :dash_name
expect Roster(["Avon-A", "-B"]) succeeds
expect Roster(["Åre", "Cam", "åRE "]) fails :same_name("åRE")

// What's typed, and what a reader sees of it, in lower case. "?" stands for U+FFFD.
table Piece      | typed: Str | seen: Str {
  capital        | "A"        | "a"
  small          | "a"        | "a"
  dash           | "-"        | "-"
  space          | " "        | " "
  no_break_space | "\u{a0}"   | " "
  wide_space     | "\u{3000}" | " "
  direction_mark | "\u{200e}" | ""
  zero_width     | "\u{200b}" | ""
  joiner         | "\u{200d}" | ""
  order_mark     | "\u{feff}" | ""
  selector       | "\u{fe0f}" | ""
  control        | "\u{1}"    | "?"
  escape         | "\u{1b}"   | "?"
  override       | "\u{202e}" | "?"
  replacement    | "\u{fffd}" | "?"
}

type Name = [Piece?; 4]

fn as_typed(name: Name) -> Text { name[..].filter_map(piece => piece?.typed).join("") }

fn as_seen(name: Name) -> Text {
  name[..].filter_map(piece => piece?.seen).join("").words().list().join(" ")
}

test "crews are accepted just when a reader can tell them apart, and from an empty lane" (
  first: Name,
  second: Name,
) {
  names = [as_typed(first), as_typed(second)]
  if Set.of(["", "-", as_seen(first), as_seen(second)]).size == 4 {
    expect Roster(names) succeeds
  } else {
    expect Roster(names) fails _
  }
}
