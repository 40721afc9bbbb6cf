import ./naming { Roster }
import ./record { Record, Row }

test "a report shows the lanes, the heats, the totals and the spread" {
  plan = Schedule.parse(Roster(["Avon", "Côte d'Or"]), 3, "Avon,Côte d'Or\nCôte d'Or,Avon")
  expect render(plan, [61_500, 60_000, 60_020], [1500, 0, 20], [[0, 1], [0, 2]]) == """
    Lane  Time (s)  Penalty (s)
       1    61.500        1.500
       2    60.000        0.000
       3    60.020        0.020

    Heat  Lane 1     Lane 2     Lane 3
       1  Avon       Côte d'Or  -
       2  Côte d'Or  -          Avon

    Crew       Total penalty (s)
    Avon                   1.520  unluckiest
    Côte d'Or              1.500  luckiest

    Spread: 0.020 s (a simple rotation gives 1.520 s)

    """
}

test "nobody is called lucky if all the totals are equal" {
  plan = Schedule.all_race(Roster(["Avon", "Cam"]), 2, 2)
  expect not render(plan, [1000, 1005], [0, 5], [[0, 1], [1, 0]]).contains("luckiest")
}

test "a name can't send control characters to the terminal" {
  text = render(Schedule.all_race(Roster(["A\u{1b}[2J"]), 1, 1), [1000], [0], [[0]])
  expect not text.contains("\u{1b}")
}

// How a character counts in Unicode's rules for right-to-left text (UAX 9).
type Direction = left | right | digit | arabic_digit | neutral

// One of each kind of character that a name may have, with a Latin stand-in that's as wide.
table Sign     | text: Str   | direction: Direction | stand_in: Str {
  latin        | "x"         | :left                | "x"
  hebrew       | "\u{5d0}"   | :right               | "H"
  arabic       | "\u{639}"   | :right               | "A"
  joined       | "\u{fecb}"  | :right               | "J"
  thaana       | "\u{780}"   | :right               | "T"
  adlam        | "\u{1e900}" | :right               | "D"
  digit        | "1"         | :digit               | "1"
  persian_one  | "\u{6f1}"   | :digit               | "2"
  arabic_one   | "\u{661}"   | :arabic_digit        | "3"
  bang         | "!"         | :neutral             | "!"
  arabic_comma | "\u{60c}"   | :neutral             | ";"
  hebrew_point | "\u{5b4}"   | :neutral             | "\u{301}"
  zero_width   | "\u{feff}"  | :neutral             | "\u{feff}"
  right_mark   | "\u{200f}"  | :neutral             | ""  // A table leaves it out.
}

fn direction_of(character: Char) -> Direction {
  if Sign.all.first_where(sign => sign.text == "{character}") is some(sign) {
    return sign.direction
  }

  match character {
    'a'..='z' | 'A'..='Z' | '\u{200e}' => :left
    '0'..='9' => :digit
    else => :neutral
  }
}

// Whether the line is taken as left-to-right, and nothing that's reversed reaches across a space.
// What lies between two reversed characters is reversed with them, unless it has a left-to-right
// one.
fn keeps_its_columns(line: Str) -> Bool {
  var last_letter: Direction? = none, is_reversing = false, has_gap = false
  for character in line.chars {
    direction = direction_of(character)
    if direction == :right and last_letter is none { return false }
    if direction is :left | :right { last_letter = direction }
    if character == ' ' { has_gap = true }
    if direction == :neutral { continue }

    is_reversed = direction == :arabic_digit or last_letter == Direction.right
    if is_reversed and is_reversing and has_gap { return false }
    is_reversing = is_reversed
    has_gap = false
  }

  true
}

// The first crew has rowed, and doesn't race again.
fn report_for(names: [Text]) -> Text {
  rowed: Record = [Row { heat: 1, lane: 1, crew: names[0], penalty: 1500 }]
  plan = Schedule.parse(Roster(names), 4, names[1..].join(","), rowed)
  penalties: [Milliseconds; 4] = [0, 900, 20, 10]
  render(plan, penalties, penalties, draw.best_rotation(plan, penalties))
}

test "in any script, each cell keeps its column, and only right-to-left names bring marks" (
  signs: [[Sign; 3]; 4],
) {
  names = signs[..].map(name => name[..].map(sign => Text(sign.text)).join(""))
  _ = Roster(names) catch _ { return }  // They're blank, or two are the same.
  shown = report_for(names)
  for line in shown.lines() { expect keeps_its_columns(line) }
  expect shown.contains("\u{200e}")
    == signs.any(name => name.any(sign => sign.direction is :right | :arabic_digit))

  var plain = shown.replace("\u{200e}", "")
  for sign in Sign.all { plain = plain.replace(sign.text, sign.stand_in) }
  expect plain
    == report_for(signs[..].map(name => name[..].map(sign => Text(sign.stand_in)).join("")))
}
