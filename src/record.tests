const crews: List<Text> = ["Avon", "Cam", "Dee"]

fn with_header(rows: Str) -> Record { parse(crews, "heat,lane,crew,penalty\n{rows}") }

fn refusal(text: Str) -> Text {
  _ = parse(crews, text) catch RecordError(problem) { return "{problem}" }
  "accepted"
}

test "rows may be in any order, heats may skip, and blank rows are passed over" {
  expect with_header("5,8,avon,2.5\n2,1,Cam,0\n,,,\n2,3, AVON ,1.25\n \n,\n\n5,1,Dee\u{200e},6.004")
    == [
      Row { heat: 2, lane: 1, crew: "Cam", penalty: 0 },
      Row { heat: 2, lane: 3, crew: "Avon", penalty: 1250 },
      Row { heat: 5, lane: 1, crew: "Dee", penalty: 6004 },
      Row { heat: 5, lane: 8, crew: "Avon", penalty: 2500 },
    ]
}

test "a spreadsheet may reorder the columns, and pad them" {
  expect parse(crews, "\u{feff},,\r\nCrew, Penalty ,,LANE,heat,\r\n\"Cam\", 1.2500 ,, 2 ,10,,\r\n")
    == [Row { heat: 10, lane: 2, crew: "Cam", penalty: 1250 }]
}

expect with_header("") == []
expect with_header("1,1,Cam,4294967.295")[0].penalty == u32.max_value()

test "a bad header is refused, even with no rows" {
  expect refusal("") == `the column "heat" is missing`
  expect refusal("heat,lane,crew") == `the column "penalty" is missing`
  expect refusal("heat,lane,crew,penalty,note")
    == `the column "note" isn't heat, lane, crew or penalty`
  expect refusal("heat,lane,crew,penalty,Lane") == `the column "lane" is there twice`
}

test "a bad row is refused, with what's wrong and where" {
  (row, reason) = each(
    ("1,2,Camm,0", `"Camm" isn't one of the crews`),
    ("1,2,,0", `"" isn't one of the crews`),
    ("1,2,avon,0", `heat 1 has the crew "avon" twice`),
    ("01,1,Cam,0", "heat 1 has lane 1 twice"),
    ("0,2,Cam,0", `the heat "0" isn't a whole number from 1`),
    ("1.5,2,Cam,0", `the heat "1.5" isn't a whole number from 1`),
    (",2,Cam,0", `the heat "" isn't a whole number from 1`),
    ("1,-2,Cam,0", `the lane "-2" isn't a whole number from 1`),
    (
      "1,9223372036854775808,Cam,0",
      `the lane "9223372036854775808" isn't a whole number from 1 to 9223372036854775807`,
    ),
    ("1,2,Cam,-0.001", `the penalty "-0.001" is negative`),
    ("1,2,Cam,1.2501", `the penalty "1.2501" has over three decimals`),
    (
      "1,2,Cam,4294967.296",
      `the penalty "4294967.296" is over the limit of 4294967.295 s on a lane's time`,
    ),
    ("1,2,Cam,1e30", `the penalty "1e30" is over the limit of 4294967.295 s on a lane's time`),
    ("1,2,Cam,nan", `the penalty "nan" isn't a number of seconds`),
    ("1,2,Cam", `the penalty "" isn't a number of seconds`),
    ("1,2,Cam,3,594", `"594" is in a column that has no name`),
  )
  expect refusal("heat,lane,crew,penalty\n1,1,Avon,0\n\n{row}") == "row 4: {reason}"
}

test "the first bad row is reported, and its stray cell ahead of its other mistakes" {
  header = "\u{a0}heat,lane,crew,penalty"
  expect refusal("{header}\nx,1,Cam,0\n1,1,Dee,0,9")
    == `row 2: the heat "x" isn't a whole number from 1`
  expect refusal("{header}\n\"\n\"\nx,1,Cam,0,9") == `row 3: "9" is in a column that has no name`
}

type Number = Int where it >= 1

test "what's saved is read back exactly, whatever the names" (
  typed: [Text; 2],
  heats: [Number; 2],
  lanes: [Number; 4],
  penalties: [u32; 4],
) {
  names = (naming.Roster([typed[0], "=\"{typed[1]}\r\n'"]) catch _ { return }).names
  var rows = Record()
  for heat in Set.of(heats).keys().sorted() {
    for at, lane in Set.of(lanes).keys().sorted().first_items(2) {
      rows.push(Row { heat, lane, crew: names[at], penalty: penalties[rows.size] })
    }
  }

  expect parse(names, to_csv(rows)) == rows
}

test "any text is read or refused, without a panic" (cells: List<List<Text>>) {
  _ = with_header(cells.map(row => row.join(",")).join("\n")) catch _ { return }
}

test "heats after the last rowed one are dropped, whoever is in them" {
  text = "heat,lane,crew,penalty\n6,1,Wye,0\n2,1,Cam,1\n5,1,Cam,2\n6,2,Avon,3"
  expect parse(crews, text, through: each(0, 1)) == []
  expect parse(crews, text, through: each(2, 4)).map(row => row.heat) == [2]
  expect parse(crews, text, through: 5).map(row => row.heat) == [2, 5]
  expect parse(crews, text, through: 6) fails RecordError.unknown_crew(2, "Wye")
}

test "a dropped heat still has to be well formed" {
  row = each("2,1,Avon,0", "2,2,wye,0", "2,0,Avon,0", "2,2,Avon,-1")
  expect parse(crews, "heat,lane,crew,penalty\n2,1,Wye,0\n{row}", through: 1) fails RecordError(_)
}

test "a cell with just a tab is blank, as it is in a schedule" {
  expect parse(["A"], "heat,lane,crew,penalty,\t\n\t,,\n1,1,A,0,\t")
    == [Row { heat: 1, lane: 1, crew: "A", penalty: 0 }]
}
