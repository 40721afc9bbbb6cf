// The crews' names: which are the same, which are refused, and how they're printed and saved.
import system
import server/scenarios { CommandResult, read_file, run_command, write_file }
import ../main { with_tool }
import ./fixtures { refused, three_lane_river }
import ./organizer { table_in }

// Returns a word as the program gets it from a terminal that sends Latin-1.
fn in_latin_1(word: Str) -> Text {
  system.decode_file_name(word.char_list().map(letter => u8(Int(letter))))
}

// Letters of each length, and then bytes that are stray, cut short, too long or not a character's.
const spellings: List<List<u8>> = [
  ['o'],
  [0xc3, 0xb6],
  [0xc3, 0xbc],
  [0xef, 0xbf, 0xbd],
  [0xf0, 0x9f, 0x9a, 0xa3],
  [0xf6],
  [0xfc],
  [0x80],
  [0xe2, 0x82],
  [0xc1, 0xaf],
  [0xed, 0xa0, 0x80],
  [0xf4, 0x90, 0x80, 0x80],
]

fn regatta_with(name: [u8]) -> Text {
  "--length 20 --lanes 2 --heats 1 --seed 1 --crews A,{system.decode_file_name(name)}"
}

test "crews that can't be drawn are refused" with scenarios {
  with_tool(() => {
    regatta = "--length 500 --lanes 2 --heats 2 --seed 7"
    expect run_command("{regatta} --crews A,B,C")
      == refused("3 crews can't all race in 2 lanes, so say who races in each heat with --schedule")
    expect run_command("{regatta} --crews A,a") == refused(`two crews are called "a"`)
    expect run_command("{regatta} --crews A,") == refused("a crew's name is blank")
    expect run_command("{regatta} --crews A,-")
      == refused(`a crew can't be called "-", which stands for an empty lane`)
  })
}

test "a name that would be printed like another, a dash or nothing is refused" with scenarios {
  with_tool(() => {
    (crews, reason) = each(
      ("Avon,Avon\u{200e}", "two crews are called"),
      ("A\u{1}B,A\u{2}B", "two crews are called"),
      ("Avon,-\u{200e}", `a crew can't be called "-"`),
      ("Avon,\u{200b}", "a crew's name is blank"),
    )
    outcome = run_command("--length 500 --lanes 3 --heats 2 --seed 7 --crews {crews}")
    expect outcome.exit_code == 2 and outcome.stdout == ""
    expect outcome.stderr.contains(reason)
  })
}

test "names that differ only in a control character are one name" with scenarios {
  with_tool(() => {
    regatta = "--length 2000 --lanes 3 --heats 1 --seed 1"
    outcome = run_command("{regatta} --crews A\u{1}B,A\u{2}B")
    expect outcome.exit_code == 2 and outcome.stdout == ""
    expect outcome.stderr.contains("two crews are called")

    expect run_command("{regatta} --crews A\u{1}B,Cam --scratch A\u{2}B")
      == run_command("{regatta} --crews Cam")
  })
}

test "names that differ only in an accented letter are scratched apart" with scenarios {
  with_tool(() => {
    write_file("river.csv", three_lane_river)
    expected = """
      Lane  Time (s)  Penalty (s)
         1   377.358        0.000
         2   380.952        3.594
         3   386.100        8.742

      Heat  Lane 1  Lane 2  Lane 3
         1  Möwe    Avon    -
         2  Avon    Möwe    -

      Crew  Total penalty (s)
      Möwe              3.594
      Avon              3.594

      Spread: 0.000 s (a simple rotation gives 0.000 s)

      """
    regatta = "--length 2000 --lanes 3 --crews Möwe,Müwe,Avon --heats 2 --readings river.csv"
    expect run_command("{regatta} --scratch Müwe") == CommandResult { stdout: expected }
  })
}

test "a name that isn't UTF-8 is refused, and scratches nobody" with scenarios {
  with_tool(() => {
    regatta = "--length 2000 --lanes 3 --heats 2 --seed 1 --save round1.csv"
    expect run_command("{regatta} {in_latin_1("--crews Möwe,Avon,Cam --scratch Müwe")}")
      == refused("--crews has a name that isn't UTF-8 text")
    expect run_command("{regatta} --crews M\u{fffd}we,Avon,Cam --scratch {in_latin_1("Müwe")}")
      == refused("--scratch has a name that isn't UTF-8 text")
    expect read_file("round1.csv") is none
  })
}

test "whatever bytes a name has, only that name scratches its crew" with scenarios {
  with_tool(() => {
    crew = concat(["M", spellings[each(0..spellings.size)], "we"])
    for spelling in spellings {
      name = concat(["M", spelling, "we"])
      outcome = run_command("{regatta_with(crew)} --scratch {system.decode_file_name(name)}")
      expect outcome.exit_code == if name == crew and crew.utf8() is not none { 0 } else { 2 }
    }
  })
}

test "whatever bytes a name has, it's saved as it was typed or else refused" with scenarios {
  with_tool(() => {
    // This last one is UTF-8, but for a character that otherwise stands for a stray byte.
    all = spellings + [copy "\u{10fef6}".bytes]
    crew = concat(["M", all[each(0..all.size)], "we"])
    outcome = run_command("{regatta_with(crew)} --save round1.csv")
    expect outcome.exit_code == if crew.utf8() is none { 2 } else { 0 }
    if read_file("round1.csv") is some(saved) { expect saved.bytes.contains(crew) }
  })
}

test "right-to-left names keep their columns, and match their crews when they're copied"
    with scenarios {
  with_tool(() => {
    write_file("river.csv", three_lane_river)
    (a, b, c) = ("ירדן", "ירקון", "קישון")
    expected = """
      Lane  Time (s)  Penalty (s)
         1   377.358        0.000
         2   380.952        3.594
         3   386.100        8.742

      Heat  Lane 1  Lane 2  Lane 3
         1  |{a}|    |{b}|   |{c}|

      Crew   Total penalty (s)
      |{a}|               0.000  luckiest
      |{b}|              3.594
      |{c}|              8.742  unluckiest

      Spread: 8.742 s (a simple rotation gives 8.742 s)

      """
    regatta = "--length 2000 --lanes 3 --crews {a},{b},{c} --readings river.csv"
    outcome = run_command("{regatta} --heats 1 --save round1.csv")
    expect outcome == CommandResult { stdout: expected.replace("|", "\u{200e}") }
    expect read_file("round1.csv")
      == "heat,lane,crew,penalty\n1,1,{a},0.000\n1,2,{b},3.594\n1,3,{c},8.742\n"

    copied = table_in(outcome.stdout, 2).map(row => copy row[0])
    write_file("heats.csv", copied.join(","))
    write_file("rowed.csv", "heat,lane,crew,penalty\n1,1,{copied[0]},2.5\n")
    final = run_command("{regatta} --schedule heats.csv --rowed rowed.csv --scratch {copied[1]}")
    expect table_in(final.stdout, 2).map(row => copy row[..2])
      == [[copied[0], "2.500"], [copied[2], "0.000"]]
  })
}

test "right-to-left names keep their columns in a later round too" with scenarios {
  with_tool(() => {
    write_file("river.csv", three_lane_river)
    (a, b) = ("ירדן", "ירקון")
    write_file(
      "round1.csv",
      "heat,lane,crew,penalty\n1,1,Avon,0.000\n1,2,{a},3.594\n1,3,{b},8.742\n",
    )
    expected = """
      Lane  Time (s)  Penalty (s)
         1   377.358        0.000
         2   380.952        3.594
         3   386.100        8.742

      Heat  Lane 1  Lane 2  Lane 3
         2  |{b}|   |{a}|    Avon

      Crew   Carried (s)  Total penalty (s)
      |{a}|         3.594              7.188  luckiest
      |{b}|        8.742              8.742  unluckiest
      Avon         0.000              8.742  unluckiest

      Spread: 1.554 s (a simple rotation gives 17.484 s)

      """
    regatta = "--length 2000 --lanes 3 --crews {a},{b},Avon --heats 1 --readings river.csv"
    expect run_command("{regatta} --rowed round1.csv")
      == CommandResult { stdout: expected.replace("|", "\u{200e}") }
  })
}
