// Lays out what the organizer reads.
import unicode
import ./course { Milliseconds }

type Seconds = Decimal(3)

fn seconds(milliseconds: Int) -> Text { Seconds.units(milliseconds).text() }

pub fn lane_table(times: [Milliseconds], penalties: [Milliseconds]) -> Text {
  var rows: List<List<Text>> = [["Lane", "Time (s)", "Penalty (s)"]]
  for lane, time in times {
    rows.push(["{lane + 1}", seconds(time), seconds(penalties[lane])])
  }

  unicode.format_table(rows, [:right, :right, :right])
}
