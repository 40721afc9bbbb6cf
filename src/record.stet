// The record of a regatta's heats, which one run saves and the next one reads.
import csv
import ./course { Milliseconds }

// One crew in one heat. Heats and lanes count from 1, as they do in the file.
pub data Row { heat: Int, lane: Int, crew: Text, penalty: Milliseconds }

// The rows are in order of heat and then lane.
pub type Record = List<Row>

type Seconds = Decimal(3)

const columns: List<Text> = ["heat", "lane", "crew", "penalty"]

pub fn to_csv(rows: [Row]) -> Text {
  // The writer for people would put a mark before some names, and so change their spelling.
  var writer = csv.Writer.for_programs(',', line_ending: :lf)
  writer.write_row(columns)
  for row in rows {
    writer.write_row(["{row.heat}", "{row.lane}", row.crew, Seconds.units(row.penalty).text()])
  }

  writer.take_text()
}
