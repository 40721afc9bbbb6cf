// What the tests in this folder share: regattas, their files, and the answer to bad input.
import server/scenarios { CommandResult, write_file }

pub type Few = Int where 1 <= it <= 6

pub const two_crews = "--length 1000 --lanes 2 --crews A,B --heats 1"

pub const three_crews = "--length 1000 --lanes 2 --crews A,B,C"

pub const one_more_heat = "--length 2000 --lanes 3 --crews Avon,Cam,Dee --heats 1 --seed 2"

pub const six_crews = "--length 2000 --lanes 4 --crews Avon,Cam,Dee,Exe,Fal,Ouse"
pub const first_round = "{six_crews} --schedule heats.csv --readings morning.csv"

pub const first_record = """
  heat,lane,crew,penalty
  1,2,Avon,3.594
  1,3,Dee,8.742
  1,4,Cam,6.519
  2,2,Exe,3.594
  2,3,Fal,8.742
  2,4,Ouse,6.519

  """

pub fn write_first_round() {
  write_file("heats.csv", "Avon,Cam,Dee\nExe,Fal,Ouse\n")
  write_file("morning.csv", "lane,distance,along\n1,0,0.3\n2,0,0.25\n3,0,0.18\n4,0,0.21\n")
}

pub fn as_rows(heats: [List<Text>]) -> Text { heats.map(heat => heat.join(",")).join("\n") }

pub fn refused(message: Str) -> CommandResult {
  CommandResult { exit_code: 2, stderr: "fairlanes: {message}\n" }
}
