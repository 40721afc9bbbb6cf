// What the tests in this folder share: regattas, their files, and the answer to bad input.
import server/scenarios { CommandResult, write_file }

pub type Few = Int where 1 <= it <= 6

// Each of these has just a course and its crews. A test adds the heats and the current.
pub const two_in_two_lanes = "--length 1000 --lanes 2 --crews A,B"
pub const three_in_two_lanes = "--length 1000 --lanes 2 --crews A,B,C"
pub const three_in_three_lanes = "--length 2000 --lanes 3 --crews Avon,Cam,Dee"
pub const six_in_four_lanes = "--length 2000 --lanes 4 --crews Avon,Cam,Dee,Exe,Fal,Ouse"

// Over 2,000 m, its lanes' penalties are 0, 3.594 and 8.742 s.
pub const three_lane_river = "lane,distance,along\n1,0,0.3\n2,0,0.25\n3,0,0.18\n"

// What saving.tests's first round saves, and rounds.tests goes on from.
pub const first_record = """
  heat,lane,crew,penalty
  1,2,Avon,3.594
  1,3,Dee,8.742
  1,4,Cam,6.519
  2,2,Exe,3.594
  2,3,Fal,8.742
  2,4,Ouse,6.519

  """

pub fn as_rows(heats: [List<Text>]) -> Text { heats.map(heat => heat.join(",")).join("\n") }

pub fn refused(message: Str) -> CommandResult {
  CommandResult { exit_code: 2, stderr: "fairlanes: {message}\n" }
}
