// Where the lanes lie on the water.
import ./vector { Vector }

const lane_width = 13.5  // meters, as on a championship course

// Returns the middle of a lane on the start line. Lanes count from 0, except where people see them.
pub fn lane_start(lane: Int) -> Vector {
  Vector { along: 0.0, across: (F64(lane) + 0.5) * lane_width }
}

// Returns the middle of a lane, at a distance from the start.
pub fn point(lane: Int, distance: F64) -> Vector {
  Vector { along: distance, across: lane_start(lane).across }
}
