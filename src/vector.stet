// A position in meters or a velocity in meters a second. `along` points from the start to the
// finish, and `across` from lane 1 toward the higher lanes.
pub data Vector { along: F64, across: F64 }

pub Vector is vector
