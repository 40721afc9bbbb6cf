const two_lanes = Course { length: 2000, lane_count: 2, boat_speed: 5.0 }

fn times_in_steady(along: F64, across: F64) -> List<Milliseconds> {
  two_lanes.lane_times(_ => Vector { along, across })
}

test "a steady current gives the time that's worked out by hand" {
  expect times_in_steady(0.0, 0.0) == [400_000, 400_000]
  expect times_in_steady(3.0, 0.0) == [250_000, 250_000]
  expect times_in_steady(-1.0, 0.0) == [500_000, 500_000]

  // Steering into 3 m/s from either side leaves 4 m/s of the boat's 5.
  expect times_in_steady(0.0, each(3.0, -3.0)) == [500_000, 500_000]
}

test "a current that grows along the course gives the exact integral" {
  // The integral of 1 / (5 + x / 400) from 0 to 2,000 is 400 ln 2.
  times = two_lanes.lane_times(position => Vector { along: position.along / 400.0, across: 0.0 })
  expect times == [277_259, 277_259]
}

test "each lane is rowed down its own middle" {
  // The middles are at 6.75 m and 20.25 m, where this current is 1 and 3 m/s.
  times = two_lanes.lane_times(position => Vector { along: position.across / 6.75, across: 0.0 })
  expect times == [333_333, 250_000]
  expect penalties(times) == [83_333, 0]
}

test "a lane that can't be rowed has no time" {
  expect times_in_steady(each(-5.0, -6.0), 0.0) fails :too_strong(0, 0)
  expect times_in_steady(1.0, each(5.0, -5.0, 6.0)) fails :too_strong(0, 0)
  expect times_in_steady(-4.0, 3.5) fails :too_strong(0, 0)
  expect times_in_steady(-4.999_999, 0.0) fails :too_slow(0)
}

test "a current that's too strong only at the finish of one lane is found" {
  expect two_lanes.lane_times(position => {
    is_blocked = position.along >= 2000.0 and position.across > 13.5
    Vector { along: if is_blocked { -5.0 } else { 0.0 }, across: 0.0 }
  }) fails :too_strong(1, 2000)
}
