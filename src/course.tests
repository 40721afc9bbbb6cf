const two_lanes = Course { length: 2000, lane_count: 2, boat_speed: 5.0 }

fn times_in_steady(along: F64, across: F64) -> List<Milliseconds> {
  two_lanes.lane_times(_ => Vector { along, across })
}

test "a steady current gives the time that's worked out by hand" {
  expect times_in_steady(0.0, 0.0) == [400_000, 400_000]
  expect times_in_steady(3.0, 0.0) == [250_000, 250_000]
  expect times_in_steady(-1.0, 0.0) == [500_000, 500_000]

  // Steering into 3 m/s from either side leaves 4 m/s of the boat's 5.
  expect times_in_steady(0.0, each(3.0, -3.0)) == [500_000, 500_000]
}

test "a current that grows along the course gives the exact integral" {
  // The integral of 1 / (5 + x / 400) from 0 to 2,000 is 400 ln 2.
  times = two_lanes.lane_times(position => Vector { along: position.along / 400.0, across: 0.0 })
  expect times == [277_259, 277_259]
}

test "each lane is rowed down its own middle" {
  // The middles are at 6.75 m and 20.25 m, where this current is 1 and 3 m/s.
  times = two_lanes.lane_times(position => Vector { along: position.across / 6.75, across: 0.0 })
  expect times == [333_333, 250_000]
  expect penalties(times) == [83_333, 0]
}

test "a lane that can't be rowed has no time" {
  expect times_in_steady(each(-5.0, -6.0), 0.0) fails :too_strong(0, 0)
  expect times_in_steady(1.0, each(5.0, -5.0, 6.0)) fails :too_strong(0, 0)
  expect times_in_steady(-4.0, 3.5) fails :too_strong(0, 0)
  expect times_in_steady(-4.999_999, 0.0) fails :too_slow(0)
}

test "a current that's too strong only at the finish of one lane is found" {
  expect two_lanes.lane_times(position => {
    is_blocked = position.along >= 2000.0 and position.across > 13.5
    Vector { along: if is_blocked { -5.0 } else { 0.0 }, across: 0.0 }
  }) fails :too_strong(1, 2000)
}

test "a current that's too strong at any one half meter of any lane is found" {
  short = Course { length: 3, lane_count: 3, boat_speed: 5.0 }
  lane = each(0..3)
  half_meters = each(0..=6)
  blocked = Vector { along: F64(half_meters) / 2.0, across: 6.75 + 13.5 * F64(lane) }
  (along, across) = each((-5.0, 0.0), (0.0, 5.0), (0.0, -5.0), (-4.0, 3.0))
  expect short.lane_times(position => {
    if position == blocked { Vector { along, across } } else { Vector { along: 0.0, across: 0.0 } }
  }) fails :too_strong(found, distance)
    and found == lane
    and distance == half_meters.ceil_div(2)
}

// These are in 128ths of a meter a second, so that the answer can be worked out exactly.
type BoatSpeed = Int where 1 <= it <= 700
type CurrentSpeed = Int where -700 <= it <= 700

test "a steady current is rowed just when the boat can hold its lane and make headway" (
  speed: BoatSpeed,
  along: CurrentSpeed,
  across: CurrentSpeed,
) {
  meter = Course { length: 1, lane_count: 1, boat_speed: F64(speed) / 128.0 }
  current = Vector { along: F64(along), across: F64(across) } / 128
  forward_squared = speed * speed - across * across
  if forward_squared > 0 and (along >= 0 or forward_squared > along * along) {
    expected = 128_000.0 / (F64(forward_squared).sqrt() + F64(along))
    expect (F64(meter.lane_times(_ => current)[0]) - expected).abs() <= 0.51
  } else {
    expect meter.lane_times(_ => current) fails _
  }
}

// Rounding may leave a trace of headway, and then the lane is refused as too slow to count.
test "a current that exactly cancels the boat's headway is refused" {
  for speed in 1..=200 {
    for across in 0..speed {
      forward = (speed * speed - across * across).isqrt()
      if forward * forward + across * across != speed * speed { continue }
      meter = Course { length: 1, lane_count: 1, boat_speed: F64(speed) }
      expect meter.lane_times(_ => Vector { along: F64(-forward), across: F64(across) }) fails _
    }
  }
}

test "a current that isn't a number can't be rowed" {
  not_a_number = F64.infinity() - F64.infinity()
  expect times_in_steady(not_a_number, 0.0) fails :too_strong(0, 0)
  expect times_in_steady(0.0, not_a_number) fails :too_strong(0, 0)
}

test "a lane is only too slow to count once it takes over 49 days" {
  day = 86_400.0
  still = Vector { along: 0.0, across: 0.0 }
  slow = Course { length: 1, lane_count: 1, boat_speed: 1.0 / (49.0 * day) }
  expect slow.lane_times(_ => still) == [4_233_600_000]

  slower = Course { ..slow, boat_speed: 1.0 / each(50.0 * day, 1e300) }
  expect slower.lane_times(_ => still) fails :too_slow(0)
}
