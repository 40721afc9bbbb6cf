// Works out what each lane costs. Nothing here knows of the crews, so their order can't matter.
import ./layout
import ./vector { Vector }

pub type Meters = Int where it >= 1, "has to be at least 1"
pub type LaneCount = Int where it >= 1, "has to be at least 1"
pub type Speed = F64 where it > 0.0 and it.is_finite(), "has to be a number above 0"

// Times are rounded once, here, so that all later sums are exact and match what's printed.
pub type Milliseconds = u32

// A time as people read and write it. Its units are milliseconds.
pub type Seconds = Decimal(3)

// `boat_speed` is through the water, in meters a second.
pub data Course { length: Meters, lane_count: LaneCount, boat_speed: Speed }

pub type CourseError = too_strong(lane: Int, distance: Int) | too_slow(lane: Int)

pub CourseError is Shown {
  fn text(self) -> Text {
    match self {
      :too_strong(lane, distance) =>
        "lane {lane + 1} can't be rowed: at {distance} m, the current is too strong for the boat"
      :too_slow(lane) => "lane {lane + 1} takes over 49 days to row, which is too long to count"
    }
  }
}

// The boat is faster than the cross current, and what's left of its speed once it has steered into
// that carries it toward the finish.
pub spec fn can_row(boat_speed: F64, current: Vector) -> Bool {
  drift = current.across / boat_speed
  drift.abs() < 1.0 and (1.0 - drift * drift).sqrt() * boat_speed + current.along > 0.0
}

// The boat can row at every half meter of the lane, including the start and the finish.
pub spec fn Course.can_row_lane(self, lane: Int, current_at: fn(Vector) -> Vector) -> Bool {
  can_row(@boat_speed, current_at(layout.point(lane, 0.0))) and every meter in 0..@length {
    can_row(@boat_speed, current_at(layout.point(lane, F64(meter) + 0.5)))
      and can_row(@boat_speed, current_at(layout.point(lane, F64(meter + 1))))
  }
}

// The boat can row the lane at each of these distances from the start that's on the course.
pub spec fn Course.can_row_at(
  self,
  lane: Int,
  distances: [F64],
  current_at: fn(Vector) -> Vector,
) -> Bool {
  every distance in distances {
    if 0.0 <= distance <= F64(@length) {
      can_row(@boat_speed, current_at(layout.point(lane, distance)))
    }
  }
}

// Fails if the current is too strong at one of these distances, which needn't be half meters.
pub fn Course.check_points(self, lane: Int, distances: [F64], current_at: fn(Vector) -> Vector) {
  claim succeeds == @can_row_at(lane, distances, current_at)
  claim if fails { fails :too_strong(lane, _) }

  for distance in distances {
    if 0.0 <= distance <= F64(@length) { _ = @pace(lane, distance, current_at) }
  }
}

// Returns the time to row each lane. `current_at` gives the current at a position.
pub fn Course.lane_times(self, current_at: fn(Vector) -> Vector) -> List<Milliseconds> {
  claim if succeeds {
    result.size == @lane_count and every lane in 0..@lane_count { @can_row_lane(lane, current_at) }
  }

  claim every lane: Int {
    if fails :too_strong(lane, _) { not @can_row_lane(lane, current_at) }
  }

  var times = List<Milliseconds>()
  for lane in 0..@lane_count { times.push(@lane_time(lane, current_at)) }
  times
}

// Returns the time that each lane loses to the fastest.
pub fn penalties(times: [Milliseconds]) -> List<Milliseconds> {
  claim result.size == times.size and (times.is_empty() or result.has(0))
  claim every a in 0..times.size {
    every b in 0..times.size { Int(result[a]) - result[b] == Int(times[a]) - times[b] }
  }

  fastest = times.min() else return []
  times.map(time => time - fastest)
}

// Integrates the boat's pace along the middle of the lane, by Simpson's rule on each meter.
fn Course.lane_time(self, lane: Int, current_at: fn(Vector) -> Vector) -> Milliseconds {
  claim if succeeds { @can_row_lane(lane, current_at) }
  claim every blocked: Int {
    if fails :too_strong(blocked, _) { blocked == lane and not @can_row_lane(lane, current_at) }
  }

  var before = @pace(lane, 0.0, current_at), seconds = 0.0
  for meter in 0..@length {
    middle = @pace(lane, F64(meter) + 0.5, current_at)
    after = @pace(lane, F64(meter + 1), current_at)
    seconds += (before + 4.0 * middle + after) / 6.0
    before = after
  }

  rounded = (seconds * 1000.0).round().to_int() else fail CourseError.too_slow(lane)
  u32.of(rounded) else fail CourseError.too_slow(lane)
}

// Returns the seconds that a meter takes at this distance from the start.
fn Course.pace(self, lane: Int, distance: F64, current_at: fn(Vector) -> Vector) -> F64 {
  velocity = ground_velocity(@boat_speed, current_at(layout.point(lane, distance))) else {
    meters = distance.round().to_int() else panic("the position is on the course")
    fail CourseError.too_strong(lane, meters)
  }

  1.0 / velocity.along
}

// The crew steers into a cross current to hold its lane, which leaves less speed for going forward.
// Returns none if it can't both hold the lane and make headway.
fn ground_velocity(boat_speed: Speed, current: Vector) -> Vector? {
  claim (result is not none) == can_row(boat_speed, current)

  // Whatever the formula says, no boat gets through a current that's faster than it is. The limits
  // and the margin are there so that the prover can bound the rounding.
  claim if 0.001 <= boat_speed <= 1000.0
      and max(current.along.abs(), current.across.abs()) <= 1000.0 {
    if max(-current.along, current.across.abs()) >= boat_speed + 1e-9 { result is none }
  }

  drift = current.across / boat_speed
  if drift.abs() >= 1.0 { return none }
  heading = Vector { along: (1.0 - drift * drift).sqrt(), across: -drift }
  velocity = heading * boat_speed + current
  if velocity.along > 0.0 { velocity } else { none }
}
