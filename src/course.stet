// Works out what each lane costs. Nothing here knows of the crews, so their order can't matter.
import ./layout
import ./vector { Vector }

pub type Meters = Int where it >= 1, "has to be at least 1"
pub type LaneCount = Int where it >= 1, "has to be at least 1"
pub type Speed = F64 where it > 0.0 and it.is_finite(), "has to be a number above 0"

// Times are rounded once, here, so that all later sums are exact and match what's printed.
pub type Milliseconds = u32

// `boat_speed` is through the water, in meters a second.
pub data Course { length: Meters, lane_count: LaneCount, boat_speed: Speed }

pub type CourseError = too_strong(lane: Int, distance: Int) | too_slow(lane: Int)

pub fn CourseError.message(self) -> Text {
  match self {
    :too_strong(lane, distance) =>
      "lane {lane + 1} can't be rowed: at {distance} m, the current is too strong for the boat"
    :too_slow(lane) => "lane {lane + 1} takes over 49 days to row, which is too long to count"
  }
}

// Returns the time to row each lane. `current_at` gives the current at a position.
pub fn Course.lane_times(self, current_at: fn(Vector) -> Vector) -> List<Milliseconds> {
  var times = List<Milliseconds>()
  for lane in 0..@lane_count { times.push(@lane_time(lane, current_at)) }
  times
}

// Returns the time that each lane loses to the fastest.
pub fn penalties(times: [Milliseconds]) -> List<Milliseconds> {
  claim result.size == times.size and (times.is_empty() or result.has(0))
  claim every a in 0..times.size {
    every b in 0..times.size { Int(result[a]) - result[b] == Int(times[a]) - times[b] }
  }

  fastest = times.min() else return []
  times.map(time => time - fastest)
}

// Integrates the boat's pace along the middle of the lane, by Simpson's rule on each meter.
fn Course.lane_time(self, lane: Int, current_at: fn(Vector) -> Vector) -> Milliseconds {
  step = Vector { along: 1.0, across: 0.0 }
  var position = layout.lane_start(lane), seconds = 0.0
  var before = @pace(lane, position, current_at)
  for _ in 0..@length {
    middle = @pace(lane, position + step / 2, current_at)
    after = @pace(lane, position + step, current_at)
    seconds += (before + 4.0 * middle + after) / 6.0
    position += step
    before = after
  }

  rounded = (seconds * 1000.0).round().to_int() else fail CourseError.too_slow(lane)
  u32.of(rounded) else fail CourseError.too_slow(lane)
}

// Returns the seconds that a meter takes at this position.
fn Course.pace(self, lane: Int, position: Vector, current_at: fn(Vector) -> Vector) -> F64 {
  velocity = ground_velocity(@boat_speed, current_at(position)) else {
    distance = position.along.round().to_int() else panic("the position is on the course")
    fail CourseError.too_strong(lane, distance)
  }

  1.0 / velocity.along
}

// The crew steers into a cross current to hold its lane, which leaves less speed for going forward.
// Returns none if it can't both hold the lane and make headway.
fn ground_velocity(boat_speed: Speed, current: Vector) -> Vector? {
  drift = current.across / boat_speed
  if drift.abs() >= 1.0 { return none }
  heading = Vector { along: (1.0 - drift * drift).sqrt(), across: -drift }
  velocity = heading * boat_speed + current
  if velocity.along > 0.0 { velocity } else { none }
}
