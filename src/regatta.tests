import ./naming { Roster }

type Lane = Int where 1 <= it <= 4

// In eighths of a meter, from before the start of a 3 m course to past its finish.
type Eighths = Int where -4 <= it <= 28

// In meters a second. The boat's speed is an odd one, so that no current between two readings comes
// to exactly that, where rounding would decide. course.tests has those ties.
type Flow = Int where -5 <= it <= 5
const boat_speed = 4.123_456_7

data Measurement { lane: Lane, eighths: Eighths, along: Flow, across: Flow }

// Takes values at some points on a line, and returns the value at another, as README.md describes.
fn between(points: [(Int, Vector)], at: Int) -> Vector {
  before = points.filter(point => point.0 <= at).max_by(point => point.0)
  after = points.filter(point => point.0 > at).min_by(point => point.0)
  (some(low), some(high)) =
    (before, after) else return (before else after else panic("there's a point")).1

  low.1 + (high.1 - low.1) * (F64(at - low.0) / F64(high.0 - low.0))
}

fn current_in(readings: [Measurement], lane: Int, eighths: Int) -> Vector {
  by_lane = Set.of(readings.map(reading => Int(reading.lane))).map(measured => {
    points = readings
      .filter(reading => reading.lane == measured)
      .map(
        reading => (
          Int(reading.eighths),
          Vector { along: F64(reading.along), across: F64(reading.across) },
        )
      )
    (measured, between(points, eighths))
  })

  between(by_lane, lane)
}

// To stand still, the boat would have to row against all of the current but what's behind it.
fn stops_boat(current: Vector) -> Bool {
  min(current.along, 0.0).hypot(current.across) >= boat_speed
}

test "there's a draw just when the readings leave no point of any lane too strong to row" (
  drawn: [Measurement; 8],
  lane_count: Lane,
) {
  var readings = List<Measurement>(), text = "lane,distance,along,across\n"
  for reading in drawn {
    if readings.any(other => (other.lane, other.eighths) == (reading.lane, reading.eighths)) {
      continue
    }

    readings.push(reading)
    text.add("{reading.lane},{F64(reading.eighths) / 8.0},{reading.along},{reading.across}\n")
  }

  var is_blocked = false
  for lane in 1..=lane_count {
    for eighths in 0..=24 {
      if stops_boat(current_in(readings, lane, eighths)) { is_blocked = true }
    }
  }

  plan = Schedule.all_race(Roster(["Avon"]), lane_count, 1)
  venue = Course { length: 3, lane_count, boat_speed }
  current = Current.measured(Survey.parse(text))
  if is_blocked {
    expect draw_lanes(plan, venue, current) fails :too_strong(_, _)
  } else {
    expect draw_lanes(plan, venue, current) succeeds
  }
}

test "a reading beside the course can block an unmeasured lane between two half meters" {
  readings = Survey.parse("lane,distance,along\n1,0,0\n3,1,0\n3,1.25,-20\n3,1.5,0")
  venue = Course { length: 3, lane_count: 2, boat_speed: 5.0 }
  expect draw_lanes(
    Schedule.all_race(Roster(["Avon"]), 2, 1),
    venue,
    :measured(readings),
  ) fails :too_strong(1, 1)
}
