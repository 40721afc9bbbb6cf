// Makes the report from inputs that have been read. Its claims join up those of the other modules.
import ./balance
import ./course { Course, Milliseconds }
import ./draw { Draw }
import ./report
import ./river { River }
import ./schedule { Schedule }
import ./survey { Survey }
import ./vector { Vector }

pub type Current = measured(Survey) | seeded(River)

fn Current.at(self, position: Vector) -> Vector {
  match self {
    :measured(readings) => readings.current_at(position)
    :seeded(water) => water.current_at(position)
  }
}

fn Current.reading_distances(self, lane: Int) -> List<F64> {
  match self {
    :measured(readings) => readings.distances_for(lane)
    :seeded(_) => []
  }
}

// The report, and the draw that it shows.
pub data Outcome { report: Text, penalties: List<Milliseconds>, lanes: Draw }

pub fn draw_lanes(plan: Schedule, venue: Course, current: Current) -> Outcome {
  proved require plan.lane_count == venue.lane_count

  // There's no report unless every lane can be rowed.
  claim if succeeds {
    every lane in 0..venue.lane_count {
      venue.can_row_lane(lane, position => current.at(position))
        and venue.can_row_at(
          lane,
          current.reading_distances(lane),
          position => current.at(position),
        )
    }
  }

  // The report shows the fair draw for these lanes.
  claim if succeeds {
    times = lane_times(venue, current)
    penalties = course.penalties(times)
    result.penalties == penalties
      and result.lanes == balance.fair_draw(plan, penalties)
      and result.report == report.render(plan, times, penalties, balance.fair_draw(plan, penalties))
  }

  claim if succeeds {
    draw.is_valid(plan, result.lanes) and result.penalties.size == plan.lane_count
  }

  // It begins with a table of the lanes that's worked out without the crews or the heats.
  claim if succeeds {
    times = lane_times(venue, current)
    result.report.starts_with(report.lane_table(times, course.penalties(times)))
  }

  times = lane_times(venue, current)

  // Timing a lane only looks at its half meters, and a reading may lie between two of them.
  for lane in 0..venue.lane_count {
    venue.check_points(lane, current.reading_distances(lane), position => current.at(position))
  }

  penalties = course.penalties(times)
  lanes = balance.fair_draw(plan, penalties)
  Outcome { report: report.render(plan, times, penalties, lanes), penalties, lanes }
}

fn lane_times(venue: Course, current: Current) -> List<Milliseconds> {
  venue.lane_times(position => current.at(position))
}
