// The command: reads the options, and prints the report.
import cli
import io
import system
import ./course { Course }
import ./report
import ./river { River }

// Draws lanes for a regatta, so that an uneven current costs each crew about the same.
data Options {
  length: course.Meters,      // the length of the course
  lanes: course.LaneCount,    // the number of lanes
  seed: u64,                  // make up a plausible current from this number
  speed: course.Speed = 5.0,  // a boat's speed in still water, in m/s
}

Options is cli.Cli { length as "--length METERS", speed as "--speed SPEED" }

// Why no draw can be made from the input, in words for the organizer.
type Refusal { message: Text }

fn run(options: Options) -> Text {
  venue = Course { length: options.length, lane_count: options.lanes, boat_speed: options.speed }
  water = River(options.seed)
  times = venue.lane_times(position => water.current_at(position)) catch e {
    fail Refusal { message: e.message() }
  }

  report.lane_table(times, course.penalties(times))
}

fn main() -> u8 {
  options = cli.read<Options>("fairlanes") catch e { return cli.report(e) }
  output = run(options) catch e {
    return io.report(2, "fairlanes: {system.unquoted_line(e.message)}")
  }

  io.with_stdout(print => print(output)) catch e {
    return io.report(3, "fairlanes: the output is incomplete: {e}")
  }

  0
}
