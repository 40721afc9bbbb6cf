// The command: reads the options, and prints the report.
import cli
import io
import system
import ./balance
import ./course { Course }
import ./report
import ./river { River }
import ./schedule { Schedule }

// Draws lanes for a regatta, so that an uneven current costs each crew about the same.
data Options {
  length: course.Meters,      // the length of the course
  lanes: course.LaneCount,    // the number of lanes
  crews: Text,                // the crews' names, with commas between them
  heats: schedule.HeatCount,  // the number of heats, which every crew races in
  seed: u64,                  // make up a plausible current from this number
  speed: course.Speed = 5.0,  // a boat's speed in still water, in m/s
}

Options is cli.Cli {
  length as "--length METERS", crews as "--crews NAMES", speed as "--speed SPEED"
}

// Why no draw can be made from the input, in words for the organizer.
type Refusal { message: Text }

fn run(options: Options) -> Text {
  plan = read_schedule(options)
  times = lane_times(options)
  penalties = course.penalties(times)
  report.render(plan, times, penalties, balance.fair_draw(plan, penalties))
}

fn read_schedule(options: Options) -> Schedule {
  names = options.crews.split(',').map(name => Text(name))
  Schedule.all_race(names, options.lanes, options.heats) catch e {
    fail Refusal { message: e.message() }
  }
}

fn lane_times(options: Options) -> List<course.Milliseconds> {
  venue = Course { length: options.length, lane_count: options.lanes, boat_speed: options.speed }
  water = River(options.seed)
  venue.lane_times(position => water.current_at(position)) catch e {
    fail Refusal { message: e.message() }
  }
}

fn main() -> u8 {
  options = cli.read<Options>("fairlanes") catch e { return cli.report(e) }
  output = run(options) catch e {
    return io.report(2, "fairlanes: {system.unquoted_line(e.message)}")
  }

  io.with_stdout(print => print(output)) catch e {
    return io.report(3, "fairlanes: the output is incomplete: {e}")
  }

  0
}
