// The command: reads the options, and prints the report.
import cli
import csv
import io
import system
import ./course { Course }
import ./regatta { Current }
import ./river { River }
import ./schedule { Schedule }
import ./survey { Survey }

// Draws lanes for a regatta, so that an uneven current costs each crew about the same.
data Options {
  length: course.Meters,       // the length of the course
  lanes: course.LaneCount,     // the number of lanes
  crews: Text,                 // the crews' names, with commas between them
  heats: schedule.HeatCount?,  // the number of heats, which every crew races in
  schedule: cli.File?,         // or a CSV with a row of crews for each heat
  readings: cli.File?,         // a CSV of measured currents: lane,distance,along,across
  seed: u64?,                  // or make up a plausible current from this number
  speed: course.Speed = 5.0,   // a boat's speed in still water, in m/s
}
  where (heats is none) != (schedule is none), "give either --heats or --schedule",
    (readings is none) != (seed is none), "give either --readings or --seed"

Options is cli.Cli {
  length as "--length METERS", crews as "--crews NAMES", speed as "--speed SPEED"
}

// The draw depends on nothing but the options and the files that they name.
claim never uses Clock
claim never uses Random

// Why no draw can be made from the input, in words for the organizer.
type Refusal { message: Text }

fn run(options: Options) -> Text {
  plan = read_schedule(options)
  current = read_current(options.readings, options.seed)
  venue = Course { length: options.length, lane_count: options.lanes, boat_speed: options.speed }
  regatta.draw_lanes(plan, venue, current) catch e { fail Refusal { message: e.message() } }
}

fn read_schedule(options: Options) -> Schedule {
  claim if succeeds { result.lane_count == options.lanes }

  names = options.crews.split(',').map(name => Text(name))
  file = options.schedule else {
    heats = options.heats else panic("the options have heats or a schedule")
    return Schedule.all_race(names, options.lanes, heats) catch e {
      fail Refusal { message: e.message() }
    }
  }

  text = read_text(file)
  Schedule.parse(names, options.lanes, text) catch e {
    match e {
      schedule.ScheduleError(problem) => fail Refusal { message: problem.message() }
      csv.ParseError(problem) => fail Refusal { message: "{file}: {problem}" }
    }
  }
}

// This isn't given the other options, so that the crews can't affect the current.
fn read_current(readings: cli.File?, seed: u64?) -> Current {
  if readings is some(file) { return :measured(read_survey(file)) }
  :seeded(River(seed else panic("the options have readings or a seed")))
}

fn read_survey(file: cli.File) -> Survey {
  text = read_text(file)
  Survey.parse(text) catch e {
    reason = match e {
      survey.SurveyError(problem) => problem.message()
      csv.ParseError(problem) => "{problem}"
      csv.RecordError(problem) => "{problem}"
    }

    fail Refusal { message: "{file}: {reason}" }
  }
}

fn read_text(file: cli.File) -> Text {
  io.read_text(file.path()) catch e { fail Refusal { message: e.unquoted() } }
}

fn main() -> u8 {
  options = cli.read<Options>("fairlanes") catch e { return cli.report(e) }
  output = run(options) catch e {
    return io.report(2, "fairlanes: {system.unquoted_line(e.message)}")
  }

  io.with_stdout(print => print(output)) catch e {
    return io.report(3, "fairlanes: the output is incomplete: {e}")
  }

  0
}
