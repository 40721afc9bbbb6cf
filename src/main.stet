// The command: reads the options, saves any record, and prints the report.
import cli
import csv
import io
import system
import ./course { Course }
import ./naming { Roster }
import ./record { Record }
import ./recording
import ./regatta { Current, Outcome }
import ./river { River }
import ./schedule { Schedule }
import ./scratch
import ./survey { Survey }

type LastHeat = Int where it >= 0, "has to be 0 or more"

// Draws lanes for a regatta, so that an uneven current costs each crew about the same.
data Options {
  length: course.Meters,       // the length of the course
  lanes: course.LaneCount,     // the number of lanes
  crews: Text,                 // the crews' names, with commas between them
  scratch: Text?,              // those that have withdrawn, with commas between them
  heats: schedule.HeatCount?,  // the number of new heats, which every crew races in
  schedule: cli.File?,         // or a CSV with a row of crews for each heat
  readings: cli.File?,         // a CSV of measured currents: lane,distance,along,across
  seed: u64?,                  // or make up a plausible current from this number
  speed: course.Speed = 5.0,   // a boat's speed in still water, in m/s
  rowed: cli.File?,            // a record of the heats already rowed, whose penalties are carried
  through: LastHeat?,          // only the record's heats up to this one were rowed
  save: cli.File?,             // also write a record of the draw to this new CSV file
}
  where (heats is none) != (schedule is none), "give either --heats or --schedule",
    (readings is none) != (seed is none), "give either --readings or --seed",
    through is none or rowed is not none, "--through needs --rowed"

Options is cli.Cli {
  length as "--length METERS",
  crews as "--crews NAMES",
  scratch as "--scratch NAMES",
  speed as "--speed SPEED"
}

// The draw depends on nothing but the options and the files that they name.
claim never uses Clock
claim never uses Random

// Whatever `run` fails with is a reason to refuse the input, and is shown in words for the
// organizer. This is for the reasons that no other module has words for.
type Refusal { message: Text }

Refusal is Shown {
  fn text(self) -> Text { @message }
}

fn refusal_of(file: cli.File, reason: Str) -> Refusal { Refusal { message: "{file}: {reason}" } }

// The heats that were read, and their draw.
data Output { plan: Schedule, outcome: Outcome }

fn run(options: Options) -> Output {
  claim if succeeds {
    any read_schedule(given) returned plan {
      any read_current(readings, seed) returned current {
        identical(given, options)
          and identical(readings, options.readings)
          and seed == options.seed
          and plan.lane_count == options.lanes
          and identical(result.plan, plan)
          and result.outcome == regatta.draw_lanes(
            plan,
            Course { length: options.length, lane_count: options.lanes, boat_speed: options.speed },
            current,
          )
      }
    }
  }

  plan = read_schedule(options)
  current = read_current(options.readings, options.seed)
  venue = Course { length: options.length, lane_count: options.lanes, boat_speed: options.speed }
  outcome = regatta.draw_lanes(plan, venue, current)
  Output { plan, outcome }
}

fn read_schedule(options: Options) -> Schedule {
  // Bytes that aren't UTF-8 are all printed alike, so a name with one could pass for another.
  claim if succeeds {
    system.raw_name_bytes(options.crews).utf8() is not none
      and if options.scratch is some(typed) { system.raw_name_bytes(typed).utf8() is not none }
  }

  claim if succeeds {
    result.lane_count == options.lanes and schedule.counts_just_racers(result)
  }

  claim if succeeds { result.has_record == (options.rowed is not none) }
  claim if succeeds and options.rowed is none { result.rowed.is_empty() }
  claim if succeeds and options.rowed is some(file) {
    any read_record(source, _, through) returned rows {
      identical(source, file) and through == options.through and result.rowed == rows
    }
  }

  claim if succeeds and options.schedule is none {
    options.heats == result.heats.size
      and result.crews == result.entry_list
      and every heat in result.heats { heat == range_list(0, result.crews.size) }
  }

  claim if succeeds {
    any read_scratched(entered, typed) returned withdrawn {
      entered == Roster(split_names("--crews", options.crews))
        and typed == options.scratch
        and schedule.leaves_out(result, entered.names, withdrawn)
        and if options.schedule is some(file) {
          any read_text(source) returned text {
            identical(source, file)
              and csv.rows(text, ',') succeeds
              and schedule.follows_rows(result, csv.rows(text, ','), withdrawn)
          }
        }
    }
  }

  roster = read_roster(options)
  scratched = read_scratched(roster, options.scratch)

  // The record is read against all the names, since a crew may have rowed before it withdrew.
  rowed = options.rowed.map(source => read_record(source, roster, options.through))

  file = options.schedule else {
    heats = options.heats else panic("the options have heats or a schedule")
    return Schedule.all_race(roster, options.lanes, heats, rowed, scratched)
  }

  text = read_text(file)
  Schedule.parse(roster, options.lanes, text, rowed, scratched) catch csv.ParseError(e) {
    fail refusal_of(file, "{e}")
  }
}

fn read_roster(options: Options) -> Roster {
  names = split_names("--crews", options.crews)
  Roster(names) catch e {
    // A schedule that can't be opened is reported first, unless another option needs the names.
    if options.scratch is none and options.rowed is none and options.schedule is some(file) {
      _ = read_text(file)
    }

    fail e
  }
}

// An argument comes with its stray bytes escaped, so this goes back to the bytes that were typed.
fn split_names(option: Str, argument: Str) -> List<Text> {
  bytes = system.raw_name_bytes(argument)
  typed = bytes.utf8() else fail Refusal { message: "{option} has a name that isn't UTF-8 text" }
  typed.split(',').map(name => Text(name))
}

fn read_scratched(roster: Roster, option: Text?) -> List<Text> {
  claim if option is none { succeeds and result.is_empty() }
  claim if succeeds and option is some(given) {
    result == scratch.named_crews(roster.names, split_names("--scratch", given))
  }

  typed = option else return []
  scratch.named_crews(roster.names, split_names("--scratch", typed))
}

fn read_record(file: cli.File, roster: Roster, through: LastHeat?) -> Record {
  claim if succeeds and through is some(last) {
    every row in result { row.heat <= last }
  }

  text = read_text(file)
  record.parse(roster.names, text, through) catch e { fail refusal_of(file, "{e}") }
}

// This isn't given the other options, so that the crews can't affect the current.
fn read_current(readings: cli.File?, seed: u64?) -> Current {
  claim if succeeds and readings is none {
    seed is some(number) and identical(result, Current.seeded(River(number)))
  }

  claim if succeeds and readings is some(file) {
    any read_text(source) returned text {
      identical(source, file) and identical(result, Current.measured(Survey.parse(text)))
    }
  }

  if readings is some(file) { return :measured(read_survey(file)) }
  :seeded(River(seed else panic("the options have readings or a seed")))
}

fn read_survey(file: cli.File) -> Survey {
  text = read_text(file)
  Survey.parse(text) catch e { fail refusal_of(file, "{e}") }
}

fn read_text(file: cli.File) -> Text {
  io.read_text(file.path()) catch e { fail Refusal { message: e.unquoted() } }
}

// Takes the name with an empty file first. After that the file is this run's own, so it's safe to
// remove if the save fails, which it can do even once the record is in place.
fn save_record(path: Path, text: Str) {
  claim never uses files except [files.read, io.create_new, io.save, io.remove]
  claim before io.save(saved, _, _) { io.create_new(path: saved) returned _ }
  claim before io.remove(removed, _) { io.create_new(path: removed) returned _ }
  claim if succeeds {
    any io.save(saved, contents, _) returned _ { saved == path and contents == text.bytes }
  }

  claim if fails {
    after io.create_new(created, _) returned _ { io.remove(path: created) called }
  }

  // A folder's name that ends in a slash would otherwise fail for another reason.
  if io.exists(path) { fail io.error(path, :exists) }
  _ = io.create_new(path, replacing: none)
  io.save(path, text) catch e {
    io.remove(path)
    fail e
  }
}

fn main() -> u8 {
  // Nothing but the report is printed, apart from the help, and nothing at all for refused input.
  claim never uses Stdout except [cli.read, cli.report, io.with_stdout]
  claim before io.with_stdout(_) { run returned _ }
  claim if run returned _ and result == 0 {
    any run(_) returned output { io.printed() == output.outcome.report.bytes }
  }

  // Only a run that isn't refused writes anything, and then it's that run's record, before the
  // report.
  claim never uses files except [files.read, save_record]
  claim before save_record(_, text) {
    any run(_) returned output {
      Output { plan, outcome } = output
      text == record.to_csv(recording.record_of(plan, outcome.penalties, outcome.lanes))
    }
  }

  claim before save_record(_, _) {
    any run(options) returned _ { options.save is not none }
  }

  claim before io.with_stdout(_) {
    any run(options) returned _ { options.save is none or save_record returned _ }
  }

  // Only a report or the help ends with 0, so a script can't take a refusal for a draw.
  claim result != 0 or run returned _ or cli.report returned 0

  claim before run(options) {
    any cli.read<Options>(_, _, _, _, _) returned given { identical(given, options) }
  }

  options = cli.read<Options>("fairlanes", reject_repeats: true) catch e { return cli.report(e) }
  Output { plan, outcome } = run(options) catch e {
    reason: Text = "{e}"
    return io.report(2, "fairlanes: {system.unquoted_line(reason)}")
  }

  if options.save is some(file) {
    text = record.to_csv(recording.record_of(plan, outcome.penalties, outcome.lanes))
    save_record(file.path(), text) catch e {
      if e.reason is :exists {
        return io.report(2, "fairlanes: {file} already exists, and --save never overwrites")
      }

      return io.report(3, "fairlanes: the record wasn't saved: {e}")
    }
  }

  io.with_stdout(print => print(outcome.report)) catch e {
    if options.save is some(file) {
      return io.report(3, "fairlanes: {file} was saved, but the output is incomplete: {e}")
    }

    return io.report(3, "fairlanes: the output is incomplete: {e}")
  }

  0
}
