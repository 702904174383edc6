// The command line. Only this module reads or writes files.

import cli
import io
import system
import ./plan { Plan }
import ./plan_file
import ./planner
import ./report
import ./review
import ./schedule { Schedule }

// Rehearses pilgrim groups along a plan of walkways, ramps and waiting areas.
// Exits with 0 for an acceptable schedule, 1 for one that isn't, and 2 for an error.
data Options {
  close: List<Text>,  // retest with this exit closed in place of each in turn
  command: Command,
}

type Command =
  | plan(plan: cli.File, Planning)             // find release times
  | check(plan: cli.File, schedule: cli.File)  // rehearse your own release times
  | compare(plan: cli.File, schedules: Files)  // set several schedules side by side

type Files = List<cli.File> where it.size > 0

data Planning {
  save: cli.File?,  // also write the times to this CSV file
}

Planning is cli.Cli { save as "--save FILE" }
Options is cli.Cli { close as "--close EXIT", command as "COMMAND" }

data Stopped { message: LogLine }

// What a command prints, and whether it has an acceptable schedule to show.
data Answer { text: Text, is_acceptable: Bool }

fn load_plan(file: cli.File) -> Plan {
  claim if succeeds { result.fits_together() }

  source = io.read(file.path()) catch e { fail Stopped { message: "{file}: {e.reason}" } }
  plan_file.read(source) catch e {
    fail Stopped { message: "{file}: {system.unquoted_line(e.message)}" }
  }
}

fn load_schedule(plan: Plan, file: cli.File) -> Schedule {
  claim if succeeds { schedule.keeps_windows(plan, result.slots) }

  source = io.read_text(file.path()) catch e { fail Stopped { message: "{file}: {e.reason}" } }
  schedule.read(plan, source) catch e {
    fail Stopped { message: "{file}: {system.unquoted_line(e.message)}" }
  }
}

fn chosen_closures(plan: Plan, names: [Text]) -> List<Size> {
  claim if succeeds { has_every_retest(plan, names, result) }

  if names.is_empty() { return plan.usual_closures() }
  var closures = List<Size>()
  for name in names {
    exit = plan.exits.find(name) else fail Stopped { message: "--close: {name} isn't an exit" }
    closures.push_unique(exit)
  }

  closures
}

fn plan_command(plan_path: cli.File, save: cli.File?, close: [Text]) -> Answer {
  claim if succeeds and result.is_acceptable {
    any review.review returned reviewed { reviewed.is_acceptable }
  }

  // Holding reviews other schedules too, so the verdict has to be that of the one that's shown.
  claim if succeeds {
    any report.full(_, shown) returned _ { shown.is_acceptable == result.is_acceptable }
  }

  loaded = load_plan(plan_path)
  closures = chosen_closures(loaded, close)
  found = planner.hold_caught(loaded, planner.find_schedule(loaded, closures), closures)
  if save is some(file) {
    save_schedule(schedule.write(loaded, found), file, plan_path)
  }

  reviewed = review.review(loaded, found, closures)
  Answer { text: report.full(loaded, reviewed), is_acceptable: reviewed.is_acceptable }
}

fn save_schedule(text: Str, file: cli.File, plan_path: cli.File) {
  {
    if io.is_same_file(file.path(), plan_path.path()) {
      fail Stopped { message: "--save would overwrite the plan" }
    }

    io.save(file.path(), text)
  } catch io.Error(e) {
    fail Stopped { message: "{file}: {e.reason}" }
  }
}

fn check_command(plan_path: cli.File, schedule_path: cli.File, close: [Text]) -> Answer {
  claim if succeeds and result.is_acceptable {
    any review.review returned reviewed { reviewed.is_acceptable }
  }

  loaded = load_plan(plan_path)
  closures = chosen_closures(loaded, close)
  reviewed = review.review(loaded, load_schedule(loaded, schedule_path), closures)
  Answer { text: report.full(loaded, reviewed), is_acceptable: reviewed.is_acceptable }
}

fn compare_command(plan_path: cli.File, files: [cli.File], close: [Text]) -> Answer {
  claim if succeeds and result.is_acceptable {
    any review.review returned reviewed { reviewed.is_acceptable }
  }

  loaded = load_plan(plan_path)
  closures = chosen_closures(loaded, close)
  var reviews = List<(Text, review.Review)>()
  for file in files {
    reviews.push((file.text(), review.review(loaded, load_schedule(loaded, file), closures)))
  }

  Answer {
    text: report.comparison(loaded, reviews),
    is_acceptable: reviews.any(((_, reviewed)) => reviewed.is_acceptable),
  }
}

// Each exit that --close names is retested. Without it they all are, unless there's only one.
spec fn has_every_retest(plan: Plan, names: [Text], closures: [Size]) -> Bool {
  if names.is_empty() {
    plan.exits.size == 1 or every exit, _ in plan.exits { closures.get(exit) == exit }
  } else {
    every name in names {
      any exit in closures { plan.exits.get(exit) == name }
    }
  }
}

fn run(options: Options) -> Answer {
  claim before review.review(loaded, _, closures) {
    has_every_retest(loaded, options.close, closures)
  }

  claim if succeeds and result.is_acceptable {
    any review.review returned reviewed { reviewed.is_acceptable }
  }

  match options.command {
    :plan(plan_path, planning) => plan_command(plan_path, planning.save, options.close)
    :check(plan_path, schedule_path) => check_command(plan_path, schedule_path, options.close)
    :compare(plan_path, files) => compare_command(plan_path, files, options.close)
  }
}

fn main() -> u8 {
  // Only --help exits with 0 without running a command.
  claim if result == 0 and run called {
    any run returned answer { answer.is_acceptable }
  }

  options = cli.read<Options>("pilgrim") catch e { return cli.report(e) }
  answer = run(options) catch e { return io.report(2, "pilgrim: {e.message}") }
  io.write_stdout(answer.text) catch e { return io.report(2, "pilgrim: output was lost: {e}") }
  if answer.is_acceptable { 0 } else { 1 }
}
