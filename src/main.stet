// crank TASKS TRACE
import cli
import io
import system
import ./event_log
import ./input/mistake { Mistake }
import ./input/plan_file
import ./input/trace_file
import ./plan { Plan }
import ./report { Step, Steps, Tally }
import ./simulation
import ./speed_trace { Trace }

// Schedules an engine's tasks over a speed trace, and reports where deadlines were missed.
data Options {
  tasks: cli.File,                // the wheel, the acceleration limit and the tasks
  speeds: cli.File,               // a CSV file with the columns ms and rpm
  rpm_step: Step = 100,           // group misses into ranges of N rpm
  acceleration_step: Step = 100,  // group misses into ranges of N rpm/s
  log: Bool,                      // first print each job's release and end
}

Options is cli.Cli { tasks as "TASKS", speeds as "TRACE" }

type BadInput { message: Text }

fn load<T: Owned>(
  file: cli.File,
  read_text: fn(Path) -> Text fails io.Error,
  parse: fn(Str) -> T fails Mistake,
) -> T {
  text = read_text(file.path()) catch e { fail BadInput { message: "{e.unquoted()}" } }
  parse(text) catch mistake {
    location = if mistake.line is some(line) { "{file.text()}:{line}" } else { "{file.text()}" }
    fail BadInput { message: "{location}: {mistake.message}" }
  }
}

// A byte that isn't UTF-8 becomes U+FFFD. That's harmless in a column that isn't read, and is
// refused in a number.
fn read_trace(path: Path) -> Text { io.read(path).into_text_lossy() }

// Returns true if any deadline was missed.
fn simulate_and_print(plan: Plan, ramps: Trace, options: Options) -> Bool {
  var tally = Tally(plan, Steps { rpm: options.rpm_step, acceleration: options.acceleration_step })
  io.with_stdout(print => {
    simulation.run(plan, ramps, event => {
      if event is :ended(ending, verdict) { tally.add(ending, verdict) }
      if options.log { print(event_log.line(plan, event)) }
    })

    if options.log { print("\n") }
    print(tally.report(plan, ramps))
  })

  tally.has_misses()
}

fn complain(exit_code: u8, message: Str) -> u8 {
  io.report(exit_code, "crank: {system.unquoted_line(message)}")
}

fn main() -> u8 {
  options = cli.read<Options>("crank") catch e { return cli.report(e) }
  plan = load(options.tasks, path => io.read_text(path), plan_file.parse) catch e {
    return complain(2, e.message)
  }

  ramps = load(options.speeds, read_trace, trace_file.parse) catch e {
    return complain(2, e.message)
  }

  has_misses = simulate_and_print(plan, ramps, options) catch e {
    return complain(3, "the output is incomplete: {e}")
  }

  if has_misses { 1 } else { 0 }
}
