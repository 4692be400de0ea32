// Runs the real main on a simulated machine. Its tests are in end_to_end/, by subject.
import server/scenarios { CommandResult, run_command }

pub fn run_on(tasks: [u8], speeds: [u8], options: Str = "") -> CommandResult {
  run_with_arguments("tasks trace {options}", tasks, speeds)
}

// The machine has just two files, named `tasks` and `trace`.
pub fn run_with_arguments(arguments: Str, tasks: [u8], speeds: [u8]) -> CommandResult {
  var ran: CommandResult? = none
  scenarios.run(main, autostart: false, files: [("tasks", tasks), ("trace", speeds)], () => {
    ran = run_command(arguments)
  })

  ran else panic("the scene runs the command")
}
