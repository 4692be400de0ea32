// All that the command prints, compared with the slow model.
import server/scenarios
import /src/drives { Drive }
import /src/main { run_on }
import /src/model { simulate_slowly }
import /src/model_output {
  held_back_table, job_table, limit_summary, log_line, miss_table, squeezed,
}
import /src/report { Step }

fn expect_model_output(drive: Drive, rpm_step: Step, gain_step: Step) {
  events = simulate_slowly(drive.plan, drive.samples)
  blank: List<Text> = [""]
  expected = events.map(event => log_line(drive.plan, event))
    + blank
    + job_table(drive.plan, events)
    + blank
    + held_back_table(drive.plan, events)
    + limit_summary(drive.plan.engine.limit, drive.samples)
    + blank
    + miss_table(drive.plan, events, rpm_step, gain_step)
  has_misses = events.any(event => event is :ended(_, :missed(_) | :overtaken(_)))

  options = "--log --rpm-step {rpm_step} --acceleration-step {gain_step}"
  ran = run_on(drive.task_file(), drive.trace_file(), options)
  expect ran.stderr == "" and ran.exit_code == Int(has_misses)
  lines = squeezed(ran.stdout)
  for index in 0..max(lines.size, expected.size) { expect lines.get(index) == expected.get(index) }
}

test "the log, the report and the exit code are the model's" (
  seed: u64,
  rpm_step: Step,
  gain_step: Step,
) with scenarios {
  set_time_limit(120s)
  expect_model_output(Drive(seed), rpm_step, gain_step)
}

test "on a wheel with gaps, they're the model's too" (seed: u64) with scenarios {
  set_time_limit(120s)
  expect_model_output(Drive.with_gaps(seed), 100, 100)
}

test "with tasks that hurry, they're the model's too" (seed: u64) with scenarios {
  set_time_limit(120s)
  expect_model_output(Drive.with_hurry(seed), 100, 100)
}

test "a drive with over a thousand misses is reported as the model says" with scenarios {
  set_time_limit(120s)
  expect_model_output(Drive(1_722_021), 1, 1)
}
