// Bad input is refused with its file, its line and the exit code 2. The tests in src/input have the
// rest of the messages.
import server/scenarios { CommandResult }
import /src/main { run_on, run_with_arguments }
import ./inputs { degree_sign, fuel_and_pedal, hurried_injection, pedal, slow, steady, triple }

fn refusal(message: Str) -> CommandResult {
  CommandResult { exit_code: 2, stderr: "crank: {message}\n" }
}

test "bad input is refused, with its file and line" with scenarios {
  expect run_with_arguments("tasks x", fuel_and_pedal, slow) == refusal("x: no such file or folder")
  expect run_on(fuel_and_pedal, "") == refusal("trace: it needs at least two samples")
  expect run_with_arguments("trace tasks", fuel_and_pedal, slow)
    == refusal("trace:1: a line must begin with teeth, gap, limit, task or version")
  expect run_with_arguments("tasks", fuel_and_pedal, slow).exit_code == 2
  expect run_on(fuel_and_pedal, slow, options: "--rpm-step 0").exit_code == 2
}

test "a comment that could hide a task is refused" with scenarios {
  start = "teeth 60\nlimit 1500rpm/s\ntask a every 10ms\n  version only 1ms"
  expect run_on("{start}\n# heavy\u{c}task b every 10ms\u{c}  version only 20ms\n", steady)
    == refusal("tasks:5: a comment can't hold U+000C, which may look like a line end")
  expect run_on("\u{c}\n{start}  # light\u{2028}\n", steady)
    == refusal("tasks:5: a comment can't hold U+2028, which may look like a line end")
}

test "each kind of line end counts as one line" with scenarios {
  tasks = "teeth 60\r\nlimit 1500rpm/s # on a hill\r\rtask a every 10ms\n  version only 0ms\r"
  expect run_on(tasks, steady) == refusal("tasks:5: a period, a deadline or a cost can't be 0ms")
}

test "a task is refused if a gap holds it back until its deadline" with scenarios {
  tasks = """
    teeth 60-2
    limit 1500rpm/s
    task spark every 360deg at 345deg within 15deg
      version only 100us
    """
  expect run_on(tasks, steady)
    == refusal("tasks:3: no tooth would release spark at 345deg before its deadline")
}

test "a gap that takes in 360 degrees is refused" with scenarios {
  tasks = """
    limit 1500rpm/s
    gap 2 at 354deg
    teeth 60
    task pedal every 10ms
      version only 100us
    """
  expect run_on(tasks, steady) == refusal("tasks:2: a gap can't take in 0 or 360 degrees")
}

test "a tooth that's removed twice is refused" with scenarios {
  tasks = """
    teeth 60
    gap 2 at 36deg
    gap 2 at 30deg
    limit 1500rpm/s
    task pedal every 10ms
      version only 100us
    """
  expect run_on(tasks, steady) == refusal("tasks:3: this gap overlaps another")
}

test "hurry on a timed task is refused" with scenarios {
  tasks = """
    teeth 60-2
    limit 1500rpm/s
    {hurried_injection}
    task pedal every 10ms hurry
      version only 700us
    """
  expect run_on(tasks, "ms,rpm\n0,1000\n50,1000\n")
    == refusal("tasks:7: only an angle task can hurry")
}

test "hurry before within is refused" with scenarios {
  tasks = """
    teeth 60-2
    limit 1500rpm/s
    {hurried_injection}

    task rail every 240deg hurry within 48deg
      version model 1.4ms
    """
  expect run_on(tasks, "ms,rpm\n0,1000\n50,1000\n")
    == refusal("tasks:8: expected: task NAME every PERIOD [at OFFSET] [within DEADLINE] [hurry]")
}

test "a second column of speeds is refused" with scenarios {
  expect run_on(pedal, "ms,rpm,rpm\n0,1000,990\n30,1000,990\n")
    == refusal("trace:1: two columns have the same name")
}

test "a repeated time is refused, and a blank line counts toward its number" with scenarios {
  expect run_on(pedal, "ms,rpm\n0,1000\n10,1000\n\n10,1100\n30,1100\n")
    == refusal("trace:5: each sample must be later than the one before")
}

test "two ditto marks are refused, and so is a note of several lines" with scenarios {
  tasks = "teeth 60\nlimit 1500rpm/s\n{triple}"
  ditto_marks = "ms,rpm,note\n0,1000,flat\n1000,1000,\"\n2000,1750,\"\n3000,1000,easing\n"
  expect run_on(tasks, ditto_marks) == refusal("trace:3: a quote isn't closed")

  long_note = "note,ms,rpm\r\n\r\n\"flat, dry\",0,1000\r\n\"foot of\r\nthe hill\",1000,1000\r\n"
    + "easing,2000,1000\r\n"
  expect run_on(tasks, long_note) == refusal("trace:4: a quote isn't closed")
}

test "a byte that isn't UTF-8 is refused in a speed, a time or the file of tasks" with scenarios {
  expect run_on(fuel_and_pedal, concat(["ms,rpm\n0,1000\n100,10", degree_sign, "00\n"]))
    == refusal("trace:3: rpm: must be a whole number")
  expect run_on(fuel_and_pedal, concat(["ms,rpm\n0,1000\n10", degree_sign, "00,1000\n"]))
    == refusal("trace:3: ms: must be a number with at most 3 decimal places")
  expect run_on(concat([fuel_and_pedal, "\n# 80 ", degree_sign, "C\n"]), slow)
    == refusal("tasks: it isn't UTF-8 text")
}

test "a stray byte is refused with its line, wherever it is in a time or a speed" with scenarios {
  set_time_limit(120s)
  row = "6.5,10"
  at = each(0..=row.size)
  for code in 128..256 {
    speeds = concat(["ms,rpm\n0,10\n", row[..at], [u8(code)], row[at..], "\n9,10\n"])
    ran = run_on(fuel_and_pedal, speeds)
    expect ran.exit_code == 2 and ran.stdout == ""
    expect ran.stderr.starts_with("crank: trace:3: {if at <= 3 { "ms" } else { "rpm" }}: must be")
  }
}
