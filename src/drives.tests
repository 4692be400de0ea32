// Random plans and traces, for comparing the program with the model.
//
// They're drawn from a seed, because generated numbers lean toward zero, and an engine that hardly
// turns shows nothing. Most keep an engine busy for a few milliseconds. Fine wheels and high
// speeds give many pulses, and times on a coarse grid often share a tick with those or with each
// other.
import random { Rng }
import ./engine { Engine }
import ./model { Sample }
import ./model_output { in_ms }
import ./plan { Angles, Plan, Task, Times, Trigger, Version }
import ./samples { angle_task, without_teeth }

pub data Drive { plan: Plan, samples: List<Sample> }

pub fn Drive.new(seed: u64) -> Drive {
  var rng = random.new(seed)
  engine = Engine {
    places: one_of(edit rng, [1, 7, 36, 60, 120, 600, 997, 1000]),
    limit: one_of(edit rng, [1, 1500, 50_000, 1_000_000]),
  }

  var tasks = List<Task>()
  for index in 0..2 + rng.below(4) {
    trigger = draw_trigger(edit rng, engine)
    tasks.push(Task { name: "task{index}", trigger, versions: draw_versions(edit rng) })
  }

  keeps_limit = rng.below(3) == 0
  var last = Sample { time: 0, rpm: draw_speed(edit rng) }, samples: List<Sample> = [last]
  for _ in 0..1 + rng.below(5) {
    duration = max(draw_time(edit rng, 1500), 1)
    var rpm = if rng.below(3) == 0 { last.rpm } else { draw_speed(edit rng) }
    if keeps_limit {
      rpm = min(rpm, last.rpm + engine.limit * duration / 1_000_000)
    }

    last = Sample { time: last.time + duration, rpm }
    samples.push(last)
  }

  Drive { plan: Plan { engine, tasks }, samples }
}

// The same drive, on a wheel that lacks teeth unless it has only one. Most gaps are near 0 degrees,
// where a short drive meets them.
pub fn Drive.with_gaps(seed: u64) -> Drive {
  var drive = Drive(seed), rng = random.new(~seed), missing = List<Int>()
  places = drive.plan.engine.places
  for _ in 0..1 + rng.below(4) {
    count = 1 + rng.below(one_of(edit rng, [1, 3, 3, 12]))
    degree = 1 + rng.below(one_of(edit rng, [1, 45, 359]))
    first = if rng.below(4) == 0 { max(places - count, 1) } else { (degree * places).ceil_div(360) }
    for place in first..min(first + count, places) { missing.push_unique(place) }
  }

  drive.plan.engine = without_teeth(drive.plan.engine, missing)

  // Each deadline stays beyond its tooth, even if the gaps all touch.
  for edit task in drive.plan.tasks {
    :angular(angles) = task.trigger else continue
    deadline = angles.deadline + (missing.size * 360).ceil_div(places)
    task.trigger = :angular(Angles { ..angles, deadline })
  }

  drive
}

// The same drive as `with_gaps`, but most of its angle tasks hurry.
pub fn Drive.with_hurry(seed: u64) -> Drive {
  var drive = Drive.with_gaps(seed), rng = random.new(seed +% 1)
  for edit task in drive.plan.tasks {
    :angular(angles) = task.trigger else continue
    task.trigger = :angular(Angles { ..angles, has_hurry: rng.below(4) > 0 })
  }

  drive
}

pub fn Drive.at_steady_speed(self, rpm: Int) -> Drive {
  Drive { ..self, samples: @samples.map(sample => Sample { ..sample, rpm }) }
}

// Six turns at one speed, from a crawl to the top, with a task that's released once in each. There
// may be a gap just before its tooth, which may hold it back.
pub fn Drive.cruising(seed: u64) -> Drive {
  var rng = random.new(seed)
  places = 1 + rng.below(one_of(edit rng, [10, 100, 1000]))
  limit = 1 + rng.below(one_of(edit rng, [1, 3000, 1_000_000]))
  rpm = 1 + rng.below(one_of(edit rng, [20, 3000, 20_000]))
  tooth = 1 + rng.below(places)
  span = min(1 + rng.below(one_of(edit rng, [1, 4, places])), tooth)
  missing = List.filled_by(span - 1, index => tooth - 1 - index)
  angle = (tooth - rng.below(span)) * 360 / places
  deadline = tooth * 360 / places - angle + 1 + rng.below(one_of(edit rng, [3, 60, 720]))
  Drive {
    plan: Plan {
      engine: without_teeth(Engine { places, limit }, missing),
      tasks: [angle_task(360, angle, min(deadline, 720))],
    },
    samples: [Sample { time: 0, rpm }, Sample { time: 6 * 60_000_000 / rpm, rpm }],
  }
}

pub fn Drive.task_file(self) -> Text {
  var text = "{wheel_lines(@plan.engine)}limit {@plan.engine.limit}rpm/s\n"
  for task in @plan.tasks {
    text.add("task {task.name} every ")
    text.add(match task.trigger {
      :timed(times) => "{in_ms(times.period)}ms at {times.offset}us within {times.deadline}us\n"
      :angular(arcs) => "{arcs.period}deg at {arcs.offset}deg within {arcs.deadline}deg"
        + if arcs.has_hurry { " hurry\n" } else { "\n" }
    })

    for version in task.versions {
      text.add("  version {version.name} {version.cost}us from {version.from_rpm}rpm\n")
    }
  }

  text
}

fn wheel_lines(engine: Engine) -> Text {
  var gaps = "", suffix = "", place = 0
  for run in engine.is_missing.chunks_by(is_missing => is_missing) {
    if run[0] and place + run.size == engine.places {
      suffix = "-{run.size}"
    } else if run[0] {
      gaps.add("gap {run.size} at {place * 360 / engine.places}deg\n")
    }

    place += run.size
  }

  "{gaps}teeth {engine.places}{suffix}\n"
}

pub fn Drive.trace_file(self) -> Text {
  "ms,rpm\n" + @samples.map(sample => "{in_ms(sample.time)},{sample.rpm}\n").join("")
}

fn draw_trigger(edit rng: Rng, engine: Engine) -> Trigger {
  if rng.below(2) == 0 {
    return :timed(Times {
      period: max(draw_time(edit rng, 400), 10),
      offset: draw_time(edit rng, 300),
      deadline: max(draw_time(edit rng, 700), 1),
    })
  }

  // The deadline is beyond the next tooth, as the file of tasks requires.
  :angular(Angles {
    period: one_of(edit rng, [3, 6, 6, 10, 30, 45, 720]),
    offset: one_of(edit rng, [0, 0, 1, 6, 25, 719]),
    deadline: 360 / engine.places + 1 + rng.below(30),
  })
}

fn draw_versions(edit rng: Rng) -> List<Version> {
  var speeds: List<Int> = [0]
  for _ in 0..rng.below(4) { speeds.push_unique(draw_speed(edit rng)) }
  var versions = List<Version>()
  for from_rpm in speeds.sorted() {
    cost = max(draw_time(edit rng, 300), 1)
    versions.push(Version { name: "from{from_rpm}", cost, from_rpm })
  }

  versions
}

fn draw_speed(edit rng: Rng) -> Int {
  if rng.below(2) == 0 { 5000 * rng.below(5) } else { rng.below(20_001) }
}

fn draw_time(edit rng: Rng, longest: Int) -> Int {
  if rng.below(3) == 0 { rng.below(longest) } else { 50 * rng.below(longest / 50) }
}

fn one_of(edit rng: Rng, choices: [Int]) -> Int { choices[rng.below(choices.size)] }
