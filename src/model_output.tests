// What the command should print for some events, worked out from plain lists. It shares no code
// with the report or the log. Columns aren't lined up, so compare the lines with `squeezed`.
import ./kernel/scheduler { Job }
import ./model { Sample, is_gap }
import ./plan { Plan }
import ./simulation { Event }

pub fn squeezed(text: Str) -> List<Text> { text.lines().map(line => line.words().list().join(" ")) }

pub fn in_ms(micros: Int) -> Text { (F64(micros) / 1000.0).to_fixed(3) }

fn names(plan: Plan, task: Int, version: Int) -> Text {
  "{plan.tasks[task].name} {plan.tasks[task].versions[version].name}"
}

pub fn log_line(plan: Plan, event: Event) -> Text {
  match event {
    :released(job) => {
      var line = "{in_ms(job.released)} {names(plan, job.task, job.version)} released"
      if job.angle is some(angle) { line.add(" for {angle} deg") }
      "{line}, deadline {in_ms(job.deadline)}"
    }
    :ended(ending, verdict) => {
      var line = "{in_ms(ending.time)} {names(plan, ending.job.task, ending.job.version)} "
      match verdict {
        :met => line.add("met")
        :unfinished => line.add("unfinished")
        :missed(at) => line.add("missed at {at.rpm} rpm and {at.acceleration} rpm/s")
        :overtaken(at) =>
          line.add("overtaken at {in_ms(at.time)}, {at.rpm} rpm and {at.acceleration} rpm/s")
      }

      if ending.work_left != 0 { line.add(", {ending.work_left} us left") }
      "{line} (job of {in_ms(ending.job.released)})"
    }
  }
}

pub fn job_table(plan: Plan, events: [Event]) -> List<Text> {
  var lines: List<Text> = ["task version released met missed overtaken unfinished"]
  for task in 0..plan.tasks.size {
    for version in 0..plan.tasks[task].versions.size {
      var counts = [0; 5]
      for event in events {
        (job, column): (Job, Int) = match event {
          :released(job) => (job, 0)
          :ended(ending, :met) => (ending.job, 1)
          :ended(ending, :missed(_)) => (ending.job, 2)
          :ended(ending, :overtaken(_)) => (ending.job, 3)
          :ended(ending, :unfinished) => (ending.job, 4)
        }

        if job.task == task and job.version == version { counts[column] += 1 }
      }

      lines.push("{names(plan, task, version)} {counts.map(count => "{count}").join(" ")}")
    }
  }

  lines
}

// This ends with a blank line, and is empty for a whole wheel.
pub fn held_back_table(plan: Plan, events: [Event]) -> List<Text> {
  if not plan.engine.is_missing.has(true) { return [] }
  var lines: List<Text> = ["Held back by a gap:", "task jobs misses"]
  for task in 0..plan.tasks.size {
    jobs = events.count(event => event is :released(job) and is_held_back(plan, task, job))
    misses = events.count(event => {
      event is :ended(ending, :missed(_) | :overtaken(_)) and is_held_back(plan, task, ending.job)
    })

    if jobs > 0 { lines.push("{plan.tasks[task].name} {jobs} {misses}") }
  }

  if lines.size == 2 { lines = ["No job was held back by a gap."] }
  lines.push("")
  lines
}

fn is_held_back(plan: Plan, task: Int, job: Job) -> Bool {
  angle = job.angle else return false
  job.task == task and is_gap(plan, (angle * plan.engine.places + 359) / 360)
}

pub fn limit_summary(limit: Int, samples: [Sample]) -> List<Text> {
  var first: Int? = none, steepest = (0, 0)
  for leg in 1..samples.size {
    (from, to) = (samples[leg - 1], samples[leg])
    (gain, duration) = ((to.rpm - from.rpm) * 1_000_000, to.time - from.time)
    if gain <= limit * duration { continue }
    if first is none { first = from.time }
    if gain / duration > steepest.1 { steepest = (from.time, gain / duration) }
  }

  time = first else return ["The trace stays within the limit of {limit} rpm/s."]
  [
    "The trace exceeds the limit of {limit} rpm/s, so the shaft may arrive before a deadline.",
    "It first does at {in_ms(time)} ms, and is steepest at {in_ms(steepest.0)} ms, "
      + "with at least {steepest.1} rpm/s.",
  ]
}

// A row is a range of speed, one of acceleration, a task, a version and whether it was overtaken.
data Miss { row: (Int, Int, Int, Int, Bool), time: Int, work_left: Int }

pub fn miss_table(plan: Plan, events: [Event], rpm_step: Int, gain_step: Int) -> List<Text> {
  var misses = List<Miss>()
  for event in events {
    :ended(ending, verdict) = event else continue
    :missed(at) | :overtaken(at) = verdict else continue
    rpm = at.rpm / rpm_step * rpm_step
    gain = at.acceleration.floor_div(gain_step) * gain_step
    row = (rpm, gain, ending.job.task, ending.job.version, verdict is :overtaken(_))
    misses.push(Miss { row, time: at.time, work_left: ending.work_left })
  }

  if misses.is_empty() { return ["No deadline was missed."] }
  var lines: List<Text> = [
    if misses.size == 1 {
      "1 deadline was missed:"
    } else {
      "{misses.size.with_commas()} deadlines were missed:"
    },
    "rpm rpm/s task version misses first at ms most work left",
  ]
  for group in misses.sorted_by(miss => (miss.row, miss.time)).chunks_by(miss => miss.row) {
    (rpm, gain, task, version, is_overtaken) = group[0].row
    most_left = group.map(miss => miss.work_left).sorted()[group.size - 1]
    lines.push(
      "{rpm} to {rpm + rpm_step - 1} {gain} to {gain + gain_step - 1} "
        + "{names(plan, task, version)} {group.size} {in_ms(group[0].time)} "
        + if is_overtaken { "overtaken" } else { "{most_left} us" }
    )
  }

  lines
}
