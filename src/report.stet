// Counts how jobs ended, and reports the speeds and accelerations where deadlines were missed.
import unicode
import ./engine { Engine, is_held_back, place_for }
import ./judging { Conditions, Verdict }
import ./kernel/scheduler { Ending }
import ./plan { Plan }
import ./speed_trace { Trace }

pub type Step = Int where 1 <= it <= 1_000_000

// Misses are grouped into ranges of speed and acceleration that are this wide.
pub data Steps { rpm: Step, acceleration: Step }

data Counts { met: Int = 0, missed: Int = 0, overtaken: Int = 0, unfinished: Int = 0 }

// One row of the table of misses. Its speed and acceleration are the lowest of their ranges.
data Region { rpm: Int, acceleration: Int, task: Size, version: Size, is_overtaken: Bool }

Region is Ordered

data Misses { count: Int = 0, first_time: Int, most_work_left: Int = 0 }

// A task's jobs that had to wait for the end of a gap.
data HeldBack { jobs: Int = 0, misses: Int = 0 }

pub type Tally {
  engine: Engine,
  steps: Steps,
  by_version: List<List<Counts>>,
  held_back: List<HeldBack>,
  misses: Map<Region, Misses> = Map(),
}

spec fn Tally.misses_in(self, region: Region) -> Int { @misses.get(region)?.count else 0 }

spec fn is_miss_in(region: Region, steps: Steps, ending: Ending, verdict: Verdict) -> Bool {
  :missed(at) | :overtaken(at) = verdict else return false
  is_in_range(at.rpm, region.rpm, steps.rpm)
    and is_in_range(at.acceleration, region.acceleration, steps.acceleration)
    and region.task == ending.job.task
    and region.version == ending.job.version
    and region.is_overtaken == (verdict is :overtaken(_))
}

spec fn is_in_range(value: Int, start: Int, step: Step) -> Bool {
  start.floor_mod(step) == 0 and start <= value < start + step
}

pub fn Tally.new(plan: Plan, steps: Steps) -> Tally {
  claim not result.has_misses(), result.steps == steps
  claim result.engine == plan.engine, result.held_back.size == plan.tasks.size
  claim every held in result.held_back { held.jobs == 0 and held.misses == 0 }

  Tally {
    engine: plan.engine,
    steps,
    by_version: plan.tasks.map(task => List.filled(task.versions.size, Counts {})),
    held_back: List.filled(plan.tasks.size, HeldBack {}),
  }
}

pub fn Tally.has_misses(self) -> Bool { not @misses.is_empty() }

pub fn Tally.add(edit self, ending: Ending, verdict: Verdict) {
  claim @has_misses() == ((old self).has_misses() or verdict is :missed(_) | :overtaken(_))

  // A miss is counted once, in the row for its speed, acceleration, task and version.
  claim @steps == old @steps
  claim every region: Region {
    @misses_in(region)
      == (old self).misses_in(region) + Int(is_miss_in(region, @steps, ending, verdict))
  }

  // A job that was held back is counted once for its task, and so is its miss.
  claim @engine == old @engine, @held_back.size == old @held_back.size
  claim every task, before in old @held_back {
    is_counted =
      task == ending.job.task and ending.job.angle is some(angle) and is_held_back(@engine, angle)
    @held_back[task].jobs == before.jobs + Int(is_counted)
      and @held_back[task].misses
        == before.misses + Int(is_counted and verdict is :missed(_) | :overtaken(_))
  }

  if ending.job.angle is some(angle) and not @engine.has_tooth(place_for(angle * @engine.places)) {
    edit held = @held_back[ending.job.task]
    held.jobs += 1
    if verdict is :missed(_) | :overtaken(_) { held.misses += 1 }
  }

  edit counts = @by_version[ending.job.task][ending.job.version]
  match verdict {
    :met => counts.met += 1
    :unfinished => counts.unfinished += 1
    :missed(conditions) => {
      counts.missed += 1
      @add_miss(ending, conditions, is_overtaken: false)
    }
    :overtaken(conditions) => {
      counts.overtaken += 1
      @add_miss(ending, conditions, is_overtaken: true)
    }
  }
}

fn Tally.add_miss(edit self, ending: Ending, conditions: Conditions, is_overtaken: Bool) {
  region = Region {
    rpm: range_start(conditions.rpm, @steps.rpm),
    acceleration: range_start(conditions.acceleration, @steps.acceleration),
    task: ending.job.task,
    version: ending.job.version,
    is_overtaken,
  }

  edit misses = @misses.get_or_insert(region, Misses { first_time: conditions.time })
  misses.count += 1
  misses.first_time = min(misses.first_time, conditions.time)
  misses.most_work_left = max(misses.most_work_left, ending.work_left)
}

fn range_start(value: Int, step: Step) -> Int {
  claim every start: Int { is_in_range(value, start, step) == (start == result) }

  value - value.floor_mod(step)
}

pub fn Tally.report(self, plan: Plan, ramps: Trace) -> Text {
  gaps: Text = if @engine.has_gap() { "{@held_back_table(plan)}\n" } else { "" }
  "{@job_table(plan)}\n{gaps}{limit_summary(plan, ramps)}\n\n{@miss_table(plan)}"
}

fn Tally.job_table(self, plan: Plan) -> Text {
  var rows: List<List<Text>> = [
    ["task", "version", "released", "met", "missed", "overtaken", "unfinished"],
  ]
  for index, task in plan.tasks {
    for version, counts in @by_version[index] {
      numbers = [counts.met, counts.missed, counts.overtaken, counts.unfinished]
      labels: List<Text> = [task.name, task.versions[version].name, "{numbers.sum()}"]
      rows.push(labels + numbers.map(number => "{number}"))
    }
  }

  unicode.format_table(rows, [:left, :left, :right, :right, :right, :right, :right])
}

fn Tally.held_back_table(self, plan: Plan) -> Text {
  if @held_back.all(held => held.jobs == 0) { return "No job was held back by a gap.\n" }
  var rows: List<List<Text>> = [["task", "jobs", "misses"]]
  for task, held in @held_back {
    if held.jobs > 0 {
      rows.push([plan.tasks[task].name, "{held.jobs}", "{held.misses}"])
    }
  }

  "Held back by a gap:\n" + unicode.format_table(rows, [:left, :right, :right])
}

fn limit_summary(plan: Plan, ramps: Trace) -> Text {
  limit = plan.engine.limit
  too_steep = ramps.filter(ramp => ramp.exceeds(limit))
  steepest = too_steep.max_by(ramp => (ramp.acceleration(), -ramp.start))
    else return "The trace stays within the limit of {limit} rpm/s."
  "The trace exceeds the limit of {limit} rpm/s, so the shaft may arrive before a deadline.\n"
    + "It first does at {milliseconds(too_steep[0].start)} ms, and is steepest at "
    + "{milliseconds(steepest.start)} ms, with at least {steepest.acceleration()} rpm/s."
}

fn Tally.miss_table(self, plan: Plan) -> Text {
  if not @has_misses() { return "No deadline was missed.\n" }
  var rows: List<List<Text>> = [
    ["rpm", "rpm/s", "task", "version", "misses", "first at ms", "most work left"],
  ]
  for region in @misses.keys().sorted() {
    misses = @misses[region]
    task = plan.tasks[region.task]
    rows.push([
      "{region.rpm} to {region.rpm + @steps.rpm - 1}",
      "{region.acceleration} to {region.acceleration + @steps.acceleration - 1}",
      task.name,
      task.versions[region.version].name,
      "{misses.count}",
      milliseconds(misses.first_time),
      if region.is_overtaken { "overtaken" } else { "{misses.most_work_left} us" },
    ])
  }

  total = @misses.values().sum(misses => misses.count)
  "{total.with_noun("deadline was", "deadlines were")} missed:\n"
    + unicode.format_table(rows, [:right, :right, :left, :left, :right, :right, :right])
}

pub fn milliseconds(micros: Int) -> Text { "{micros / 1000}.{(micros % 1000).zero_pad(3)}" }
