// The whole simulation, done a tick at a time from the rules in README.md and NOTES.md.
//
// It shares only its types and the Predictor with the program. The Predictor has its own proof, and
// its own test against the textbook formula. Keep everything else apart, or one slip would change
// both.
import ./judging { Conditions, Verdict }
import ./kernel/predictor { Predictor }
import ./kernel/scheduler { Ending, Job }
import ./plan { Plan, Task }
import ./simulation { Event }

pub data Sample { time: Int, rpm: Int }

// What the shaft does during one tick. Speeds are rounded down.
data Tick { start: Conditions, end: Conditions, turned_by_end: i128 }

pub type SlowShaft { ticks: List<Tick>, revolution: i128 }

// Adds up the speed in the middle of each tick, in units that keep it whole.
pub fn SlowShaft.new(samples: [Sample]) -> SlowShaft {
  var unit: i128 = 1, turned: i128 = 0, ticks = List<Tick>()
  for leg in 1..samples.size { unit *= samples[leg].time - samples[leg - 1].time }
  for leg in 1..samples.size {
    (from, to) = (samples[leg - 1], samples[leg])
    (duration, gain) = (to.time - from.time, to.rpm - from.rpm)
    acceleration = (gain * 1_000_000).floor_div(duration)
    var start = Conditions { time: from.time, rpm: from.rpm, acceleration }
    for done in 1..=duration {
      turned += 2 * unit * from.rpm + unit / duration * gain * (2 * done - 1)
      rpm = (from.rpm * (duration - done) + to.rpm * done) / duration
      end = Conditions { time: from.time + done, rpm, acceleration }
      ticks.push(Tick { start, end, turned_by_end: turned })
      start = end
    }
  }

  SlowShaft { ticks, revolution: 2 * unit * 60_000_000 }
}

// The angle is `parts` of a turn that has `parts_per_turn`.
fn SlowShaft.is_past_after(self, tick: Int, parts: Int, parts_per_turn: Int) -> Bool {
  @ticks[tick].turned_by_end * parts_per_turn > @revolution * parts
}

// A time after the trace counts as its end.
pub fn SlowShaft.has_reached(self, degree: Int, time: Int) -> Bool {
  time > 0 and @ticks[min(time, @ticks.size) - 1].turned_by_end * 360 >= @revolution * degree
}

// Where an angle task's job is due, and the tick of the pulse before the one that released it.
data Pass { due_degree: Int, earlier_pulse: Int }

data OpenJob { job: Job, work_left: Int, pass: Pass?, arrival: Conditions? = none }

type Model {
  plan: Plan,
  shaft: SlowShaft,
  last_pulse: Int,
  period: Int,
  span: Int,
  tooth: Int = 0,   // This is the place of the next real one.
  degree: Int = 0,  // This is the first that no pulse has covered.
  open: List<OpenJob> = [],
  events: List<Event> = [],
  predictors: Map<(Int, Int), Predictor> = Map(),
}

pub fn is_gap(plan: Plan, place: Int) -> Bool {
  plan.engine.is_missing.get((place + plan.engine.places) % plan.engine.places) == true
}

pub fn span_of(plan: Plan, tooth: Int) -> Int {
  var span = 1
  while is_gap(plan, tooth - span) { span += 1 }
  span
}

pub fn simulate_slowly(plan: Plan, samples: [Sample]) -> List<Event> {
  // Before the start, the shaft held its speed. If it was at rest, its last pulse was ages ago.
  places_per_minute = samples[0].rpm * plan.engine.places
  span = span_of(plan, 0)
  period = if places_per_minute == 0 {
    1 << 40
  } else {
    (60_000_000 * span).ceil_div(places_per_minute)
  }

  var model = Model { plan, shaft: SlowShaft(samples), last_pulse: -period, period, span }
  end = samples[samples.size - 1].time
  for now in 0..end {
    if model.shaft.is_past_after(now, model.tooth, plan.engine.places) {
      model.release_angle_tasks(now)
      model.end_jobs(now)  // A deadline can fall in the tick of its release.
    }

    model.release_timed_tasks(now)
    model.spend_tick(now)
    model.end_jobs(now + 1)
  }

  while not model.open.is_empty() { model.end_first_job(end) }
  model.events
}

fn Model.release_angle_tasks(edit self, now: Int) {
  places = @plan.engine.places
  earlier_pulse = if @tooth == 0 { 0 } else { @last_pulse }
  @period = now - @last_pulse
  @span = span_of(@plan, @tooth)
  @last_pulse = now
  first_degree = @degree
  while @degree * places <= @tooth * 360 { @degree += 1 }
  for task in 0..@plan.tasks.size {
    :angular(angles) = @plan.tasks[task].trigger else continue
    for angle in first_degree..@degree {
      if angle % angles.period != angles.offset % angles.period { continue }
      due = angle + angles.deadline
      allowed = @predict(due * places - @tooth * 360)
      is_hurried = angles.has_hurry and is_gap(@plan, (angle * places + 359) / 360)
      usual = @band(task, @period, @span)
      version = if is_hurried { @cheapest(task, usual) } else { usual }
      job = @job(task, now, version, allowed)
      @release(Job { ..job, angle }, Pass { due_degree: due, earlier_pulse })
    }
  }

  @tooth += 1
  while is_gap(@plan, @tooth) { @tooth += 1 }
}

fn Model.predict(edit self, distance: Int) -> Int {
  key = (@span, distance)
  if not @predictors.has(key) { @predictors[key] = Predictor(@plan.engine, @span, distance) }
  @predictors[key].safe_time(@period)
}

fn Model.release_timed_tasks(edit self, now: Int) {
  for task in 0..@plan.tasks.size {
    :timed(times) = @plan.tasks[task].trigger else continue
    if now >= times.offset and (now - times.offset) % times.period == 0 {
      latest = @band(task, @period, @span)
      coming = @band(task, now - @last_pulse, span_of(@plan, @tooth))
      @release(@job(task, now, min(latest, coming), times.deadline), none)
    }
  }
}

// Returns the fastest band that the period reaches.
fn Model.band(self, task: Size, period: Int, span: Int) -> Size {
  @plan.tasks[task].versions.find_last_where(each => {
    each.from_rpm == 0
      or period <= (60_000_000 * span).ceil_div(each.from_rpm * @plan.engine.places)
  }) else panic("the first band begins at rest")
}

// Returns the last of the cheapest, among the usual version and those of the faster bands.
fn Model.cheapest(self, task: Size, usual: Size) -> Size {
  versions = @plan.tasks[task].versions
  least = versions[usual..].map(each => each.cost).min()
  versions.find_last_where(each => each.cost == least) else panic("there's the usual one at least")
}

fn Model.job(self, task: Size, now: Int, version: Size, allowed: Int) -> Job {
  cost = @plan.tasks[task].versions[version].cost
  Job { task, version, cost, released: now, deadline: now + allowed }
}

// The open jobs are kept by deadline, and then in order of release.
fn Model.release(edit self, job: Job, pass: Pass?) {
  position = @open.count(other => other.job.deadline <= job.deadline)
  @open.insert(position, OpenJob { job, work_left: job.cost, pass })
  @events.push(:released(job))
}

fn Model.spend_tick(edit self, now: Int) {
  if not @open.is_empty() { @open[0].work_left -= 1 }
  for edit each in @open {
    pass = each.pass else continue
    if each.arrival is none and @shaft.is_past_after(now, pass.due_degree, 360) {
      gains = @shaft.ticks[pass.earlier_pulse..now + 1].map(tick => tick.start.acceleration)
      acceleration = gains.max() else panic("there's this tick at least")
      each.arrival = Conditions { ..@shaft.ticks[now].start, acceleration }
    }
  }
}

fn Model.end_jobs(edit self, now: Int) {
  while @open.first() is some(first) and (first.work_left == 0 or first.job.deadline == now) {
    @end_first_job(now)
  }
}

fn Model.end_first_job(edit self, now: Int) {
  OpenJob { job, work_left, arrival, .. } = @open.remove(0)
  verdict: Verdict = if arrival is some(conditions) {
    :overtaken(conditions)
  } else if work_left == 0 {
    :met
  } else if now == job.deadline {
    :missed(if now == 0 { @shaft.ticks[0].start } else { @shaft.ticks[now - 1].end })
  } else {
    :unfinished
  }

  @events.push(:ended(Ending { job, time: now, work_left }, verdict))
}
