import ./drives { Drive }
import ./engine { Engine }
import ./model { Sample, SlowShaft, is_gap, simulate_slowly, span_of }
import ./plan { Angles, Rpm, Task, Version }
import ./samples { angle_task, timed_task, truck }

fn trace_of(from_rpm: Rpm, samples: [(Int, Int)]) -> Trace {
  var ramps: List<Ramp> = [Ramp { start: 0, end: samples[0].0, from_rpm, to_rpm: samples[0].1 }]
  for (time, rpm) in samples[1..] { ramps.push(ramps[ramps.size - 1].followed_by(time, rpm)) }
  ramps
}

// Returns how the jobs ended, having checked that each one ends once, just as it was released.
fn results(plan: Plan, ramps: Trace) -> List<(Ending, Verdict)> {
  var running = List<Job>(), ended = List<(Ending, Verdict)>()
  run(plan, ramps, event => match event {
    :released(job) => running.push(job)
    :ended(ending, verdict) => {
      _ = running.remove(running.find(ending.job) else panic("this job wasn't released"))
      ended.push((ending, verdict))
    }
  })

  expect running.is_empty()
  ended
}

fn verdicts(task: Task, cost: Int, ramps: Trace) -> List<Verdict> {
  costly = Task { ..task, versions: [Version { name: "only", cost, from_rpm: 0 }] }
  results(Plan { engine: truck, tasks: [costly] }, ramps).map(((_, verdict)) => verdict)
}

test "a job that's running when the band changes keeps its version and its cost" {
  versions: List<Version> = [
    Version { name: "full", cost: 9000, from_rpm: 0 },
    Version { name: "cheap", cost: 100, from_rpm: 1500 },
  ]
  plan = Plan { engine: truck, tasks: [Task { ..timed_task(10_000, 0, 10_000), versions }] }
  ended = results(plan, trace_of(1000, [(2000, 2000), (20_000, 2000)]))
  expect ended.map(((ending, _)) => (ending.job.version, ending.time)) == [(0, 9000), (1, 10_100)]
}

test "a miss has the speed at its deadline, and the acceleration that led there" {
  ramps = trace_of(1000, [(100_000, 1050), (300_000, 950)])
  expect verdicts(timed_task(100_000, 0, 100_000), 100_001, ramps) == [
    :missed(Conditions { time: 100_000, rpm: 1050, acceleration: 500 }),
    :missed(Conditions { time: 200_000, rpm: 1000, acceleration: -500 }),
    :missed(Conditions { time: 300_000, rpm: 950, acceleration: -500 }),
  ]
}

test "beyond the limit, the shaft can overtake a job, whether or not that goes on to finish" {
  // The shaft turns 12 degrees in the first millisecond, and then 18 in each.
  ramps = trace_of(1000, [(1000, 3000), (5500, 3000), (each(6000, 20_000), 2900)])
  expect verdicts(angle_task(720, 0, 90), 5333, ramps) == [:met]
  expect verdicts(angle_task(720, 0, 90), each(5334, 9000, 15_000), ramps)
    == [:overtaken(Conditions { time: 5333, rpm: 3000, acceleration: 2_000_000 })]
}

test "an overtaken job has the arrival's speed, partway through a ramp, and an earlier, higher gain" {
  // The shaft turns 12 degrees in the first millisecond, and the other 78 in 3,290.07 us.
  ramps = trace_of(1000, [(1000, 3000), (6000, 5890), (20_000, 0)])
  expect verdicts(angle_task(720, 0, 90), each(4500, 9000, 15_000), ramps)[0]
    == :overtaken(Conditions { time: 4290, rpm: 4901, acceleration: 2_000_000 })
}

test "within a tick, jobs end, then the tooth releases its tasks, and then the timer does" {
  plan = Plan { engine: truck, tasks: [timed_task(1000, 0, 1000), angle_task(6, 0, 6)] }
  var at_second_tooth = List<Text>()
  run(plan, trace_of(1000, [(1001, 1000)]), event => match event {
    :released(job) if job.released == 1000 => at_second_tooth.push("release {job.task}")
    :ended(ending, _) if ending.time == 1000 => at_second_tooth.push("end {ending.job.task}")
    else => {}
  })

  expect at_second_tooth == ["end 0", "release 1", "release 0"]
}

test "a timed task's version follows a pulse in its own tick" {
  // The shaft jumps to 2,000 rpm, and the second tooth is the first to show it.
  plan = Plan { engine: truck, tasks: [timed_task(1, 499, 1)] }
  ended = results(plan, trace_of(1000, [(1, 2000), (501, 2000)]))
  expect ended.map(((ending, _)) => (ending.job.released, ending.job.version))
    == [(499, 0), (500, 1)]
}

test "a job that the end of the trace cuts short isn't a miss" {
  expect verdicts(timed_task(1000, 0, 1000), 900, trace_of(0, [(899, 0)])) == [:unfinished]
}

test "an engine at rest releases no angle task" {
  expect verdicts(angle_task(6, 0, 6), 1, trace_of(0, [(1_000_000, 0)])).is_empty()
}

type Hundreds = Int where 0 <= it <= 80
type WheelSize = Int where 7 <= it <= 120
type Reach = Int where 52 <= it <= 200  // This is beyond the next tooth on each of those wheels.

const leg_time = 8000  // The steepest leg is then at the highest limit that can be declared.

// Returns the angle at each tick, by adding up the speed.
fn turn_slowly(speeds: [Int]) -> List<Int> {
  var turned: List<Int> = [0]
  for leg in 1..speeds.size {
    for tick in 0..leg_time {
      step = 2 * leg_time * speeds[leg - 1] + (speeds[leg] - speeds[leg - 1]) * (2 * tick + 1)
      turned.push(turned[turned.size - 1] + step)
    }
  }

  turned
}

const revolution = 2 * leg_time * 60_000_000

test "on any trace, each pass is released once, in time, and judged by the real shaft" (
  first: [Hundreds; 2],
  rest: List<Hundreds>,
  places: WheelSize,
  angles: Angles,
  deadline: Reach,
  keeps_limit: Bool,
) {
  set_time_limit(120s)
  speeds = [first[0] * 100, first[1] * 100] + rest.first_items(10).map(speed => speed * 100)
  turned = turn_slowly(speeds)
  var samples = List<(Int, Int)>(), limit = 1
  for leg in 1..speeds.size {
    samples.push((leg * leg_time, speeds[leg]))
    if keeps_limit {
      limit = max(limit, (speeds[leg] - speeds[leg - 1]) * 1_000_000 / leg_time)
    }
  }

  plan = Plan {
    engine: Engine { places, limit },
    tasks: [angle_task(angles.period, angles.offset, deadline)],
  }

  ended = results(plan, trace_of(speeds[0], samples))

  var expected = List<(Int, Int)>()
  for degree in angles.offset % angles.period..100_000 by angles.period {
    tooth = (degree * places).ceil_div(360)
    ticks = turned.partition_point(angle => angle * places <= tooth * revolution)
    if ticks == turned.size { break }
    expected.push((degree, ticks - 1))
  }

  var passes = List<(Int, Int)>()
  for (ending, verdict) in ended {
    degree = ending.job.angle else panic("the only task is an angle task")
    passes.push((degree, ending.job.released))
    due = (degree + deadline) * revolution
    if keeps_limit {
      expect turned[min(ending.job.deadline, turned.size - 1)] * 360 < due
    }

    is_late = turned[ending.time] * 360 > due
    expect (verdict is :overtaken(_)) == is_late
    expect (verdict is :met) == (ending.work_left == 0 and not is_late)
  }

  expect passes.sorted() == expected
}

fn events_of(drive: Drive) -> List<Event> {
  var events = List<Event>()
  ramps = trace_of(drive.samples[0].rpm, drive.samples[1..].map(each => (each.time, each.rpm)))
  run(drive.plan, ramps, event => events.push(event))
  events
}

test "angle and timed tasks together give just the events of a tick-by-tick model" (seed: u64) {
  set_time_limit(120s)
  expect_model_events(Drive(seed))
}

test "a wheel with gaps gives just the model's events too" (seed: u64) {
  set_time_limit(120s)
  expect_model_events(Drive.with_gaps(seed))
}

test "gaps give the model's events over more than a whole cycle" {
  set_time_limit(120s)
  samples: List<Sample> = [Sample { time: 0, rpm: 20_000 }, Sample { time: 10_000, rpm: 14_000 }]
  expect_model_events(Drive { ..Drive.with_gaps(u64(each(0..12))), samples })
}

test "at a steady speed on a band's edge, no gap gives a job the slower version" (seed: u64) {
  set_time_limit(120s)
  var drive = Drive.with_gaps(seed)
  rpm = max(drive.samples[0].rpm, 1)
  drive.samples = [Sample { time: 0, rpm }, Sample { time: 20_000, rpm }]
  for edit task in drive.plan.tasks {
    task.versions = [task.versions[0], Version { name: "fast", cost: 1, from_rpm: rpm }]
  }

  expect not events_of(drive).any(event => event is :released(job) and job.version == 0)
}

test "tasks that hurry give just the model's events, whether or not the speed is steady" (
  seed: u64,
) {
  set_time_limit(120s)
  drive = Drive.with_hurry(seed)
  expect_model_events(drive)
  expect_model_events(drive.at_steady_speed(drive.samples[0].rpm))
}

fn jobs_of(drive: Drive) -> List<Job> {
  events_of(drive).filter_map(event => if event is :released(job) { some(job) } else { none })
}

test "adding samples changes no job that was already released" (seed: u64, last_rpm: Rpm, cut: u8) {
  set_time_limit(120s)
  drive = Drive.with_hurry(seed)
  last = Sample { time: drive.samples[drive.samples.size - 1].time + 500, rpm: last_rpm }
  count = 2 + Int(cut) % (drive.samples.size - 1)
  for start in [drive, drive.at_steady_speed(drive.samples[0].rpm)] {
    shorter = jobs_of(Drive { ..start, samples: start.samples[..count] })
    longer = jobs_of(Drive { ..start, samples: start.samples + [last] })
    expect shorter == longer.filter(job => job.released < start.samples[count - 1].time)
  }
}

test "hurry changes only held-back jobs' versions, never to a dearer or slower one" (seed: u64) {
  set_time_limit(120s)
  (calm, hurried) = (Drive.with_gaps(seed), Drive.with_hurry(seed))
  rpm = calm.samples[0].rpm
  compare_releases(calm, hurried)
  compare_releases(calm.at_steady_speed(rpm), hurried.at_steady_speed(rpm))
}

test "a few random drives have jobs that hurry makes cheaper" {
  set_time_limit(120s)
  var saved = 0
  for seed in 0..12 {
    saved += compare_releases(Drive.with_gaps(u64(seed)), Drive.with_hurry(u64(seed)))
  }

  expect saved > 0
}

// Returns the work that hurrying saved.
fn compare_releases(calm: Drive, hurried: Drive) -> ignorable Int {
  (before, after) = (jobs_of(calm), jobs_of(hurried))
  expect after.size == before.size
  for index, job in after {
    usual = before[index]
    expect Job { ..job, version: usual.version, cost: usual.cost } == usual
    expect job.cost <= usual.cost
    expect job.version >= usual.version
    is_held_back = job.angle is some(angle)
      and is_gap(calm.plan, (angle * calm.plan.engine.places).ceil_div(360))
    expect is_held_back or job == usual
  }

  before.sum(job => job.cost) - after.sum(job => job.cost)
}

test "at a steady speed, no job hurries into a slower band, however cheap that is" (seed: u64) {
  set_time_limit(120s)
  var drive = Drive.with_hurry(seed)
  rpm = max(drive.samples[0].rpm, 1)
  for edit task in drive.plan.tasks {
    task.versions = [
      Version { name: "slow", cost: 1, from_rpm: 0 },
      Version { name: "fast", cost: 2, from_rpm: rpm },
    ]
  }

  expect jobs_of(drive.at_steady_speed(rpm)).all(job => job.version == 1)
}

fn expect_model_events(drive: Drive) {
  events = events_of(drive)
  expected = simulate_slowly(drive.plan, drive.samples)

  // One at a time, so that a failure shows the first difference.
  for index in 0..max(events.size, expected.size) {
    expect events.get(index) == expected.get(index)
  }

  // The model takes its predictions from the program, so those are checked against the shaft.
  shaft = SlowShaft(drive.samples)
  for event in events {
    :released(job) = event else continue
    :angular(angles) = drive.plan.tasks[job.task].trigger else continue
    angle = job.angle else panic("an angle task's job has its angle")
    if keeps_limit_around(drive, shaft, angle, job.deadline) {
      expect not shaft.has_reached(angle + angles.deadline, job.deadline)
    }
  }
}

// The shaft keeps the limit from the real tooth before the angle up to the deadline, whatever it
// does at other times.
fn keeps_limit_around(drive: Drive, shaft: SlowShaft, angle: Int, deadline: Int) -> Bool {
  Engine { places, limit, is_missing: _ } = drive.plan.engine
  var span = 1
  while is_gap(drive.plan, (angle * places).ceil_div(360) - span) { span += 1 }
  for leg in 1..drive.samples.size {
    (from, to) = (drive.samples[leg - 1], drive.samples[leg])
    is_near = from.time < deadline and shaft.has_reached(angle - span * 360 / places - 1, to.time)
    if is_near and (to.rpm - from.rpm) * 1_000_000 > limit * (to.time - from.time) { return false }
  }

  true
}

test "a few random drives reach every verdict, and a tooth and the timer in one tick" {
  set_time_limit(120s)
  var seen = Set<Text>(), last_tooth = 0
  for seed in 0..12 {
    for event in events_of(Drive(u64(seed))) {
      match event {
        :released(job) if job.angle is not none => last_tooth = job.released
        :released(job) => if job.released == last_tooth and last_tooth > 0 { seen.add("tie") }
        :ended(_, :met) => seen.add("met")
        :ended(_, :missed(_)) => seen.add("missed")
        :ended(_, :overtaken(_)) => seen.add("overtaken")
        :ended(_, :unfinished) => seen.add("unfinished")
      }
    }
  }

  expect seen.keys().sorted() == ["met", "missed", "overtaken", "tie", "unfinished"]
}

// Returns the least time that README.md promises a job at a steady speed, in microseconds.
fn promised_time(job: Job, plan: Plan, rpm: Int) -> F64 {
  :angular(angles) = plan.tasks[job.task].trigger else panic("the promise is for angle tasks")
  angle = job.angle else panic("an angle task's job has its angle")
  Engine { places, limit, is_missing: _ } = plan.engine
  var tooth = (angle * places).ceil_div(360)
  while is_gap(plan, tooth) { tooth += 1 }
  places_ahead = F64((angle + angles.deadline) * places) / 360.0 - F64(tooth)

  one_rpm = F64(places) / 60e6  // This is in places a microsecond.
  gain = F64(limit) * one_rpm / 1e6
  period = F64(span_of(plan, tooth)) / (F64(rpm) * one_rpm)
  start = F64(rpm) * one_rpm + gain * period / 2.0
  needed = 2.0 * places_ahead / (start + (start * start + 2.0 * gain * places_ahead).sqrt())
  0.99 * needed - 2.0 * places_ahead - 1.0
}

fn expect_promised_times(drive: Drive) {
  jobs = jobs_of(drive)
  expect jobs.size >= 5
  for job in jobs {
    expect F64(job.deadline - job.released) >= promised_time(job, drive.plan, drive.samples[0].rpm)
  }
}

fn sixty_degrees(places: Int, rpm: Int) -> Drive {
  Drive {
    plan: Plan { engine: Engine { places, limit: 1500 }, tasks: [angle_task(360, 0, 60)] },
    samples: [Sample { time: 0, rpm }, Sample { time: 6 * 60_000_000 / rpm, rpm }],
  }
}

test "on a fine wheel or at a low speed, a job gets the time that README.md promises" {
  set_time_limit(120s)
  expect_promised_times(sixty_degrees(1000, 2100))
  expect_promised_times(sixty_degrees(60, 200))

  // Rounding costs the most just above a speed whose period is a whole number of ticks.
  for period in 4..100 {
    expect_promised_times(sixty_degrees(1000, 60_000 / period * 201 / 200))
  }
}

test "at any steady speed, on any wheel, a job gets the time that README.md promises" (seed: u64) {
  set_time_limit(120s)
  expect_promised_times(Drive.cruising(seed))
}
