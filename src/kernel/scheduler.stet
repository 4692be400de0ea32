// One processor, which always runs the job with the earliest deadline.
import /src/plan { Interval }
import ./ready_queue { ReadyQueue, Waiting, runs_before }

// A job is settled at its release. The scheduler never learns the engine's speed.
pub data Job {
  task: Size,
  version: Size,
  cost: Interval,
  released: Int,
  deadline: Int,
  angle: Int? = none,  // This is the pass that released it, in degrees since the start.
}

// This fills the slots that no job is using.
pub const blank_job = Job { task: 0, version: 0, cost: 1, released: 0, deadline: 0 }

// A job ends with work left if it was stopped.
pub data Ending { job: Job, time: Int, work_left: Int }

pub type Scheduler { pub readonly now: Int = 0, waiting: ReadyQueue = ReadyQueue(), turns: Int = 0 }
  claim every each in @waiting.items() { each.job.deadline >= @now }

// Counts the jobs that match in every way, including their version and cost.
pub spec fn Scheduler.copies_of(self, job: Job) -> Int {
  @waiting.items().count(each => each.job == job)
}

pub spec fn Scheduler.work_waiting(self) -> Int { @waiting.items().sum(each => each.work_left) }

pub spec fn Scheduler.room(self) -> Int { @waiting.room() }

pub fn Scheduler.new() -> Scheduler {
  claim result.now == 0, result.work_waiting() == 0
  claim every job: Job { result.copies_of(job) == 0 }

  Scheduler {}
}

// This allocates, so it has to come before the interrupt that adds the jobs.
pub fn Scheduler.make_room(edit self, jobs: Size) {
  claim @room() >= jobs, @now == old @now, @work_waiting() == (old self).work_waiting()
  claim every job: Job { @copies_of(job) == (old self).copies_of(job) }

  @waiting.make_room(jobs)
}

pub fn Scheduler.add(edit self, job: Job) {
  proved require @room() >= 1
  require job.released == @now, job.deadline >= @now
  claim never allocates
  claim @room() == (old self).room() - 1
  claim @now == old @now, @work_waiting() == (old self).work_waiting() + job.cost
  claim every other: Job {
    @copies_of(other) == (old self).copies_of(other) + Int(other == job)
  }

  @waiting.push(Waiting { job, turn: @turns, work_left: job.cost })
  @turns += 1
}

// Runs the most urgent job until it finishes or its deadline stops it, and returns how it ended.
// Returns none if `until` comes first.
pub fn Scheduler.run(edit self, until: Int) -> Ending? {
  require until >= @now
  claim never allocates

  // A job leaves only by being returned, and just as it was added.
  claim every job: Job {
    @copies_of(job) + Int(result?.job == job) == (old self).copies_of(job)
  }

  // No job runs or ends while another has an earlier deadline.
  claim every each in old @waiting.items() {
    @waiting.items().has(each)
      or every other in old @waiting.items() { each.job.deadline <= other.job.deadline }
  }

  // Each tick does a tick's work, unless there's none to do.
  claim old @now <= @now <= until
  claim @work_waiting() + (result?.work_left else 0)
    == (old self).work_waiting()
      - if (old @waiting).items().is_empty() { 0 } else { @now - old @now }

  // A job is only stopped at its deadline, and none is kept beyond it.
  claim if result is some(ending) {
    ending.time == @now
      and @now <= ending.job.deadline
      and (ending.work_left == 0 or (ending.work_left > 0 and @now == ending.job.deadline))
  } else {
    @now == until
  }

  first = @waiting.first() else {
    @now = until
    return none
  }

  stop = min(until, min(@now + first.work_left, first.job.deadline))
  work_left = first.work_left - (stop - @now)
  @now = stop
  if work_left > 0 and stop < first.job.deadline {
    @waiting.set_work_left_of_first(work_left)
    return none
  }

  @waiting.remove_first()
  Ending { job: first.job, time: stop, work_left }
}

// Returns the jobs that haven't ended, with the most urgent first.
pub fn Scheduler.unfinished(self) -> List<Ending> {
  claim every job: Job { result.count(ending => ending.job == job) == @copies_of(job) }
  claim every ending in result {
    ending.time == @now <= ending.job.deadline and ending.work_left > 0
  }

  var waiting = copy @waiting.items()
  waiting.sort_with(runs_before)
  waiting.map(each => Ending { job: each.job, time: @now, work_left: each.work_left })
}
