// The tooth interrupt, which tracks the shaft and releases the angle tasks.
//
// Only the count of pulses decides what's released, so no change of speed can skip or repeat a
// pass.
import /src/engine { degrees_per_cycle }
import /src/plan { Plan, Rpm }
import ./bands { Bands, period_at }
import ./predictor { Period }
import ./scheduler { Job }
import ./wheel { Mark }

pub type Crank {
  pub readonly plan: Plan,
  marks: List<List<Mark>>,
  bands: List<Bands>,
  tooth: Size = 0,  // This is the tooth that comes next.
  cycle: Size = 0,
  pub readonly last_pulse: Int,
  period: Period,
}

// The shaft is just reaching 0 degrees, and has held `rpm` since the tooth before.
pub fn Crank.new(plan: Plan, rpm: Rpm) -> Crank {
  period = period_at(rpm, plan.engine.teeth)
  Crank {
    plan,
    marks: wheel.marks_by_tooth(plan),
    bands: plan.tasks.map(task => Bands(task.versions, plan.engine.teeth)),
    last_pulse: -period,
    period,
  }
}

// Replaces the contents of `released` with this tooth's jobs.
pub fn Crank.on_pulse(edit self, now: Int, edit released: List<Job>) {
  require now > @last_pulse

  period = now - @last_pulse
  released.clear()
  for mark in @marks[@tooth] {
    angle = @cycle * degrees_per_cycle + mark.degree
    if angle < 0 { continue }  // The shaft was already past it at the start.
    version = @bands[mark.task].version_for(period)
    released.push(Job {
      task: mark.task,
      version,
      cost: @plan.tasks[mark.task].versions[version].cost,
      released: now,
      deadline: now + mark.predictor.safe_time(period),
      angle,
    })
  }

  @period = period
  @last_pulse = now
  @tooth += 1
  if @tooth == @marks.size {
    @tooth = 0
    @cycle += 1
  }
}

// Chooses a version between pulses. An overdue pulse shows that the shaft has slowed, so a stalled
// engine doesn't still look fast.
pub fn Crank.version_at(self, task: Size, now: Int) -> Size {
  @bands[task].version_for(max(@period, now - @last_pulse))
}
