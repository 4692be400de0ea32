// Lemmas for the tooth interrupt's claims. None of this runs.
part of crank

spec fn marks_for(marks: [Mark], task: Int, degree: Int) -> Int {
  marks.count(mark => mark.task == task and mark.degree == degree)
}

proof fn table_serves_every_cycle(crank: Crank) {
  claim every task: Int {
    every angle: Int {
      marks_for(crank.marks[crank.tooth], task, angle - crank.cycle * degrees_per_cycle)
        == Int(is_pass(crank.plan, task, angle, crank.pulses_seen()))
    }
  } by {
    table_serves(crank, task, angle)
  }
}

proof fn table_serves(crank: Crank, task: Int, angle: Int) {
  claim marks_for(crank.marks[crank.tooth], task, angle - crank.cycle * degrees_per_cycle)
    == Int(is_pass(crank.plan, task, angle, crank.pulses_seen()))

  prove has_each_pass_once(crank.marks[crank.tooth], crank.plan, crank.tooth)

  passes_repeat(crank.plan, task, angle - crank.cycle * degrees_per_cycle, crank.tooth, crank.cycle)
}

proof fn passes_repeat(plan: Plan, task: Int, degree: Int, tooth: Int, cycles: Int) {
  claim is_pass(plan, task, degree, tooth) == is_pass(
    plan,
    task,
    cycles * degrees_per_cycle + degree,
    cycles * 2 * plan.engine.teeth + tooth,
  )

  if 0 <= task < plan.tasks.size and plan.tasks[task].trigger is :angular(angles) {
    periods = cycles * (degrees_per_cycle / angles.period)
    prove periods * angles.period == cycles * degrees_per_cycle
    whole_periods_drop_out(degree - angles.offset, periods, angles.period)
  }
}

proof fn whole_periods_drop_out(degree: Int, periods: Int, period: Int) {
  require period > 0
  claim (degree + periods * period).floor_mod(period) == degree.floor_mod(period)
}

proof fn job_is_due_before_arrival(
  crank: Crank,
  mark: Mark,
  period: Period,
  job: Job,
  motion: Motion,
) {
  require wheel.aims_at_deadline(mark.predictor, crank.plan, mark.task, mark.degree, crank.tooth)
  require crank.could_be_seeing(motion, job.released), period == job.released - crank.last_pulse
  require job.task == mark.task, job.deadline == job.released + mark.predictor.safe_time(period)
  require job.angle is some(angle) and angle == crank.cycle * degrees_per_cycle + mark.degree
  claim is_due_before_arrival(job, crank.plan, motion)

  tooth = crank.pulses_seen() * steps_per_tooth
  prove every tick in 0..motion.angles.size {
    if job.released <= tick <= job.deadline {
      motion.angles[tick] < (tooth + mark.predictor.distance) * motion.scale
    }
  } by {
    predictor.deadline_is_never_late(mark.predictor, motion, tooth, period, job.released, tick)
  }
}
