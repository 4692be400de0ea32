// Lemmas for the tooth interrupt's claims. None of this runs.
part of crank

spec fn marks_for(marks: [Mark], task: Int, degree: Int) -> Int {
  marks.count(mark => mark.task == task and mark.degree == degree)
}

proof fn table_serves_every_cycle(crank: Crank) {
  claim every task: Int {
    every angle: Int {
      marks_for(crank.marks[crank.tooth], task, angle - crank.cycle * degrees_per_cycle)
        == Int(is_pass(crank.plan, task, angle, crank.next_tooth()))
    }
  }

  engine.each_turn_is_alike(crank.plan.engine, crank.tooth, 2 * crank.cycle)
}

proof fn mark_hurries_in_every_cycle(plan: Plan, mark: Mark, cycle: Int) {
  claim is_hurried(plan, mark.task, cycle * degrees_per_cycle + mark.degree)
    == is_hurried(plan, mark.task, mark.degree)

  engine.each_turn_is_alike(
    plan.engine,
    engine.first_place_from(plan.engine, mark.degree),
    2 * cycle,
  )
}

proof fn span_leads_to_next_tooth(crank: Crank) {
  spec span = crank.spans_after[crank.tooth]
  claim crank.tooth + span <= crank.marks.size, is_tooth(crank.plan.engine, 0)
  claim crank.next_tooth() - crank.next_span == crank.last_tooth()
  claim crank.next_tooth() + span == first_tooth_from(crank.plan.engine, crank.next_tooth() + 1)
  claim last_tooth_before(crank.plan.engine, crank.tooth + span) == crank.tooth
  claim if crank.tooth + span == crank.marks.size {
    last_tooth_before(crank.plan.engine, 0) == -span
  }

  engine.each_turn_is_alike(crank.plan.engine, 0, 2)
  engine.each_turn_is_alike(crank.plan.engine, crank.tooth, 2 * crank.cycle)
  engine.each_turn_is_alike(crank.plan.engine, crank.tooth + 1, 2 * crank.cycle)
}

pub proof fn next_tooth_is_real(crank: Crank) {
  claim is_tooth(crank.plan.engine, crank.next_tooth())
}

proof fn job_is_due_before_arrival(
  crank: Crank,
  mark: Mark,
  period: Period,
  job: Job,
  motion: Motion,
) {
  require wheel.aims_at_deadline(mark.predictor, crank.plan, mark.task, mark.degree, crank.tooth)
  require crank.could_be_seeing(motion, job.released), period == job.released - crank.last_pulse
  require job.task == mark.task, job.deadline == job.released + mark.predictor.safe_time(period)
  require job.angle is some(angle) and angle == crank.cycle * degrees_per_cycle + mark.degree
  claim is_due_before_arrival(job, crank.plan, motion, crank.next_tooth())

  engine.each_turn_is_alike(crank.plan.engine, crank.tooth, 2 * crank.cycle)
  steps = crank.next_tooth() * steps_per_place
  prove every tick in 0..min(job.deadline + 1, motion.angles.size) {
    if is_within_limit(motion, crank.plan.engine, crank.last_tooth() * steps_per_place, tick) {
      motion.angle_at(tick) < (steps + mark.predictor.distance) * motion.scale
    }
  } by {
    predictor.deadline_is_never_late(mark.predictor, motion, steps, period, job.released, tick)
  }
}
