// The lines that --log prints.
import ./kernel/scheduler { Job }
import ./plan { Plan }
import ./report { milliseconds }
import ./simulation { Event }

pub fn line(plan: Plan, event: Event) -> Text {
  match event {
    :released(job) => {
      pass = if job.angle is some(angle) { " for {angle} deg" } else { "" }
      "{heading(plan, job, job.released)} released{pass}, deadline {milliseconds(job.deadline)}\n"
    }
    :ended(ending, verdict) => {
      outcome = match verdict {
        :met => "met"
        :missed(at) => "missed at {at.rpm} rpm and {at.acceleration} rpm/s"
        :overtaken(at) =>
          "overtaken at {milliseconds(at.time)}, {at.rpm} rpm and {at.acceleration} rpm/s"
        :unfinished => "unfinished"
      }

      left = if ending.work_left > 0 { ", {ending.work_left} us left" } else { "" }
      since = milliseconds(ending.job.released)
      "{heading(plan, ending.job, ending.time)} {outcome}{left} (job of {since})\n"
    }
  }
}

fn heading(plan: Plan, job: Job, time: Int) -> Text {
  task = plan.tasks[job.task]
  "{milliseconds(time)} {task.name} {task.versions[job.version].name}"
}
