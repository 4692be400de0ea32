// What the developers ask the kernel to run.
import ./engine { Engine, degrees_per_cycle, place_for, steps_per_place }

pub type Rpm = Int where 0 <= it <= 20_000

// Ten million seconds, or about 115 days, keeps the shaft's exact arithmetic within 128 bits.
pub const longest_run = 10_000_000_000_000

pub type Micros = Int where 0 <= it <= longest_run
pub type Interval = Int where 1 <= it <= longest_run
pub type Degree = Int where 0 <= it < degrees_per_cycle
pub type Arc = Int where 1 <= it <= degrees_per_cycle

pub data Plan { engine: Engine, tasks: List<Task> }
pub data Task { name: Text, trigger: Trigger, versions: Versions }
pub type Trigger = timed(Times) | angular(Angles)

// A task is released at its offset in each period, and its deadline is measured from there.
pub data Times { period: Interval, offset: Micros, deadline: Interval }

pub data Angles {
  period: Arc,
  offset: Degree,
  deadline: Arc,
  has_hurry: Bool = false,  // A job that a gap holds back takes the cheapest from its band up.
} where degrees_per_cycle % period == 0

// A version's band runs from its own speed up to the next version's.
pub data Version { name: Text, cost: Interval, from_rpm: Rpm }

pub type Versions = List<Version>
  where it.size > 0
    and it[0].from_rpm == 0
    and every i in 1..it.size { it[i - 1].from_rpm < it[i].from_rpm }

// A task's angles repeat both ways, so this includes the negative ones from before the start.
pub spec fn is_angle_of(plan: Plan, task: Int, angle: Int) -> Bool {
  0 <= task < plan.tasks.size
    and plan.tasks[task].trigger is :angular(angles)
    and (angle - angles.offset).floor_mod(angles.period) == 0
}

pub fn Angles.has(self, degree: Int) -> Bool { (i128(degree) - @offset).floor_mod(@period) == 0 }

// Finds an angle that the wheel can't serve, because its deadline is no further than the next
// tooth.
pub fn Angles.blind_angle(self, engine: Engine) -> Degree? {
  for degree in 0..degrees_per_cycle {
    if not @has(degree) { continue }
    place = place_for(degree * engine.places)
    tooth = place + engine.places_to_tooth(place)
    if (degree + @deadline) * engine.places <= tooth * steps_per_place { return degree }
  }

  none
}
