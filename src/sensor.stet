// The crank sensor, which gives a pulse as the shaft passes each tooth.
import ./engine { first_tooth_from, steps_per_place }
import ./kernel/predictor { is_past, passes }
import ./plan { Plan }
import ./speed_trace { Trace, end_of, motion_of, ramp_sees_shaft }

// The next pulse comes from this tooth, in this ramp or a later one.
pub type Sensor { pub readonly ramp: Size = 0, pub readonly tooth: Size = 0 }

pub fn Sensor.new() -> Sensor { Sensor {} }

// Returns none if the trace ends first.
pub fn Sensor.next_pulse(edit self, plan: Plan, ramps: Trace) -> Int? {
  proved require @ramp < ramps.size
  claim if result is some(time) {
    passes(motion_of(ramps, plan.engine), old @tooth * steps_per_place, time)
      and time < end_of(ramps)
      and @tooth == first_tooth_from(plan.engine, old @tooth + 1)
      and @ramp < ramps.size
  } else {
    not is_past(motion_of(ramps, plan.engine), old @tooth * steps_per_place, end_of(ramps))
  }

  while ramps.get(@ramp) is some(ramp) {
    if ramp.passing_time(@tooth * steps_per_place, plan.engine.places) is some(time) {
      proof ramp_sees_shaft(ramps, plan.engine, ramp, @tooth * steps_per_place, time)
      proof ramp_sees_shaft(ramps, plan.engine, ramp, @tooth * steps_per_place, time + 1)
      @tooth += 1 + plan.engine.places_to_tooth(@tooth + 1)
      return time
    }

    proof ramp_sees_shaft(ramps, plan.engine, ramp, @tooth * steps_per_place, ramp.end)
    @ramp += 1
  }

  none
}
