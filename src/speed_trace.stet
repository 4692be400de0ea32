// The shaft's speed through a whole run, as ramps that each take up where the one before ends.
import ./engine { Engine, steps_per_place }
import ./kernel/predictor {
  Motion, gains_little, is_past, is_within_limit, never_reverses, speed, starts_at,
}
import ./shaft { Ramp }

part trace_motion

pub type Trace = List<Ramp>
  where it.size > 0 and it[0].start == 0 and every i in 1..it.size { it[i].follows(it[i - 1]) }

// Returns the position of the first ramp that ends with the shaft past the angle.
pub fn ramp_passing(ramps: Trace, engine: Engine, angle: Int) -> Size {
  claim every at, ramp in ramps {
    is_past(motion_of(ramps, engine), angle, ramp.end) == (at >= result)
  }

  proof shaft_is_a_motion(ramps, engine)
  proof ramps_are_in_order(ramps)
  found = ramps.partition_point(ramp => not ramp.is_past(angle, engine.places, ramp.end))
  proof if ramps.get(found - 1) is some(ramp) {
    ramp_sees_shaft(ramps, engine, ramp, angle, ramp.end)
  }

  proof if ramps.get(found) is some(ramp) { ramp_sees_shaft(ramps, engine, ramp, angle, ramp.end) }
  found
}

// Where two ramps meet, this takes the earlier, since that's the one in which a job ran out of
// time.
pub fn ramp_leading_to(ramps: Trace, time: Int) -> Ramp {
  require time >= 0
  claim ramps.has(result), time <= result.end, time > result.start or time == 0 == result.start

  ramps[ramps.partition_point(ramp => ramp.end < time)]
}
