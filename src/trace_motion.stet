// Why the simulated shaft is one of the motions that the kernel's claims are about. Without this,
// those could be true only because no motion meets their conditions. None of this runs.
part of speed_trace

pub spec fn end_of(ramps: Trace) -> Int { ramps[ramps.size - 1].end }

// The ramp gains no more than the limit's rpm in a second.
spec fn ramp_keeps_limit(ramp: Ramp, engine: Engine) -> Bool {
  ramp.gain() * 1_000_000 <= engine.limit * ramp.duration()
}

pub spec fn keeps_limit(ramps: Trace, engine: Engine) -> Bool {
  every ramp in ramps { ramp_keeps_limit(ramp, engine) }
}

// The same, from the tick of the tooth's pulse up to the time `end`.
pub spec fn keeps_limit_since(ramps: Trace, engine: Engine, tooth: Int, end: Int) -> Bool {
  every ramp in ramps {
    if is_in_run_up(ramp, motion_of(ramps, engine), tooth, end - 1) {
      ramp_keeps_limit(ramp, engine)
    }
  }
}

// The ramp has a tick from that of the tooth's pulse to `last_tick`, both included. The shaft is
// past the tooth before the first from the start, so that run-up begins at 0.
pub spec fn is_in_run_up(ramp: Ramp, shaft: Motion, tooth: Int, last_tick: Int) -> Bool {
  is_past(shaft, tooth * steps_per_place, ramp.end) and ramp.start <= last_tick
}

pub proof fn ramps_are_in_order(ramps: Trace) {
  claim every later in 0..ramps.size {
    every earlier in 0..later { ramps[earlier].end <= ramps[later].start }
  }
}

pub proof fn shaft_is_a_motion(ramps: Trace, engine: Engine) {
  claim is_motion_of(motion_of(ramps, engine), ramps, engine)
  claim never_reverses(motion_of(ramps, engine))

  shaft_never_reverses(motion_of(ramps, engine), ramps, engine)
}

// This is multiplied by the ramp's duration, to keep it whole.
spec fn travel_at(ramp: Ramp, time: Int) -> Int {
  elapsed = time - ramp.start
  (ramp.travel + 2 * ramp.from_rpm * elapsed) * ramp.duration() + ramp.gain() * elapsed * elapsed
}

pub spec fn is_on_ramp(motion: Motion, ramp: Ramp, places: Int) -> Bool {
  motion.scale > 0 and ramp.end < motion.angles.size and every tick in ramp.start..ramp.end + 1 {
    motion.angles[tick] * 1_000_000 * ramp.duration()
      == travel_at(ramp, tick) * 3 * places * motion.scale
  }
}

// The motion has the shaft's exact angle at every tick of the first `count` ramps.
spec fn is_on_ramps(motion: Motion, ramps: Trace, engine: Engine, count: Int) -> Bool {
  1 <= count <= ramps.size
    and motion.angles.size == ramps[count - 1].end + 1
    and starts_at(motion, ramps[0].from_rpm, engine)
    and every i in 0..count { is_on_ramp(motion, ramps[i], engine.places) }
}

spec fn is_motion_of(motion: Motion, ramps: Trace, engine: Engine) -> Bool {
  is_on_ramps(motion, ramps, engine, ramps.size)
}

pub spec fn motion_of(ramps: Trace, engine: Engine) -> Motion {
  opaque

  claim is_motion_of(result, ramps, engine)

  proof every_trace_has_a_motion(ramps, engine, ramps.size)

  motion_along(ramps, engine, ramps.size)
}

spec fn motion_along(ramps: Trace, engine: Engine, count: Int) -> Motion {
  require 0 <= count <= ramps.size

  if count == 0 {
    return Motion {
      angles: [0],
      scale: 1_000_000,
      speed_before: ramps[0].from_rpm * 6 * engine.places,
    }
  }

  extended(motion_along(ramps, engine, count - 1), ramps[count - 1], engine.places)
}

// Each ramp makes the scale finer, so that its own angles are whole too.
spec fn extended(motion: Motion, ramp: Ramp, places: Int) -> Motion {
  finer = 1_000_000 * ramp.duration()
  Motion {
    angles: motion.angles.map(angle => angle * finer)
      + range_list(ramp.start + 1, ramp.end + 1)
        .map(tick => travel_at(ramp, tick) * 3 * places * motion.scale),
    scale: motion.scale * finer,
    speed_before: motion.speed_before * finer,
  }
}

proof fn every_trace_has_a_motion(ramps: Trace, engine: Engine, count: Int) {
  require 1 <= count <= ramps.size
  claim is_on_ramps(motion_along(ramps, engine, count), ramps, engine, count)

  earlier = motion_along(ramps, engine, count - 1)
  ramp = ramps[count - 1]
  if count > 1 {
    every_trace_has_a_motion(ramps, engine, count - 1)
    ends_where_next_begins(earlier, ramps[count - 2], ramp, engine.places)
  }

  extension_is_on_new_ramp(earlier, ramp, engine.places)
  prove every i in 0..count - 1 {
    is_on_ramp(extended(earlier, ramp, engine.places), ramps[i], engine.places)
  } by {
    extension_stays_on_ramp(earlier, ramp, ramps[i], engine.places)
  }
}

spec fn is_at_start_of(motion: Motion, ramp: Ramp, places: Int) -> Bool {
  motion.scale > 0
    and motion.angles.size == ramp.start + 1
    and motion.angles[ramp.start] * 1_000_000 == ramp.travel * 3 * places * motion.scale
}

proof fn ends_where_next_begins(motion: Motion, ramp: Ramp, next: Ramp, places: Int) {
  require is_on_ramp(motion, ramp, places), next.follows(ramp), motion.angles.size == ramp.end + 1
  claim is_at_start_of(motion, next, places)

  prove travel_at(ramp, ramp.end) == next.travel * ramp.duration()
}

proof fn extension_is_on_new_ramp(motion: Motion, ramp: Ramp, places: Int) {
  require is_at_start_of(motion, ramp, places)
  claim is_on_ramp(extended(motion, ramp, places), ramp, places)
  claim extended(motion, ramp, places).angles.size == ramp.end + 1
}

proof fn extension_stays_on_ramp(motion: Motion, next: Ramp, ramp: Ramp, places: Int) {
  require is_on_ramp(motion, ramp, places)
  claim is_on_ramp(extended(motion, next, places), ramp, places)
}

// A ramp's own arithmetic agrees with the shaft's motion.
pub proof fn ramp_sees_shaft(ramps: Trace, engine: Engine, ramp: Ramp, angle: Int, time: Int) {
  require ramps.has(ramp), ramp.start <= time <= ramp.end
  claim is_past(motion_of(ramps, engine), angle, time)
    == (travel_at(ramp, time) * 3 * engine.places > angle * 1_000_000 * ramp.duration())

  shaft = motion_of(ramps, engine)
  prove is_on_ramp(shaft, ramp, engine.places)
  same_side(
    shaft.angles[time],
    shaft.scale,
    travel_at(ramp, time) * 3 * engine.places,
    1_000_000 * ramp.duration(),
    angle,
  )
}

// If two fractions are equal, they're on the same side of any number.
proof fn same_side(a: Int, a_parts: Int, b: Int, b_parts: Int, number: Int) {
  require a_parts > 0, b_parts > 0, a * b_parts == b * a_parts
  claim (a > number * a_parts) == (b > number * b_parts)
}

// Returns the position of the ramp that a tick belongs to, among the first `count`.
pub spec fn ramp_of(ramps: Trace, tick: Int, count: Int) -> Int {
  require 1 <= count <= ramps.size, 0 <= tick < ramps[count - 1].end
  claim 0 <= result < count and ramps[result].start <= tick < ramps[result].end

  if tick >= ramps[count - 1].start { count - 1 } else { ramp_of(ramps, tick, count - 1) }
}

// In each tick, the shaft turns at the speed that the trace gives for the middle of that tick.
pub proof fn turns_at_trace_speed(motion: Motion, ramp: Ramp, places: Int, tick: Int) {
  require is_on_ramp(motion, ramp, places), ramp.start <= tick < ramp.end
  claim speed(motion, tick) * 1_000_000 * (2 * ramp.duration())
    == (ramp.from_rpm * (2 * (ramp.end - tick) - 1) + ramp.to_rpm * (2 * (tick - ramp.start) + 1))
      * 6 * places * motion.scale
}

proof fn shaft_never_reverses(motion: Motion, ramps: Trace, engine: Engine) {
  require is_motion_of(motion, ramps, engine)
  claim never_reverses(motion)

  prove every tick in 0..motion.angles.size - 1 { speed(motion, tick) >= 0 } by {
    turns_forward(motion, ramps[ramp_of(ramps, tick, ramps.size)], engine.places, tick)
  }
}

proof fn turns_forward(motion: Motion, ramp: Ramp, places: Int, tick: Int) {
  require is_on_ramp(motion, ramp, places), ramp.start <= tick < ramp.end, places > 0
  claim speed(motion, tick) >= 0
}

pub proof fn shaft_keeps_limit(ramps: Trace, engine: Engine, tooth: Int, end: Int) {
  require keeps_limit_since(ramps, engine, tooth, end), end <= end_of(ramps)
  claim is_within_limit(motion_of(ramps, engine), engine, tooth * steps_per_place, end)

  motion = motion_of(ramps, engine)
  prove every tick in -1..end {
    if is_past(motion, tooth * steps_per_place, tick) { gains_little(motion, engine, tick) }
  } by {
    if tick >= 0 { tick_keeps_limit(ramps, engine, tooth, tick) }
  }
}

// Where two ramps meet, each may use half of a tick's gain.
proof fn tick_keeps_limit(ramps: Trace, engine: Engine, tooth: Int, tick: Int) {
  require keeps_limit_since(ramps, engine, tooth, tick + 1), 0 <= tick < end_of(ramps)
  require is_past(motion_of(ramps, engine), tooth * steps_per_place, tick)
  claim gains_little(motion_of(ramps, engine), engine, tick)

  shaft_is_a_motion(ramps, engine)
  motion = motion_of(ramps, engine)
  at = ramp_of(ramps, tick, ramps.size)
  if tick > ramps[at].start {
    inside_of_ramp_keeps_limit(motion, ramps[at], engine, tick)
  } else {
    ends_of_ramp_keep_limit(motion, ramps[at], engine)
    if at > 0 { ends_of_ramp_keep_limit(motion, ramps[at - 1], engine) }
    mul_nonnegative(engine.limit * 3 * engine.places, motion.scale)
  }
}

proof fn inside_of_ramp_keeps_limit(motion: Motion, ramp: Ramp, engine: Engine, tick: Int) {
  require is_on_ramp(motion, ramp, engine.places), ramp.start < tick < ramp.end
  require ramp_keeps_limit(ramp, engine)
  claim gains_little(motion, engine, tick)

  gain_is_limited(
    speed(motion, tick) - speed(motion, tick - 1),
    6 * engine.places * motion.scale,
    ramp.gain(),
    ramp.duration(),
    engine.limit,
    1_000_000,
  )
}

proof fn ends_of_ramp_keep_limit(motion: Motion, ramp: Ramp, engine: Engine) {
  require is_on_ramp(motion, ramp, engine.places)
  require ramp_keeps_limit(ramp, engine)
  claim (speed(motion, ramp.start) * 1_000_000 - ramp.from_rpm * 6 * engine.places * motion.scale)
      * 1_000_000
    <= engine.limit * 3 * engine.places * motion.scale
  claim (ramp.to_rpm * 6 * engine.places * motion.scale - speed(motion, ramp.end - 1) * 1_000_000)
      * 1_000_000
    <= engine.limit * 3 * engine.places * motion.scale

  unit = 3 * engine.places * motion.scale

  // The middles of the first and last ticks are each half a tick from a sample.
  turns_at_trace_speed(motion, ramp, engine.places, ramp.start)
  turns_at_trace_speed(motion, ramp, engine.places, ramp.end - 1)
  gain_is_limited(
    speed(motion, ramp.start) * 1_000_000 - ramp.from_rpm * 2 * unit,
    unit,
    ramp.gain(),
    ramp.duration(),
    engine.limit,
    1,
  )
  gain_is_limited(
    ramp.to_rpm * 2 * unit - speed(motion, ramp.end - 1) * 1_000_000,
    unit,
    ramp.gain(),
    ramp.duration(),
    engine.limit,
    1,
  )
}

proof fn gain_is_limited(
  change: Int,
  unit: Int,
  gain: Int,
  duration: Int,
  limit: Int,
  factor: Int,
) {
  require unit >= 0, duration > 0, change * factor * duration == gain * unit
  require gain * 1_000_000 <= limit * duration
  claim change * factor * 1_000_000 <= limit * unit
}
