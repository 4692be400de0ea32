// Why a predicted deadline is never late, for any motion of the shaft. None of this runs.
part of predictor

// The shaft's angle at each tick from 0 on, in units of which `scale` make a step. The scale can be
// as fine as you like, so the shaft isn't limited to whole steps. Before tick 0, it was coming up
// to 0 degrees by `speed_before` in each tick. That's when it gave the pulse before the first.
pub spec data Motion { angles: List<Int>, scale: Int, speed_before: Int }

pub spec fn Motion.angle_at(self, tick: Int) -> Int {
  require tick < @angles.size

  if tick < 0 { tick * @speed_before } else { @angles[tick] }
}

pub spec fn speed(motion: Motion, tick: Int) -> Int {
  require tick < motion.angles.size - 1

  motion.angle_at(tick + 1) - motion.angle_at(tick)
}

pub spec fn never_reverses(motion: Motion) -> Bool {
  motion.speed_before >= 0 and every later in 0..motion.angles.size {
    every earlier in -1..later { motion.angle_at(earlier) <= motion.angle_at(later) }
  }
}

// The shaft held this speed before tick 0.
pub spec fn starts_at(motion: Motion, rpm: Int, engine: Engine) -> Bool {
  motion.scale > 0
    and motion.angles.first() == 0
    and motion.speed_before * 1_000_000 == rpm * 6 * engine.places * motion.scale
}

// From when it passes the angle up to the time `end`, the shaft never gains speed faster than the
// limit. It may lose speed as abruptly as it likes.
pub spec fn is_within_limit(motion: Motion, engine: Engine, angle: Int, end: Int) -> Bool {
  motion.scale > 0 and end < motion.angles.size and every tick in -1..end {
    if is_past(motion, angle, tick) { gains_little(motion, engine, tick) }
  }
}

// An rpm is 6 degrees a second, a degree is `places` steps, and a second is a million ticks.
pub spec fn gains_little(motion: Motion, engine: Engine, tick: Int) -> Bool {
  require tick < motion.angles.size - 1

  (speed(motion, tick) - speed(motion, tick - 1)) * 1_000_000 * 1_000_000
    <= engine.limit * 6 * engine.places * motion.scale
}

spec fn gains_at_most(motion: Motion, limit: Int, start: Int, end: Int) -> Bool {
  limit >= 0 and end < motion.angles.size and every tick in start + 1..end {
    (speed(motion, tick) - speed(motion, tick - 1)) * 1_000_000 * 1_000_000 <= limit
  }
}

pub spec fn is_past(motion: Motion, angle: Int, tick: Int) -> Bool {
  tick < motion.angles.size and motion.angle_at(tick) > angle * motion.scale
}

// The shaft goes past this angle during the tick, so that's the timestamp of a tooth there.
pub spec fn passes(motion: Motion, angle: Int, tick: Int) -> Bool {
  not is_past(motion, angle, tick) and is_past(motion, angle, tick + 1)
}

// At any tick up to the deadline, the shaft hasn't arrived if it has kept the limit since the tooth
// before. `steps` is the angle of the pulse at `now`.
pub proof fn deadline_is_never_late(
  predictor: Predictor,
  motion: Motion,
  steps: Int,
  period: Period,
  now: Int,
  tick: Int,
) {
  require never_reverses(motion)
  require is_within_limit(motion, predictor.engine, steps - predictor.span * steps_per_place, tick)
  require is_past(motion, steps - predictor.span * steps_per_place, now - period + 1)
  require passes(motion, steps, now)
  require tick <= now + predictor.safe_time(period), tick < motion.angles.size
  claim motion.angle_at(tick) < (steps + predictor.distance) * motion.scale

  if tick <= now {
    later_is_further(motion, tick, now)
    return
  }

  bucket = bucket_of(min(period, longest_time))
  window = window_of(predictor.engine, predictor.span, bucket)
  spanned = predictor.span * steps_per_place
  time = tick - now
  half = half_limit(predictor.engine)
  behind = motion.angle_at(now) - motion.angle_at(now - window)
  ahead = motion.angle_at(tick) - motion.angle_at(now)

  // The window lies between the two pulses, so the shaft turned less than the span in it.
  prove behind < spanned * motion.scale by {
    later_is_further(motion, now - period + 1, now - window)
  }

  prove every each in now - window + 1..tick { is_past(motion, steps - spanned, each) } by {
    later_is_further(motion, now - period + 1, each)
  }

  sooner_is_safe(half, spanned, predictor.distance, window, time, predictor.times[bucket])
  least_travel_behind(motion, half * motion.scale, now, window)
  most_travel_ahead(motion, half * motion.scale, now, time)
  speed_cancels(half * motion.scale, speed(motion, now), window, time, behind, ahead)
  falls_short(half, motion.scale, spanned, predictor.distance, window, time, behind, ahead)
}

pub proof fn later_is_further(motion: Motion, earlier: Int, later: Int) {
  require never_reverses(motion), earlier <= later < motion.angles.size
  claim motion.angle_at(earlier) <= motion.angle_at(later)
}

proof fn speed_grows_linearly(motion: Motion, limit: Int, from: Int, ticks: Int) {
  require gains_at_most(motion, limit, from, from + ticks + 1), 0 <= ticks
  claim (speed(motion, from + ticks) - speed(motion, from)) * ticks_per_second_squared
    <= limit * ticks

  if ticks > 0 { speed_grows_linearly(motion, limit, from, ticks - 1) }
}

// To have its present speed, the shaft must have been turning nearly as fast just before.
proof fn least_travel_behind(motion: Motion, half: Int, now: Int, window: Int) {
  require gains_at_most(motion, 2 * half, now - window, now + 1), 0 <= window
  claim (motion.angle_at(now) - motion.angle_at(now - window)) * ticks_per_second_squared
    >= speed(motion, now) * window * ticks_per_second_squared - half * window * (window + 1)

  if window > 0 {
    least_travel_behind(motion, half, now, window - 1)
    speed_grows_linearly(motion, 2 * half, now - window, window)
  }
}

proof fn most_travel_ahead(motion: Motion, half: Int, now: Int, time: Int) {
  require gains_at_most(motion, 2 * half, now, now + time), now < motion.angles.size - 1, 0 <= time
  claim (motion.angle_at(now + time) - motion.angle_at(now)) * ticks_per_second_squared
    <= speed(motion, now) * time * ticks_per_second_squared + half * time * (time - 1)

  if time > 0 {
    most_travel_ahead(motion, half, now, time - 1)
    speed_grows_linearly(motion, 2 * half, now, time - 1)
  }
}

// The kernel can't see the present speed, but it drops out of those two bounds.
proof fn speed_cancels(half: Int, present: Int, window: Int, time: Int, behind: Int, ahead: Int) {
  require window >= 0, time >= 0
  require behind * ticks_per_second_squared
    >= present * window * ticks_per_second_squared - half * window * (window + 1)
  require ahead * ticks_per_second_squared
    <= present * time * ticks_per_second_squared + half * time * (time - 1)
  claim (ahead * window - behind * time) * ticks_per_second_squared
    <= half * window * time * (window + time)

  unit = ticks_per_second_squared
  mul_monotonic(present * window * unit - half * window * (window + 1), behind * unit, time)
}

spec fn fits(half: Int, spanned: Int, distance: Int, window: Int, time: Int) -> Bool {
  half * window * time * (window + time)
    <= (distance * window - spanned * time) * ticks_per_second_squared
}

proof fn sooner_is_safe(
  half: Int,
  spanned: Int,
  distance: Int,
  window: Int,
  sooner: Int,
  time: Int,
) {
  require half >= 0, spanned >= 0, window >= 0, 0 <= sooner <= time
  require fits(half, spanned, distance, window, time)
  claim fits(half, spanned, distance, window, sooner)
}

proof fn falls_short(
  half: Int,
  scale: Int,
  spanned: Int,
  distance: Int,
  window: Int,
  time: Int,
  behind: Int,
  ahead: Int,
) {
  require scale > 0, window >= 0, time > 0, behind < spanned * scale
  require fits(half, spanned, distance, window, time)
  require (ahead * window - behind * time) * ticks_per_second_squared
    <= half * scale * window * time * (window + time)
  claim ahead < distance * scale
}
