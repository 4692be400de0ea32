// The real shaft, of which the kernel only sees pulses. Its angle is exact, so it never drifts.
must not panic

import ./engine { AccelerationLimit, Places }
import ./plan { Micros, Rpm, longest_run }

const ticks_per_second = 1_000_000

// An angle, in units that 1 rpm covers in half a microsecond. A degree is a third of a million.
type Travel = Int where 0 <= it <= 40_000 * longest_run

// A stretch of time in which the speed changes evenly. `travel` is the angle at its start.
pub data Ramp { start: Micros, end: Micros, from_rpm: Rpm, to_rpm: Rpm, travel: Travel = 0 }
  where start < end and travel <= 40_000 * start

pub fn Ramp.followed_by(self, end: Micros, to_rpm: Rpm) -> Ramp {
  require end > @end
  claim result.follows(self), result.end == end, result.to_rpm == to_rpm

  travel = @travel + (@from_rpm + @to_rpm) * @duration()
  Ramp { start: @end, end, from_rpm: @to_rpm, to_rpm, travel }
}

// It takes up at the time, the speed and the angle where the other ends.
pub fn Ramp.follows(self, other: Ramp) -> Bool {
  @start == other.end
    and @from_rpm == other.to_rpm
    and @travel == other.travel + (other.from_rpm + other.to_rpm) * other.duration()
}

pub fn Ramp.duration(self) -> Int { @end - @start }
pub fn Ramp.gain(self) -> Int { @to_rpm - @from_rpm }

// This is rounded down.
pub fn Ramp.rpm_at(self, time: Int) -> Int {
  require @start <= time <= @end

  @from_rpm + (@gain() * (time - @start)).floor_div(@duration())
}

// This is in rpm a second, rounded down.
pub fn Ramp.acceleration(self) -> Int { (@gain() * ticks_per_second).floor_div(@duration()) }

pub fn Ramp.exceeds(self, limit: AccelerationLimit) -> Bool {
  @gain() * ticks_per_second > i128(limit) * @duration()
}

// The angle is in steps since the start of the run.
pub fn Ramp.is_past(self, angle: Int, places: Places, time: Int) -> Bool {
  require @start <= time <= @end

  // Both sides are multiplied by the duration, to keep them whole.
  elapsed = time - @start
  travel = i128(@travel + 2 * @from_rpm * elapsed) * @duration() + i128(@gain() * elapsed) * elapsed
  travel * (3 * places) > i128(angle) * 1_000_000 * @duration()
}

// Returns the tick in which the shaft goes past the angle, or none if this ramp ends first.
pub fn Ramp.passing_time(self, angle: Int, places: Places) -> Int? {
  require not @is_past(angle, places, @start)
  claim (result is not none) == @is_past(angle, places, @end)
  claim if result is some(tick) {
    @start <= tick < @end
      and not @is_past(angle, places, tick)
      and @is_past(angle, places, tick + 1)
  }

  if not @is_past(angle, places, @end) { return none }
  var time = @start + @estimate_time_to(angle, places).to_int_clamped(0, @duration() - 1)
  while @is_past(angle, places, time) { time -= 1 }
  while not @is_past(angle, places, time + 1) { time += 1 }
  time
}

// Solves the quadratic in floats, which only tells the exact search where to begin.
fn Ramp.estimate_time_to(self, angle: Int, places: Places) -> F64 {
  remaining = F64(i128(angle) * 1_000_000 - i128(@travel) * (3 * places)) / F64(3 * places)
  if remaining <= 0.0 { return 0.0 }
  speed = F64(@from_rpm)
  final_speed_squared = speed * speed + F64(@gain()) / F64(@duration()) * remaining
  remaining / (speed + max(final_speed_squared, 0.0).sqrt())
}
