// Predicts how soon the shaft could cover a distance, from the time between the last two pulses
// and the number of places between their teeth.
//
// The exact answer needs a division and a square root, so it's tabulated before the engine starts.
// An interrupt finds its entry with a count of leading zeros and two shifts.
import /src/engine { Engine, Span, degrees_per_cycle, steps_per_place }

part physics

// Periods are grouped as a floating-point format would group them, so that every speed has the
// same relative precision. Each doubling of the period has 128 buckets.
const fraction_bits = 7
const time_bits = 24
const bucket_count = (time_bits - fraction_bits + 1) << fraction_bits

// This is nearly 17 seconds. From rest, even 1 rpm/s turns a whole cycle in less.
const longest_time = (1 << time_bits) - 1

type Time = Int where 0 <= it <= longest_time
type Bucket = Int where 0 <= it < bucket_count

pub type Period = Int where it >= 1
pub type Distance = Int where 1 <= it <= 720_000  // This is in steps.

pub type Predictor {
  pub readonly engine: Engine,
  pub readonly span: Span,
  pub readonly distance: Distance,
  times: List<u32>,
}
  claim @times.size == bucket_count
  claim every bucket in 0..bucket_count {
    @times[bucket] <= longest_time
      and is_safe(@engine, @span, @distance, window_of(@engine, @span, bucket), @times[bucket])
  }

pub fn Predictor.new(engine: Engine, span: Span, distance: Distance) -> Predictor {
  require distance <= degrees_per_cycle * engine.places
  claim result.engine == engine, result.span == span, result.distance == distance

  var times = List<u32>()
  for bucket in 0..bucket_count {
    times.push(u32(longest_safe_time(engine, span, distance, window_of(engine, span, bucket))))
  }

  Predictor { engine, span, distance, times }
}

// Returns a time after the latest pulse at which the shaft can't yet have covered the distance.
pub fn Predictor.safe_time(self, period: Period) -> Int {
  @times[bucket_of(min(period, longest_time))]
}

fn bucket_of(period: Time) -> Bucket {
  claim shortest_period(result) <= period

  shift = max(period.bit_width() - fraction_bits - 1, 0)
  (shift << fraction_bits) + (period >> shift)
}

fn shortest_period(bucket: Bucket) -> Time {
  shift = max((bucket >> fraction_bits) - 1, 0)
  (bucket - (shift << fraction_bits)) << shift
}

// Returns a time before the latest pulse in which the shaft surely turned less than the span.
// Timestamps are rounded down, so that's a tick less than the period.
//
// It's no longer than a standing start takes to cover the span. A longer period says nothing more,
// since the shaft may have stood still for the rest of it.
fn window_of(engine: Engine, span: Span, bucket: Bucket) -> Time {
  standing_start = (span * steps_per_place * ticks_per_second_squared / half_limit(engine)).isqrt()
  min(max(shortest_period(bucket) - 1, 0), standing_start)
}

const ticks_per_second_squared = 1_000_000_000_000

// Returns half of the acceleration limit, in steps a second squared. An rpm is 6 degrees a second.
fn half_limit(engine: Engine) -> Int { 3 * engine.limit * engine.places }

// With an acceleration of at most a, a shaft that turned less than the span in the window is now
// slower than v = span / window + a * window / 2. This tests v * time + a * time^2 / 2 <=
// distance, with the fractions multiplied out.
fn is_safe(engine: Engine, span: Span, distance: Distance, window: Time, time: Time) -> Bool {
  spare = i128(distance) * window - span * steps_per_place * time
  i128(half_limit(engine)) * window * time * (window + time) <= spare * ticks_per_second_squared
}

fn longest_safe_time(engine: Engine, span: Span, distance: Distance, window: Time) -> Time {
  claim is_safe(engine, span, distance, window, result)
  claim result == longest_time or not is_safe(engine, span, distance, window, result + 1)

  var safe: Time = 0, too_long = longest_time + 1
  while too_long - safe > 1 {
    middle = (safe + too_long) / 2
    if is_safe(engine, span, distance, window, middle) { safe = middle } else { too_long = middle }
  }

  safe
}
