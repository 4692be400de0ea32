import random

test "from any ramp to any later one, the highest is what a plain search finds" (seed: u64) {
  var rng = random.new(seed)
  var ramps: List<Ramp> = [Ramp { start: 0, end: 1, from_rpm: 0, to_rpm: 0 }]
  for _ in 0..rng.below(5 * block_size) {
    last = ramps[ramps.size - 1]
    ramps.push(last.followed_by(last.end + 1 + rng.below(1000), rng.below(20_001)))
  }

  peaks = Peaks(ramps)
  start = rng.below(ramps.size)
  accelerations = ramps.map(ramp => ramp.acceleration())
  for end in start + 1..=ramps.size {
    expect peaks.highest(ramps, start, end) == accelerations[start..end].max()
  }
}
