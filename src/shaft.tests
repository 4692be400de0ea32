type Short = Int where 1 <= it <= 2000

fn ramp(from_rpm: Rpm, to_rpm: Rpm, end: Micros) -> Ramp {
  Ramp { start: 0, end, from_rpm, to_rpm }
}

test "at a steady 1,000 rpm, 60 teeth are a millisecond apart" {
  steady = ramp(1000, 1000, 3000)
  expect [0, 360, 720, 1080].map(angle => steady.passing_time(angle, 60)) == [0, 1000, 2000, none]
}

test "a standing start follows the square law" {
  expect ramp(0, 1000, 1_000_000).passing_time(360, 60) == 44_721
}

test "a shaft that stops on a tooth passes it when it moves off" {
  stopping = ramp(1000, 0, 2000)
  resting = stopping.followed_by(9000, 0)
  expect stopping.passing_time(360, 60) is none and resting.passing_time(360, 60) is none
  expect resting.followed_by(9500, 1).passing_time(360, 60) == 9000
}

test "the last tooth of the longest and fastest run is exact" {
  last_tooth = 3_333_333_333_333
  expect ramp(20_000, 20_000, longest_run).passing_time(last_tooth * 360, 1000) == last_tooth * 3
}

test "the longest ramp can be compared with the highest limit" {
  expect not ramp(1000, 0, longest_run).exceeds(1_000_000)
}

test "speed and acceleration are rounded down, but the limit is compared exactly" {
  expect ramp(1000, 999, 3_000_000).rpm_at(1) == 999
  expect ramp(1000, 999, 3_000_000).acceleration() == -1
  expect not ramp(0, 1000, 1_000_000).exceeds(1000) and ramp(0, 1000, 999_999).exceeds(1000)
  expect not ramp(2000, 0, 1).exceeds(1000)
}

test "pulses agree with adding up the speed a tick at a time" (
  speeds: [Rpm; 3],
  duration: Short,
  places: Places,
) {
  first = ramp(speeds[0], speeds[1], duration)
  var turned: i128 = 0, tooth = 0
  revolution = i128(2 * duration) * 60_000_000
  for stretch in [first, first.followed_by(2 * duration, speeds[2])] {
    for tick in 0..duration {
      // This is the speed in the middle of the tick, times twice the duration.
      turned += 2 * duration * stretch.from_rpm
        + (stretch.to_rpm - stretch.from_rpm) * (2 * tick + 1)
      if turned * places > revolution * tooth {
        expect stretch.passing_time(tooth * 360, places) == stretch.start + tick
        tooth += 1
      }
    }

    expect stretch.passing_time(tooth * 360, places) is none
  }
}
