#!/bin/sh
# Runs long and extreme inputs, and checks that the number of releases is exact.
set -eu

# Checks how many jobs of a task were released, over all of its versions.
expect_releases() {
  count=$(awk -v task="$1" 'NF == 0 { exit } $1 == task { total += $3 } END { print total }' out)
  [ "$count" = "$2" ] || { echo "expected $2 releases of $1, but got: $(cat out)"; exit 1; }
}

# Each of these inputs misses some deadlines.
simulate() {
  code=0
  "$PROGRAM" "$@" > out || code=$?
  [ "$code" = 1 ] || { echo "$*: expected exit code 1, but got $code"; exit 1; }
}

# An hour, sampled every 10 ms, swings evenly about 1,500 rpm. That's 90,000 turns.
awk 'BEGIN {
  print "ms,rpm"
  for (i = 0; i <= 360000; i++) {
    phase = i % 400
    print i * 10 "," 600 + 9 * (phase < 200 ? phase : 400 - phase)
  }
}' > trace
simulate "$(dirname "$0")/../examples/truck.tasks" trace
expect_releases injection 270000
expect_releases misfire 45000
expect_releases pedal 360000

# The longest trace, period and cost, with the highest limit.
cat > tasks <<END
teeth 1
limit 1000000rpm/s
task cycle every 720deg
  version only 10000000000ms
task once every 10000000000ms
  version only 10000000000ms
END
printf 'ms,rpm\n0,6\n10000000000,0\n' > trace
simulate tasks trace
expect_releases cycle 250000
expect_releases once 1

# The finest wheel, from rest to the top speed in one tick, and back in another.
cat > tasks <<END
teeth 1000
limit 1rpm/s
task degree every 1deg within 720deg
  version only 10us
END
printf 'ms,rpm\n0,0\n0.001,20000\n3000,20000\n3000.001,0\n' > trace
simulate tasks trace
expect_releases degree 360000

# The same, with the longest gap. The last turn's passes wait for a tooth that never comes.
echo 'gap 997 at 1deg' >> tasks
simulate tasks trace
expect_releases degree 359641
grep -Eq '^degree +358641 ' out

# The same again with hurry, and 20,000 versions. The first is the cheapest, but its band is too slow
# for any job but the one from rest.
sed 's/within 720deg/& hurry/' tasks > hurried
awk 'BEGIN { for (i = 1; i < 20000; i++) print "version v" i " 11us from " i "rpm" }' >> hurried
simulate hurried trace
expect_releases degree 359641
grep -Eq '^degree +only +1 ' out
grep -Eq '^degree +v19999 +359640 ' out

# At half the speed, each held-back job hurries past 10,000 bands, to a version that's as cheap.
echo 'version top 10us from 20000rpm' >> hurried
printf 'ms,rpm\n0,0\n0.001,10000\n6000,10000\n6000.001,0\n' > trace
"$PROGRAM" hurried trace > out  # A degree takes over 16 us, so no job misses.
expect_releases degree 359641
grep -Eq '^degree +top +358641 ' out

# The shaft stalls for an hour between two pulses. Then a jolt overtakes thousands of jobs, each of
# which looks back over the whole stall, to a steeper one.
{
  printf 'teeth 1\nlimit 1500rpm/s\n'
  for task in $(seq 20); do
    printf 'task t%s every 1deg within 720deg\n  version only 10000ms\n' "$task"
  done
} > tasks
awk 'BEGIN {
  print "ms,rpm\n0,0\n0.001,100"
  for (i = 1; i <= 360000; i++) print i * 10 ",0"
  print "3600001,3000\n3600100,3000"
}' > trace
simulate tasks trace
expect_releases t20 1441
grep -Eq '100000000 to 100000099 +t20 +only +360 ' out
