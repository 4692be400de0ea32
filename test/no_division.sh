#!/bin/sh
# Checks that the machine code of the interrupts and the scheduler has no division or square root.
# It follows every call, except into the runtime, which they use to panic and to grow a list.
set -eu

if ! command -v objdump > /dev/null; then
  echo "objdump isn't installed" > "$SKIP_FILE"
  exit 0
fi

objdump -d --no-show-raw-insn "$PROGRAM" > listing
if ! grep -qE '<(crank\.Crank\.on_|timer\.Timer\.on_)' listing; then
  echo "this is an optimized build, which inlines the interrupts into the simulator" > "$SKIP_FILE"
  exit 0
fi

# Prints the divisions that the named function can reach, or else that it's missing.
divisions_in() {
  awk -v root=".$1#" '
    function visit(name,    callees, count, i) {
      if (seen[name]++ || name ~ /^(rt|runtime)\./) return
      printf "%s", divisions[name]
      count = split(calls[name], callees, " ")
      for (i = 1; i <= count; i++) visit(callees[i])
    }

    { symbol = match($0, /<.*>/) ? substr($0, RSTART + 1, RLENGTH - 2) : "" }
    /^[0-9a-f]+ </ { current = symbol; if (index(current, root)) roots[++found] = current; next }
    symbol != "" && symbol !~ /\+0x/ { calls[current] = calls[current] " " symbol }
    /div|sqrt/ { divisions[current] = divisions[current] current ":" $0 "\n" }

    END {
      if (!found) print "missing"
      for (each in roots) visit(roots[each])
    }
  ' listing
}

for name in Crank.on_pulse Timer.on_alarm Scheduler.add Scheduler.run; do
  divisions_in "$name" > found
  [ ! -s found ] || { echo "$name: $(cat found)"; exit 1; }
done

# The simulated shaft does divide, which shows that the search can find a division.
divisions_in Ramp.passing_time > found
grep -q div found
