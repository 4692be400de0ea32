#!/bin/sh
# Checks that the machine code of the interrupts and the scheduler has no division or square root.
# It follows every call, even into the runtime. It only leaves out panics, which end the program,
# and the count of loop passes that a test build adds.
set -eu

if ! command -v objdump > /dev/null; then
  echo "objdump isn't installed" > "$SKIP_FILE"
  exit 0
fi

objdump -d -l --inlines --no-show-raw-insn "$PROGRAM" > listing

# Prints the divisions that the named function can reach, or else that it's missing. Where it was
# inlined, the listing names it above its instructions.
divisions_in() {
  awk -v root="$1" '
    function record(owner) {
      if (symbol != "" && symbol !~ /\+0x/) calls[owner] = calls[owner] " " symbol
      if (/div|sqrt/) divisions[owner] = divisions[owner] owner ":" $0 "\n"
    }

    function visit(name,    callees, count, i) {
      if (seen[name]++ || name ~ /^(runtime\.panic|rt\.stop_|rt\.count_passes)/) return
      printf "%s", divisions[name]
      count = split(calls[name], callees, " ")
      for (i = 1; i <= count; i++) visit(callees[i])
    }

    { symbol = match($0, /<.*>/) ? substr($0, RSTART + 1, RLENGTH - 2) : "" }
    /^[0-9a-f]+ </ { outermost = symbol; innermost = "" }
    /\(\):$/ { innermost = $0 }
    /^inlined by / && index($0, "(" root ")") { is_below_root = 1 }
    /^ +[0-9a-f]+:/ {
      record(outermost)
      if (is_below_root || innermost == root "():" || index(outermost, "." root "#")) {
        record(root)
        found = 1
      }

      is_below_root = 0
    }

    END { if (found) visit(root); else print "missing" }
  ' listing
}

failed=0
for name in Crank.on_pulse Timer.on_alarm Timer.next_alarm Scheduler.add Scheduler.run; do
  divisions_in "$name" > found
  [ ! -s found ] || { echo "$name: $(head -n 1 found)"; failed=1; }
done

[ "$failed" = 0 ]

# The simulated shaft does divide, which shows that the search can find a division.
divisions_in Ramp.passing_time > found
grep -q div found
