#!/bin/sh
# A ring that always overflows does all of the summary tracker's work, and so can only be named as
# the winner by chance. This counts how often it is, in about two minutes. AGENTS.md says how to run
# it.
set -eu

awk 'BEGIN {
  print "pages 268435456"
  for (pass = 0; pass < 32; pass++) {
    for (at = 0; at < 4; at++) print at * 67000001 + pass * 100003
    print "harvest"
  }
}' > few

for run in $(seq 100); do "$PROGRAM" bench few --ring-slots 1; done > reports
sed -n 's/.* us  //p' reports | sort | uniq -c
test "$(grep -c ' us  ring$' reports)" -le 3
test "$(grep -c ' us  summary = ring$' reports)" -ge 90

# The same goes for any size of memory, density and `--time`, in both tables.
for seed in $(seq 150); do
  awk -v seed="$seed" 'BEGIN {
    srand(seed); pages = 2 ^ (20 + seed % 10); dirty = 2 ^ (1 + int(rand() * 8)); print "pages", pages
    for (pass = 2 + int(rand() * 30); pass > 0; pass--) {
      for (at = 0; at < dirty; at++) print int(rand() * pages)
      print (pass % 2 ? "harvest" : "harvest limit 1000")
    }
  }' | "$PROGRAM" bench - --ring-slots 1 --time "$((1 + seed % 3 * 30))ms"
done > reports
sed -n 's/.* us  //p' reports | sort | uniq -c
test "$((100 * $(grep -c ' us  ring$' reports)))" -le "$((3 * $(grep -c ' us ' reports)))"

# Clear wins are still named. By default, the ring wins from 4 to 256 dirty pages and the summary at
# 4,096, which makes eight rows in each run.
for run in $(seq 5); do "$PROGRAM" bench; done > reports
test "$(grep -Ec '^ +(4|8|16|32|64|128|256) .* us  ring$|^ +4,096 .* us  summary$' reports)" = 40
