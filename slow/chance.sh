#!/bin/sh
# A ring that always overflows does all of the summary tracker's work, and so can only be named as
# the winner by chance. This counts how often it is. AGENTS.md says how to run it.
set -eu

awk 'BEGIN {
  print "pages 268435456"
  for (pass = 0; pass < 32; pass++) {
    for (at = 0; at < 4; at++) print at * 67000001 + pass * 100003
    print "harvest"
  }
}' > few

for run in $(seq 100); do "$PROGRAM" bench few --ring-slots 1; done > reports
sed -n 's/.* us  //p' reports | sort | uniq -c
test "$(grep -c ' us  ring$' reports)" -le 3
test "$(grep -c ' us  summary = ring$' reports)" -ge 90
