#!/bin/sh
# Benchmarks 4 TiB, with a ring that overflows in one pass of 500, for longer and longer. It takes
# about three minutes. AGENTS.md says how to run it.
set -eu

awk 'BEGIN {
  print "pages 1073741824"
  for (pass = 1; pass <= 2000; pass++) {
    for (at = 0; at < 16; at++) print (page = (pass * 16 + at) * 40503001 % 1073741824)
    if (pass % 500 == 0) for (at = 0; at < 5000; at++) print page
    print "harvest"
  }
}' > bursts

for time in 100ms 1s 10s; do
  /usr/bin/time -f %M -o peak "$PROGRAM" bench bursts --time "$time" > report
  echo "--time $time: $(cat peak) KiB"
  test "$(cat peak)" -lt 976562  # 1 GB
done
