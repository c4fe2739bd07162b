#!/bin/sh
# What's done between partial harvests doesn't change their times.
set -eu

# Prints 500 passes that take 16 pages of 1 TiB by the harvest $1, each followed by a plain harvest.
# Page 9999 is written just before the partial harvest if $2 is 1, and so is left over, or else
# just after it.
passes() {
  awk -v harvest="$1" -v early="$2" 'BEGIN {
    print "pages 268435456"
    for (pass = 0; pass < 500; pass++) {
      for (at = 0; at < 16; at++) print (pass * 7 + at * 251) % 4096
      print (early ? "9999\n" harvest : harvest "\n9999")
      print "harvest"
    }
  }'
}

# The two traces have a row each, of 16 and 17 dirty pages. They're timed in the same laps, so a busy
# machine slows both alike, and short turns are seldom interrupted.
check() {
  passes "$1" 0 > late
  passes "$1" 1 > early
  "$PROGRAM" bench late early --ring-slots "$2" --time 5ms | sed -n '/partial/,$p' > report
  cat report
  awk '/ us / { rows++; for (at = 5; at <= 9; at += 2) time[$1, at] = $at }
       END { for (at = 5; at <= 9; at += 2) if (time[17, at] > 1.5 * time[16, at]) exit 1
             exit rows != 2 }' report
}

check 'harvest 0 4095' 8
check 'harvest limit 16' 4096
