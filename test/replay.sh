#!/bin/sh
# Replays traces of real sizes through the built program, $PROGRAM.
set -eu
. "$(dirname "$0")/helpers.sh"

# The harvests that a trace should give, worked out with no bitmap.
expected_harvests() {
  awk '$1 == "harvest" { print ++pass, -1 } /^[0-9]/ { print pass + 1, $1 }' "$1" |
    LC_ALL=C sort -u -k1,1n -k2,2n |
    awk '$2 < 0 { if (NR > 1) print ""; gap = ""; next } { printf "%s%s", gap, $2; gap = " " }
         END { print "" }'
}

# Each tracker has to print the file $1. The other arguments are the command that replays a trace.
all_trackers_print() {
  expected=$1
  shift
  for tracker in flat summary ring; do
    "$@" --tracker "$tracker" > "$tracker.harvests"
    cmp "$expected" "$tracker.harvests"
  done
}

# The checks share these two traces, and only read them.
"$PROGRAM" generate > sweep.trace
expected_harvests sweep.trace > sweep.expected
busy_trace > busy.trace
expected_harvests busy.trace > busy.expected

default_sweep() {
  all_trackers_print ../sweep.expected "$PROGRAM" replay ../sweep.trace --ring-slots 4096
}
check 'every tracker harvests the right pages, from 4 of them to 90% of 4 GiB' default_sweep

threads() {
  all_trackers_print ../busy.expected "$PROGRAM" replay ../busy.trace --ring-slots 4096
}
check 'a plain harvest that is shared among threads returns the right pages' threads

pipe() {
  cat ../busy.trace | "$PROGRAM" replay - | cmp ../busy.expected -
}
check 'a long trace reads the same from a pipe' pipe

# The ring overflows on the first pass.
largest_memory() {
  printf '%s\n' 'pages 4294967296' 4294967295 0 4294967294 2147483648 0 harvest \
    harvest 4294967295 harvest > trace
  expected_harvests trace > expected
  all_trackers_print expected "$PROGRAM" replay trace --ring-slots 2
}
check 'every tracker harvests both ends of the largest memory' largest_memory

backlog() {
  "$PROGRAM" generate --limit 256 > trace
  awk '{ for (at = 1; at <= NF; at++) printf "%s%s", $at, (at % 256 && at < NF ? " " : "\n") }' \
    ../sweep.expected > expected
  all_trackers_print expected timeout 1 "$PROGRAM" replay trace
}
check 'a backlog drains 256 pages at a time, in order and within a second' backlog

halves() {
  in_halves ../busy.trace > trace
  awk '{
    for (at = 1; at <= NF; at++) printf "%s%s", $at, (at == NF ? "" : at == 300000 ? "\n" : " ")
    print (NF > 300000 ? "" : "\n")
  }' ../busy.expected > expected
  all_trackers_print expected "$PROGRAM" replay trace
}
check 'a partial harvest that is shared among threads returns the right pages' halves

round() {
  going_round ../busy.trace > trace
  awk 'BEGIN { print 8388607 } { print $0 "\n" 8388607 }' ../busy.expected > expected
  all_trackers_print expected "$PROGRAM" replay trace
}
check 'a large `harvest next` that goes round memory returns the right pages' round

# A tracker that read the rest, even to see if a ring is still overflowed, would take minutes.
small_harvests() {
  awk 'BEGIN {
    print "pages 4294967296\n4294967295\n4294967294"
    for (page = 0; page < 500000; page++) print page "\nharvest " (page % 2 ? "limit 1" : page " " page)
  }' > trace
  seq 0 499999 > expected
  all_trackers_print expected timeout 20 "$PROGRAM" replay trace --ring-slots 1
}
check "a small harvest doesn't read the rest of the largest memory" small_harvests
