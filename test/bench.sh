#!/bin/sh
# Benchmarks traces of real sizes with the built program, $PROGRAM, and the real clock.
set -eu
. "$(dirname "$0")/helpers.sh"

# `bench` panics if a tracker returns the wrong pages.
threads() {
  busy_trace > plain.trace
  in_halves plain.trace > halves.trace
  going_round plain.trace > round.trace
  for form in plain halves round; do
    echo "$form"
    "$PROGRAM" bench "$form.trace" --time 1ms > /dev/null
  done
}
check "harvests that are shared among threads pass the benchmark's own check" threads

# The next two checks read this one run.
echo 'pages 10' | { "$PROGRAM" bench > default.report; cat > default.unread; }
cat default.report

no_trace_named() {
  test "$(cat ../default.unread)" = 'pages 10'
  test "$(sed -n 1p ../default.report)" = \
    'This is the generated trace. To time your own, name its file, or - for standard input.'
  test "$(sed -n 2p ../default.report)" = ''
  sed -n 3p ../default.report | grep -q '^Median time of one harvest, with 1,048,576 pages'
}
check 'with no trace named, the report says so, and standard input is left unread' no_trace_named

# Who wins depends on the machine, but at 4 pages in a million the flat bitmap loses tenfold.
default_rows() {
  test "$(grep -c ' us ' ../default.report)" = 19
  grep -Eq '^ +4 +0\.00038% .* us  (ring|summary|summary = ring)$' ../default.report
  grep -Eq '^ +943,719 +90% ' ../default.report
  test "$(grep -Ec '^(flat|summary|ring) (wins at|never wins)' ../default.report)" = 3
}
check 'the default report has every density and verdict, and flat loses the sparsest' default_rows

# With one dirty page in 4 TiB, the flat bitmap reads 64 times as much as the summary does, and the
# ring reads next to nothing. In the second row, only the middle pass overflows the ring, which then
# has to read a summary too.
plain_times() {
  printf '%s\n' 'pages 1073741824' 1 harvest 1 2 harvest 1 2 1 harvest 1 2 harvest > trace
  STET_CORES=1 "$PROGRAM" bench trace --ring-slots 2 --time 20ms > report
  cat report
  awk '/ us / { flat[$1] = $4; summary[$1] = $6; ring[$1] = $8 }
       END { exit !(flat[1] > 8 * summary[1] && summary[1] > 8 * ring[1] && ring[2] > 8 * ring[1]) }' report
}
check "a plain harvest's time belongs to its own tracker and row" plain_times

# The first row's harvest has all of 4 TiB to search, and the second's only two pages.
partial_times() {
  printf '%s\n' 'pages 1073741824' 1 'harvest limit 2' 1 2 'harvest 1 2' > trace
  STET_CORES=1 "$PROGRAM" bench trace --time 20ms > report
  cat report
  awk '/ us / { flat[$1] = $5; summary[$1] = $7; ring[$1] = $9 }
       END { exit !(flat[1] > 8 * summary[1] && summary[1] > 8 * ring[1] && flat[1] > 8 * flat[2]) }' report
}
check "a partial harvest's time belongs to its own tracker and row" partial_times

backlog() {
  "$PROGRAM" generate --limit 256 > trace
  STET_CORES=2 timeout 60 "$PROGRAM" bench trace --time 20ms > report
  cat report
  head -n 1 report | grep -q '^Median time of one partial harvest.* at most 2 cores$'
  test "$(grep -c '^Median' report)" = 1
  grep -Eq '^ +4 +0\.00038% +32 +4 ' report
  test "$(grep -c ' us ' report)" = 19
}
check 'draining a backlog gives only the partial table, with its cores and every row' backlog
