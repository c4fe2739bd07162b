#!/bin/sh
# Runs the built program, $PROGRAM, at its real sizes. It starts in an empty folder.
set -eu

# The harvests that a trace should give, worked out with no bitmap.
expected_harvests() {
  awk '$1 == "harvest" { print ++pass, -1 } /^[0-9]/ { print pass + 1, $1 }' "$1" |
    LC_ALL=C sort -u -k1,1n -k2,2n |
    awk '$2 < 0 { if (NR > 1) print ""; gap = ""; next } { printf "%s%s", gap, $2; gap = " " }
         END { print "" }'
}

check_trackers() {
  expected_harvests "$1" > expected
  for tracker in flat summary ring; do
    "$PROGRAM" replay "$1" --tracker "$tracker" --ring-slots "$2" > harvests
    cmp expected harvests
  done
}

# The default sweep, from 4 pages to 90% of 4 GiB.
"$PROGRAM" generate > sweep
check_trackers sweep 4096
cp expected sweep_harvests

# 64 GiB is enough for a harvest to be shared among threads, which only the built program has. The
# passes have runs and hot pages, then scattered pages, and last a stretch with few empty words.
awk 'BEGIN {
  srand(1); pages = 16777216; print "pages", pages
  for (runs = 1; runs <= 1024; runs *= 2) {
    for (run = 0; run < runs; run++) {
      start = int(rand() * (pages - 512)); size = 1 + int(rand() * 512)
      for (page = start; page < start + size; page++) print page "\n" int(rand() * 300) * 50021
    }
    print "harvest"
  }
  for (count = 40000; count <= 640000; count *= 4) {
    for (write = 0; write < count; write++) print int(rand() * pages)
    print "harvest"
  }
  for (write = 0; write < 600000; write++) print pages - 1 - int(rand() * 2500000)
  print "harvest"
}' > busy
check_trackers busy 4096
cp expected busy_harvests
cat busy | "$PROGRAM" replay - | cmp expected -
"$PROGRAM" bench busy --time 1ms > /dev/null  # This panics if a tracker returns the wrong pages.

# Both ends of the largest memory, in a ring that overflows on the first pass.
printf '%s\n' 'pages 4294967296' 4294967295 0 4294967294 2147483648 0 harvest \
  harvest 4294967295 harvest > largest
check_trackers largest 2

# With no trace named, the report says what it's of, and standard input is left unread.
echo 'pages 10' | { "$PROGRAM" bench > report; cat > unread; }
cat report
test "$(cat unread)" = 'pages 10'
test "$(sed -n 1p report)" = \
  'This is the generated trace. To time your own, name its file, or - for standard input.'
test "$(sed -n 2p report)" = ''
sed -n 3p report | grep -q '^Median time of one harvest, with 1,048,576 pages'

# Who wins depends on the machine, but at 4 pages in a million the flat bitmap loses tenfold.
test "$(grep -c ' us ' report)" = 19
grep -Eq '^ +4 +0\.00038% .* us  (ring|summary|summary = ring)$' report
grep -Eq '^ +943,719 +90% ' report
test "$(grep -Ec '^(flat|summary|ring) (wins at|never wins)' report)" = 3

# Each time belongs to its own tracker and row. With one dirty page in 4 TiB, the flat bitmap reads
# 64 times as much as the summary does, and the ring reads next to nothing. In the second row, only
# the middle pass overflows the ring, which then has to read a summary too.
printf '%s\n' 'pages 1073741824' 1 harvest 1 2 harvest 1 2 1 harvest 1 2 harvest > sparse
STET_CORES=1 "$PROGRAM" bench sparse --ring-slots 2 --time 20ms > report
cat report
awk '/ us / { flat[$1] = $4; summary[$1] = $6; ring[$1] = $8 }
     END { exit !(flat[1] > 8 * summary[1] && summary[1] > 8 * ring[1] && ring[2] > 8 * ring[1]) }' report

# Draining a backlog. Each line has the next 256 pages of its pass's harvest.
"$PROGRAM" generate --limit 256 > drain
awk '{ for (at = 1; at <= NF; at++) printf "%s%s", $at, (at % 256 && at < NF ? " " : "\n") }' \
  sweep_harvests > expected
for tracker in flat summary ring; do
  timeout 1 "$PROGRAM" replay drain --tracker "$tracker" > harvests
  cmp expected harvests
done

STET_CORES=2 timeout 60 "$PROGRAM" bench drain --time 20ms > report
cat report
head -n 1 report | grep -q '^Median time of one partial harvest.* at most 2 cores$'
test "$(grep -c '^Median' report)" = 1
grep -Eq '^ +4 +0\.00038% +32 +4 ' report
test "$(grep -c ' us ' report)" = 19

# Each pass of the 64 GiB trace in two partial harvests. The largest are shared among threads.
sed 's/^harvest$/harvest 0 16777215 limit 300000\
harvest 0 16777215/' busy > halves
awk '{
  for (at = 1; at <= NF; at++) printf "%s%s", $at, (at == NF ? "" : at == 300000 ? "\n" : " ")
  print (NF > 300000 ? "" : "\n")
}' busy_harvests > expected
for tracker in flat summary ring; do
  "$PROGRAM" replay halves --tracker "$tracker" | cmp expected -
done
"$PROGRAM" bench halves --time 1ms > /dev/null

# Small harvests don't read the rest of the largest memory, even to see if a ring is still
# overflowed. One that did would take minutes.
awk 'BEGIN {
  print "pages 4294967296\n4294967295\n4294967294"
  for (page = 0; page < 500000; page++) print page "\nharvest " (page % 2 ? "limit 1" : page " " page)
}' > small
seq 0 499999 > expected
for tracker in flat summary ring; do
  timeout 20 "$PROGRAM" replay small --tracker "$tracker" --ring-slots 1 > harvests
  cmp expected harvests
done

# A partial harvest's time is its own tracker's too. The first row's has all of 4 TiB to search, and
# the second's only two pages.
printf '%s\n' 'pages 1073741824' 1 'harvest limit 2' 1 2 'harvest 1 2' > sparse
STET_CORES=1 "$PROGRAM" bench sparse --time 20ms > report
cat report
awk '/ us / { flat[$1] = $5; summary[$1] = $7; ring[$1] = $9 }
     END { exit !(flat[1] > 8 * summary[1] && summary[1] > 8 * ring[1] && flat[1] > 8 * flat[2]) }' report

# Each pass of the 64 GiB trace in one harvest that goes round from the middle of memory. Both
# halves of the largest are shared among threads.
awk '{ print } NR == 1 || $1 == "harvest" { print "8388607\nharvest next 1" }' busy |
  sed 's/^harvest$/harvest next 4294967296/' > round
awk 'BEGIN { print 8388607 } { print $0 "\n" 8388607 }' busy_harvests > expected
for tracker in flat summary ring; do
  "$PROGRAM" replay round --tracker "$tracker" | cmp expected -
done
"$PROGRAM" bench round --time 1ms > /dev/null

# Output that can't be written is reported.
if [ -w /dev/full ]; then
  code=0
  "$PROGRAM" generate --pages 10 > /dev/full 2> error || code=$?
  test "$code" = 3
  grep -q 'the output is incomplete' error
fi
