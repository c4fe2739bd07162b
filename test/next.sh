#!/bin/sh
# Runs long traces of `harvest next` through the built program, $PROGRAM.
set -eu

# Busy low pages don't starve the rest. Any three harvests go round these 2,150 or so dirty pages,
# so each higher page comes out within two passes of its own. The last two passes have no writes.
awk 'BEGIN {
  srand(1); print "pages 1048576"
  for (pass = 0; pass < 500; pass++) {
    for (write = 0; write < 1500; write++) print int(rand() * 2000)
    for (write = 0; write < 50; write++) print 2000 + write * 20000 + pass
    print "harvest next 1024"
  }
  print "harvest next 1024\nharvest next 1024"
}' > starving
"$PROGRAM" replay starving > expected
awk '{ for (at = 1; at <= NF; at++) if ($at >= 2000) { taken++; late += NR - 1 - ($at - 2000) % 20000 > 2 } }
     END { exit !(taken == 25000 && late == 0) }' expected
for tracker in flat 'ring --ring-slots 1' ring 'ring --ring-slots 1000000'; do
  "$PROGRAM" replay starving --tracker $tracker | cmp expected -
done
"$PROGRAM" bench starving --time 1ms > /dev/null

# A small `harvest next` from a full memory only reads what it takes. These go twice round 16 GiB,
# and each page is written again as soon as it's taken.
awk 'BEGIN {
  pages = 4194304; print "pages", pages
  for (page = 0; page < pages; page++) print page
  for (at = 0; at < 2 * pages; at += 15) {
    print "harvest next 15"
    for (page = at; page < at + 15; page++) print page % pages
  }
  print "harvest next 1"
}' > full
"$PROGRAM" replay full > expected
test "$(sed -n 279621p expected)" = "$(seq -s ' ' 0 10) $(seq -s ' ' 4194300 4194303)"
for tracker in flat ring; do
  timeout 5 "$PROGRAM" replay full --tracker "$tracker" > harvests
  cmp expected harvests
done
timeout 60 "$PROGRAM" bench full --time 1ms > report
cat report
grep -Eq '^ +4,194,304 +100% +559,242 +15 ' report
