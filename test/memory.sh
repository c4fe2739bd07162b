#!/bin/sh
# A longer `--time` costs next to no more memory, whatever the trace. This draws traces of short
# passes, with rare bursts that overflow the ring or fill a large one.
set -eu

if ! /usr/bin/time -f %M true 2> /dev/null; then
  echo 'GNU time is needed to measure memory' > "$SKIP_FILE"
  exit 0
fi

peak_kib() {
  /usr/bin/time -f %M -o peak "$PROGRAM" bench trace "$@" > report
  cat peak
}

seed=0
for pages in 4096 1048576 33554432; do
  for slots in 64 1000000; do
    seed=$((seed + 1))
    awk -v seed=$seed -v pages=$pages 'BEGIN {
      srand(seed); print "pages", pages
      for (pass = 1000 + int(rand() * 1000); pass > 0; pass--) {
        for (at = 0; at < 4; at++) print (page = int(rand() * pages))
        if (rand() < 0.003) for (at = rand() * 100000; at > 0; at--) print page
        print (rand() < 0.9 ? "harvest" : "harvest next 4")
      }
    }' > trace

    short=$(peak_kib --ring-slots $slots --time 1ms)
    long=$(peak_kib --ring-slots $slots --time 400ms)
    echo "$pages pages and $slots slots: $short KiB, and then $long KiB"
    test "$long" -lt $((short + short / 10 + 8192))
  done
done
