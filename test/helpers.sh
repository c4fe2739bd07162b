# What the scripts share. This has no #! line, so it isn't run as a test.

# Runs the function $2 in an empty folder of its own. If it fails, the script ends by naming the
# rule $1.
check() {
  rule=$1
  trap 'echo "failed: $rule" >&2' EXIT
  mkdir "$2"
  (cd "$2"; "$2")
  trap - EXIT
}

# 64 GiB is enough for a harvest to be shared among threads, which only the built program has. The
# passes have runs and hot pages, then scattered pages, and last a stretch with few empty words.
busy_trace() {
  awk 'BEGIN {
    srand(1); pages = 16777216; print "pages", pages
    for (runs = 1; runs <= 1024; runs *= 2) {
      for (run = 0; run < runs; run++) {
        start = int(rand() * (pages - 512)); size = 1 + int(rand() * 512)
        for (page = start; page < start + size; page++) print page "\n" int(rand() * 300) * 50021
      }
      print "harvest"
    }
    for (count = 40000; count <= 640000; count *= 4) {
      for (write = 0; write < count; write++) print int(rand() * pages)
      print "harvest"
    }
    for (write = 0; write < 600000; write++) print pages - 1 - int(rand() * 2500000)
    print "harvest"
  }'
}

# The busy trace in $1, with each pass in two partial harvests. The largest are shared among threads.
in_halves() {
  sed 's/^harvest$/harvest 0 16777215 limit 300000\
harvest 0 16777215/' "$1"
}

# The busy trace in $1, with each pass in one harvest that goes round from the middle of memory. Both
# halves of the largest are shared among threads.
going_round() {
  awk '{ print } NR == 1 || $1 == "harvest" { print "8388607\nharvest next 1" }' "$1" |
    sed 's/^harvest$/harvest next 4294967296/'
}
