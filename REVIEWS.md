# Reviews

## 2027-01-07, a second look at the same code (87c43ea)
One small bug, in `bench`'s verdicts. No wrong list of pages, lost page or panic turned up. The code
hasn't changed since the review below, so its bug and its questions are still open.

### Bug: `bench` names a winner by chance, and another run names the other tracker
Each pass writes 4 pages of 1 TiB. A ring of one slot overflows in all of them.

    awk 'BEGIN {
      print "pages 268435456"
      for (pass = 0; pass < 32; pass++) {
        for (at = 0; at < 4; at++) print at * 67000001 + pass * 100003
        print "harvest"
      }
    }' > tmp/few.trace
    for run in $(seq 100); do tmp/main bench tmp/few.trace --ring-slots 1 | grep ' us '; done |
      sed 's/.* us  //' | sort | uniq -c

**The right answer** is `summary = ring` in nearly every run, and `ring` alone in none. A ring that
has overflowed moves its slots to a summary bitmap and then scans that, so it does all of the
summary tracker's work and a little more. NOTES.md says that a tracker is only named as the winner
if it was clearly faster, "in enough rounds to rule out chance". README.md warns that ties move from
run to run, but not that the winner can be reversed.

**What it did,** in 100 runs on an idle machine: 72 ties, 16 wins for the ring and 12 for the
summary. Another 100 gave 68, 14 and 18. Here are two runs, each of which reads as a clear result.

    dirty pages     density  passes       flat   summary      ring  fastest
              4  0.0000015%      32  404.67 us  11.36 us   6.76 us  ring
              4  0.0000015%      32  405.75 us   5.80 us  10.66 us  summary

A longer run doesn't help: with `--time 1s`, the ring won 13 of 40 runs and the summary 3. With
`STET_CORES=1` they won 7 and 12 of 60. The ring also won some runs at 64 GiB and 256 GiB, and with
64 dirty pages at 1 TiB.

I only saw it in the first table, with a large memory and a tiny ring. With `harvest limit 100` in
place of `harvest`, all 60 runs tied. The default ring never won a row in which it always
overflowed, in 160 runs at 1 to 16 TiB. In 30 runs of the default `bench`, no row had two different
winners.

### For the owner to decide
- **`--time` can multiply the memory that `bench` takes,** in a large memory whose ring overflows
  now and then. This trace of 0.5 MB, for 4 TiB, takes 0.8 GB by default and 6.1 GB with `--time
  10s` or `40s`. Without the four bursts, or with a ring that holds them, `--time 10s` takes 0.4 GB.
  A similar trace with 32 pages in a pass took 9 GB, and one for 256 GiB went from 0.3 GB to 1.5 GB
  with `--time 1s`. Every run finished here, but a smaller machine could run out, and neither
  README.md nor NOTES.md leads a user to expect it.

      awk 'BEGIN {
        print "pages 1073741824"
        for (pass = 1; pass <= 2000; pass++) {
          for (at = 0; at < 16; at++) print (page = (pass * 16 + at) * 40503001 % 1073741824)
          if (pass % 500 == 0) for (at = 0; at < 5000; at++) print page
          print "harvest"
        }
      }' | /usr/bin/time -f '%M KB' tmp/main bench - --time 10s

- **A trace that's piped into `bench` without `-` is ignored.** It times the generated trace, as
  documented, and exits with 0. But the report doesn't say which trace it's of, so for a trace of
  4 GiB it looks like the user's own result.
- **`pages` and its number can't be separated by a tab,** though the words of a harvest line can.
  The trace is refused with "expected `pages N`", at a line that looks like just that.

### What I tried
- A build with `--no-avx512`, which is the code that most laptops would run. It gives the same
  pages, and its times are within about two and a half times those of the usual build.
- 120 large random traces against a separate model, through each tracker in both builds, with
  `STET_CORES` from 1 to 16, and through `bench`. Their sizes were at the edges where a harvest is
  shared among cores or takes a whole part of memory. Some mixed comments, blank lines and CR LF
  into files of many blocks.
- Whether verdicts repeat from run to run, as above, and whether they change between 1, 32 and 1,000
  passes at one density. Those only moved between a win and a tie.
- `bench` beside six busy loops, stopped for 15 seconds and continued, pinned to one core, and with
  256 threads. A busy machine turns wins into ties.
- 3,000 trace files at once with room for 256 open files, odd file names, output appended to the
  input, non-blocking pipes, and a bad line in a pipe that stalls or never ends.
- A byte order mark, CR alone as a line ending, and zeros after the last line, which are refused.
  Extreme seeds, and the number of pages in each pass from `generate`.

## 2027-01-07, after `harvest next` (3427326)
One small bug, in `bench`'s times. No wrong list of pages, lost page or panic turned up.

### Bug: the untimed clearing of leftovers changes the verdict of a row with many passes
Each pass of these two traces writes 16 pages and takes them with `harvest 0 4095`, and a plain
`harvest` follows. They only differ in whether page 9999, outside that range, is written before the
partial harvest or after it. `replay` prints the same for both.

    for early in 0 1; do
      awk -v early=$early 'BEGIN {
        print "pages 268435456"
        for (pass = 0; pass < 500; pass++) {
          for (at = 0; at < 16; at++) print (pass * 7 + at * 251) % 4096
          if (early) print 9999
          print "harvest 0 4095"
          if (!early) print 9999
          print "harvest"
        }
      }' | tmp/main bench - --ring-slots 8
    done

**The right answer** is about the same times and verdict in both partial tables. The timed harvests
read the same words and take the same pages, and in both traces each but the first follows a plain
harvest. NOTES.md says that the cost of clearing leftovers "only shows in a row with very few
passes", and this row has 500.

**What it did:** with the early write, the flat bitmap's time more than doubles, and it goes from a
tie for first place to a loss, with no warning.

    dirty pages     density  passes  taken     flat  summary     ring  fastest
             16  0.0000060%     500     16  0.26 us  0.24 us  0.31 us  flat = summary
             17  0.0000063%     500     16  0.89 us  0.43 us  0.48 us  summary

The flat bitmap's verdict changed in all five pairs of runs, and in five more with 67108864 pages
(256 GiB). With the default ring, its time rises just as much, but the ring comes first in both. At
16 GiB the difference is under 0.1 us.

### For the owner to decide
- **A trace that's cut inside its last harvest line can pass as whole,** since the last line needn't
  end with a newline. `printf 'pages 1000\n5\n50\n500\nharvest 0 9'`, cut from `harvest 0 99`, prints
  `5` and not `5 50`, and exits with 0. So does a cut in the N of `harvest next N`, or just after
  `harvest`. Only the last pass is affected.
- **A tracker can tie while one with a lower median loses.** One run's row read `0.26 us  0.23 us
  0.22 us  flat = ring`. NOTES.md's rule allows that when the flat bitmap's rounds are noisy, but it
  reads as a mistake.
- **A big ring is slow to benchmark on a backlog,** as NOTES.md says of `replay`. With
  `--ring-slots 4000000`, the trace from `generate --limit 256`, with `next` for `limit`, takes 6 s
  to replay and 51 s to benchmark. With the default ring, the benchmark takes 6 s.

Three limits that the owner has already settled are as documented. A 1 GiB file of zeros takes 2 GB
before it's refused, `generate` takes 2.5 GB for 2^28 pages, and a million empty `harvest next`
passes take 18 s to benchmark, in spite of `--time`. I didn't run `generate` for 2^32 pages, which
needs 40 GB.

### What I tried
- 600 random traces against a separate model, through each tracker and rings of 1 to 2^32 slots.
  They mixed all five forms of harvest, in memories of 1 to 2^32 pages, with pages at the edges of
  words, groups and memory, limits around the number of dirty pages, CR LF, leading zeros and
  comments that look like harvests. For some of the smaller memories, I also checked each row's
  counts from `bench`, given the same trace twice.
- Bad headers and harvest lines, numbers past 2^64, one trace inside another, and the line numbers
  of errors deep in a large file. Odd values of `--time`, and `generate` piped into `bench` for
  memories of 1 to 10 pages.
- A file cut short, replaced while in use or reached by a link, a slow pipe, a folder, `-` twice, a
  full disk, and closed input and output.
- For time and memory: one page written a million times, cheap and dear passes in one row in either
  order, rare overflows in the largest memory, drains of 64 GiB by `limit` and by `next`, a drain
  of 4 GiB a page at a time, and 4 million ring entries that descend or nearly all tie.
