# Reviews

## 2027-01-07, after `harvest next` (3427326)
One small bug, in `bench`'s times. No wrong list of pages, lost page or panic turned up.

### Bug: the untimed clearing of leftovers changes the verdict of a row with many passes
Each pass of these two traces writes 16 pages and takes them with `harvest 0 4095`, and a plain
`harvest` follows. They only differ in whether page 9999, outside that range, is written before the
partial harvest or after it. `replay` prints the same for both.

    for early in 0 1; do
      awk -v early=$early 'BEGIN {
        print "pages 268435456"
        for (pass = 0; pass < 500; pass++) {
          for (at = 0; at < 16; at++) print (pass * 7 + at * 251) % 4096
          if (early) print 9999
          print "harvest 0 4095"
          if (!early) print 9999
          print "harvest"
        }
      }' | tmp/main bench - --ring-slots 8
    done

**The right answer** is about the same times and verdict in both partial tables. The timed harvests
read the same words and take the same pages, and in both traces each but the first follows a plain
harvest. NOTES.md says that the cost of clearing leftovers "only shows in a row with very few
passes", and this row has 500.

**What it did:** with the early write, the flat bitmap's time more than doubles, and it goes from a
tie for first place to a loss, with no warning.

    dirty pages     density  passes  taken     flat  summary     ring  fastest
             16  0.0000060%     500     16  0.26 us  0.24 us  0.31 us  flat = summary
             17  0.0000063%     500     16  0.89 us  0.43 us  0.48 us  summary

The flat bitmap's verdict changed in all five pairs of runs, and in five more with 67108864 pages
(256 GiB). With the default ring, its time rises just as much, but the ring comes first in both. At
16 GiB the difference is under 0.1 us.

### For the owner to decide
- **A trace that's cut inside its last harvest line can pass as whole,** since the last line needn't
  end with a newline. `printf 'pages 1000\n5\n50\n500\nharvest 0 9'`, cut from `harvest 0 99`, prints
  `5` and not `5 50`, and exits with 0. So does a cut in the N of `harvest next N`, or just after
  `harvest`. Only the last pass is affected.
- **A tracker can tie while one with a lower median loses.** One run's row read `0.26 us  0.23 us
  0.22 us  flat = ring`. NOTES.md's rule allows that when the flat bitmap's rounds are noisy, but it
  reads as a mistake.
- **A big ring is slow to benchmark on a backlog,** as NOTES.md says of `replay`. With
  `--ring-slots 4000000`, the trace from `generate --limit 256`, with `next` for `limit`, takes 6 s
  to replay and 51 s to benchmark. With the default ring, the benchmark takes 6 s.

Three limits that the owner has already settled are as documented. A 1 GiB file of zeros takes 2 GB
before it's refused, `generate` takes 2.5 GB for 2^28 pages, and a million empty `harvest next`
passes take 18 s to benchmark, in spite of `--time`. I didn't run `generate` for 2^32 pages, which
needs 40 GB.

### What I tried
- 600 random traces against a separate model, through each tracker and rings of 1 to 2^32 slots.
  They mixed all five forms of harvest, in memories of 1 to 2^32 pages, with pages at the edges of
  words, groups and memory, limits around the number of dirty pages, CR LF, leading zeros and
  comments that look like harvests. For some of the smaller memories, I also checked each row's
  counts from `bench`, given the same trace twice.
- Bad headers and harvest lines, numbers past 2^64, one trace inside another, and the line numbers
  of errors deep in a large file. Odd values of `--time`, and `generate` piped into `bench` for
  memories of 1 to 10 pages.
- A file cut short, replaced while in use or reached by a link, a slow pipe, a folder, `-` twice, a
  full disk, and closed input and output.
- For time and memory: one page written a million times, cheap and dear passes in one row in either
  order, rare overflows in the largest memory, drains of 64 GiB by `limit` and by `next`, a drain
  of 4 GiB a page at a time, and 4 million ring entries that descend or nearly all tie.
