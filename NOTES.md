# Notes

## Open questions about the spec
- **Where do recorded traces come from?** The spec gives no format and no recordings. So a trace is
  a text file in a format of our own, and the program can generate one.
- **Can a harvest be partial?** "Leaves every other bit unchanged" would allow for one, but the spec
  only describes taking all that was written since the last pass. So a harvest takes every dirty
  page, and the other bits are the clear ones, which stay clear.
- **Does a page that's written twice take two slots of the ring?** Here it does, since finding the
  repeat would need a bitmap lookup on every write. A trace with a few very hot pages can therefore
  overflow the ring at a low density.
- **Which bitmap does the ring overflow into?** The spec says "the bitmap", having named two. Here
  it's the one with a summary, which is the faster. So a ring that has overflowed takes the summary
  tracker's time, and that of marking what's still in its slots.
- **May a harvest use several cores?** The spec doesn't say. Here a large one does, with any tracker.
  That helps the flat bitmap most, and only fully while the other cores are still awake from the
  last harvest, as they are in the benchmark.
- **Does `generate` have to reach the largest memories?** It accepts up to 2^32 pages, but holds its
  whole trace, at about 10 bytes for each page of memory. That's 2.5 GB for 2^28 pages, and would be
  40 GB for 2^32. It could use next to none, but then every seed would give a different trace.
- **May a line be any length?** Here it may, and it's held whole, in about twice its size. So a
  large file with no newlines, such as a zeroed memory image, fills memory before it's refused. A
  limit would stop that, and would also refuse a very long comment.
- **Is `--time` a limit?** Here it isn't. Every pass is timed in at least six rounds, so a trace
  with very many passes takes longer. A million empty ones take 13 seconds at 4 GiB, and more in a
  larger memory. Timing a sample of the passes would bound it, but could miss a rare overflow.

## Rules that must always hold
1. No written page is missed, and no other page is returned.
2. All three trackers return the same sorted, duplicate-free list of pages for every trace.
3. A harvest clears exactly the bits that it returned, and leaves every other bit unchanged.
4. A summary bit is set exactly when its word is nonzero.
5. The summary scan, which skips empty words, gives the same list as a plain bit-by-bit scan.
6. A tracker is only named as the winner if it was clearly faster than the others.
7. A trace is read as just the writes and harvests that its lines spell, and none is outside memory.
8. A timed harvest starts from what its own pass's writes would leave, and nothing else.
9. No trace makes the program panic.

## Other rules
- `bench` groups passes by their number of dirty pages: 0, 1, 2, 3 to 4, 5 to 8 and so on. A row
  shows the group's mean, and its times are the median of up to 20 rounds over all of its passes.
- Densities have two significant digits, or as many more as it takes for every row's to differ.
- The tracker with the lowest median wins only if it beats each other one by more than 5%, in enough
  rounds to rule out chance. Those that it doesn't beat tie with it. A harvest that's too short to
  measure counts as the shortest measurable time, and can only beat one that always took over twice
  that.
- Each timed harvest runs on a tracker that's new or that an earlier harvest left clean, soon after
  it's set up as the pass's writes would leave it, and fills a list that has room for its pages. So
  a small memory's bitmap is in the processor's cache. But setting up any tracker replays the writes
  that the ring would hold, and with millions of slots that can push the bitmap out again.
- Where over seven eighths of the words in a part of memory are dirty, the summary scan takes that
  whole part, and doesn't skip its few empty words.
- Traces that are benchmarked together must have the same size of memory.
- A trace needs at least one pass, and is refused if any write follows its last `harvest`.
- `replay` prints an empty line for a pass with no writes, and nothing at all for a bad trace.
- A generated trace dirties 4, 8, 16 and so on pages, and last 90% of memory. The pages are chosen
  uniformly at random, and a fifth of the writes are repeats. A seed always gives the same trace.
- A trace isn't held in memory, but each pass's dirty words are, and for `bench` its last ringful of
  writes. The sweep for 2^26 pages (256 GiB) takes about 400 MB to benchmark.
