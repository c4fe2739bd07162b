# Notes

## Open questions about the spec
None.

## Rules that must always hold
1. A harvest returns just the dirty pages that it was asked for, sorted and without duplicates. So
   all three trackers give the same list at every harvest, whatever the ring's size.
2. A harvest clears exactly the bits that it returned, and leaves every other bit unchanged. So no
   written page is lost.
3. No page stays dirty while `harvest next` takes some other page twice.
4. A summary bit is set exactly when its word is nonzero.
5. The summary scan, which skips empty words, gives the same list as a plain bit-by-bit scan.
6. A trace is read as just the writes and harvests that its lines spell, and none is outside memory.
7. No trace makes the program panic.
8. A timed harvest starts from what its whole trace so far would leave in that tracker.
9. A tracker is only named as the winner if it was clearly faster than the others, and a clear win
   is named. By default, the ring wins from 4 to 256 dirty pages, and the summary at 4,096.
10. A longer `--time` costs time, and next to no more memory.

## Other rules

### The trackers
- A page that's written twice takes two slots of the ring. So a trace with a few very hot pages can
  overflow the ring at a low density.
- Until a ring overflows, a partial harvest reads all of its entries, however few it takes. So a
  ring that holds a whole backlog drains it slowly: with 4 million slots, the trace from `generate
  --limit 256` takes 4 seconds to replay, and far longer to benchmark. Once it has overflowed, each
  harvest first moves what's in the slots to the bitmap, which is part of its time.
- A partial harvest of a bitmap scans only about as far as its range or limit needs. A plain
  harvest's summary scan takes the whole of any part of memory in which over seven eighths of the
  words are dirty.
- A `harvest next` that goes past the end of memory searches twice, from the place up and then below
  it. In `bench` it's one pass, and its time covers both searches.

### Traces
- After the space or tab that follows `pages`, a CR or a form feed is skipped too. Between the words
  of a harvest line, those are refused.
- A trace isn't held in memory, but each pass's dirty words are, and for `bench` its last ringful of
  writes. The sweep for 2^26 pages (256 GiB) takes about 400 MB to benchmark. A line may be any
  length, and is held whole, in about twice its size. So a large file with no newlines, such as a
  zeroed memory image, fills memory before it's refused.
- `replay` prints an empty line for a harvest that took nothing, and nothing at all for a bad trace.
- A generated trace dirties 4, 8, 16 and so on pages, and last 90% of memory. The pages are chosen
  uniformly at random, and a fifth of the writes are repeats. A seed always gives the same trace.

### The report
- A harvest's form decides its table, even if it takes everything. A table has a row for the passes
  with 0, 1, 2, 3 to 4, 5 to 8 dirty pages and so on, which shows their mean. Densities have two
  significant digits, or as many more as it takes for every row's to differ.
- Only the tracker with the lowest median can win, and those that it doesn't clearly beat tie with
  it. So one with noisy rounds can tie while another with a lower median loses. A harvest that's too
  short to measure counts as the shortest measurable time, and can only beat one that always took
  over twice that.
- The cores in a heading are all those that the program may use, even if no harvest in its table is
  large enough to be shared among them.

### The timing
- A time is the median of up to 20 rounds over all of its row's passes. Each tracker has one turn in
  a round, and stops once it has had six rounds and has used twice its `--time`. Each time includes
  its share of a reading of the clock, which takes some tens of nanoseconds.
- Plain harvests are timed in batches of up to 64, each on a clean bitmap of its own that has just
  been set up, and into a list that has room for its pages. A row's batch is the same for all three
  trackers and in every run. It's smaller with more dirty pages or a larger memory, and from about
  16 GiB, or 500 dirty pages, it's one harvest. A small memory's bitmap is then in the processor's
  cache, unless setting it up pushed it out: that replays the writes that the ring would hold, which
  may be millions.
- Partial harvests are timed one at a time, as a tracker runs through all of them in order, again
  and again. So all of their rows share one span of time, which is `--time` for each row. Leftovers
  that no partial harvest takes are cleared between them. That isn't timed, and only touches the
  words that they're in, but thousands of scattered ones can still push other words out of the
  cache.
