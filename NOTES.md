# Notes

## Open questions about the spec
None.

## Rules that must always hold
1. A harvest returns just the dirty pages that it was asked for, sorted and without duplicates.
2. All three trackers give the same list at every harvest, whatever the ring's size.
3. A harvest clears exactly the bits that it returned, and leaves every other bit unchanged. So no
   written page is lost.
4. A summary bit is set exactly when its word is nonzero.
5. The summary scan, which skips empty words, gives the same list as a plain bit-by-bit scan.
6. A tracker is only named as the winner if it was clearly faster than the others, and a clear win is
   named. By default, the ring wins from 4 to 256 dirty pages, and the summary at 4,096.
7. A trace is read as just the writes and harvests that its lines spell, and none is outside memory.
8. A timed harvest starts from what its whole trace so far would leave in that tracker.
9. No trace makes the program panic.
10. No page stays dirty while `harvest next` takes some other page twice.
11. A longer `--time` costs time, and next to no more memory.

## Other rules
- A page that's written twice takes two slots of the ring. So a trace with a few very hot pages can
  overflow the ring at a low density.
- A partial harvest of a ring that hasn't overflowed frees every slot of the pages taken, and keeps
  the other entries in order. It reads all the entries, however few it takes. So a ring that's big
  enough to hold a whole backlog drains it slowly: the trace from `generate --limit 256` takes 4
  seconds to replay with 4 million slots.
- A ring that has overflowed stays so until no dirty page is left, and is then as new. Until then,
  each harvest first moves what's in the slots to the bitmap, which is part of its time.
- A partial harvest of a bitmap scans only about as far as its range or limit needs.
- A `harvest next` that goes past the end of memory still returns its pages sorted, by rule 1. So the
  last page that it came to, which sets the place, needn't be the last on its line.
- Such a harvest searches twice, from the place up and then below it. So a ring that hasn't
  overflowed reads its entries twice. In `bench` it's one pass, and its time covers both searches.
- In both of `bench`'s tables, a pass's dirty pages are those in all of memory just before its
  harvest, leftovers included. A harvest's form decides its table, even if it takes everything.
- `bench` groups passes by their number of dirty pages: 0, 1, 2, 3 to 4, 5 to 8 and so on. A row
  shows the group's mean, and its times are the median of up to 20 rounds over all of its passes.
- Densities have two significant digits, or as many more as it takes for every row's to differ.
- The three trackers are timed on the very same bitmap, which each takes over in its turn.
- Each tracker has one turn in a round, and their order changes from round to round. One that has
  used twice its `--time` stops, once it has had six rounds.
- The tracker with the lowest median wins only if it beats each other one by more than 5%, in enough
  rounds to rule out chance. Those that it doesn't beat tie with it. A harvest that's too short to
  measure counts as the shortest measurable time, and can only beat one that always took over twice
  that.
- Each timed plain harvest runs on a bitmap that's new or that an earlier harvest left clean, soon
  after it's set up as its trace so far would leave it, and fills a list that has room for its
  pages. So a small memory's bitmap is in the processor's cache. But setting up any tracker replays
  the writes that the ring would hold, and with millions of slots that can push the bitmap out
  again.
- Short plain harvests are timed in batches of up to 64, each on a tracker of its own. A row's batch
  is the same for all three trackers and in every run, and is smaller with more dirty pages or a
  larger memory. A figure includes its share of one reading of the clock, which takes some tens of
  nanoseconds. From about 16 GiB, or 500 dirty pages, that's a whole reading.
- Partial harvests are timed as one tracker runs through all of them in order, again and again. So
  all of their rows share one span of time, which is `--time` for each row. Each figure includes a
  reading of the clock, some tens of nanoseconds. Leftovers that no partial harvest takes are
  cleared between them. That isn't timed, and only touches the words that they're in. But thousands of
  scattered ones can still push other words out of the cache.
- The cores in a heading are all those that the program may use, even if no harvest in its table is
  large enough to be shared among them.
- Where over seven eighths of the words in a part of memory are dirty, a plain harvest's summary
  scan takes that whole part, and doesn't skip its few empty words.
- Traces that are benchmarked together must have the same size of memory.
- A trace needs at least one pass, and is refused if any write follows its last harvest. Pages may
  still be dirty then. They aren't printed, and each trace starts clean.
- After the space or tab that follows `pages`, a CR or a form feed is skipped too. Between the words
  of a harvest line, those are refused.
- A line may be any length, and is held whole, in about twice its size. So a large file with no
  newlines, such as a zeroed memory image, fills memory before it's refused.
- `replay` prints an empty line for a harvest that took nothing, and nothing at all for a bad trace.
- A generated trace dirties 4, 8, 16 and so on pages, and last 90% of memory. The pages are chosen
  uniformly at random, and a fifth of the writes are repeats. A seed always gives the same trace.
- A trace isn't held in memory, but each pass's dirty words are, and for `bench` its last ringful of
  writes. The sweep for 2^26 pages (256 GiB) takes about 400 MB to benchmark.
