# Bitmap harvest benchmark
This command helps you choose how a snapshot tool should keep track of a virtual machine's memory.

A page of memory is *dirty* if it has been written since the tool last copied it. Again and again,
the tool *harvests* the dirty pages: it gets a sorted list of them, and marks them clean. A
*tracker* is the structure that remembers them until then, and the fastest one depends on how many
there are. You give this command a *trace*, which is a text file of your machine's writes and
harvests. It times the harvests with three trackers, and tells you where each one wins.

| Tracker | What it keeps | How it harvests every dirty page |
|-|-|-|
| flat | It keeps a bit for each page, in words of 64 bits. | It reads every word. |
| summary | It keeps the same bits, and a summary with a bit for each word. | It reads the summary, and skips the empty words. |
| ring | It keeps a fixed ring of page numbers, whose oldest entries overflow into a summary tracker's bitmap. | It sorts the ring, or scans that bitmap if the ring overflowed. |

## Choosing a tracker for your trace
Build the program first.

    stet build -o tmp/harvest

A trace begins with `pages N`, which is the size of memory. Then comes the page number of each
write, one to a line, and the line `harvest` wherever the tool harvests. A harvest and the writes
before it make up one *pass*. This makes a trace to stand in for yours, with passes of 10 to 100,000
writes to 4 GiB of memory, and then times it. That takes a few seconds.

    awk 'BEGIN {
      print "pages 1048576"
      for (writes = 10; writes <= 100000; writes *= 10)
        for (pass = 0; pass < 20; pass++) {
          for (write = 0; write < writes; write++) print int(rand() * 1048576)
          print "harvest"
        }
    }' > tmp/mine.trace
    tmp/harvest bench tmp/mine.trace

Here is the report from one run. Your times will differ, and so may a close result.

    Median time of one harvest, with 1,048,576 pages of memory and a ring of 4,096 slots, on at most 4 cores

    dirty pages   density  passes      flat   summary      ring  fastest
             10  0.00095%      20   1.58 us   0.28 us   0.05 us  ring
            100   0.0095%      20   2.39 us   0.63 us   0.23 us  ring
          1,000    0.095%      20   6.40 us   3.29 us   2.64 us  ring
          9,955     0.95%      20  29.71 us  26.86 us  38.02 us  summary
         95,379      9.1%      20  90.11 us  85.73 us  94.25 us  flat = summary

    flat never wins; it ties at 9.1%
    summary wins at 0.95%; it ties at 9.1%
    ring wins at 0.00095% to 0.095%

Each row stands for the passes that had about the same number of dirty pages. It gives their mean
number, that number as a share of memory, how many passes there were, and the time of one harvest
with each tracker, in microseconds.

**The last column is the row's verdict.** One name means that this tracker was clearly faster than
both of the others. Names that are joined by `=` tied: one of them had the lowest time, but it
wasn't clearly faster than the rest of them. A tracker that isn't named lost. The three lines at the
end give the same verdicts by tracker.

Choose the tracker that's named in the rows that matter most to you, such as those with the most
passes or the longest times. Here, that's the ring if your passes dirty up to about 1,000 pages, and
the summary if they dirty more. Only the harvests are timed, and not the writes before them, so the
report doesn't say what a tracker adds to the cost of a write.

## How far a verdict can move
The trackers are timed in *rounds*, in which each has a turn on the same memory, in an order that
changes from round to round. A tracker wins if it beats both of the others by more than 5%, in so
many rounds that chance would do that less than once in 25 times. These figures are from an idle
virtual machine with 4 cores, on which the times themselves could double from one run to the next.

- **A lead of about a third or more** is a win in nearly every run. In 40 runs of `bench` with no
  trace named, the ring always won from 4 to 512 dirty pages, and the summary at 4,096.
- **A smaller lead** moves between a win and a tie. At 1,024 dirty pages, the summary won 13 of
  those runs and tied with the ring in 27. A busy machine gives more ties.
- **Within about a tenth,** either tracker can be named now and then, though none of those runs
  reversed another's winner. With `--ring-slots 1`, the ring does all of the summary's work and a
  little more. On a trace of 4 dirty pages in 1 TiB, it was named alone once in 300 runs.

If a choice rests on a close row, run `bench` a few times, and take a verdict that moves as a tie.

## More about `bench`
`bench` takes any number of traces, which must have the same size of memory, and `-` is standard
input. With no trace named, it doesn't read standard input. It times a generated trace for 4 GiB of
memory, which goes from 4 dirty pages to 90% of them, and the report begins by saying so. At high
densities nearly all the time goes on writing out page numbers, so the trackers finish close
together, and the ties move from run to run.

`--ring-slots N` sets the ring's size, which is 4,096 by default. `--time 1s` spends longer on each
figure, which gets 100 ms by default. That's most of a run's time, and a longer one takes next to no
more memory. `--time` isn't a limit: every pass is timed in at least six rounds, so a trace with
very many passes takes longer. A million empty ones take about 15 seconds at 4 GiB, and more in a
larger memory.

A large harvest is shared among all the cores. That happens to the flat tracker's from 16 GiB of
memory, and to the others' from about 33,000 dirty words. A partial harvest of a bitmap scans on one
core, and shares out the listing of its pages from about 33,000 words. Each heading says how many
cores there were. Set `STET_CORES=1` to compare the trackers on one.

## Traces, and the other two commands
Memory can have up to 2^32 pages, which are counted from 0. A trace needs at least one harvest, and
no write may follow its last. `#` starts a comment. On any line, spaces or tabs separate the words.

`replay` runs a trace through one tracker, and prints a line with the pages of each harvest.

    printf '%s\n' 'pages 1000' 70 3 70 harvest 999 harvest > tmp/small.trace
    tmp/harvest replay tmp/small.trace --tracker ring   # prints "3 70", and then "999"

`generate` prints a trace like the one that `bench` times by default, for any size of memory.

    tmp/harvest generate --pages 262144 --seed 7 > tmp/sweep.trace
    tmp/harvest bench tmp/sweep.trace

It holds that whole trace, at about 10 bytes for each page of memory. That's 2.5 GB for 2^28 pages,
and would be 40 GB for 2^32.

Each command exits with 2 for a bad option or trace, and with 3 if its output couldn't be written. A
closed pipe, as after `| head`, ends it quietly with 141.

## Partial harvests
The line `harvest` by itself is a *plain* harvest, which takes every dirty page. A pass can also end
with a *partial* one, which takes one region, or only as many pages as fit in a buffer.

| Line | Takes |
|-|-|
| `harvest A B` | the dirty pages from A to B, both included |
| `harvest limit N` | the N lowest dirty pages, or all if there are fewer |
| `harvest A B limit N` | the same, within that range |
| `harvest next N` | up to N dirty pages, going round memory from where the last `harvest next` stopped |

The numbers are plain decimal. A is at most B, B is inside memory, and N is from 1 to 4294967296.
Pages that aren't taken are *leftovers*, and stay dirty for a later harvest of any form. A trace may
end with some still dirty, and the next trace starts clean.

    printf '%s\n' 'pages 1000' 70 3 64 999 'harvest 60 99' 'harvest limit 1' harvest > tmp/parts.trace
    tmp/harvest replay tmp/parts.trace   # prints "64 70", then "3", and then "999"

    tmp/harvest generate --limit 256 > tmp/drain.trace
    tmp/harvest bench tmp/drain.trace

`generate --limit N` prints the same writes as `generate`, and ends each pass with just enough
`harvest limit N` lines to take all of its pages.

`harvest limit N` always takes the lowest pages, so busy low pages can starve the rest. `harvest
next N` doesn't. It looks upward from the trace's *place*, and goes on from page 0 at the end of
memory, until it has N pages or has been round once. The place is page 0 at the start of each trace,
and moves to just after the last dirty page that a `harvest next` came to, or to 0 if that one ends
memory. Nothing else moves it. `next` can't be combined with a range or with `limit`, and its pages
are sorted like any other harvest's.

    printf '%s\n' 'pages 1000' 1 2 900 'harvest next 2' 1 2 'harvest next 2' > tmp/round.trace
    tmp/harvest replay tmp/round.trace   # prints "1 2", and then "1 900", which leaves the place at 2

`bench` puts partial harvests in a second table, with its own verdicts, and leaves out a table that
has no rows. In both, the dirty pages are those in all of memory, leftovers included. `taken` is the
mean number of pages that a harvest returned. Here are some rows for tmp/drain.trace.

    Median time of one partial harvest, with 1,048,576 pages of memory and a ring of 4,096 slots, on at most 4 cores

    dirty pages   density  passes  taken     flat  summary     ring  fastest
              4  0.00038%      32      4  1.27 us  0.39 us  0.13 us  ring
            256    0.024%     162    256  3.85 us  2.86 us  1.52 us  ring
          1,662     0.16%     268    256  2.15 us  1.57 us  7.15 us  summary
        734,055       70%   1,639    256  0.38 us  0.23 us  0.24 us  summary = ring

The two tables are timed in different ways, which NOTES.md describes. So compare trackers within a
table, and not a time in one with a time in the other.

## What's proved
Stet's prover shows that the statements in this section hold for every input, and `stet prove`
checks them again. They don't cover the code around these parts, such as opening files and printing,
which the next section lists.

**The trackers** are proved at any size, including their vector code and their work on other cores.
- A new tracker has no dirty page, and writes make just their own pages dirty.
- A harvest of any form returns just the dirty pages that it was asked for, sorted and with no
  duplicates, and clears exactly those. So all three trackers return the same lists, whatever the
  ring's size, and a written page is either returned by a later harvest or still dirty.
- `harvest next` takes the first dirty pages on the way round from the place, and moves the place as
  described above. No page stays dirty while it takes some other page twice, whatever writes and
  other harvests come in between.
- A ring that hasn't overflowed frees every slot of the pages taken, and keeps its other entries in
  order. One that has overflowed stays so exactly while a dirty page is left, and is then empty.
- A summary bit is set exactly when its word is nonzero, before and after every write and harvest.
- A plain harvest with the flat or the summary tracker gives the same list as testing each page's
  bit in turn.

**The lines after `pages N`** are read as just the writes and harvests that they spell, in order,
and no page or range that's outside memory gets through. A trace is refused exactly when one of
those lines is bad, there's no harvest, or a write follows the last harvest, and the error has the
right reason and line number. So a file that's cut short is still accepted if what's left ends with
a valid harvest line. src/grammar.stet spells out the format that this proof uses.

**`replay`** makes a line for each pass, with just the pages that its harvest should take, in order
and in decimal, whichever tracker it uses.

**`bench`** times the right harvests, and its verdicts follow from the times.
- Before each timed harvest, the tracker holds what its trace so far would have left in it: the same
  bits, and for a ring the same entries in the same order, overflowed or not. Those entries may
  begin at a different slot. A timed `harvest next` starts from its own trace's place. What's in the
  processor's cache isn't covered, and that can change a time and a verdict.
- The harvest that's timed returns the right pages for its pass.
- Each pass's counts of dirty pages and of pages taken are right.
- The tracker with the lowest median time wins if it was clearly faster than both of the others, and
  there's no other way to win. Any tracker that it clearly beat loses, and one that nobody clearly
  beat never does. "Clearly" rests on the timing library's comparison of the rounds. That it rules
  out chance is only tested.
- A report on the generated trace begins with "This is the generated trace."

**No index, conversion or sum in the program can fail,** apart from counters that would have to pass
2^63. Three jobs are also proved to end, and never to crash: working out what each piece of a
trace's text says, running its writes and harvests through the trackers (for `replay`, or as `bench`
prepares to time them), and making `replay`'s text. The other proofs say what's true of a step if it
finishes, and none covers running out of memory. They all take the standard library's word for what
it does.

## What's only tested
These parts have tests, but no proof that their answers are right.
- The program reads a trace's `pages N` line, cuts the rest of its file into pieces of whole lines,
  and keeps those in order. `bench` joins several files.
- `generate` makes its trace and prints it, with or without a limit. `replay` hands its text to
  standard output.
- `bench` measures the times, and gives each to the right tracker and row. It groups the passes by
  table and density, averages their counts, and lays out the report with its winners and its number
  of cores.
- The timing favors no tracker, leftovers don't change the times of partial harvests, and a longer
  `--time` takes no more memory.
- Ordinary lines of a trace are read by the fast code that's meant for them, the summary tracker is
  faster than the flat one on a sparse memory, and a small harvest doesn't scan all of memory. The
  proofs say nothing about speed.

The program checks these next facts as it runs, and stops with an internal error if one is false.
That no valid trace can make one false is only tested.
- A trace has fewer than 2^56 lines.
- Every piece of a trace's file was read with that trace's own size of memory.
- Traces that are timed together were all prepared for the same size of ring.
- Each tracker's turn in a round gives a time for every row, and a ring still has the bitmap that it
  was given when its turn ends.
- A row's mean count fits in an integer, and its density in 100 decimal places.

Before it times anything, `bench` also checks each tracker's harvest of each pass, and the place
that it leaves, against a separate record of the pages that were written. That's proved to pass, so
it only guards against the compiler and the machine. That it would notice a wrong list is only
tested.
