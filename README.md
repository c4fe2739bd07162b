# Bitmap harvest benchmark
A snapshot tool for a virtual machine keeps *harvesting* the pages that were written since its last
pass. This command times that harvest with three trackers, and reports the density of dirty pages at
which each one wins.

| Tracker | Keeps | A plain harvest |
|-|-|-|
| flat | a bit for each page | reads every word |
| summary | the same, and a summary word for each 64 words | reads the summary, and skips the empty words |
| ring | a fixed ring of page numbers, whose oldest entries overflow into a summary bitmap | sorts the ring, or scans that bitmap if the ring overflowed |

## Running it
    stet build -o tmp/harvest
    tmp/harvest bench

That takes a few seconds. With no trace named, it times a generated one for 4 GiB of memory, and
doesn't read standard input. Here are some rows from one run on a Xeon with AVX-512. An `=` is a
tie. At high densities nearly all the time goes on writing out page numbers, so the trackers finish
close together, and the ties move from run to run.

    This is the generated trace. To time your own, name its file, or - for standard input.

    Median time of one harvest, with 1,048,576 pages of memory and a ring of 4,096 slots, on at most 4 cores

    dirty pages   density  passes       flat    summary       ring  fastest
              4  0.00038%      32    1.75 us    0.12 us    0.04 us  ring
             64   0.0061%      32    3.03 us    0.89 us    0.35 us  ring
            512    0.049%      32    7.68 us    3.85 us    2.48 us  ring
          2,048     0.20%      32   13.97 us    9.93 us   11.76 us  summary
         16,384      1.6%       4   67.81 us   65.30 us   75.91 us  flat = summary
        262,144       25%       1  267.97 us  263.25 us  275.31 us  flat = summary = ring
        943,719       90%       1  269.78 us  265.43 us  278.28 us  flat = summary

    flat never wins; it ties at 1.6% to 90%
    summary wins at 0.20% to 0.78%; it ties at 1.6% to 90%
    ring wins at 0.00038% to 0.098%; it ties at 3.1%, 25% to 50%

Only the harvest is timed, and not the writes before it. `--ring-slots N` sets the ring's size, and
`--time 1s` spends longer on each figure, which gets 100 ms by default. That's most of a run's time.
A longer one takes next to no more memory. `--time` isn't a limit: every pass is timed in at least
six rounds, so a trace with very many passes takes longer. A million empty ones take about 15
seconds at 4 GiB, and more in a larger memory.

A large harvest is shared among all the cores: the flat bitmap's from 16 GiB of memory, and the
others' from about 33,000 dirty words. A partial harvest of a bitmap scans on one core, and shares
out the listing of its pages from about 33,000 words. Each heading says how many cores there were.
Set `STET_CORES=1` to compare the trackers on one.

## How far a verdict can move
A tracker wins if it beats both of the others by more than 5%, in so many rounds that chance would
do that less than once in 25 times. The three are timed on the same memory, in an order that changes
from round to round. These figures are from an idle virtual machine with 4 cores, on which the times
themselves could double from one run to the next.

- **A lead of about a third or more** is a win in nearly every run. In 40 runs of the default
  `bench`, the ring always won from 4 to 512 dirty pages, and the summary at 4,096.
- **A smaller lead** moves between a win and a tie. At 1,024 dirty pages, the summary won 13 of
  those runs and tied with the ring in 27. A busy machine gives more ties.
- **Within about a tenth,** either tracker can be named now and then, though none of those runs
  reversed another's winner. With `--ring-slots 1`, the ring does all of the summary's work and a
  little more. On a trace of 4 dirty pages in 1 TiB, it was named alone once in 300 runs.

If a choice rests on a close row, run `bench` a few times, and take a verdict that moves as a tie.

## Traces
A trace is text. It begins with `pages N`, the size of memory, which can be up to 2^32 pages. Then
comes the page number of each write, counted from 0, one to a line. The line `harvest` ends each
pass, and `#` starts a comment. On any line, spaces or tabs separate the words.

    printf '%s\n' 'pages 1000' 70 3 70 harvest 999 harvest > tmp/small.trace
    tmp/harvest replay tmp/small.trace --tracker ring   # prints "3 70", and then "999"

    tmp/harvest generate --pages 262144 --seed 7 > tmp/sweep.trace
    tmp/harvest bench tmp/sweep.trace

`generate` holds its whole trace, at about 10 bytes for each page of memory. That's 2.5 GB for 2^28
pages, and would be 40 GB for 2^32.

`bench` takes any number of traces, which must have the same size of memory, and `-` is standard
input. The exit code is 2 for a bad option or trace, and 3 if the output couldn't be written. A
closed pipe, as after `| head`, ends the command quietly with 141.

## Partial harvests
A pass can also end with a harvest of one region, or of only as many pages as fit in a buffer.

| Line | Takes |
|-|-|
| `harvest A B` | the dirty pages from A to B, both included |
| `harvest limit N` | the N lowest dirty pages, or all if there are fewer |
| `harvest A B limit N` | the same, within that range |
| `harvest next N` | up to N dirty pages, going round memory from where the last `harvest next` stopped |

The numbers are plain decimal. A is at most B, B is inside memory, and N is from 1 to 4294967296.
Pages that aren't taken stay dirty for a later harvest of any form. A trace may end with some still
dirty, and the next trace starts clean.

    printf '%s\n' 'pages 1000' 70 3 64 999 'harvest 60 99' 'harvest limit 1' harvest > tmp/parts.trace
    tmp/harvest replay tmp/parts.trace   # prints "64 70", then "3", and then "999"

    tmp/harvest generate --limit 256 > tmp/drain.trace
    tmp/harvest bench tmp/drain.trace

`generate --limit N` prints the same writes as `generate`, and ends each pass with just enough
`harvest limit N` lines to take all of its pages.

`harvest limit N` always takes the lowest pages, so busy low pages can starve the rest. `harvest next
N` doesn't. It looks upward from the trace's *place*, and goes on from page 0 at the end of memory,
until it has N pages or has been round once. The place is page 0 at the start of each trace, and
moves to just after the last dirty page that a `harvest next` came to, or to 0 if that one ends
memory. Nothing else moves it. `next` can't be combined with a range or with `limit`, and its pages
are sorted like any other harvest's.

    printf '%s\n' 'pages 1000' 1 2 900 'harvest next 2' 1 2 'harvest next 2' > tmp/round.trace
    tmp/harvest replay tmp/round.trace   # prints "1 2", and then "1 900", which leaves the place at 2

`bench` puts partial harvests in a second table, with its own verdicts, and leaves out a table that
has no rows. In both, the dirty pages are those in all of memory, leftovers included. `taken` is the
mean number of pages that a harvest returned. Here are some rows for tmp/drain.trace.

    Median time of one partial harvest, with 1,048,576 pages of memory and a ring of 4,096 slots, on at most 4 cores

    dirty pages   density  passes  taken     flat  summary     ring  fastest
              4  0.00038%      32      4  1.27 us  0.39 us  0.13 us  ring
            256    0.024%     162    256  3.85 us  2.86 us  1.52 us  ring
          1,662     0.16%     268    256  2.15 us  1.57 us  7.15 us  summary
        734,055       70%   1,639    256  0.38 us  0.23 us  0.24 us  summary = ring

The two tables are timed in different ways, which NOTES.md describes. So compare trackers within a
table, and not a time in one with a time in the other.

## What's proved
The next section lists the code around these parts that's only tested, such as reading files and
printing.

**The trackers,** at any size, and including their vector code and their work on other cores:
- Marking writes makes just those pages dirty, and a new tracker has none.
- A harvest of any form returns just the dirty pages that it was asked for, sorted and with no
  duplicates, and clears exactly those. So all three trackers return the same lists, whatever the
  ring's size, and a written page is either returned by a later harvest or still dirty.
- `harvest next` takes the first dirty pages on the way round from the place, and moves the place as
  described above. No page stays dirty while it takes some other page twice, whatever writes and
  other harvests come in between.
- A ring that hasn't overflowed frees every slot of the pages taken, and keeps its other entries in
  order. One that has overflowed stays so exactly while a dirty page is left, and is then empty.
- A summary bit is set exactly when its word is nonzero, before and after every call.
- In a plain harvest, the summary scan and the flat scan give the same list as the bit-by-bit scan.

**The parser,** for the lines after `pages N`, passes on just the writes and harvests that they
spell, in order, and no page or range that's outside memory. It refuses a trace exactly when a line
is bad, there's no harvest, or a write follows the last harvest, and gives the right reason and line
number. So a file that's cut short is still accepted if what's left ends with a valid harvest line.
src/grammar.stet is the format that it's held to.

**`replay`** makes a line for each pass, with just the pages that its harvest should take, in order
and in decimal, whichever tracker it uses.

**`bench`:**
- Before each timed harvest, the tracker holds what its trace so far would have left in it: the same
  bits, and for a ring the same entries in the same order, overflowed or not. Those entries may begin
  at a different slot. A timed `harvest next` starts from its own trace's place. What's in the
  processor's cache isn't covered, and that can change a time and a verdict.
- The harvest that's timed returns the right pages for its pass.
- A report on the generated trace begins with "This is the generated trace."
- Each pass's counts of dirty pages and of pages taken are right.
- The verdicts follow from the measured times. The tracker with the lowest median wins if it was
  clearly faster than both of the others, and there's no other way to win. Any tracker that it
  clearly beat loses, and one that nobody clearly beat never does. "Clearly" rests on the timing
  library's comparison of the rounds. That it rules out chance is only tested.

**Panics.** No index, conversion or sum in the program can fail, apart from counters that would have
to pass 2^63. Parsing a block, marking, harvesting, recording a pass and making `replay`'s text
always end, and don't panic. The other claims are about calls that return, and none covers running
out of memory. All of them take the standard library's word for what it does.

## What's only tested or checked
These have tests, and no claim that their answers are right:
- Reading a trace's `pages N` line, handing the rest of its file to the parser in blocks of whole
  lines and in order, and joining several files for `bench`.
- Generating the sweep, and printing it, with or without a limit. Handing `replay`'s text to
  standard output.
- Measuring the times, and giving each to the right tracker and row. Grouping passes by table and
  density, averaging their counts, and laying out the report with its winners and its number of
  cores.
- That the timing favors no tracker, that leftovers don't change the times of partial harvests, and
  that a longer `--time` takes no more memory.
- That the parser's fast path takes ordinary lines, that the summary scan is faster than the flat
  one on a sparse memory, and that a small harvest doesn't scan all of memory. The proofs say
  nothing about speed.

The program checks these as it runs, and panics if one is false. That no valid trace can make one
false is only tested.
- A trace has fewer than 2^56 lines.
- Each block was parsed for its own trace's size of memory.
- Traces that are joined were recorded for the same size of ring.
- Each tracker's turn in a round gives a time for every row, and a ring still has the bitmap that it
  was given when its turn ends.
- A row's mean count fits in an integer, and its density in 100 decimal places.

Before it times anything, `bench` also checks each tracker's harvest of each pass, and the place
that it leaves, against a separate record of the pages that were written. That's proved to pass, so
it only guards against the compiler and the machine.
