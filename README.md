# Bitmap harvest benchmark
A snapshot tool for a virtual machine keeps *harvesting* the pages that were written since its last
pass. This command times that harvest with three trackers, and reports the density of dirty pages at
which each one wins.

| Tracker | Keeps | A harvest |
|-|-|-|
| flat | a bit for each page | reads every word |
| summary | the same, and a summary word for each 64 words | reads the summary, and skips the empty words |
| ring | a fixed ring of page numbers, whose oldest entries overflow into a summary bitmap | sorts the ring, or scans that bitmap if the ring overflowed |

## Running it
    stet build -o tmp/harvest
    tmp/harvest bench

That takes a few seconds, on a generated trace for 4 GiB of memory. Here are some rows from one run
on a Xeon with AVX-512. An `=` is a tie. At high densities nearly all the time goes on writing out
page numbers, so the trackers finish close together, and the ties move from run to run.

    Median time of one harvest, with 1,048,576 pages of memory and a ring of 4,096 slots

    dirty pages   density  passes       flat    summary       ring  fastest
              4  0.00038%      32    1.75 us    0.12 us    0.04 us  ring
             64   0.0061%      32    3.03 us    0.89 us    0.35 us  ring
            512    0.049%      32    7.68 us    3.85 us    2.48 us  ring
          2,048     0.20%      32   13.97 us    9.93 us   11.76 us  summary
         16,384      1.6%       4   67.81 us   65.30 us   75.91 us  flat = summary
        262,144       25%       1  267.97 us  263.25 us  275.31 us  flat = summary = ring
        943,719       90%       1  269.78 us  265.43 us  278.28 us  flat = summary

    flat never wins; it ties at 1.6% to 90%
    summary wins at 0.20% to 0.78%; it ties at 1.6% to 90%
    ring wins at 0.00038% to 0.098%; it ties at 3.1%, 25% to 50%

Only the harvest is timed, and not the writes before it. `--ring-slots N` sets the ring's size, and
`--time 1s` spends longer on each figure, which gets 100 ms by default. That's most of a run's time.

A large harvest is shared among all the cores: the flat bitmap's from 16 GiB of memory, and the
others' from about 33,000 dirty words. Set `STET_CORES=1` to compare the trackers on one core.

## Traces
A trace is text. It begins with `pages N`, the size of memory, which can be up to 2^32 pages. Then
comes the page number of each write, counted from 0, one to a line. The line `harvest` ends each
pass, and `#` starts a comment.

    printf '%s\n' 'pages 1000' 70 3 70 harvest 999 harvest > tmp/small.trace
    tmp/harvest replay tmp/small.trace --tracker ring   # prints "3 70", and then "999"

    tmp/harvest generate --pages 262144 --seed 7 > tmp/sweep.trace
    tmp/harvest bench tmp/sweep.trace

`bench` takes any number of traces, and `-` is standard input. The exit code is 2 for a bad option
or trace, and 3 if the output couldn't be written. A closed pipe, as after `| head`, ends the
command quietly with 141.

## What's proved
**The trackers,** at any size, and including their vector code and their work on other cores:
- Marking writes makes just those pages dirty, and a new tracker has none.
- A harvest returns just the dirty pages, sorted and with no duplicates, and clears exactly those. So
  all three trackers return the same lists.
- A summary bit is set exactly when its word is nonzero, before and after every call.
- The summary scan and the flat scan give the same list as the plain bit-by-bit scan.

**The parser.** However the lines after the header come in blocks, it passes on just the writes and
harvests that they spell, in order, and no page that's outside memory. It refuses a trace exactly
when a line is bad or the trace is unfinished, with the right reason and line number.
src/grammar.stet is the format that it's held to. Reading the header, and cutting a file into blocks
of whole lines that arrive in order, are only tested.

**`replay`** makes a line for each pass, with just the pages that it wrote, in order and in decimal,
whichever tracker it uses. That each piece of that text then goes to standard output, once, is only
tested.

**`bench`:**
- Each timed harvest starts from a tracker that's as its pass's writes would leave a clean one: the
  same bits, and for a ring the same entries in the same order, overflowed or not. Only the slot at
  which those entries begin may differ.
- Each pass's count of dirty pages is right.
- A tracker only wins if it was clearly faster than both of the others, and neither has a lower
  median. It does win if it has the lowest median and clearly beats both. It only loses if another
  was clearly faster, and it does lose if that one has the lowest median. "Clearly" rests on the
  timing library's comparison of the rounds. That it rules out chance is only tested.

**Panics.** No index, conversion or sum in the program can fail, apart from counters that would have
to pass 2^63. Parsing a block, marking, harvesting, recording a pass and making `replay`'s text
always end, and don't panic. The other claims are about calls that return, and none covers running
out of memory. All of them take the standard library's word for what it does.

## What's only tested or checked
These have tests, and no claim that their answers are right:
- Reading a trace's header, cutting its file into blocks, and joining several files for `bench`.
- Generating the sweep, and printing it. Handing `replay`'s text to standard output.
- Grouping passes by density, giving each time to the right tracker and row, and laying out the
  report with its winners.
- That the parser's fast path takes ordinary lines, and that the summary scan is faster than the
  flat one on a sparse memory. The proofs say nothing about speed.

The program checks these as it runs, and panics if one is false. That no valid trace can make one
false is only tested.
- A trace has fewer than 2^56 lines.
- Each block was parsed for its own trace's size of memory.
- The timer sets up passes that it was given, for the trackers that they were recorded for. It
  harvests a tracker after setting it up and before doing that again, and reports each case once.
- A row's mean count fits in an integer, and its density in 100 decimal places.

Before it times anything, `bench` also checks each tracker's harvest of each pass against a separate
record of the pages that were written. That's proved to pass, so it only guards against the compiler
and the machine.
