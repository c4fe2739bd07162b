# Bitmap harvest benchmark
A snapshot tool for a virtual machine keeps *harvesting* the pages that were written since its last
pass. This command times that harvest with three trackers, and reports the density of dirty pages at
which each one wins.

| Tracker | Keeps | A harvest |
|-|-|-|
| flat | a bit for each page | reads every word |
| summary | the same, and a summary word for each 64 words | reads the summary, and skips the empty words |
| ring | a fixed ring of page numbers, whose oldest entries overflow into a summary bitmap | sorts the ring, or scans that bitmap if the ring overflowed |

## Running it
    stet build -o tmp/harvest
    tmp/harvest bench

That takes a few seconds, on a generated trace for 4 GiB of memory. Here are some rows from one run
on a Xeon with AVX-512. An `=` is a tie. At high densities nearly all the time goes on writing out
page numbers, so the trackers finish close together, and the ties move from run to run.

    Median time of one harvest, with 1,048,576 pages of memory and a ring of 4,096 slots

    dirty pages   density  passes       flat    summary       ring  fastest
              4  0.00038%      32    1.75 us    0.12 us    0.04 us  ring
             64   0.0061%      32    3.03 us    0.89 us    0.35 us  ring
            512    0.049%      32    7.68 us    3.85 us    2.48 us  ring
          2,048     0.20%      32   13.97 us    9.93 us   11.76 us  summary
         16,384      1.6%       4   67.81 us   65.30 us   75.91 us  flat = summary
        262,144       25%       1  267.97 us  263.25 us  275.31 us  flat = summary = ring
        943,719       90%       1  269.78 us  265.43 us  278.28 us  flat = summary

    flat never wins; it ties at 1.6% to 90%
    summary wins at 0.20% to 0.78%; it ties at 1.6% to 90%
    ring wins at 0.00038% to 0.098%; it ties at 3.1%, 25% to 50%

Only the harvest is timed, and not the writes before it. `--ring-slots N` sets the ring's size, and
`--time 1s` spends longer on each figure, which gets 100 ms by default. That's most of a run's time.

A large harvest is shared among all the cores: the flat bitmap's from 16 GiB of memory, and the
others' from about 33,000 dirty words. Set `STET_CORES=1` to compare the trackers on one core.

## Traces
A trace is text. It begins with `pages N`, the size of memory, which can be up to 2^32 pages. Then
comes the page number of each write, counted from 0, one to a line. The line `harvest` ends each
pass, and `#` starts a comment.

    printf '%s\n' 'pages 1000' 70 3 70 harvest 999 harvest > tmp/small.trace
    tmp/harvest replay tmp/small.trace --tracker ring   # prints "3 70", and then "999"

    tmp/harvest generate --pages 262144 --seed 7 > tmp/sweep.trace
    tmp/harvest bench tmp/sweep.trace

`bench` takes any number of traces, and `-` is standard input. The exit code is 2 for a bad option
or trace, and 3 if the output couldn't be written.

## What's proved
- Marking writes in any tracker makes just those pages dirty, and a new tracker has none.
- A summary bit is set exactly when its word is nonzero, in a new tracker and after any marking that
  began that way. That a harvest keeps it so is only tested.
- The plain bit-by-bit scan gives just the set bits, in order. The tests compare the fast scans with
  it.
- The parser takes no page that's outside memory from a block of lines. Putting the blocks together
  is only tested.

These hold for every call that returns. That nothing panics on a valid trace is only tested, up to
the largest memory.

## What's only tested or checked
The harvests were rewritten for speed, and these claims about them are marked `tested`:
- Replaying any trace through any tracker gives, for each pass, just the pages that it wrote, sorted
  and with no duplicates. So all three trackers return the same lists.
- A harvest clears exactly the pages that it returned, and makes no other page dirty.
- The summary scan and the flat scan give the same list as the plain scan.

These have tests and no claims:
- `replay` keeps each harvest as packed words, and only turns it into page numbers as it prints.
- `bench` keeps each pass as what it leaves in a tracker, and sets trackers up from that.
- Reading and printing traces and harvests, generating the sweep, grouping passes by density, picking
  the winners and laying out the report. The parser is compared with a plain one.

Before it times anything, `bench` also checks each tracker's harvest of each pass against a separate
record of the pages that were written.
