# Bitmap harvest benchmark
A snapshot tool for a virtual machine keeps *harvesting* the pages that were written since its last
pass. This command times that harvest with three trackers, and reports the density of dirty pages at
which each one wins.

| Tracker | Keeps | A harvest |
|-|-|-|
| flat | a bit for each page | reads every word |
| summary | the same, and a summary word for each 64 words | reads the summary, and skips the empty words |
| ring | a fixed ring of page numbers, whose oldest entries overflow into a flat bitmap | sorts the ring, or scans the bitmap if the ring overflowed |

## Running it
    stet build -o tmp/harvest
    tmp/harvest bench

That takes a few seconds, on a generated trace for 4 GiB of memory. Here are some rows from one run
on a Xeon with AVX-512. An `=` is a tie. At high densities nearly all the time goes on writing out
page numbers, so the trackers finish close together, and the ties move from run to run.

    Median time of one harvest, with 1,048,576 pages of memory and a ring of 4,096 slots

    dirty pages   density  passes       flat    summary       ring  fastest
              4  0.00038%      32    2.76 us    0.24 us    0.09 us  ring
             64   0.0061%      32    2.59 us    0.75 us    0.32 us  ring
            512    0.049%      32    5.96 us    4.11 us    2.84 us  ring
          2,048     0.20%      32   11.25 us    8.29 us   15.52 us  summary
         16,384      1.6%       4   79.57 us   75.67 us   87.87 us  flat = summary
        131,072       13%       1  286.29 us  278.33 us  297.58 us  flat = summary = ring
        943,719       90%       1  319.79 us  303.85 us  328.51 us  flat = summary = ring

    flat never wins; it ties at 0.39% to 90%
    summary wins at 0.098% to 0.20%; it ties at 0.39% to 90%
    ring wins at 0.00038% to 0.049%; it ties at 0.78%, 3.1%, 13%, 50% to 90%

Only the harvest is timed, and not the writes before it. `--ring-slots N` sets the ring's size, and
`--time 1s` spends longer on each figure.

## Traces
A trace is text. It begins with `pages N`, the size of memory, which can be up to 2^32 pages. Then
comes the page number of each write, counted from 0, one to a line. The line `harvest` ends each
pass, and `#` starts a comment.

    printf '%s\n' 'pages 1000' 70 3 70 harvest 999 harvest > tmp/small.trace
    tmp/harvest replay tmp/small.trace --tracker ring   # prints "3 70", and then "999"

    tmp/harvest generate --pages 262144 --seed 7 > tmp/sweep.trace
    tmp/harvest bench tmp/sweep.trace

`bench` takes any number of traces, and `-` is standard input. The exit code is 2 for a bad option
or trace, and 3 if the output couldn't be written.

## What's proved
- Replaying any trace through any tracker gives, for each pass, just the pages that it wrote, sorted
  and with no duplicates. So all three trackers return the same lists.
- A harvest clears exactly the pages that it returned, and makes no other page dirty.
- A summary bit is set exactly when its word is nonzero.
- The summary scan, which skips empty words, gives the same list as a plain bit-by-bit scan. So does
  the flat bitmap's vectorized scan.
- A trace that's accepted has no page outside its memory.

These hold for every call that returns. That the trackers never panic on a valid trace is only
tested, up to the largest memory.

## What's only tested or checked
- Reading and printing traces and harvests, generating the sweep, grouping passes by density, picking
  the winners and laying out the report are tested.
- Before it times anything, `bench` also checks each tracker's harvests against a sort of the writes.
