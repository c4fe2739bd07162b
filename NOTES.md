# Notes

## Open questions about the spec
- **Where do recorded traces come from?** The spec gives no format and no recordings. So a trace is
  a text file in a format of our own, and the program can generate one.
- **Can a harvest be partial?** "Leaves every other bit unchanged" would allow for one, but the spec
  only describes taking all that was written since the last pass. So a harvest takes every dirty
  page, and the other bits are the clear ones, which stay clear.
- **Does a page that's written twice take two slots of the ring?** Here it does, since finding the
  repeat would need a bitmap lookup on every write. A trace with a few very hot pages can therefore
  overflow the ring at a low density.

## Rules that must always hold
1. No written page is missed, and no other page is returned.
2. All three trackers return the same sorted, duplicate-free list of pages for every trace.
3. A harvest clears exactly the bits that it returned, and leaves every other bit unchanged.
4. A summary bit is set exactly when its word is nonzero.
5. The summary scan, which skips empty words, gives the same list as a plain bit-by-bit scan.
6. A tracker is only named as the winner if it was clearly faster than the others.
