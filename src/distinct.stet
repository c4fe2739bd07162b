// Sorts the ring's entries, and drops the repeats.
part proofs/distinct

import cpu/simd512
import sorted/numbers
import ./bitmap { Page, PageCount, is_ascending }
import ./bits { rank }
import ./portions { Portion }
import ./unpack

// Replaces what `pages` holds with the entries, sorted and with no repeats.
pub fn sort_into(edit entries: [Page], edit pages: List<Page>) {
  claim is_ascending(pages)
  claim every page: Page { pages.has(page) == (old entries).has(page) }
  claim is_permutation(entries, old entries)

  numbers.sort_u32s(edit entries)
  pages.grow_to(entries.size, 0)
  count = copy_distinct(entries, edit pages)
  pages.truncate(count)
  proof keeps_one_of_each(entries, entries.size)
}

// A sort has a fixed cost, so it waits for at least this many entries.
const min_sorted = 256

// Replaces what `pages` holds with a portion of the entries, sorted and with no repeats.
//
// It doesn't sort them all. Once it has enough pages, it passes over any entry that's above those.
pub simd fn select_into(entries: [Page], portion: Portion, edit pages: List<Page>) {
  claim is_ascending(pages) and pages.size <= portion.limit
  claim every page: Page {
    pages.has(page) == (entries.has(page) and portion.reaches(pages, page))
  }

  simd512.enable()
  pages.clear()
  enough = max(2 * portion.limit, min_sorted)
  var found = List<Page>(), last = portion.last
  for at, entry in entries {
    invariant every page: Page {
      found.has(page) == (entries[..at].has(page) and portion.first <= page <= last)
    }

    invariant last == portion.last or (last < portion.last and pages.size == portion.limit)

    if not (portion.first <= entry <= last) { continue }
    found.push(entry)
    if found.size < enough { continue }
    keep_lowest(edit found, portion.limit, edit pages)
    found.clear()
    found.extend(pages)
    if pages.size == portion.limit { last = pages[pages.size - 1] }
  }

  keep_lowest(edit found, portion.limit, edit pages)
}

fn keep_lowest(edit entries: [Page], limit: PageCount, edit pages: List<Page>) {
  proved require is_ascending(pages), every page in pages { entries.has(page) }
  claim is_ascending(pages) and min(old pages.size, limit) <= pages.size <= limit
  claim every page: Page {
    pages.has(page)
      == ((old entries).has(page) and (pages.size < limit or page <= pages[limit - 1]))
  }

  sort_into(edit entries, edit pages)
  proof bits.fewer_pages(old pages, pages)
  pages.truncate(limit)
}

// Where a repeat comes is hard to predict. So this tests eight pages at once, and moves the new
// ones to the front of a row, whose other pages the next row covers.
simd fn copy_distinct(sorted: [Page], edit pages: [Page]) -> Size {
  require sorted.size <= pages.size
  claim result <= pages.size and pages[..result] == without_repeats(sorted, sorted.size)

  simd512.enable()
  if sorted.is_empty() { return 0 }
  pages[0] = sorted[0]
  var at: Size = 1, count: Size = 1
  while at + 8 <= sorted.size {
    invariant 1 <= count <= at <= sorted.size and pages[..count] == without_repeats(sorted, at)

    nine = sorted[at - 1..at + 8]
    is_new = unpack.lanes_where(k => nine[k + 1] != nine[k])
    order = unpack.set_bits_of_byte[is_new]
    var eight = [Page(0); 8], row = [Page(0); 8]
    for k in 0..8 { eight[k] = nine[k + 1] }
    for k in 0..8 { row[k] = eight[order[k]] }
    proof row_of_new_pages(sorted, at, is_new, row, 8)
    pages[count..count + 8].copy_from(row)
    count += is_new.count_ones()
    at += 8
  }

  for index in at..sorted.size {
    invariant count <= index and pages[..count] == without_repeats(sorted, index)

    pages[count] = sorted[index]
    count += Int(sorted[index] != sorted[index - 1])
  }

  count
}
