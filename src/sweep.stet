// Generates a trace whose passes go from a handful of dirty pages to most of memory.
import random
import ./bitmap { Page, PageCount }
import ./traces { Trace }

pub fn generate(page_count: PageCount, seed: Int) -> Trace {
  claim result.page_count == page_count
  claim every writes in result.passes {
    every page in writes { page < page_count }
  }

  var rng = random.new(seed), passes = List<List<Page>>()
  for dirty_count in dirty_counts(page_count) {
    for _ in 0..pass_count(dirty_count) {
      passes.push(random_pass(edit rng, page_count, dirty_count))
    }
  }

  Trace { page_count, passes }
}

// 4, 8, 16 and so on, and last 90% of memory.
fn dirty_counts(page_count: PageCount) -> List<PageCount> {
  most = (page_count * 9).ceil_div(10)
  var counts = List<PageCount>(), count = 4
  while count < most {
    counts.push(count)
    count *= 2
  }

  counts + [most]
}

// If a short pass were timed over and over, the processor would learn its branches. So a low
// density gets many different passes.
fn pass_count(dirty_count: PageCount) -> Int { min(32, (1 << 16).ceil_div(dirty_count)) }

// Writes to exactly `dirty_count` pages, spread evenly. A fifth of the writes are repeats.
fn random_pass(edit rng: random.Rng, page_count: PageCount, dirty_count: PageCount) -> List<Page> {
  require dirty_count <= page_count
  claim every page in result { page < page_count }

  var is_chosen = List.filled(page_count, false), writes = List<Page>()
  while writes.size < dirty_count {
    page = rng.below(page_count)
    if not replace(edit is_chosen[page], true) { writes.push(Page(page)) }
  }

  for _ in 0..dirty_count / 4 { writes.push(writes[rng.below(dirty_count)]) }
  rng.shuffle(edit writes)
  writes
}
