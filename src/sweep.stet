// Generates a trace whose passes go from a handful of dirty pages to most of memory, and prints it
// or tells it to a listener.
import random
import ./bitmap { Page, PageCount }
import ./decimal
import ./history
import ./listeners { Listener }

// The generated trace, which has only plain harvests. Each pass holds the writes between two of
// them, in the order that they happened.
pub data Sweep { page_count: PageCount, passes: List<List<Page>> }

pub fn generate(page_count: PageCount, seed: Int) -> Sweep {
  claim result.page_count == page_count
  claim every writes in result.passes {
    every page in writes { page < page_count }
  }

  var rng = random.new(seed), passes = List<List<Page>>()
  for dirty_count in dirty_counts(page_count) {
    for _ in 0..pass_count(dirty_count) {
      passes.push(random_pass(edit rng, page_count, dirty_count))
    }
  }

  Sweep { page_count, passes }
}

// 4, 8, 16 and so on, and last 90% of memory.
fn dirty_counts(page_count: PageCount) -> List<PageCount> {
  most = (page_count * 9).ceil_div(10)
  var counts = List<PageCount>(), count = 4
  while count < most {
    counts.push(count)
    count *= 2
  }

  counts + [most]
}

// If a short pass were timed over and over, the processor would learn its branches. So a low
// density gets many different passes.
fn pass_count(dirty_count: PageCount) -> Int { min(32, (1 << 16).ceil_div(dirty_count)) }

// Writes to exactly `dirty_count` pages, spread evenly. A fifth of the writes are repeats.
fn random_pass(edit rng: random.Rng, page_count: PageCount, dirty_count: PageCount) -> List<Page> {
  require dirty_count <= page_count
  claim every page in result { page < page_count }

  var is_chosen = List.filled(page_count, false), writes = List<Page>()
  while writes.size < dirty_count {
    page = rng.below(page_count)
    if not replace(edit is_chosen[page], true) { writes.push(Page(page)) }
  }

  for _ in 0..dirty_count / 4 { writes.push(writes[rng.below(dirty_count)]) }
  rng.shuffle(edit writes)
  writes
}

spec fn Sweep.plain_passes(self) -> [history.Pass] {
  @passes.map(writes => history.Pass { writes, request: none })
}

pub fn Sweep.tell<L: Listener>(self, edit listener: L) {
  proved require listener.page_count() == @page_count
  proved require every writes in @passes {
    every page in writes { page < @page_count }
  }

  claim listener.history() == (old listener).history().with_passes(@plain_passes())

  for done, writes in @passes {
    invariant listener.history() == (old listener).history().with_passes(@plain_passes()[..done])

    listener.add_writes(writes)
    listener.end_pass(none)
  }
}

// With a limit, each pass ends with just enough partial harvests to take all of its pages.
pub fn Sweep.write<E>(self, add: fn([u8]) fails E, limit: PageCount? = none) fails E {
  proved require every writes in @passes {
    every page in writes { page < @page_count }
  }

  add("pages {@page_count}\n")
  var text = List<u8>()
  for writes in @passes {
    for piece in writes.chunks(1 << 14) {
      text.clear()
      decimal.append(edit text, piece, '\n')
      text.push('\n')
      add(text)
    }

    if limit is some(most) {
      line = "harvest limit {most}\n"
      for _ in 0..count_pages(writes, @page_count).ceil_div(most) { add(line) }
    } else {
      add("harvest\n")
    }
  }
}

fn count_pages(writes: [Page], page_count: PageCount) -> Int {
  proved require every page in writes { page < page_count }

  var words = bitmap.new(page_count)
  for page in writes { bitmap.set(edit words, page) }
  words.sum(word => word.count_ones())
}
