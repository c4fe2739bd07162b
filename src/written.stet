// The check that `bench` makes of every harvest before it times any: a second record of the dirty
// pages. It's apart from the trackers on purpose, and mustn't share their code, or one slip could
// change both.
part proofs/written

import parallel
import ./bitmap { Page, PageCount, is_ascending }
import ./history { harvest_of, left_by, moved_by, taken_by }
import ./portions { Circuit, Portion, Request }

// The pages that were written and haven't been harvested, and how many there are.
pub type Written {
  pub readonly bits: List<u32>,
  pub readonly count: Size = 0,
  pub readonly writes: ProofOnly<List<Page>> = proof_only([]),
}
  claim has_bits_of(@bits, @writes) and @count == harvest_of(@writes).size
  claim every method { @bits.size == old @bits.size }

pub fn Written.new(page_count: PageCount) -> Written {
  claim result.writes == [] and result.bits.size * 32 >= page_count

  Written { bits: List.filled(page_count.ceil_div(32), u32(0)) }
}

pub simd fn Written.add(edit self, writes: [Page]) {
  proved require every page in writes { page < @bits.size * 32 }
  claim @writes == old @writes + writes

  var added: Size = 0
  for at, page in writes {
    invariant @count + added == harvest_of(@writes + writes[..at]).size

    proof history.one_more_write(@writes + writes[..at], page)
    proof sets_one_more(@bits, @writes + writes[..at], page)
    if writes.get(at + bitmap.prefetch_distance) is some(ahead) { @bits.prefetch(ahead / 32) }
    edit word = @bits[page / 32]
    added += Int((~word >> Int(page % 32)) & 1)
    word |= u32(1) << Int(page % 32)
  }

  @count += added
  @writes = proof_only(@writes + writes)
}

// What a harvest has to return. A plain one's pages aren't listed, since they may be most of
// memory. They're all that's written, and stay so until the harvest is finished.
pub data Answer { count: Size, pages: List<Page>? }

pub spec fn Written.due(self, answer: Answer) -> [Int] {
  if answer.pages is some(pages) { pages } else { harvest_of(@writes) }
}

pub spec fn Written.left(self, answer: Answer) -> [Page] {
  if answer.pages is none { [] } else { @writes }
}

pub fn Written.start_harvest(edit self, request: Request?, edit place: Page) -> Answer {
  proved require if request is some(:portion(portion)) { portion.last < @bits.size * 32 }
  proved require if request is some(:next(circuit)) {
    place < circuit.page_count <= @bits.size * 32
      and every page in @writes { page < circuit.page_count }
  }

  claim @due(result) == taken_by(old @writes, request, old place)
  claim result.count == @due(result).size
  claim @left(result) == left_by(old @writes, request, old place)
  claim place == moved_by(old @writes, request, old place)

  pages = match request {
    none => return Answer { count: @count, pages: none }
    some(:portion(portion)) => @remove(portion)
    some(:next(circuit)) => @remove_next(circuit, edit place)
  }

  Answer { count: pages.size, pages }
}

pub fn Written.accepts(self, answer: Answer, pages: [Page]) -> Bool {
  proved require every page in pages { page < @bits.size * 32 }
  claim if pages == @due(answer) { result }

  if answer.pages is some(expected) { pages == expected } else { @matches(pages) }
}

// `pages` is a list that it accepted.
pub fn Written.finish_harvest(edit self, answer: Answer, pages: [Page]) {
  proved require pages == @due(answer)
  claim @writes == (old self).left(answer)

  if answer.pages is none { @clear(pages) }
}

const pages_per_job = 1 << 16

// Whether these are the written pages, in order. If they ascend they're all different, and so with
// the right count none can be missing.
fn Written.matches(self, pages: [Page]) -> Bool {
  proved require every page in pages { page < @bits.size * 32 }
  claim if pages == harvest_of(@writes) { result }

  pages.size == @count
    and parallel
      .filled_by(pages.size.ceil_div(pages_per_job), job => {
        // Each job begins with the last page of the one before.
        start = job * pages_per_job
        @has_ascending(pages[max(start - 1, 0)..min(start + pages_per_job, pages.size)])
      })
      .all(is_right => is_right)
}

simd fn Written.has_ascending(self, pages: [Page]) -> Bool {
  proved require every page in pages { page < @bits.size * 32 }
  claim if is_ascending(pages) and every page in pages { @writes.has(page) } { result }

  var is_in_order = true, found: u32 = 1
  for at in 1..pages.size { is_in_order &= pages[at - 1] < pages[at] }

  for page in pages { found &= @bits[page / 32] >> Int(page % 32) }

  is_in_order and found == 1
}

fn Written.clear(edit self, pages: [Page]) {
  proved require pages == harvest_of(@writes)
  claim @writes == []

  if pages.size > @bits.size / 8 {
    @bits.fill(0)
  } else {
    for done, page in pages {
      invariant every index in 0..@bits.size {
        @bits[index] == 0 or @bits[index] == (old @bits)[index]
      }

      invariant every at in 0..done { @bits[pages[at] / 32] == 0 }

      @bits[page / 32] = 0
    }
  }

  @writes = proof_only([])
  @count = 0
}

const skipped_words = 128

inline fn is_all_zero(words: [u32]) -> Bool {
  claim result == every word in words { word == 0 }

  var merged: u32 = 0
  for word in words { merged |= word }
  merged == 0
}

// A partial harvest, made a page at a time.
simd fn Written.remove(edit self, portion: Portion) -> List<Page> {
  proved require portion.last < @bits.size * 32
  claim result == history.portion_of(old @writes, portion)
  claim is_ascending(result) and result.size <= portion.limit
  claim every page: Page {
    result.has(page) == ((old @writes).has(page) and portion.reaches(result, page))
  }

  claim @writes == history.without(old @writes, result)

  var pages = List<Page>(), page: Int = portion.first
  while page <= portion.last and pages.size < portion.limit {
    invariant portion.first <= page and is_ascending(pages) and pages.size <= portion.limit
    invariant every other: Page {
      pages.has(other) == (@writes.has(other) and other < page and portion.reaches(pages, other))
    }

    invariant @bits.size == old @bits.size and has_bits_of(@bits, history.without(@writes, pages))
    decreases portion.last + 1 - page

    // Each harvest of a backlog has to get past all that the earlier ones emptied.
    if is_all_zero(@bits[page / 32..].first_items(skipped_words)) {
      page = (page / 32 + skipped_words) * 32
      continue
    }

    edit word = @bits[page / 32]
    if (word >> (page % 32)) & 1 == 1 {
      word ^= u32(1) << (page % 32)
      pages.push(Page(page))
    }

    page = if word == 0 { page / 32 * 32 + 32 } else { page + 1 }
  }

  proof history.only_one_portion(pages, @writes, portion)
  proof history.counts_without(@writes, pages)
  @count -= pages.size
  @writes = proof_only(history.without(@writes, pages))
  pages
}

fn Written.remove_next(edit self, circuit: Circuit, edit place: Page) -> List<Page> {
  proved require place < circuit.page_count <= @bits.size * 32
  proved require every page in @writes { page < circuit.page_count }
  spec request = Request.next(circuit)
  claim result == taken_by(old @writes, request, old place)
  claim @writes == left_by(old @writes, request, old place)
  claim place == moved_by(old @writes, request, old place)

  end = Page(circuit.page_count - 1)
  upper = @remove(Portion { first: place, last: end, limit: circuit.limit })
  room = circuit.limit - upper.size
  lower = if place > 0 and room > 0 {
    @remove(Portion { first: 0, last: place - 1, limit: room })
  } else {
    []
  }

  if (lower.last() else upper.last()) is some(last) {
    place = if last == end { 0 } else { last + 1 }
  }

  proof history.without_both(old @writes, lower, upper)
  proof history.only_one_answer(lower + upper, old @writes, request, old place, place)
  lower + upper
}
