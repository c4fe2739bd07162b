// A fixed ring of page numbers, which logs every write. Once it's full, each write pushes the
// oldest entry out into a summary bitmap. A harvest only reads that bitmap if this has happened.
must only panic explicitly

import ./bitmap { Page, PageCount, all_fit, is_ascending, words_for }
import ./distinct
import ./packed { Packed, listed }
import ./summary { Summary }

pub type SlotCount = Int where 1 <= it <= bitmap.max_pages

pub type Ring {
  pub readonly page_count: PageCount,
  pub readonly slot_count: SlotCount,
  slots: List<Page> = [],  // those that are in use
  oldest: Size = 0,
  has_overflowed: Bool = false,
  overflow: Summary? = none,  // made the first time that it's needed, and then kept
}
  claim @slots.size <= @slot_count and @oldest < @slot_count
  claim @oldest == 0 or @slots.size == @slot_count
  claim all_fit(@slots, words_for(@page_count))
  claim if @overflow is some(bits) {
    bits.words.size == words_for(@page_count)
  } else {
    not @has_overflowed
  }
  claim @has_overflowed or every page: Page { not @has_spilled(page) }
  claim every method {
    @page_count == old @page_count and @slot_count == old @slot_count
  }

pub fn Ring.new(page_count: PageCount, slot_count: SlotCount) -> Ring {
  claim every page: Page { not result.is_dirty(page) }
  claim result.page_count == page_count and result.slot_count == slot_count

  Ring { page_count, slot_count }
}

pub spec fn Ring.word_count(self) -> Int { words_for(@page_count) }

spec fn Ring.has_spilled(self, page: Page) -> Bool {
  @overflow is some(bits) and bits.is_dirty(page)
}

pub spec fn Ring.is_dirty(self, page: Page) -> Bool { @slots.has(page) or @has_spilled(page) }

pub fn Ring.mark_all(edit self, writes: [Page]) {
  proved require all_fit(writes, @word_count())
  claim every page: Page {
    @is_dirty(page) == ((old self).is_dirty(page) or writes.has(page))
  }

  fitting = min(writes.size, @slot_count - @slots.size)
  @slots.extend(writes[..fitting])
  if fitting == writes.size { return }

  @start_overflow()
  edit overflow = @overflow else never

  // All but the last ringful would be pushed out again before this call ends.
  first_kept = max(fitting, writes.size - @slot_count)
  overflow.mark_all(writes[fitting..first_kept])
  for page in writes[first_kept..] {
    overflow.mark(replace(edit @slots[@oldest], page))
    @oldest = if @oldest + 1 == @slot_count { 0 } else { @oldest + 1 }
  }
}

// Puts pages straight into the bitmap, as if they'd been pushed out of the ring.
pub fn Ring.mark_packed(edit self, pages: Packed) {
  proved require pages.is_below(@word_count())
  claim every page: Page {
    @is_dirty(page) == ((old self).is_dirty(page) or pages.has(page))
  }

  if pages.words.is_empty() { return }
  @start_overflow()
  edit overflow = @overflow else never
  overflow.mark_packed(pages)
}

fn Ring.start_overflow(edit self) {
  @has_overflowed = true
  if @overflow is none { @overflow = Summary(@page_count) }
}

// Replaces what `pages` holds with the dirty pages.
pub fn Ring.harvest(edit self, edit pages: List<Page>) {
  claim is_ascending(pages)
  claim every page: Page { pages.has(page) == (old self).is_dirty(page) }
  claim every page: Page {
    @is_dirty(page) == ((old self).is_dirty(page) and not pages.has(page))
  }

  if @has_overflowed and edit @overflow is some(overflow) {
    overflow.mark_all(@slots)
    overflow.harvest(edit pages)
  } else {
    distinct.sort_into(edit @slots, edit pages)
  }

  @empty_slots()
}

// A harvest that leaves its pages packed.
pub fn Ring.harvest_packed(edit self) -> List<Packed> {
  claim is_ascending(listed(result))
  claim every page: Page { listed(result).has(page) == (old self).is_dirty(page) }
  claim every page: Page { not @is_dirty(page) }
  claim every part in result { part.is_below(@word_count()) }

  if not @has_overflowed {
    var pages = List<Page>()
    @harvest(edit pages)
    only = Packed.of(pages)
    prove listed([only]) == pages
    return [only]
  }

  edit overflow = @overflow else never
  overflow.mark_all(@slots)
  parts = overflow.harvest_packed()
  @empty_slots()
  parts
}

// Empties the ring. Returns the pages that it had pushed out, and its entries from the oldest on.
pub fn Ring.take_contents(edit self) -> (List<Packed>, List<Page>) {
  spilled = if @has_overflowed and edit @overflow is some(bits) {
    bits.harvest_packed()
  } else {
    []
  }

  entries = @slots[@oldest..] + @slots[..@oldest]
  @empty_slots()
  (spilled, entries)
}

inline fn Ring.empty_slots(edit self) {
  proved require every page: Page { not @has_spilled(page) }

  @slots.clear()
  @oldest = 0
  @has_overflowed = false
}
