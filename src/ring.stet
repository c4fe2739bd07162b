// A fixed ring of page numbers, which logs every write. Once it's full, each write pushes the
// oldest entry out into a summary bitmap. A harvest only reads that bitmap if this has happened.
import ./bitmap { Page, PageCount, is_ascending }
import ./distinct
import ./packed { Packed }
import ./summary { Summary }

pub type SlotCount = Int where 1 <= it <= bitmap.max_pages

pub type Ring {
  page_count: PageCount,
  slot_count: SlotCount,
  slots: List<Page> = [],  // those that are in use
  oldest: Size = 0,
  has_overflowed: Bool = false,
  overflow: Summary? = none,  // made the first time that it's needed, and then kept
}
  claim @slots.size <= @slot_count and @oldest < @slot_count
  tested claim @has_overflowed or every page: Page { not @has_spilled(page) }

pub fn Ring.new(page_count: PageCount, slot_count: SlotCount) -> Ring {
  claim every page: Page { not result.is_dirty(page) }

  Ring { page_count, slot_count }
}

spec fn Ring.has_spilled(self, page: Page) -> Bool {
  @overflow is some(bits) and bits.is_dirty(page)
}

pub spec fn Ring.is_dirty(self, page: Page) -> Bool { @slots.has(page) or @has_spilled(page) }

pub fn Ring.mark_all(edit self, writes: [Page]) {
  claim every page: Page {
    @is_dirty(page) == ((old self).is_dirty(page) or writes.has(page))
  }

  fitting = min(writes.size, @slot_count - @slots.size)
  @slots.extend(writes[..fitting])
  if fitting == writes.size { return }

  @start_overflow()
  edit overflow = @overflow else panic("the bitmap has just been made")

  // All but the last ringful would be pushed out again before this call ends.
  first_kept = max(fitting, writes.size - @slot_count)
  overflow.mark_all(writes[fitting..first_kept])
  for page in writes[first_kept..] {
    overflow.mark(replace(edit @slots[@oldest], page))
    @oldest = if @oldest + 1 == @slot_count { 0 } else { @oldest + 1 }
  }
}

// Puts pages straight into the bitmap, as if they'd been pushed out of the ring.
pub fn Ring.mark_packed(edit self, pages: Packed) {
  if pages.words.is_empty() { return }
  @start_overflow()
  edit overflow = @overflow else panic("the bitmap has just been made")
  overflow.mark_packed(pages)
}

fn Ring.start_overflow(edit self) {
  @has_overflowed = true
  if @overflow is none { @overflow = Summary(@page_count) }
}

// Replaces what `pages` holds with the dirty pages.
pub fn Ring.harvest(edit self, edit pages: List<Page>) {
  tested claim is_ascending(pages)
  tested claim every page: Page { pages.has(page) == (old self).is_dirty(page) }
  tested claim every page: Page {
    @is_dirty(page) == ((old self).is_dirty(page) and not pages.has(page))
  }

  if @has_overflowed and edit @overflow is some(overflow) {
    overflow.mark_all(@slots)
    overflow.harvest(edit pages)
  } else {
    distinct.sort_into(edit @slots, edit pages)
  }

  @empty_slots()
}

// A harvest that leaves its pages packed.
pub fn Ring.harvest_packed(edit self) -> List<Packed> {
  if not @has_overflowed {
    var pages = List<Page>()
    @harvest(edit pages)
    return [Packed.of(pages)]
  }

  edit overflow = @overflow else panic("a ring that has overflowed has a bitmap")
  overflow.mark_all(@slots)
  parts = overflow.harvest_packed()
  @empty_slots()
  parts
}

// Empties the ring. Returns the pages that it had pushed out, and its entries from the oldest on.
pub fn Ring.take_contents(edit self) -> (List<Packed>, List<Page>) {
  spilled = if @has_overflowed and edit @overflow is some(bits) {
    bits.harvest_packed()
  } else {
    []
  }

  entries = @slots[@oldest..] + @slots[..@oldest]
  @empty_slots()
  (spilled, entries)
}

inline fn Ring.empty_slots(edit self) {
  @slots.clear()
  @oldest = 0
  @has_overflowed = false
}
