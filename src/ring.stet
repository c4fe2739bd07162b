// A fixed ring of page numbers, which logs every write. Once it's full, each write pushes the
// oldest entry out into a flat bitmap. A harvest only reads that bitmap if this has happened.
import sorted/numbers
import ./bitmap { Page, PageCount, is_ascending }
import ./flat { Flat }

pub type SlotCount = Int where 1 <= it <= bitmap.max_pages

pub type Ring { slots: List<Page>, next_slot: Size, has_overflowed: Bool, overflow: Flat }
  claim @slots.size > 0 and @next_slot <= @slots.size
  claim @has_overflowed or every page: Page { not @overflow.is_dirty(page) }

pub fn Ring.new(page_count: PageCount, slot_count: SlotCount) -> Ring {
  claim every page: Page { not result.is_dirty(page) }

  Ring {
    slots: List.filled(slot_count, Page(0)),
    next_slot: 0,
    has_overflowed: false,
    overflow: Flat(page_count),
  }
}

pub spec fn Ring.is_dirty(self, page: Page) -> Bool {
  if @has_overflowed {
    @slots.has(page) or @overflow.is_dirty(page)
  } else {
    @slots[..@next_slot].has(page)
  }
}

pub fn Ring.mark(edit self, page: Page) {
  // The page may have to go into the bitmap later.
  require page / 64 < @overflow.words.size
  claim every other: Page {
    @is_dirty(other) == ((old self).is_dirty(other) or other == page)
  }

  if @next_slot == @slots.size {
    @next_slot = 0
    @has_overflowed = true
  }

  if @has_overflowed { @overflow.mark(@slots[@next_slot]) }
  @slots[@next_slot] = page
  @next_slot += 1
}

// Replaces what `pages` holds with the dirty pages.
pub fn Ring.harvest(edit self, edit pages: List<Page>) {
  claim is_ascending(pages)
  claim every page: Page { pages.has(page) == (old self).is_dirty(page) }
  claim every page: Page {
    @is_dirty(page) == ((old self).is_dirty(page) and not pages.has(page))
  }

  if @has_overflowed {
    @overflow.mark_all(@slots)
    @overflow.harvest(edit pages)
  } else {
    pages.clear()
    pages.extend(@slots[..@next_slot])
    numbers.sort_u32s(edit pages)
    pages.dedup()
  }

  @next_slot = 0
  @has_overflowed = false
}
