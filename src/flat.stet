// The flat bitmap: one bit for each page. A harvest reads all of it, however little is dirty.
import ./bitmap { Page, PageCount, is_ascending, is_set, is_whole_groups }
import ./packed { Packed }
import ./scan

pub type Flat { pub readonly words: List<u64> }
  claim is_whole_groups(@words)

pub fn Flat.new(page_count: PageCount) -> Flat {
  claim every page: Page { not result.is_dirty(page) }

  Flat { words: bitmap.new(page_count) }
}

pub spec fn Flat.is_dirty(self, page: Page) -> Bool { is_set(@words, page) }

pub fn Flat.mark(edit self, page: Page) {
  claim every other: Page {
    @is_dirty(other) == ((old self).is_dirty(other) or other == page)
  }

  bitmap.set(edit @words, page)
}

pub simd fn Flat.mark_all(edit self, writes: [Page]) {
  claim every page: Page {
    @is_dirty(page) == ((old self).is_dirty(page) or writes.has(page))
  }

  for at, write in writes {
    bitmap.prefetch_ahead(@words, writes, at)
    @mark(write)
  }
}

pub fn Flat.mark_packed(edit self, pages: Packed) {
  for at, word in pages.words { @words[pages.indexes[at]] |= word }
}

// A harvest that leaves its pages packed.
pub fn Flat.harvest_packed(edit self) -> List<Packed> { scan.take_flat(edit @words) }

// Replaces what `pages` holds with the dirty pages.
pub fn Flat.harvest(edit self, edit pages: List<Page>) {
  tested claim is_ascending(pages)
  tested claim every page: Page { pages.has(page) == (old self).is_dirty(page) }
  tested claim every page: Page {
    @is_dirty(page) == ((old self).is_dirty(page) and not pages.has(page))
  }

  scan.drain_flat(edit @words, edit pages)
}
