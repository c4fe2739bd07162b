// A set of pages, kept as the nonzero words of its bitmap. Where dirty pages have dirty neighbors,
// that takes a small part of the memory that their numbers would.
import parallel
import ./bitmap { Page }
import ./unpack

// `indexes` says where each word belongs in the bitmap, and is ascending. A few words may be zero.
// `page_count` is the number of set bits.
pub data Packed { indexes: List<u32> = [], words: List<u64> = [], page_count: Size = 0 }
  where indexes.size == words.size

// The pages have to be ascending.
pub fn Packed.of(pages: [Page]) -> Packed {
  var count: Size = min(pages.size, 1)
  for at in 1..pages.size { count += Int(pages[at] / 64 != pages[at - 1] / 64) }

  // Where a word ends is hard to predict, so each page stores its word as it stands so far.
  var indexes = List.filled(count, u32(0)), words = List.filled(count, u64(0))
  var last: Size = 0, index = (pages.first() else 0) / 64, word: u64 = 0
  for page in pages {
    is_new = page / 64 != index
    last += Int(is_new)
    index = page / 64
    word = (word & (u64(is_new) -% 1)) | (u64(1) << Int(page % 64))
    indexes[last] = index
    words[last] = word
  }

  Packed { indexes, words, page_count: pages.size }
}

fn Packed.fill(self, edit pages: [Page]) { unpack.fill(@indexes, @words, edit pages) }

// Unpacking a word takes about as long as storing this many pages.
const pages_per_word_of_work = 8
const min_shared_words = 1 << 14

// Replaces what `pages` holds with the pages of each part in turn.
pub fn list_all(parts: [Packed], edit pages: List<Page>) {
  if parts is [only] {
    resize(edit pages, only.page_count)
    return only.fill(edit pages)
  }

  var bounds = List.filled(parts.size + 1, 0)
  for index, part in parts { bounds[index + 1] = bounds[index] + part.page_count }
  resize(edit pages, bounds[parts.size])

  if parts.sum(part => part.words.size) + pages.size / pages_per_word_of_work < min_shared_words {
    for index, part in parts { part.fill(edit pages[bounds[index]..bounds[index + 1]]) }
  } else {
    parallel.parts(edit pages, bounds, (index, edit room) => parts[index].fill(edit room))
  }
}

// What the list held doesn't matter. So one that has to grow a lot is replaced, which saves moving
// its items, and leaves its new memory for all the cores to map.
inline fn resize(edit pages: List<Page>, size: Size) {
  if size - pages.size > 1 << 18 {
    pages = []
    pages = List.filled(size, Page(0))
  }

  pages.grow_to(size, 0)
  pages.truncate(size)
}
