// A set of pages, kept as the nonzero words of its bitmap. Where dirty pages have dirty neighbors,
// that takes a small part of the memory that their numbers would.
import ./bitmap { Page }
import ./unpack

// `indexes` says where each word belongs in the bitmap, and is ascending.
pub data Packed { indexes: List<u32> = [], words: List<u64> = [] } where indexes.size == words.size

// The pages have to be ascending.
pub fn Packed.of(pages: [Page]) -> Packed {
  var count: Size = min(pages.size, 1)
  for at in 1..pages.size { count += Int(pages[at] / 64 != pages[at - 1] / 64) }

  // Where a word ends is hard to predict, so each page stores its word as it stands so far.
  var indexes = List.filled(count, u32(0)), words = List.filled(count, u64(0))
  var last: Size = 0, index = (pages.first() else 0) / 64, word: u64 = 0
  for page in pages {
    is_new = page / 64 != index
    last += Int(is_new)
    index = page / 64
    word = (word & (u64(is_new) -% 1)) | (u64(1) << Int(page % 64))
    indexes[last] = index
    words[last] = word
  }

  Packed { indexes, words }
}

pub simd fn Packed.pages(self) -> List<Page> {
  var pages = List<Page>()
  pages.reserve(@words.sum(word => word.count_ones()) + 8)
  for at, word in @words {
    unpack.append_pages(edit pages, word, Int(@indexes[at]) * 64)
  }

  pages
}
