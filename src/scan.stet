// The fast scans. Each empties a bitmap into a list, and is proved to give the plain scan's list by
// following that scan's run. They differ only in how they find the nonzero words of a group.
part proofs/scan

import masks
import cpu/simd512
import ./bitmap { Page, is_whole_groups, plain_scan }
import ./unpack { word_pages }

// Reads every word.
pub simd fn drain_flat(edit words: [u64], edit pages: List<Page>) {
  proved require is_whole_groups(words)
  claim pages == plain_scan(old words)
  claim every word in words { word == 0 }

  simd512.enable()
  pages.clear()
  for group in 0..words.size / 64 {
    invariant pages == plain_scan.given(old words).after(group * 64 * 64).pages
    invariant is_drained_below(words, old words, group * 64)

    edit block = words[group * 64..group * 64 + 64]
    proof plain_run_over_group(old words, group)
    nonzero = masks.bitmask_x64(index => block[index] != 0)
    drain_group(edit block, nonzero, group * 64 * 64, edit pages)
  }
}

// Each word has a bit in the summary, which is set exactly when that word is nonzero.
pub spec fn summarizes(summary: [u64], words: [u64]) -> Bool {
  summary.size * 64 == words.size and every group in 0..summary.size {
    every index in 0..64 {
      has_bit(summary[group], index) == (words[group * 64 + index] != 0)
    }
  }
}

// Reads the summary, and skips the empty words without touching them.
pub simd fn drain_with_summary(edit words: [u64], edit summary: [u64], edit pages: List<Page>) {
  proved require is_whole_groups(words), summarizes(summary, words)
  claim pages == plain_scan(old words)
  claim every word in words { word == 0 }
  claim every word in summary { word == 0 }

  simd512.enable()
  pages.clear()
  var from: Size = 0
  loop {
    invariant pages == plain_scan.given(old words).after(from * 64 * 64).pages
    invariant is_drained_below(words, old words, from * 64)
    invariant is_drained_below(summary, old summary, from)

    group = from + (summary[from..].find_where(word => word != 0) else summary.size - from)
    proof plain_run_over_empty_groups(old words, old summary, from, group)
    if group == summary.size { return }

    edit block = words[group * 64..group * 64 + 64]
    proof plain_run_over_group(old words, group)
    drain_group(edit block, summary[group], group * 64 * 64, edit pages)
    summary[group] = 0
    from = group + 1
  }
}

// Visits just the words that have a bit in `nonzero`.
inline fn drain_group(edit block: [u64], nonzero: u64, first_page: Int, edit pages: List<Page>) {
  require block.size == 64, 0 <= first_page <= bitmap.max_pages - 64 * 64
  proved require every index in 0..64 { has_bit(nonzero, index) == (block[index] != 0) }
  claim pages == old pages + group_pages(old block, first_page, 64)
  claim every word in block { word == 0 }

  // Where few words are dirty, nearly all of them have one bit, so a test for that is well
  // predicted. Elsewhere it costs more than it saves.
  is_scattered = nonzero.count_ones() <= 20

  var rest = nonzero
  spec var from = 0
  while rest != 0 {
    invariant 0 <= from <= 64
    invariant every index in 0..64 {
      has_bit(rest, index) == (index >= from and has_bit(nonzero, index))
    }

    invariant is_drained_below(block, old block, from)

    invariant pages == old pages + group_pages(old block, first_page, from)

    index = masks.first_set_bit(rest)
    proof empty_words_add_nothing(old block, first_page, from, index)
    word = block[index]
    if is_scattered and word.count_ones() == 1 {
      unpack.append_only_page(edit pages, word, first_page + index * 64)
    } else {
      unpack.append_pages(edit pages, word, first_page + index * 64)
    }

    block[index] = 0
    rest = masks.clear_first_set_bit(rest)
    spec from = index + 1
  }

  proof empty_words_add_nothing(old block, first_page, from, 64)
}
