part of scan

// The words below `end` have been cleared, and the rest haven't been touched.
spec fn is_drained_below(words: [u64], original: [u64], end: Int) -> Bool {
  words.size == original.size and every index in 0..words.size {
    words[index] == if index < end { 0 } else { original[index] }
  }
}

// The pages that a group's first `word_count` words stand for.
spec fn group_pages(block: [u64], first_page: Int, word_count: Int) -> [Int] {
  require word_count <= block.size

  if word_count <= 0 { return [] }
  index = word_count - 1
  group_pages(block, first_page, index) + word_pages(block[index], first_page + index * 64, 64)
}

proof fn empty_words_add_nothing(block: [u64], first_page: Int, from: Int, to: Int) {
  require 0 <= from <= to <= block.size, every index in from..to { block[index] == 0 }
  claim group_pages(block, first_page, to) == group_pages(block, first_page, from)

  if from < to { empty_words_add_nothing(block, first_page, from, to - 1) }
}

// What the plain scan adds to its list in the 64 passes that it spends on one word.
proof fn plain_run_over_word(words: [u64], index: Int) {
  require is_whole_groups(words), 0 <= index < words.size
  require plain_scan.given(words).reaches(index * 64)
  claim plain_scan.given(words).after(index * 64 + 64).pages
    == plain_scan.given(words).after(index * 64).pages + word_pages(words[index], index * 64, 64)

  prove every bit in 0..65 {
    plain_scan.given(words).after(index * 64 + bit).pages
      == plain_scan.given(words).after(index * 64).pages + word_pages(words[index], index * 64, bit)
  }
}

proof fn plain_run_over_group(words: [u64], group: Int) {
  require is_whole_groups(words), 0 <= group < words.size / 64
  require plain_scan.given(words).reaches(group * 64 * 64)
  claim plain_scan.given(words).after((group + 1) * 64 * 64).pages
    == plain_scan.given(words).after(group * 64 * 64).pages
      + group_pages(words[group * 64..group * 64 + 64], group * 64 * 64, 64)

  prove every count in 0..65 {
    plain_scan.given(words).after((group * 64 + count) * 64).pages
      == plain_scan.given(words).after(group * 64 * 64).pages
        + group_pages(words[group * 64..group * 64 + 64], group * 64 * 64, count)
  } by {
    if count > 0 { plain_run_over_word(words, group * 64 + count - 1) }
  }
}

// The plain scan adds nothing in the groups that the summary scan skips.
proof fn plain_run_over_empty_groups(words: [u64], summary: [u64], from: Int, to: Int) {
  require is_whole_groups(words), summarizes(summary, words), 0 <= from <= to <= summary.size
  require every group in from..to { summary[group] == 0 }
  require plain_scan.given(words).reaches(from * 64 * 64)
  claim plain_scan.given(words).after(to * 64 * 64).pages
    == plain_scan.given(words).after(from * 64 * 64).pages
  claim every index in from * 64..to * 64 { words[index] == 0 }

  if from < to {
    last = to - 1
    plain_run_over_empty_groups(words, summary, from, last)
    prove every index in last * 64..to * 64 { words[index] == 0 } by {
      prove not has_bit(summary[last], index - last * 64)
    }

    empty_words_add_nothing(words[last * 64..to * 64], last * 64 * 64, 0, 64)
    plain_run_over_group(words, last)
  }
}
